// The director's choices in "Start play", while pairs come and go.
import test_tabs { BrowserTab, css }
import server/scenarios { becomes_true }
import ../share/movement { Movement, Plan }
import ./evening { Evening, signed_up }
import ./games
import ./main { play }
import ./pairs

with scenarios, test_tabs

const switch = "Scale boards played fewer times (Neuberg)"

fn add_pair(club: Evening) {
  club.director.send(Server.pairs.add(club.id, :guest("Ed"), :guest("Eve")))
}

fn withdraw_last(club: Evening) {
  last = club.director.send(Server.games.overview(club.id)).pairs.last() else panic("no pairs")
  club.director.send(Server.pairs.remove(club.id, last.id))
}

// A game in sign-up, and the director's tab with the dialog open.
fn choosing_for(count: Int) -> (Evening, BrowserTab) {
  club = signed_up()
  for _ in 4..count { add_pair(club) }
  desk = club.director.open_tab("/games/{club.id}")
  desk.click("Start play")
  (club, desk)
}

fn choose(desk: BrowserTab, plan: Plan) {
  desk.click(plan.movement.label)
  desk.type("Rounds", "{plan.rounds}")
  desk.type("Boards in each round", "{plan.boards_per_round}")
  if desk.is_checked(switch) != plan.is_scaled { desk.click(switch) }
}

fn shown_plan(desk: BrowserTab) -> Plan? {
  pressed = desk.texts(css("dialog [aria-pressed=true]"))
  Plan {
    movement: try Movement.all.first_where(it => pressed == [it.label]),
    rounds: try movement.Count.of(try desk.value("Rounds").to_int()),
    boards_per_round: try movement.Count.of(try desk.value("Boards in each round").to_int()),
    is_scaled: desk.is_checked(switch),
  }
}

fn expect_dialog_for(desk: BrowserTab, count: Int) {
  expect becomes_true(15s, () => desk.is_visible("Choose a movement for {count} pairs"))
}

fn says_it_changed(desk: BrowserTab) -> Bool { desk.has_text(css("dialog"), "had to change") }

fn started_plan(club: Evening) -> Plan? { club.director.send(Server.games.overview(club.id)).plan }

fn expect_press_to_be_stopped(club: Evening, desk: BrowserTab) {
  desk.click("Seat the pairs")
  expect started_plan(club) is none
  expect desk.has_text(css("dialog [role=alert]"), "changed")
}

test "the director's choices stay when a pair signs up or withdraws" {
  count = each(11, 9)
  play(() => {
    (club, desk) = choosing_for(10)
    chosen = Plan { movement: :mitchell, rounds: 4, boards_per_round: 3, is_scaled: true }
    choose(desk, chosen)
    if count == 11 { add_pair(club) } else { withdraw_last(club) }
    expect_dialog_for(desk, count)
    expect shown_plan(desk) == chosen and not says_it_changed(desk)
    expect_press_to_be_stopped(club, desk)
    desk.click("Seat the pairs")
    expect started_plan(club) == chosen
  })
}

test "a Howell becomes a Mitchell for a seventeenth pair, and the dialog says so" {
  play(() => {
    (club, desk) = choosing_for(16)
    desk.click("Howell")
    desk.click(switch)
    add_pair(club)
    expect_dialog_for(desk, 17)
    replacement = Plan { movement: :mitchell, rounds: 9, boards_per_round: 2, is_scaled: true }
    expect shown_plan(desk) == replacement and says_it_changed(desk)
    expect_press_to_be_stopped(club, desk)
    desk.click("Seat the pairs")
    expect started_plan(club) == replacement
  })
}
