// The director's choices in "Start play", while pairs come and go.
import test_tabs { BrowserTab, css }
import server/scenarios { becomes_true, wait }
import ../share/movement { Count, Movement, Plan, accepted_plans, min_pairs }
import ./helpers/evening { Evening, signed_up }
import ./helpers/screens { scaling_switch }
import ./main { play }
import ./pairs

with scenarios, test_tabs

// A game in sign-up, and the director's tab with the dialog open.
fn choosing_for(count: Int) -> (Evening, BrowserTab) {
  club = signed_up(guests: count - 4)
  desk = club.open(club.director)
  desk.click("Start play")
  (club, desk)
}

fn choose(desk: BrowserTab, plan: Plan) {
  desk.click(plan.movement.label)
  desk.type("Rounds", "{plan.rounds}")
  desk.type("Boards in each round", "{plan.boards_per_round}")
  if desk.is_checked(scaling_switch) != plan.is_scaled { desk.click(scaling_switch) }
}

fn shown_plan(desk: BrowserTab) -> Plan? {
  pressed = desk.texts(css("dialog [aria-pressed=true]"))
  Plan {
    movement: try Movement.all.first_where(it => pressed == [it.label]),
    rounds: try Count.of(try desk.value("Rounds").to_int()),
    boards_per_round: try Count.of(try desk.value("Boards in each round").to_int()),
    is_scaled: desk.is_checked(scaling_switch),
  }
}

fn expect_dialog_for(desk: BrowserTab, count: Int) {
  expect becomes_true(15s, () => desk.is_visible("Choose a movement for {count} pairs"))
}

fn says_it_changed(desk: BrowserTab) -> Bool { desk.has_text(css("dialog"), "had to change") }

fn started_plan(club: Evening) -> Plan? { club.overview().plan }

fn expect_press_to_be_stopped(club: Evening, desk: BrowserTab) {
  desk.click("Seat the pairs")
  expect started_plan(club) is none
  expect desk.has_text(css("dialog [role=alert]"), "changed")
}

test "the dialog opens with the usual plan for that many pairs, and sums it up" {
  (count, movement, rounds, boards_per_round, summary) = each(
    (4, Movement.howell, 3, 8, "The tables share each round's boards."),
    (12, :howell, 11, 2, "6 tables use boards 1 to 22. Each pair plays 22."),
    (13, :mitchell, 7, 3, "7 tables use boards 1 to 21. Each pair plays 18 or 21."),
    (16, :mitchell, 7, 3, "East–West skip a table after round 4."),
  )
  play(() => {
    (_, desk) = choosing_for(count)
    expect shown_plan(desk) == Plan { movement, rounds, boards_per_round }
    expect desk.is_visible(summary)
  })
}

test "the director's choices stay when a pair signs up or withdraws" {
  count = each(11, 9)
  play(() => {
    (club, desk) = choosing_for(10)
    chosen = Plan { movement: :mitchell, rounds: 4, boards_per_round: 3, is_scaled: true }
    choose(desk, chosen)
    if count == 11 { club.add_guests() } else { club.withdraw_last() }
    expect_dialog_for(desk, count)
    expect shown_plan(desk) == chosen and not says_it_changed(desk)
    expect_press_to_be_stopped(club, desk)
    desk.click("Seat the pairs")
    expect started_plan(club) == chosen
  })
}

test "a Howell becomes a Mitchell for a seventeenth pair, and the dialog says so" {
  play(() => {
    (club, desk) = choosing_for(16)
    desk.click("Howell")
    desk.click(scaling_switch)
    club.add_guests()
    expect_dialog_for(desk, 17)
    replacement = Plan { movement: :mitchell, rounds: 9, boards_per_round: 2, is_scaled: true }
    expect shown_plan(desk) == replacement and says_it_changed(desk)
    expect_press_to_be_stopped(club, desk)
    desk.click("Seat the pairs")
    expect started_plan(club) == replacement
  })
}

type Change = sign_up | withdrawal | reordering
type Changes = List<Change> where 1 <= it.size <= 5

// `before` was on show, and `after` is now that there are `count` pairs.
fn expect_suitable_choices_to_stay(before: Plan, after: Plan, count: Int) {
  allowed = accepted_plans(after.movement, count)
  expect after.problem(count) is none and after.is_scaled == before.is_scaled
  expect after.movement == before.movement or accepted_plans(before.movement, count).is_empty()
  expect after.rounds == before.rounds or allowed.all(it => it.rounds != before.rounds)
  expect after.boards_per_round == before.boards_per_round
    or allowed.all(it => it.boards_per_round != before.boards_per_round)
}

// Has the director choose a plan, and try to start after these changes to the pairs.
fn start_after(first_count: Int, chosen: Plan, changes: [Change]) {
  play(() => {
    (club, desk) = choosing_for(first_count)
    choose(desk, chosen)
    var count = first_count, shown = chosen, was_replaced = false
    for change in changes {
      match change {
        :withdrawal if count > 2 => {
          club.withdraw_last()
          count -= 1
        }
        :reordering => {
          first = club.overview().pairs[0]
          club.director.send(Server.pairs.move(club.id, first.id, none))
        }
        else => {
          club.add_guests()
          count += 1
        }
      }

      wait(5s)
      expect desk.is_disabled("Seat the pairs") == (count < min_pairs)
      if count < min_pairs { continue }
      before = shown
      shown = shown_plan(desk) else panic("the dialog has a plan")
      expect_suitable_choices_to_stay(before, shown, count)
      was_replaced = was_replaced or shown != before
      expect says_it_changed(desk) == was_replaced
    }

    if count < min_pairs { return }
    expect_press_to_be_stopped(club, desk)
    expect shown_plan(desk) == shown
    desk.click("Seat the pairs")
    expect started_plan(club) == shown
  })
}

test "however the pairs change, play starts as the director chose or was told" (
  size: u8,
  pick: u16,
  is_scaled: Bool,
  changes: Changes,
) {
  set_time_limit(2m)
  count = min_pairs + size % 15
  plans = accepted_plans(:howell, count) + accepted_plans(:mitchell, count)
  start_after(count, Plan { ..plans[pick % plans.size], is_scaled }, changes)
}

test "that holds at each movement's limits, and when the pairs end up as they were" {
  (count, movement) = each((4, Movement.howell), (5, :mitchell), (6, :mitchell), (16, :howell))
  plans = accepted_plans(movement, count)
  changes: List<Change> = each([:sign_up, :withdrawal], [:withdrawal, :sign_up])
  start_after(count, Plan { ..plans[each(0, plans.size - 1)], is_scaled: true }, changes)
}

test "a press from a screen that hasn't heard of a new pair is stopped, and the choices stay" {
  play(() => {
    (club, desk) = choosing_for(10)
    chosen = Plan { movement: :mitchell, rounds: 4, boards_per_round: 3, is_scaled: true }
    choose(desk, chosen)
    desk.set_network(:late_request(5s))
    desk.click("Seat the pairs")
    club.add_guests()
    wait(10s)
    expect started_plan(club) is none and desk.has_text(css("dialog"), "have just changed")
    expect_dialog_for(desk, 11)
    desk.click("Seat the pairs")
    expect started_plan(club) == chosen
  })
}

test "the dialog says what a choice became, until the director makes another" {
  play(() => {
    (club, desk) = choosing_for(12)
    choose(desk, Plan { movement: :howell, rounds: 6, boards_per_round: 3 })
    club.add_guests()
    expect_dialog_for(desk, 13)
    expect desk.texts(css("dialog .alert")) == [
      "Your choice had to change to suit the number of pairs. It's now a Howell of 7 rounds of 2 boards.",
    ]
    match each(0..3) {
      0 => desk.click("Mitchell")
      1 => desk.type("Rounds", "8")
      else => desk.type("Boards in each round", "1")
    }

    expect not says_it_changed(desk)
  })
}
