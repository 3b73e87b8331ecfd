// Which round "My table" and the seating show.
import test_tabs { BrowserTab, css }
import server/scenarios { wait }
import ../share/board { BoardNumber }
import ../share/movement { Plan }
import ./helpers/evening { Evening, five_rounds, in_play, ten_in_play }
import ./main { play }
import ./scorecards
import ./stages

with scenarios, test_tabs

fn round_on_show(tab: BrowserTab) -> Int? {
  [label] = tab.texts(css("[role=tab][aria-selected=true]")) else return none
  (try label.strip_prefix("Round ")).to_int()
}

fn my_table(club: Evening, pair: Int) -> BrowserTab { club.open(club.pair(pair), "play") }

fn opens_at(club: Evening, pair: Int) -> Int? {
  tab = my_table(club, pair)
  round = round_on_show(tab)
  tab.close()
  round
}

fn seat(tab: BrowserTab) -> List<Text> { tab.texts(css(".banner h2, .banner h2 + p")) }

test "an award on a later board sends nobody to a later round" {
  play(() => {
    club = ten_in_play()
    for table in 1..=5 { club.rule(pair: table, board: 9, :award(:fifty_fifty)) }
    for pair in 1..=10 { expect opens_at(club, pair) == 1 }
    expect seat(my_table(club, 8)) == ["Table 3, East–West", "against pair 3, Cy & Cas"]
    club.agree(pair: 1, board: 1, :points(420))
    expect opens_at(club, 1) == 1
    club.agree(pair: 1, board: 2, :points(420))
    expect opens_at(club, 1) == 2
    expect seat(my_table(club, 1)) == ["Table 1, North–South", "against pair 10, Jo & Pat"]
  })
}

test "a round whose boards are all awarded is over" {
  play(() => {
    club = ten_in_play()
    for board in [1, 2] { club.rule(pair: 1, board, :award(:fifty_fifty)) }
    expect opens_at(club, 1) == 2
  })
}

test "an entry in a later round moves only the pair who made it, and only until it's disputed" {
  play(() => {
    club = ten_in_play()
    club.enter(pair: 1, board: 7, :points(420))
    hal = my_table(club, 8)
    expect round_on_show(hal) == 1 and hal.is_visible("Table 3, East–West")
    expect hal.has_text(css(".alert"), "A result in round 4 needs your answer.")
    expect opens_at(club, 1) == 4
    hal.click("Go to round 4")
    hal.click("Dispute board 7")
    expect opens_at(club, 1) == 1 and opens_at(club, 8) == 1
  })
}

test "a pair has reached a round once they enter a result in it, or one counts" {
  play(() => {
    club = ten_in_play()
    club.agree(pair: 1, board: 1, :points(420))
    club.enter(pair: 1, board: 3, :points(420))
    expect opens_at(club, 1) == 2 and opens_at(club, 10) == 1
    club.confirm(pair: 10, board: 3)
    expect opens_at(club, 10) == 2
    club.rule(pair: 1, board: 4, :points(-50))
    expect opens_at(club, 1) == 3 and opens_at(club, 10) == 3
  })
}

test "a pair is told of the last round only once it's settled, and has none to go on to" {
  last = "That was the last round. The standings appear when the director ends play."
  play(() => {
    club = ten_in_play()
    club.rule(pair: 1, board: 9, :points(420))
    before = my_table(club, 1)
    expect round_on_show(before) == 5 and not before.has_text(css("main"), "last round")

    club.rule(pair: 1, board: 10, none)
    after = my_table(club, 1)
    expect round_on_show(after) == 5 and after.is_visible(last)
    expect after.has_text(css("#board-10"), "Not played, so it's left out of your percentage.")
    expect not after.is_visible("On to round 6") and not after.is_visible("Round 6")
  })
}

// What has happened on one of a pair's boards.
table Happening   | shows_arrival: Bool | settles: Bool {
  nothing         | false               | false
  own_entry       | true                | false
  their_entry     | false               | false
  own_disputed    | false               | false
  theirs_disputed | false               | false
  confirmed       | true                | true
  set_by_director | true                | true
  awarded         | false               | true
  not_played      | false               | true
  cleared         | false               | false
}

fn make_happen(club: Evening, what: Happening, board: BoardNumber, pair: Int, opponents: Int) {
  if what is :own_entry | :own_disputed { club.enter(pair, board, :points(420)) }
  if what is :their_entry | :theirs_disputed { club.enter(pair: opponents, board, :points(420)) }
  if what is :confirmed | :cleared { club.agree(pair: opponents, board, :points(0)) }
  match what {
    :own_disputed => club.dispute(pair: opponents, board)
    :theirs_disputed => club.dispute(pair, board)
    :set_by_director => club.rule(pair, board, :points(420))
    :awarded => club.rule(pair, board, :award(:sixty_forty))
    :not_played => club.rule(pair, board, none)
    :cleared => club.clear(pair, board)
    :nothing | :own_entry | :their_entry | :confirmed => {}
  }
}

// A model of rule 13 in NOTES.md. A round that they sit out has `nothing` on both boards.
fn round_by_the_rule(evening: [(Happening, Happening)]) -> Int {
  var at = evening.find_last_where(((a, b)) => a.shows_arrival or b.shows_arrival) else 0
  while at < evening.size - 1 and evening[at].0.settles and evening[at].1.settles { at += 1 }
  at + 1
}

// With nine pairs it's a Howell, so pairs change direction and sit out.
fn five_rounds_for(count: Int) -> Evening {
  if count == 10 { return ten_in_play() }
  in_play(Plan { ..five_rounds, movement: :howell }, members: count)
}

// Checks the opening round as these things happen, from the last round back to the first.
fn follow_the_rule(count: Int, pair: Int, planned: [(Happening, Happening)]) {
  play(() => {
    club = five_rounds_for(count)
    var evening = List.filled(5, (Happening.nothing, Happening.nothing))
    for round in reverse club.pair(pair).send(Server.scorecards.mine(club.id)).rounds {
      (first, second) = planned[round.number - 1]
      for at, what in [first, second] {
        make_happen(club, what, round.lines[at].entry.board, pair, round.opponents.number)
      }

      evening[round.number - 1] = (first, second)
      expect opens_at(club, pair) == round_by_the_rule(evening)
    }
  })
}

test "whatever has happened on a pair's boards, they open at the round that the rule gives" (
  has_sit_out: Bool,
  seat_number: u8,
  planned: [(Happening, Happening); 5],
) {
  set_time_limit(2m)
  count = if has_sit_out { 9 } else { 10 }
  follow_the_rule(count, 1 + seat_number % count, planned)
}

test "a pair goes on through settled rounds, as far as one that they sit out or the last" {
  set_time_limit(2m)
  (count, pair) = each((10, 1), (9, 1), (9, 3), (9, 5))
  follow_the_rule(count, pair, List.filled(5, (Happening.awarded, Happening.not_played)))
}

// The director goes back to sign-up and starts again, while these tabs can't hear of it.
fn restart_unseen(club: Evening, plan: Plan, tabs: [BrowserTab]) {
  for tab in tabs { tab.set_network(:offline) }
  club.director.send(Server.stages.return_to_sign_up(club.id))
  club.start(plan)
}

fn reconnect(tabs: [BrowserTab]) {
  for tab in tabs { tab.set_network(:ok) }
  wait(15s)
}

test "screens that were left at round 5 show round 1 of a game that now has four" {
  play(() => {
    club = ten_in_play()
    (bo, seating) = (my_table(club, 2), club.open(club.pair(2), "seating"))
    for tab in [bo, seating] { tab.click("Round 5") }
    restart_unseen(club, Plan { ..five_rounds, rounds: 4 }, [bo, seating])
    reconnect([bo, seating])
    expect seat(bo) == ["Table 2, North–South", "against pair 7, Gil & Pat"]
    expect round_on_show(bo) == 1 and round_on_show(seating) == 1
    expect seating.texts(css(".pair-number")) == ["1", "6", "2", "7", "3", "8", "4", "9", "5", "10"]
  })
}

test "after any restart, a screen keeps its round if the game has it, and else is as if just opened" {
  set_time_limit(2m)
  (screen, left_at, rounds) = (each("play", "seating"), each(3..=5), each(3..=5))
  play(() => {
    club = ten_in_play()
    tab = club.open(club.pair(1), screen)
    tab.click("Round {left_at}")
    restart_unseen(club, Plan { ..five_rounds, rounds }, [tab])
    for board in [1, 2] { club.rule(pair: 1, board, :points(420)) }
    reconnect([tab])

    fresh = club.open(club.pair(1), screen)
    if left_at <= rounds { fresh.click("Round {left_at}") }
    expect tab.texts(css("main")) == fresh.texts(css("main"))

    // It then stays there, so that they have time to look at the round's results.
    shown = round_on_show(tab)
    for board in [3, 4] { club.rule(pair: 1, board, :points(420)) }
    wait(15s)
    expect round_on_show(tab) == shown
  })
}

test "the round to go back to is right, even if one of the screen's queries is answered late" {
  play(() => {
    club = ten_in_play()
    tab = my_table(club, 1)
    tab.click("Round 5")
    restart_unseen(club, Plan { ..five_rounds, rounds: 4 }, [tab])
    for board in [1, 2] { club.rule(pair: 1, board, :points(420)) }
    tab.set_network(:late_reply(3s), only: each("scorecards/mine", "games/overview"))
    wait(30s)
    expect round_on_show(tab) == 2
  })
}

test "a link to the seating of a round that isn't in the game shows round 1" {
  (asked, shown) = each((-1, 1), (0, 1), (5, 5), (6, 1))
  play(() => {
    club = ten_in_play()
    tab = club.open(club.pair(1), "seating?round={asked}")
    expect round_on_show(tab) == shown and tab.count(css("tbody tr")) == 5
  })
}
