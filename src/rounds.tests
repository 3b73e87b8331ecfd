// Which round "My table" and the seating show.
import test_tabs { BrowserTab, css }
import server/scenarios { wait }
import ../share/board { BoardNumber }
import ../share/movement { Plan }
import ./games
import ./main { play }
import ./pairs
import ./scorecards
import ./stages
import ./ten_pairs { TenPairs, five_rounds, ten_in_play, ten_signed_up }

with scenarios, test_tabs

fn round_on_show(tab: BrowserTab) -> Int? {
  [label] = tab.texts(css("[role=tab][aria-selected=true]")) else return none
  (try label.strip_prefix("Round ")).to_int()
}

fn my_table(room: TenPairs, pair: Int) -> BrowserTab { room.open(room.pair(pair), "play") }

fn opens_at(room: TenPairs, pair: Int) -> Int? {
  tab = my_table(room, pair)
  round = round_on_show(tab)
  tab.close()
  round
}

fn seat(tab: BrowserTab) -> List<Text> { tab.texts(css(".banner h2, .banner h2 + p")) }

test "an award on a later board sends nobody to a later round" {
  play(() => {
    room = ten_in_play()
    for table in 1..=5 { room.club.rule(room.pair(table), 9, :award(:fifty_fifty)) }
    for pair in 1..=10 { expect opens_at(room, pair) == 1 }
    expect seat(my_table(room, 8)) == ["Table 3, East–West", "against pair 3, Cy & Cas"]
    room.agree(1, 1, 420)
    expect opens_at(room, 1) == 1
    room.agree(2, 1, 420)
    expect opens_at(room, 1) == 2
    expect seat(my_table(room, 1)) == ["Table 1, North–South", "against pair 10, Jo & Pat"]
  })
}

test "a round whose boards are all awarded is over" {
  play(() => {
    room = ten_in_play()
    for board in [1, 2] { room.club.rule(room.pair(1), board, :award(:fifty_fifty)) }
    expect opens_at(room, 1) == 2
  })
}

test "an entry in a later round moves only the pair who made it, and only until it's disputed" {
  play(() => {
    room = ten_in_play()
    room.club.enter(room.pair(1), 7, 420)
    hal = my_table(room, 8)
    expect round_on_show(hal) == 1 and hal.is_visible("Table 3, East–West")
    expect hal.has_text(css(".alert"), "A result in round 4 needs your answer.")
    expect opens_at(room, 1) == 4
    hal.click("Go to round 4")
    hal.click("Dispute board 7")
    expect opens_at(room, 1) == 1 and opens_at(room, 8) == 1
  })
}

test "a pair has reached a round once they enter a result in it, or one counts" {
  play(() => {
    room = ten_in_play()
    room.agree(1, 1, 420)
    room.club.enter(room.pair(1), 3, 420)
    expect opens_at(room, 1) == 2 and opens_at(room, 10) == 1
    room.club.confirm(room.pair(10), 3)
    expect opens_at(room, 10) == 2
    room.club.rule(room.pair(1), 4, :points(-50))
    expect opens_at(room, 1) == 3 and opens_at(room, 10) == 3
  })
}

// What has happened on one of a pair's boards.
table Happening   | shows_arrival: Bool | settles: Bool {
  nothing         | false               | false
  own_entry       | true                | false
  their_entry     | false               | false
  own_disputed    | false               | false
  theirs_disputed | false               | false
  confirmed       | true                | true
  set_by_director | true                | true
  awarded         | false               | true
  not_played      | false               | true
  cleared         | false               | false
}

fn make_happen(room: TenPairs, what: Happening, board: BoardNumber, pair: Int, opponents: Int) {
  (club, we, they) = (room.club, room.pair(pair), room.pair(opponents))
  if what is :own_entry | :own_disputed { club.enter(we, board, 420) }
  if what is :their_entry | :theirs_disputed { club.enter(they, board, 420) }
  if what is :confirmed | :cleared { club.agree(board, they, we, 0) }
  match what {
    :own_disputed => club.dispute(they, board)
    :theirs_disputed => club.dispute(we, board)
    :set_by_director => club.rule(we, board, :points(420))
    :awarded => club.rule(we, board, :award(:sixty_forty))
    :not_played => club.rule(we, board, none)
    :cleared => club.director.send(club.clearing(we, board))
    :nothing | :own_entry | :their_entry | :confirmed => {}
  }
}

// The ticket's rule. A round that they sit out has `nothing` on both boards.
fn round_by_the_rule(evening: [(Happening, Happening)]) -> Int {
  var at = evening.find_last_where(((a, b)) => a.shows_arrival or b.shows_arrival) else 0
  while at < evening.size - 1 and evening[at].0.settles and evening[at].1.settles { at += 1 }
  at + 1
}

// With nine pairs it's a Howell, so pairs change direction and sit out.
fn five_rounds_for(count: Int) -> TenPairs {
  if count == 10 { return ten_in_play() }
  room = ten_signed_up()
  club = room.club
  club.director.send(
    Server.pairs.remove(club.id, club.director.send(Server.games.overview(club.id)).pairs[9].id)
  )
  club.director.send(club.starting(Plan { ..five_rounds, movement: :howell }))
  room
}

// Checks the opening round as these things happen, from the last round back to the first.
fn follow_the_rule(count: Int, pair: Int, planned: [(Happening, Happening)]) {
  play(() => {
    room = five_rounds_for(count)
    var evening = List.filled(5, (Happening.nothing, Happening.nothing))
    for round in reverse room.pair(pair).send(Server.scorecards.mine(room.club.id)).rounds {
      (first, second) = planned[round.number - 1]
      for at, what in [first, second] {
        make_happen(room, what, round.lines[at].entry.board, pair, round.opponents.number)
      }

      evening[round.number - 1] = (first, second)
      expect opens_at(room, pair) == round_by_the_rule(evening)
    }
  })
}

test "whatever has happened on a pair's boards, they open at the round that the rule gives" (
  has_sit_out: Bool,
  seat_number: u8,
  planned: [(Happening, Happening); 5],
) {
  set_time_limit(2m)
  count = if has_sit_out { 9 } else { 10 }
  follow_the_rule(count, 1 + seat_number % count, planned)
}

test "a pair goes on through settled rounds, as far as one that they sit out or the last" {
  set_time_limit(2m)
  (count, pair) = each((10, 1), (9, 1), (9, 3), (9, 5))
  follow_the_rule(count, pair, List.filled(5, (Happening.awarded, Happening.not_played)))
}

// The director goes back to sign-up and starts again, while these tabs can't hear of it.
fn restart_unseen(room: TenPairs, plan: Plan, tabs: [BrowserTab]) {
  for tab in tabs { tab.set_network(:offline) }
  room.club.director.send(Server.stages.return_to_sign_up(room.club.id))
  room.club.director.send(room.club.starting(plan))
}

fn reconnect(tabs: [BrowserTab]) {
  for tab in tabs { tab.set_network(:ok) }
  wait(15s)
}

test "screens that were left at round 5 show round 1 of a game that now has four" {
  play(() => {
    room = ten_in_play()
    (bo, seating) = (my_table(room, 2), room.open(room.pair(2), "seating"))
    for tab in [bo, seating] { tab.click("Round 5") }
    restart_unseen(room, Plan { ..five_rounds, rounds: 4 }, [bo, seating])
    reconnect([bo, seating])
    expect seat(bo) == ["Table 2, North–South", "against pair 7, Gil & Pat"]
    expect round_on_show(bo) == 1 and round_on_show(seating) == 1
    expect seating.texts(css(".pair-number")) == ["1", "6", "2", "7", "3", "8", "4", "9", "5", "10"]
  })
}

test "after any restart, a screen keeps its round if the game has it, and else is as if just opened" {
  set_time_limit(2m)
  (screen, left_at, rounds) = (each("play", "seating"), each(3..=5), each(3..=5))
  play(() => {
    room = ten_in_play()
    tab = room.open(room.pair(1), screen)
    tab.click("Round {left_at}")
    restart_unseen(room, Plan { ..five_rounds, rounds }, [tab])
    for board in [1, 2] { room.club.rule(room.pair(1), board, :points(420)) }
    reconnect([tab])

    fresh = room.open(room.pair(1), screen)
    if left_at <= rounds { fresh.click("Round {left_at}") }
    expect tab.texts(css("main")) == fresh.texts(css("main"))

    // It then stays there, so that they have time to look at the round's results.
    shown = round_on_show(tab)
    for board in [3, 4] { room.club.rule(room.pair(1), board, :points(420)) }
    wait(15s)
    expect round_on_show(tab) == shown
  })
}

test "the round to go back to is right, even if one of the screen's queries is answered late" {
  play(() => {
    room = ten_in_play()
    tab = my_table(room, 1)
    tab.click("Round 5")
    restart_unseen(room, Plan { ..five_rounds, rounds: 4 }, [tab])
    for board in [1, 2] { room.club.rule(room.pair(1), board, :points(420)) }
    tab.set_network(:late_reply(3s), only: each("scorecards/mine", "games/overview"))
    wait(30s)
    expect round_on_show(tab) == 2
  })
}

test "a link to the seating of a round that isn't in the game shows round 1" {
  (asked, shown) = each((-1, 1), (0, 1), (5, 5), (6, 1))
  play(() => {
    room = ten_in_play()
    tab = room.open(room.pair(1), "seating?round={asked}")
    expect round_on_show(tab) == shown and tab.count(css("tbody tr")) == 5
  })
}
