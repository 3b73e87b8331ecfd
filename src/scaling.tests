// A game is scaled, so that boards played fewer times weigh the same.
import calls { Seen }
import test_tabs { BrowserTab, css }
import server/scenarios { kill, start }
import ../share/board { BoardNumber }
import ../share/movement { Plan }
import ../share/score { Points }
import ./helpers/evening { Evening, five_rounds, in_play, signed_up, ten_in_play }
import ./helpers/screens { scaling_switch, table_rows }
import ./main { play }
import ./rulings
import ./stages
import ./travellers

with scenarios, test_tabs

const scaled = Plan { ..five_rounds, is_scaled: true }

fn says_scaled(tab: BrowserTab) -> Bool { tab.has_text(css("main"), "This game is scaled") }

test "scaled scores keep their points when an award beside them comes or goes" {
  play(() => {
    club = ten_in_play(scaled)
    club.play_first_board()
    scores: List<Text> = ["1: 7.75 v 0.25", "3: 4 v 4", "2: 4 v 4", "4: 0.25 v 7.75"]
    expect club.matchpoints(1) == scores + ["5: 4.8 v 3.2"]
    expect club.open(club.pair(1), "play").is_visible("7.75 of 8 matchpoints so far")
    expect club.open(club.pair(1), "boards/1").has_text(
      css("main"),
      "every board weighs the same. An award is a share of the maximum. The maximum here is 8.",
    )

    club.rule(pair: 5, board: 1, none)
    expect club.matchpoints(1) == scores + ["5:  v "]
    club.rule(pair: 5, board: 1, :award(:sixty_forty))
    expect club.records(club.pair(9), board: 1).last() == "Table 5: not played → 60%/40%"
  })
}

test "the standings are scaled and say so, outlast a restart, and follow a change of award" {
  play(() => {
    club = ten_in_play(scaled)
    club.play_first_board()
    for at, points in [-100, 110, 140] { club.agree(pair: at + 1, board: 2, :points(points)) }
    expect club.matchpoints(2)[..3] == ["3: 7.33 v 0.67", "2: 4 v 4", "1: 0.67 v 7.33"]
    club.end_play()

    var expected: List<Text> = [
      "1st|7 Gil & Pat|1st E–W|1|7.75 of 8|96.88%",
      "2nd|3 Cy & Cas|1st N–S|2|11.33 of 16|70.83%",
      "3rd|5 Ed & Pat|2nd N–S|1|4.8 of 8|60.00%",
      "4th|1 Ann & Al|3rd N–S|2|8.42 of 16|52.60%",
      "5th=|2 Bo & Bea|4th N–S|2|8 of 16|50.00%",
      "5th=|8 Hal & Pat|2nd E–W|2|8 of 16|50.00%",
      "7th|6 Flo & Pat|3rd E–W|2|7.58 of 16|47.40%",
      "8th|9 Ivy & Pat|4th E–W|1|3.2 of 8|40.00%",
      "9th|10 Jo & Pat|5th E–W|2|4.67 of 16|29.17%",
      "10th|4 Di & Dot|5th N–S|1|0.25 of 8|3.13%",
    ]
    for is_restarted in [false, true] {
      if is_restarted {
        kill()
        start([])
      }

      tab = club.open(club.pair(1), "standings")
      expect table_rows(tab) == expected
      expect says_scaled(tab) and tab.has_text(css("main"), "42 results are missing.")
      tab.visit("/")
      expect tab.is_visible("Won by Gil & Pat with 96.88%") and tab.is_visible("You: 4th, 52.60%")
    }

    club.rule(pair: 5, board: 1, :award(:forty_sixty))
    expected[2] = "3rd|9 Ivy & Pat|2nd E–W|1|4.8 of 8|60.00%"
    expected[7] = "8th|5 Ed & Pat|4th N–S|1|3.2 of 8|40.00%"
    expected[3] = "4th|1 Ann & Al|2nd N–S|2|8.42 of 16|52.60%"
    expected[4] = "5th=|2 Bo & Bea|3rd N–S|2|8 of 16|50.00%"
    expected[5] = "5th=|8 Hal & Pat|3rd E–W|2|8 of 16|50.00%"
    expected[6] = "7th|6 Flo & Pat|4th E–W|2|7.58 of 16|47.40%"
    expect table_rows(club.open(club.pair(1), "standings")) == expected
  })
}

test "a scorecard's total comes from exact points, and not from its lines as they're shown" {
  play(() => {
    club = ten_in_play(scaled)
    for board in 1..=3 {
      for pair in 1..=3 { club.rule(pair, board, :points(100 * pair)) }
    }

    club.end_play()
    tab = club.open(club.pair(1), "scorecards/1")
    expect tab.texts(css(".with-bar")) == List.filled(3, Text("0.67 of 8"))
    expect tab.texts(css("dd"))[1..] == ["8.33%", "2 of 24", "3"]
  })
}

test "a deal has points available from its second result, whether scores or awards" {
  (plan, is_award_first) = (each(five_rounds, scaled), each(false, true))
  play(() => {
    club = ten_in_play(plan)
    for is_award in [is_award_first, not is_award_first] {
      expect club.matchpoints(1).all(line => line.ends_with(":  v "))
      if is_award {
        club.rule(pair: 5, board: 1, :award(:sixty_forty))
      } else {
        club.agree(pair: 1, board: 1, :points(420))
      }
    }

    (most, shown) = (if plan.is_scaled { 8 } else { 2 }, club.matchpoints(1)[..2].join(", "))
    expect shown == if plan.is_scaled { "1: 4 v 4, 5: 4.8 v 3.2" } else { "1: 1 v 1, 5: 1.2 v 0.8" }
    expect club.open(club.pair(9), "boards/1").has_text(css("main"), "The maximum here is {most}.")
  })
}

// Has the director give a board a different score at each of up to `count` tables.
fn score_board(club: Evening, board: BoardNumber, count: Int) {
  lines = club.director.send(Server.travellers.of_board(club.id, board)).lines else []
  for at, source in lines.filter_map(line => line.source) {
    if at == count { return }
    club.director.send(
      Server.rulings.set_result(club.id, Seen.of(source.entry), :points(Points(10 * at)), "")
    )
  }
}

test "a half goes to the even digit, so that opponents' figures add up" {
  play(() => {
    club = in_play(Plan { ..scaled, rounds: 9 }, guests: 14)
    score_board(club, 1, 8)
    rows = table_rows(club.open(club.director, "boards/1"))
    expect rows[6].ends_with("|+10|2.38|13.62|Correct")
      and rows[7].ends_with("|0|0.12|15.88|Correct")
  })
}

test "the longer figures and the dialog's four choices fit a phone and a wide screen" {
  set_time_limit(2m)
  play(() => {
    club = in_play(Plan { ..scaled, rounds: 9 }, guests: 14)
    for board in [1, 2] { score_board(club, board, 9) }
    for board in [1, 2] { club.rule(pair: 1, board, :points(7600)) }
    club.rule(pair: 2, board: 1, :award(:sixty_forty))
    (desk, ann) = (club.open(club.director, "boards/1"), club.pair(1).open_tab("/"))
    desk.click("Correct table 1")
    for width in [320, 360, 1100] {
      desk.resize(width, 740)
      expect not desk.overflows_horizontally(css("dialog .segmented"))
    }

    for width in [360, 1100] {
      ann.resize(width, 740)
      for screen in ["boards/1", "scorecards/1"] {
        ann.visit("/games/{club.id}/{screen}")
        expect ann.has_text(css("main"), "15.88")
        expect not ann.overflows_horizontally(css("html, .scoresheet, .with-bar"))
      }
    }
  })
}

test "in a Howell of 13 pairs, the maximums run from 6 to 10 unless it's scaled" {
  set_time_limit(2m)
  is_scaled = each(false, true)
  play(() => {
    club =
      in_play(Plan { movement: :howell, rounds: 11, boards_per_round: 2, is_scaled }, guests: 9)
    var maximums = Set<Int>()
    for board in 1..=26 {
      score_board(club, board, 7)
      for line in club.director.send(Server.travellers.of_board(club.id, board)).lines else [] {
        maximums.add(line.north_south.available)
      }
    }

    expect maximums == if is_scaled { Set.of([10]) } else { Set.of([6, 8, 10]) }
  })
}

test "scaling starts off, is chosen with the movement, and is chosen afresh after going back" {
  play(() => {
    club = signed_up(members: 10)
    desk = club.open(club.director)
    desk.click("Start play")
    expect not desk.is_checked(scaling_switch)
    desk.click(scaling_switch)
    desk.click("Mitchell")
    desk.type("Boards in each round", "2")
    expect desk.is_checked(scaling_switch)
    desk.click("Seat the pairs")
    expect club.open(club.pair(1), "seating")
      .is_visible("This game is scaled (Neuberg), so each board's maximum is 8.")

    desk.click("More")
    desk.click("Go back to sign-up")
    desk.click("Start play")
    expect not desk.is_checked(scaling_switch)
    desk.click("Mitchell")
    desk.type("Boards in each round", "2")
    desk.click("Seat the pairs")
    club.play_first_board()
    expect club.matchpoints(1) == ["1: 7 v 1", "3: 4 v 4", "2: 4 v 4", "4: 1 v 7", "5: 4.8 v 3.2"]
    club.end_play()
    for screen in ["seating", "standings"] {
      expect not says_scaled(club.open(club.pair(1), screen))
    }
  })
}

test "scaling can't be switched during or after play" {
  (plan, has_ended) = (each(five_rounds, scaled), each(false, true))
  play(() => {
    club = ten_in_play(plan)
    club.agree(pair: 1, board: 1, :points(420))
    if has_ended { club.end_play() }
    expect club.director.send(Server.stages.return_to_sign_up(club.id)) fails e
      and e.kind is :invalid
    expect club.start(Plan { ..plan, is_scaled: not plan.is_scaled }) fails e
      and e.message == "Play has already started."
    expect club.overview().plan == plan
  })
}
