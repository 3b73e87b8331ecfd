// A result whose declarer looks wrong is pointed out.
import test_tabs { BrowserTab, css }
import server/scenarios { TestClient, becomes_true, kill, start }
import ../share/movement { Plan }
import ../share/score { Score }
import ./helpers/accounts { joined }
import ./helpers/evening { Evening, five_rounds, ten_in_play }
import ./helpers/scores { contract, four_spades }
import ./helpers/screens { table_rows }
import ./main { play }

with scenarios, test_tabs

const by_north = four_spades
const by_south = contract(3, :spades, :south, 9)
const by_east = contract(4, :spades, :east, 10)

// Ten pairs, whose first tables agree on these for board 1.
fn after_agreeing(scores: [Score]) -> Evening {
  club = ten_in_play()
  for at, score in scores { club.agree(pair: at + 1, board: 1, score) }
  club
}

fn with_table_3_in_doubt() -> Evening { after_agreeing([by_north, by_south, by_east]) }

fn traveller(club: Evening, viewer: TestClient) -> List<Text> {
  table_rows(club.open(viewer, "boards/1"))
}

// The tables that are marked on the director's traveller for board 1.
fn marked(club: Evening) -> List<Text> {
  club.open(club.director, "boards/1").texts(css("tr:has(.doubt) td:first-child"))
}

// What the room asks a director to look at.
fn alerts(club: Evening, director: TestClient) -> List<Text> {
  club.open(director, "room").texts(css(".alert"))
}

// A pair's own screen, at the round in which they play board 1.
fn first_board_card(club: Evening, pair: Int) -> BrowserTab {
  tab = club.open(club.pair(pair), "play")
  tab.click("Round {club.round_with(pair, board: 1).number}")
  tab
}

test "the traveller marks a suit contract that two other tables played from the other side" {
  play(() => {
    club = with_table_3_in_doubt()
    expect traveller(club, club.director) == [
      "1|1 Ann & Al|6 Flo & Pat|4♠ = by N|+420|4|0|Correct",
      "2|2 Bo & Bea|8 Hal & Pat|3♠ = by S|+140|2|2|Correct",
      "3|3 Cy & Cas|10 Jo & Pat|4♠ = by E Check declarer|−420|0|4|Correct",
      "5|5 Ed & Pat|9 Ivy & Pat|No result||||Enter",
      "4|4 Di & Dot|7 Gil & Pat|No result||||Enter",
    ]

    for pair in [3, 10] {
      expect traveller(club, club.pair(pair)) == [
        "|Another pair|Another pair|4♠ = by N|+420|4|0",
        "|Another pair|Another pair|3♠ = by S|+140|2|2",
        "3|3 Cy & Cas|10 Jo & Pat|4♠ = by E Check declarer|−420|0|4",
      ]
    }

    expect traveller(club, club.pair(1)) == [
      "1|1 Ann & Al|6 Flo & Pat|4♠ = by N|+420|4|0",
      "|Another pair|Another pair|3♠ = by S|+140|2|2",
      "|Another pair|Another pair|4♠ = by E Check declarer|−420|0|4",
    ]
  })
}

test "it takes two other results that count, and an open traveller follows them" {
  play(() => {
    club = after_agreeing([by_north])
    club.agree(pair: 3, board: 1, by_east)
    expect marked(club).is_empty()
    club.enter(pair: 2, board: 1, by_south)
    expect marked(club).is_empty()
    club.dispute(pair: 8, board: 1)
    expect marked(club).is_empty()

    desk = club.open(club.director, "boards/1")
    club.confirm(pair: 8, board: 1)
    expect becomes_true(15s, () => desk.is_visible("Check declarer"))
    expect marked(club) == ["3"]
  })
}

test "the doubt goes once another result in that suit by the same side counts" {
  play(() => {
    club = with_table_3_in_doubt()
    club.enter(pair: 4, board: 1, contract(2, :spades, :west, 8, doubling: :doubled))
    expect marked(club) == ["3"]
    club.confirm(pair: 7, board: 1)
    expect marked(club).is_empty() and alerts(club, club.director).is_empty()
  })
}

test "the director sees the mark on an entry that's waiting or disputed" {
  play(() => {
    club = after_agreeing([by_north, by_south])
    club.enter(pair: 3, board: 1, by_east)
    expect traveller(club, club.director)[2]
      == "3|3 Cy & Cas|10 Jo & Pat|4♠ = by E Unconfirmed Check declarer|−420|||Settle"
    expect alerts(club, club.director) == ["Check the declarer at table 3 on board 1"]
    club.dispute(pair: 10, board: 1)
    expect traveller(club, club.director)[2]
      == "3|3 Cy & Cas|10 Jo & Pat|4♠ = by E Disputed Check declarer|−420|||Settle"
    expect alerts(club, club.director)
      == ["Table 3 disputes board 1", "Check the declarer at table 3 on board 1"]
    club.enter(pair: 3, board: 1, by_north)
    expect marked(club).is_empty() and alerts(club, club.director).is_empty()
  })
}

test "a result that the director saves unchanged is no longer in doubt, and still casts doubt" {
  play(() => {
    club = with_table_3_in_doubt()
    desk = club.open(club.director, "boards/1")
    desk.click("Correct table 2")
    desk.click("Save result")
    expect marked(club) == ["3"]
    desk.click("Correct table 3")
    desk.click("Save result")
    expect marked(club).is_empty()
    expect club.records(club.director, board: 1) == [
      "Table 2: N–S +140 (3♠ = by S) → N–S +140 (3♠ = by S)",
      "Table 3: N–S −420 (4♠ = by E) → N–S −420 (4♠ = by E)",
    ]
  })
}

type Change = check_table_3 | clear_table_2 | award_table_2 | cancel_table_2

test "the doubt goes if the director checks the result, or takes away one of the two against it" {
  change = each(Change.all)
  play(() => {
    club = with_table_3_in_doubt()
    match change {
      :check_table_3 => club.rule(pair: 3, board: 1, by_east)
      :clear_table_2 => club.clear(pair: 2, board: 1)
      :award_table_2 => club.rule(pair: 2, board: 1, :award(:fifty_fifty))
      :cancel_table_2 => club.rule(pair: 2, board: 1, none)
    }

    expect marked(club).is_empty()
  })
}

test "another suit, no trump, points and a passed-out deal play no part" {
  no_trump = contract(3, :no_trump, :north, 9)
  scores = each(
    [by_north, by_south, contract(4, :hearts, :east, 10)],
    [by_north, by_south, Score.points(-420)],
    [Score.points(420), Score.points(420), by_east],
    [by_north, Score.points(0), by_east],
    [no_trump, no_trump, contract(3, :no_trump, :east, 9)],
  )

  play(() => { expect marked(after_agreeing(scores)).is_empty() })
}

test "both pairs see the mark on that board's card and on their scorecard" {
  play(() => {
    club = with_table_3_in_doubt()
    club.agree(pair: 3, board: 2, by_east)
    for pair in [3, 10] {
      tab = first_board_card(club, pair)
      expect tab.texts(css(".board-card:has(.doubt) :is(h3, .doubt)"))
        == ["Board 1", "Check declarer"]
      tab.click("Scorecard")
      expect tab.texts(css("tr:has(.doubt) :is(a, .outcome)")) == ["1", "4♠ = by E Check declarer"]
    }

    ann = first_board_card(club, 1)
    expect ann.is_visible("4 of 4 matchpoints so far") and not ann.is_visible("Check declarer")
    ann.click("Scorecard")
    expect table_rows(ann)[0] == "1|N–S|6 Flo & Pat|4♠ = by N|+420|4 of 4"
  })
}

test "the mark outlasts play and a restart, changes no place, and goes with a correction" {
  play(() => {
    (club, kim) = (with_table_3_in_doubt(), joined("Kim"))
    desk = club.open(club.director, "room")
    desk.click("End play")
    desk.click("End play now")
    for _ in 0..2 {
      expect traveller(club, kim)[2] == "3|3 Cy & Cas|10 Jo & Pat|4♠ = by E Check declarer|−420|0|4"
      expect table_rows(club.open(kim, "scorecards/3"))
        .has("1|N–S|10 Jo & Pat|4♠ = by E Check declarer|−420|0 of 4")
      for pair in [1, 10] {
        expect club.open(kim, "scorecards/{pair}").texts(css("dd"))
          == ["1st=", "100.00%", "4 of 4", "1"]
      }

      kill()
      start([])
    }

    club.rule(pair: 3, board: 1, by_north)
    expect marked(club).is_empty()
    expect club.matchpoints(1)[..3].sorted() == ["1: 3 v 1", "2: 0 v 4", "3: 3 v 1"]
  })
}

test "the room lists doubtful results by table and then by board, each with a link" {
  play(() => {
    club = with_table_3_in_doubt()
    desk = club.open(club.director, "room")
    expect desk.texts(css("dd")) == ["3", "0", "0", "47"]
    expect desk.texts(css(".alert")) == ["Check the declarer at table 3 on board 1"]
    expect club.pair(3).send(Server.doubts.in_room(club.id)) fails e and e.kind is :forbidden

    club.agree(pair: 4, board: 2, contract(2, :diamonds, :west, 9))
    club.agree(pair: 5, board: 2, contract(5, :diamonds, :east, 9))
    club.agree(pair: 1, board: 2, contract(3, :diamonds, :south, 9))
    expect becomes_true(15s, () => desk.count(css(".alert")) == 2)
    expect desk.texts(css(".alert"))
      == ["Check the declarer at table 1 on board 2", "Check the declarer at table 3 on board 1"]

    // Table 3 plays boards 5 and 6 first, and 1 and 2 later.
    for table in [1, 2] { club.rule(pair: table, board: 5, by_north) }
    club.enter(pair: 3, board: 5, by_east)
    expect alerts(club, club.director)[1..]
      == ["Check the declarer at table 3 on board 1", "Check the declarer at table 3 on board 5"]

    desk.click("Check the declarer at table 1 on board 2")
    expect desk.address() == "/games/{club.id}/boards/2"
    expect desk.texts(css("tr:has(.doubt) td:first-child")) == ["1"]
  })
}

test "a pair sees no mark until their result counts, even if they direct" {
  is_directing = each(false, true)
  play(() => {
    club = after_agreeing([by_north, by_south])
    cy = club.pair(3)
    if is_directing { club.set_role(pair: 3, :director) }

    club.enter(pair: 3, board: 1, by_east)
    for is_disputed in [false, true] {
      if is_disputed { club.dispute(pair: 10, board: 1) }
      expect marked(club) == ["3"]
      for pair in [3, 10] {
        for tab in [first_board_card(club, pair), club.open(club.pair(pair), "scorecards/{pair}")] {
          expect tab.has_text(css("main"), "4♠ = by E") and not tab.is_visible("Check declarer")
        }
      }

      expect traveller(club, club.pair(1)).all(row => not row.contains("Check declarer"))
      if is_directing { expect cy.send(Server.doubts.in_room(club.id)).is_empty() }
    }

    club.confirm(pair: 10, board: 1)
    expect first_board_card(club, 3).is_visible("Check declarer")
    if is_directing {
      expect alerts(club, cy) == ["Check the declarer at table 3 on board 1"]
    }
  })
}

test "after play, an entry that never counted is marked for its table and the director alone" {
  play(() => {
    (club, kim) = (after_agreeing([by_north, by_south]), joined("Kim"))
    club.enter(pair: 3, board: 1, by_east)
    club.end_play()
    for screen in ["boards/1", "scorecards/3"] {
      viewers = [copy club.director, club.pair(3), club.pair(10), club.pair(1), copy kim]
      expect viewers.map(viewer => club.open(viewer, screen).is_visible("Check declarer"))
        == [true, true, true, false, false]
    }
  })
}

test "a doubt that arises while a screen is open doesn't stop a confirmation or a correction" {
  play(() => {
    club = after_agreeing([by_north])
    for table in [3, 4] { club.enter(pair: table, board: 1, by_east) }
    (jo, desk) = (first_board_card(club, 10), club.open(club.director, "boards/1"))
    desk.click("Settle table 4")
    club.agree(pair: 2, board: 1, by_south)
    expect marked(club).sorted() == ["3", "4"]

    jo.click("Confirm board 1")
    expect jo.is_visible("Confirmed") and jo.is_visible("Check declarer")
    desk.click("Save result")
    expect club.entry(pair: 4, board: 1).status == :ruled and marked(club).is_empty()
  })
}

test "the mark fits a phone and a wide screen, beside the longest contract" {
  set_time_limit(2m)
  play(() => {
    // Scaling gives the widest figures.
    club = ten_in_play(Plan { ..five_rounds, is_scaled: true })
    for table in [1, 2] { club.agree(pair: table, board: 1, by_north) }
    club.enter(pair: 3, board: 1, contract(7, :spades, :west, 0, doubling: :redoubled))
    expect_mark_to_fit(club.open(club.director, "boards/1"))

    club.confirm(pair: 10, board: 1)
    tabs = [
      first_board_card(club, 3),
      club.open(club.pair(3), "scorecards/3"),
      club.open(club.pair(3), "boards/1"),
      club.open(club.pair(1), "boards/1"),
      club.open(club.director, "room"),
    ]
    for tab in tabs { expect_mark_to_fit(tab) }
  })
}

fn expect_mark_to_fit(tab: BrowserTab) {
  expect tab.count(css(".doubt, .alert.warning")) == 1
  for width in [320, 360, 1100] {
    tab.resize(width, 740)
    expect not tab.overflows_horizontally(
      css("html, .scoresheet, td, .outcome, .board-card, .doubt, .alert")
    )
  }
}
