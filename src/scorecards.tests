import test_tabs { BrowserTab, css }
import server/scenarios { becomes_true, wait }
import ./helpers/evening { after_four_boards, in_play, signed_up, small_howell, ten_in_play }
import ./helpers/screens { table_rows }
import ./main { play }

with scenarios, test_tabs

fn fill_in_points(tab: BrowserTab, outcome: Str, points: Str) {
  tab.click("Points")
  tab.click(outcome)
  tab.type("How many points", points)
}

test "a pair enters a contract, and their opponents confirm it from the other side" {
  play(() => {
    club = in_play()
    (bo, di) = (club.open(club.pair(2), "play"), club.open(club.pair(4), "play"))
    bo.click("Round 2")
    expect bo.is_visible("Table 1, East–West") and bo.is_visible("against pair 4, Di & Dot")
    expect bo.texts(css("#board-3 .vulnerable")) == ["E", "W"]
    expect bo.is_visible("South deals · E–W vulnerable")
    bo.click("Enter result of board 3")
    bo.click("Send to opponents")
    expect bo.is_visible("Choose a level, a suit and a declarer.")
    for choice in ["4", "♥", "Doubled", "West"] { bo.click(css("dialog button", text: choice)) }
    bo.click("One trick more")
    expect bo.is_visible("11 tricks") and bo.is_visible("You win 990")
    bo.click("Send to opponents")
    expect bo.is_visible("+990") and not bo.is_visible("Confirm board 3")

    expect becomes_true(15s, () => di.is_visible("Go to round 2"))
    di.click("Go to round 2")
    expect di.is_visible("4♥X +1 by W") and di.is_visible("−990")
    di.click("Confirm board 3")
    expect becomes_true(15s, () => bo.is_visible("Confirmed"))
  })
}

test "points that were entered the wrong way round are disputed, and entered again" {
  play(() => {
    club = in_play()
    club.enter(pair: 4, board: 1, :points(-140))
    ann = club.open(club.pair(1), "play")
    expect ann.is_visible("+140")
    ann.click("Dispute board 1")
    ann.click("Enter again board 1")
    fill_in_points(ann, "We lost", each("145", "7610"))
    ann.click("Send to opponents")
    expect ann.is_visible("A bridge score is a multiple of 10, up to 7,600.")
    ann.type("How many points", "140")
    expect ann.is_visible("You lose 140")
    ann.click("Send to opponents")
    expect club.entry(pair: 4, board: 1).score == :points(140)
  })
}

test "only the pair who disputed an entry can confirm it after all" {
  play(() => {
    club = ten_in_play()
    club.enter(pair: 1, board: 1, :points(420))
    club.dispute(pair: 6, board: 1)
    (ann, flo) = (club.open(club.pair(1), "play"), club.open(club.pair(6), "play"))
    expect ann.texts(css("#board-1 button")) == ["Enter again"]
    expect flo.texts(css("#board-1 button")) == ["Enter again", "Confirm after all"]

    flo.click("Confirm board 1")
    expect becomes_true(15s, () => ann.is_visible("Confirmed"))
    for (tab, points) in [(ann, "+420"), (flo, "−420")] {
      expect tab.texts(css("#board-1 :is(.points, .status, small)"))
        == [points, "Confirmed", "No other table has a result yet."]
    }
  })
}

test "a contract stays as many down when its level changes, and a passed-out deal scores nothing" {
  play(() => {
    club = ten_in_play()
    ann = club.open(club.pair(1), "play")
    ann.click("Enter result of board 2")
    for choice in ["4", "♠", "Doubled", "North"] { ann.click(css("dialog button", text: choice)) }
    for _ in 0..3 { ann.click("One trick fewer") }
    figures = css("dialog :is(.stepper strong, .stepper small, .preview)")
    expect ann.texts(figures) == ["Down 3", "7 tricks", "You lose 800"]
    ann.click(css("dialog button", text: "6"))
    expect ann.texts(figures) == ["Down 3", "9 tricks", "You lose 800"]
    ann.click("Passed out")
    expect ann.texts(figures) == ["Nobody scores"]
  })
}

test "a pair is stopped from confirming an entry that changed while they looked" {
  play(() => {
    club = in_play()
    club.enter(pair: 4, board: 1, :points(110))
    ann = club.open(club.pair(1), "play")
    club.enter(pair: 4, board: 1, :points(1100))
    expect becomes_true(15s, () => ann.is_visible("−1100"))
    ann.click("Confirm board 1")
    expect club.entry(pair: 4, board: 1).status == :entered(:north_south)
    ann.click("Confirm board 1")
    expect club.entry(pair: 4, board: 1).status == :confirmed
  })
}

test "an entry gets through a bad network" {
  play(() => {
    club = in_play()
    ann = club.open(club.pair(1), "play")
    ann.click("Enter result of board 1")
    fill_in_points(ann, "We won", "50")
    ann.set_network(each(:lost_request(1), :lost_reply(1), :repeat(5s)))
    ann.click("Send to opponents")
    wait(45s)
    expect club.entry(pair: 4, board: 1).score == :points(-50)
    expect ann.is_visible("Change board 1") and not ann.is_visible("Send to opponents")
  })
}

test "the screen opens at the round that the pair has reached, even if they skipped a board" {
  play(() => {
    club = in_play()
    for board in [1, 3, 4] { club.agree(pair: 1, board, :points(100)) }
    ann = club.open(club.pair(1), "play")
    expect ann.is_visible("Table 2, North–South") and ann.texts(css("h3")) == ["Board 5", "Board 6"]
  })
}

test "a scorecard is from its pair's side, and others can open it when play ends" {
  play(() => {
    club = after_four_boards()
    expect club.pair(2).send(Server.scorecards.of_pair(club.id, 1)) fails e and e.kind is :forbidden
    expect club.pair(2).send(Server.scorecards.of_pair(club.id, 2)).standing is none
    club.end_play()
    expect club.pair(2).send(Server.scorecards.of_pair(club.id, 5)) fails e and e.kind is :not_found

    bo = club.open(club.pair(2), "play")
    bo.click("See the standings")
    bo.click("1 Ann & Al")
    expect bo.texts(css("dd")) == ["2nd=", "50.00%", "3 of 6", "3"]
    expect table_rows(bo) == [
      "1|E–W|4 Di & Dot|–|−420|2 of 2",
      "2|E–W|4 Di & Dot|–|+100|1 of 2",
      "3|E–W|3 Cy & Cas|–|+170|0 of 2",
      "4|E–W|3 Cy & Cas|Unconfirmed||",
      "5|N–S|2 Bo & Bea|No result||",
      "6|N–S|2 Bo & Bea|No result||",
    ]
    expect bo.attribute(css("tbody tr:has([aria-label='Board 2']) .tally-bar > span"), "style")
      == "width: 50%;"
    bo.click("Board 3")
    expect table_rows(bo)
      == ["2|3 Cy & Cas|1 Ann & Al|–|−170|2|0", "1|4 Di & Dot|2 Bo & Bea|–|−620|0|2"]
  })
}

test "a pair is told when play starts, and when they sit out" {
  play(() => {
    club = signed_up()
    ann = club.open(club.pair(1))
    club.add_guests()
    club.start(small_howell)
    expect becomes_true(15s, () => ann.is_visible("Go to my table"))
    ann.click("Go to my table")
    expect ann.is_visible("You sit out this round")
    ann.click("On to round 2")
    expect ann.is_visible("Table 2, East–West") and ann.is_visible("against pair 3, Cy & Cas")
    expect not ann.is_visible("On to round 3")
  })
}
