// A director clears a result. Most of these tests use a Mitchell for six pairs.
//
//   Boards   Table 1 (N–S v E–W)   Table 2   Table 3
//   1, 2     1 v 4                 2 v 6     3 v 5
import tasks
import test_tabs { BrowserTab, css }
import server/scenarios { becomes_true, kill, start, wait }
import ../share/entry { Status }
import ../share/movement { Plan }
import ./helpers/accounts { invited, joined }
import ./helpers/evening { Evening, in_play }
import ./helpers/scores { whole }
import ./helpers/screens { table_rows }
import ./main { play }
import ./progress { Progress }
import ./scorecards { Scorecard }
import ./stages
import ./travellers { Traveller }

with scenarios

fn six_pairs() -> Evening {
  in_play(Plan { movement: :mitchell, rounds: 3, boards_per_round: 2 }, members: 6)
}

fn clear_on_page(desk: BrowserTab, table: Int, reason: Str = "") {
  desk.click("Correct table {table}")
  desk.click("Clear")
  desk.type("Reason (optional)", reason)
  desk.click("Clear result")
}

test "a result that was set at the wrong table is cleared, and its pairs can enter their own"
    with test_tabs {
  play(() => {
    club = six_pairs()
    club.agree(pair: 1, board: 1, :points(420))
    club.rule(pair: 2, board: 1, :points(450))
    desk = club.open(club.director, "boards/1")
    clear_on_page(desk, 2, "Wrong table")

    for pair in [2, 6] {
      tab = club.open(club.pair(pair), "boards/1")
      expect tab.has_text(css("main"), "once yours is confirmed") and tab.count(css("td")) == 0
      tab.click("My table")
      tab.click("Round 3")
      expect tab.is_visible("Enter result of board 1")
    }

    expect table_rows(club.open(club.pair(1), "boards/1")) == ["1|1 Ann & Al|4 Di & Dot|–|+420||"]
    desk.click("Room")
    expect desk.texts(css("dd")) == ["1", "0", "0", "17"]
  })
}

// The room, and each pair's scorecard and traveller of board 1.
fn screens(club: Evening) -> (Progress, List<(Scorecard, Traveller)>) {
  shown = club.players.values().map(
    player => (
      player.send(Server.scorecards.mine(club.id)),
      player.send(Server.travellers.of_board(club.id, 1)),
    )
  )

  (club.director.send(Server.progress.of_game(club.id)), shown)
}

test "however a result was settled, clearing it leaves every pair as if it had never been entered"
    with test_tabs {
  (status, table) = (each(Status.confirmed, Status.ruled, Status.not_played), each(1..=3))
  have_others_played = each(false, true)
  play(() => {
    club = six_pairs()
    seated = [(1, 4), (2, 6), (3, 5)]
    for at, (pair, _) in seated {
      if have_others_played and at + 1 != table { club.agree(pair, board: 1, :points(100 * at)) }
    }

    (north, east) = seated[table - 1]
    club.agree(pair: north, board: 2, :points(90))
    before = screens(club)
    match status {
      :confirmed => club.agree(pair: north, board: 1, :points(100))
      :ruled => club.rule(pair: north, board: 1, :points(100))
      else => club.rule(pair: north, board: 1, none)
    }

    expect screens(club) != before
    clear_on_page(club.open(club.director, "boards/1"), table)
    expect screens(club) == before
    club.agree(pair: east, board: 1, :points(-50))
    expect club.entry(pair: north, board: 1).status == :confirmed
  })
}

test "the result that follows a clearing counts, and the record stays, even after a restart"
    with test_tabs {
  play(() => {
    club = six_pairs()
    club.agree(pair: 1, board: 1, :points(420))
    club.rule(pair: 2, board: 1, :points(450))
    clear_on_page(club.open(club.director, "boards/1"), 2, "Wrong table")
    club.agree(pair: 2, board: 1, :points(-50))

    record: List<Text> = [
      "Table 2: no result → N–S +450",
      "Table 2: N–S +450 → cleared. Wrong table",
    ]
    for is_restarted in [false, true] {
      if is_restarted {
        kill()
        start([])
      }

      expect [1, 6, 2, 4].map(pair => club.line(pair, board: 1).tally)
        == [whole(2, 2), whole(2, 2), whole(0, 2), whole(0, 2)]
      expect club.records(club.pair(2), board: 1) == record
        and club.records(club.pair(1), board: 1).is_empty()
    }

    club.end_play()
    expect club.records(club.pair(1), board: 1) == record
  })
}

test "the record tells a cleared board from one that wasn't played" with test_tabs {
  play(() => {
    club = six_pairs()
    club.rule(pair: 1, board: 2, none)
    clear_on_page(club.open(club.director, "boards/2"), 1)
    club.agree(pair: 4, board: 2, :points(110))
    expect club.records(club.pair(1), board: 2)
      == ["Table 1: no result → not played", "Table 1: not played → cleared"]
    club.rule(pair: 2, board: 2, :points(90))
    expect table_rows(club.open(club.pair(1), "boards/2"))[0]
      == "1|1 Ann & Al|4 Di & Dot|–|+110|2|0"
  })
}

test "only a director clears a result, once it's settled, as they saw it and during play" {
  play(() => {
    (club, (kim, _)) = (six_pairs(), invited("kim", :director))
    unsettled = "Only a result that's settled can be cleared."
    expect club.clear(pair: 1, board: 1) fails e and e.message == unsettled
    club.enter(pair: 1, board: 1, :points(420))
    expect club.clear(pair: 1, board: 1) fails e and e.message == unsettled
    club.dispute(pair: 4, board: 1)
    expect club.clear(pair: 1, board: 1) fails e and e.message == unsettled
    club.confirm(pair: 4, board: 1)
    as_it_was = club.clearing(pair: 1, board: 1)
    expect club.pair(1).send(as_it_was) fails e and e.kind is :forbidden
    expect club.records_at(table: 1).is_empty()

    kim.send(club.ruling(pair: 1, board: 1, :points(450)))
    expect club.director.send(as_it_was) fails e and e.message.contains("has just changed")
    club.end_play()
    expect club.clear(pair: 1, board: 1) fails e
      and e.message == "Play has ended, so a result can be corrected but not cleared."
    expect club.records_at(table: 1).map(it => it.director) == ["kim"]
    expect club.entry(pair: 1, board: 1).score == :points(450)
  })
}

test "the page offers to clear only a settled result, and only during play" with test_tabs {
  play(() => {
    club = six_pairs()
    club.agree(pair: 1, board: 1, :points(420))
    club.enter(pair: 2, board: 1, :points(450))
    desk = club.open(club.director, "boards/1")
    for button in ["Correct table 1", "Settle table 2", "Enter table 3"] {
      desk.click(button)
      expect desk.is_visible("Clear") == (button == "Correct table 1")
      desk.click("Cancel")
    }

    club.end_play()
    desk.reload()
    desk.click("Correct table 1")
    expect desk.is_visible("Save result") and not desk.is_visible("Clear")
  })
}

test "a game whose only result was cleared can't go back to sign-up, and ends with all missing"
    with test_tabs {
  play(() => {
    (club, onlooker) = (six_pairs(), joined("Kim"))
    club.agree(pair: 1, board: 1, :points(420))
    club.clear(pair: 1, board: 1)
    expect club.director.send(Server.stages.return_to_sign_up(club.id)) fails e
      and e.message == "Results have been entered, so it's too late to change the pairs."

    club.end_play()
    tab = club.open(onlooker, "standings")
    expect tab.has_text(css("main"), "18 results are missing.")
    expect tab.texts(css(".with-bar")) == List.filled(6, Text("–"))
    for member in [club.pair(1), club.pair(2), copy onlooker] {
      expect club.records(member, board: 1) == ["Table 1: N–S +420 → cleared"]
    }
  })
}

test "a director who is playing clears a board's results only while their own counts"
    with test_tabs {
  is_reply_lost = each(false, true)
  play(() => {
    club = six_pairs()
    club.set_role(pair: 1, :director)
    club.agree(pair: 2, board: 1, :points(450))
    club.enter(pair: 1, board: 1, :points(420))
    expect_board_closed_to_ann(club)
    club.confirm(pair: 4, board: 1)
    club.pair(1).send(club.clearing(pair: 2, board: 1))
    club.agree(pair: 2, board: 1, :points(-50))

    desk = club.open(club.pair(1), "boards/1")
    desk.click("Correct table 1")
    desk.click("Clear")
    desk.set_network(if is_reply_lost { :lost_reply(3) } else { :ok })
    desk.click("Clear result")
    wait(20s)
    expect desk.has_text(css("main"), "once yours is confirmed")
    expect_board_closed_to_ann(club)

    // The dialog went with the board, and mustn't come back with it.
    club.agree(pair: 1, board: 1, :points(450))
    expect becomes_true(15s, () => desk.is_visible("Table 1: N–S +420 → cleared"))
    expect desk.count(css("dialog[open]")) == 0
    clear_on_page(desk, 2)
    expect club.entry(pair: 2, board: 1).status is none
  })
}

fn expect_board_closed_to_ann(club: Evening) {
  expect club.pair(1).send(Server.travellers.of_board(club.id, 1)).lines is none
  for pair in [1, 2] {
    setting = club.ruling(pair, board: 1, :points(0))
    for call in [setting, club.clearing(pair, board: 1)] {
      expect club.pair(1).send(call) fails e and e.message.contains("You're playing")
    }
  }
}

test "if one director clears a result as another changes it, only one of them is kept and recorded" {
  is_other_clearing = each(false, true)
  play(() => {
    (club, (kim, _)) = (in_play(), invited("kim", :director))
    club.agree(pair: 1, board: 1, :points(420))
    directors = [copy club.director, kim]
    setting = club.ruling(pair: 1, board: 1, :points(450))
    sent = [
      club.clearing(pair: 1, board: 1),
      if is_other_clearing { club.clearing(pair: 1, board: 1) } else { setting },
    ]
    simulate(only: [], () => {
      replies = tasks.map_index(2, i => directors[i].post_call(sent[i]))
      expect replies.count(reply => reply.contains("has just changed")) == 1
      kept = if replies[0].status() == 200 { 0 } else { 1 }
      is_cleared = kept == 0 or is_other_clearing
      expect club.entry(pair: 1, board: 1).score
        == if is_cleared { none } else { some(:points(450)) }
      expect club.records_at(table: 1) is [only]
        and only.director == ["Admin", "kim"][kept]
        and (only.after is :cleared) == is_cleared
    })
  })
}
