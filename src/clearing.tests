// A director clears a result. Most of these tests use a Mitchell for six pairs.
//
//   Boards   Table 1 (N–S v E–W)   Table 2        Table 3
//   1, 2     1 Ann v 4 Di          2 Bo v 6 Flo   3 Cy v 5 Ed
import calls { Seen }
import tasks
import test_tabs { BrowserTab, css }
import server/scenarios { TestClient, becomes_true, kill, start, wait }
import ../share/entry { Status }
import ../share/movement { Plan }
import ../share/tally { Tally }
import ./evening { Evening, in_play, signed_up }
import ./helpers/accounts { id_of, invited, joined }
import ./helpers/scores { whole }
import ./helpers/screens { table_rows }
import ./main { play }
import ./pairs { sign_up }
import ./people
import ./progress { Progress }
import ./rulings { records_at }
import ./scorecards { Scorecard }
import ./stages
import ./travellers { Traveller }

with scenarios

// Returns the game, Ed and Flo.
fn six_pairs() -> (Evening, TestClient, TestClient) {
  (club, ed, flo) = (signed_up(), joined("Ed"), joined("Flo"))
  sign_up(ed, club.id, "Eve")
  sign_up(flo, club.id, "Fay")
  club.director.send(club.starting(Plan { movement: :mitchell, rounds: 3, boards_per_round: 2 }))
  (club, ed, flo)
}

fn open_board(club: Evening, viewer: TestClient, board: Int) -> BrowserTab {
  viewer.open_tab("/games/{club.id}/boards/{board}")
}

fn changes(club: Evening, viewer: TestClient, board: Int) -> List<Text> {
  open_board(club, viewer, board).texts(css(".rulings p"))
}

fn clear_on_page(desk: BrowserTab, table: Int, reason: Str = "") {
  desk.click("Correct table {table}")
  desk.click("Clear")
  desk.type("Reason (optional)", reason)
  desk.click("Clear result")
}

test "a result that was set at the wrong table is cleared, and its pairs can enter their own"
    with test_tabs {
  play(() => {
    (club, _, flo) = six_pairs()
    club.agree(1, club.ann, club.di, 420)
    club.rule(club.bo, 1, :points(450))
    desk = open_board(club, club.director, 1)
    clear_on_page(desk, 2, "Wrong table")

    for player in [copy club.bo, flo] {
      tab = open_board(club, player, 1)
      expect tab.has_text(css("main"), "once yours is confirmed") and tab.count(css("td")) == 0
      tab.click("My table")
      tab.click("Round 3")
      expect tab.is_visible("Enter result of board 1")
    }

    expect table_rows(open_board(club, club.ann, 1)) == ["1|1 Ann & Al|4 Di & Dot|–|+420||"]
    desk.click("Room")
    expect desk.texts(css("dd")) == ["1", "0", "0", "17"]
  })
}

// The room, and each player's scorecard and traveller of board 1.
fn screens(club: Evening, players: [TestClient]) -> (Progress, List<(Scorecard, Traveller)>) {
  shown = players.map(
    player => (
      player.send(Server.scorecards.mine(club.id)),
      player.send(Server.travellers.of_board(club.id, 1)),
    )
  )

  (club.director.send(Server.progress.of_game(club.id)), shown)
}

test "however a result was settled, clearing it leaves every pair as if it had never been entered"
    with test_tabs {
  (status, table) = (each(Status.confirmed, Status.ruled, Status.not_played), each(1..=3))
  have_others_played = each(false, true)
  play(() => {
    (club, ed, flo) = six_pairs()
    players = [copy club.ann, copy club.di, copy club.bo, flo, copy club.cy, ed]
    for at, seated in players.chunks(2) {
      if have_others_played and at + 1 != table { club.agree(1, seated[0], seated[1], 100 * at) }
    }

    (north, east) = (players[2 * table - 2], players[2 * table - 1])
    club.agree(2, north, east, 90)
    before = screens(club, players)
    match status {
      :confirmed => club.agree(1, north, east, 100)
      :ruled => club.rule(north, 1, :points(100))
      else => club.rule(north, 1, none)
    }

    expect screens(club, players) != before
    clear_on_page(open_board(club, club.director, 1), table)
    expect screens(club, players) == before
    club.agree(1, east, north, -50)
    expect club.entry(north, 1).status == :confirmed
  })
}

test "the result that follows a clearing counts, and the record stays, even after a restart"
    with test_tabs {
  play(() => {
    (club, _, flo) = six_pairs()
    club.agree(1, club.ann, club.di, 420)
    club.rule(club.bo, 1, :points(450))
    clear_on_page(open_board(club, club.director, 1), 2, "Wrong table")
    club.agree(1, club.bo, flo, -50)

    record: List<Text> = [
      "Table 2: no result → N–S +450",
      "Table 2: N–S +450 → cleared. Wrong table",
    ]
    for is_restarted in [false, true] {
      if is_restarted {
        kill()
        start([])
      }

      expect [copy club.ann, copy flo, copy club.bo, copy club.di].map(it => first_tally(club, it))
        == [whole(2, 2), whole(2, 2), whole(0, 2), whole(0, 2)]
      expect changes(club, club.bo, 1) == record and changes(club, club.ann, 1).is_empty()
    }

    club.director.send(Server.stages.end_play(club.id))
    expect changes(club, club.ann, 1) == record
  })
}

// A player's matchpoints on board 1, and how many were available.
fn first_tally(club: Evening, player: TestClient) -> Tally {
  lines = player.send(Server.scorecards.mine(club.id)).rounds.flat_map(round => round.lines)
  (lines.first_where(line => line.entry.board == 1) else panic("they play it")).tally
}

test "the record tells a cleared board from one that wasn't played" with test_tabs {
  play(() => {
    (club, _, _) = six_pairs()
    club.rule(club.ann, 2, none)
    clear_on_page(open_board(club, club.director, 2), 1)
    club.agree(2, club.di, club.ann, 110)
    expect changes(club, club.ann, 2)
      == ["Table 1: no result → not played", "Table 1: not played → cleared"]
    club.rule(club.bo, 2, :points(90))
    expect table_rows(open_board(club, club.ann, 2))[0] == "1|1 Ann & Al|4 Di & Dot|–|+110|2|0"
  })
}

test "only a director clears a result, once it's settled, as they saw it and during play" {
  play(() => {
    ((club, _, _), (kim, _)) = (six_pairs(), invited("kim", :director))
    unsettled = "Only a result that's settled can be cleared."
    expect club.director.send(club.clearing(club.ann, 1)) fails e and e.message == unsettled
    club.enter(club.ann, 1, 420)
    expect club.director.send(club.clearing(club.ann, 1)) fails e and e.message == unsettled
    club.dispute(club.di, 1)
    expect club.director.send(club.clearing(club.ann, 1)) fails e and e.message == unsettled
    club.confirm(club.di, 1)
    as_it_was = club.clearing(club.ann, 1)
    expect club.ann.send(as_it_was) fails e and e.kind is :forbidden
    expect records_at(club, 1).is_empty()

    kim.send(Server.rulings.set_result(club.id, Seen.of(club.entry(club.ann, 1)), :points(450), ""))
    expect club.director.send(as_it_was) fails e and e.message.contains("has just changed")
    club.director.send(Server.stages.end_play(club.id))
    expect club.director.send(club.clearing(club.ann, 1)) fails e
      and e.message == "Play has ended, so a result can be corrected but not cleared."
    expect records_at(club, 1).map(it => it.director) == ["kim"]
    expect club.entry(club.ann, 1).score == :points(450)
  })
}

test "the page offers to clear only a settled result, and only during play" with test_tabs {
  play(() => {
    (club, _, _) = six_pairs()
    club.agree(1, club.ann, club.di, 420)
    club.enter(club.bo, 1, 450)
    desk = open_board(club, club.director, 1)
    for button in ["Correct table 1", "Settle table 2", "Enter table 3"] {
      desk.click(button)
      expect desk.is_visible("Clear") == (button == "Correct table 1")
      desk.click("Cancel")
    }

    club.director.send(Server.stages.end_play(club.id))
    desk.reload()
    desk.click("Correct table 1")
    expect desk.is_visible("Save result") and not desk.is_visible("Clear")
  })
}

test "a game whose only result was cleared can't go back to sign-up, and ends with all missing"
    with test_tabs {
  play(() => {
    ((club, _, _), onlooker) = (six_pairs(), joined("Kim"))
    club.agree(1, club.ann, club.di, 420)
    club.director.send(club.clearing(club.ann, 1))
    expect club.director.send(Server.stages.return_to_sign_up(club.id)) fails e
      and e.message == "Results have been entered, so it's too late to change the pairs."

    club.director.send(Server.stages.end_play(club.id))
    tab = onlooker.open_tab("/games/{club.id}/standings")
    expect tab.has_text(css("main"), "18 results are missing.")
    expect tab.texts(css(".with-bar")) == List.filled(6, Text("–"))
    for member in [copy club.ann, copy club.bo, copy onlooker] {
      expect changes(club, member, 1) == ["Table 1: N–S +420 → cleared"]
    }
  })
}

test "a director who is playing clears a board's results only while their own counts"
    with test_tabs {
  is_reply_lost = each(false, true)
  play(() => {
    (club, _, flo) = six_pairs()
    club.director.send(Server.people.set_role(id_of(club.director, "Ann"), :director))
    club.agree(1, club.bo, flo, 450)
    club.enter(club.ann, 1, 420)
    expect_board_closed_to_ann(club)
    club.confirm(club.di, 1)
    club.ann.send(club.clearing(club.bo, 1))
    club.agree(1, club.bo, flo, -50)

    desk = open_board(club, club.ann, 1)
    desk.click("Correct table 1")
    desk.click("Clear")
    desk.set_network(if is_reply_lost { :lost_reply(3) } else { :ok })
    desk.click("Clear result")
    wait(20s)
    expect desk.has_text(css("main"), "once yours is confirmed")
    expect_board_closed_to_ann(club)

    // The dialog went with the board, and mustn't come back with it.
    club.agree(1, club.ann, club.di, 450)
    expect becomes_true(15s, () => desk.is_visible("Table 1: N–S +420 → cleared"))
    expect desk.count(css("dialog[open]")) == 0
    clear_on_page(desk, 2)
    expect club.entry(club.bo, 1).status is none
  })
}

fn expect_board_closed_to_ann(club: Evening) {
  expect club.ann.send(Server.travellers.of_board(club.id, 1)).lines is none
  for player in [copy club.ann, copy club.bo] {
    setting = Server.rulings.set_result(club.id, Seen.of(club.entry(player, 1)), :points(0), "")
    for call in [setting, club.clearing(player, 1)] {
      expect club.ann.send(call) fails e and e.message.contains("You're playing")
    }
  }
}

test "if one director clears a result as another changes it, only one of them is kept and recorded" {
  is_other_clearing = each(false, true)
  play(() => {
    (club, (kim, _)) = (in_play(), invited("kim", :director))
    club.agree(1, club.ann, club.di, 420)
    directors = [copy club.director, kim]
    setting = Server.rulings.set_result(club.id, Seen.of(club.entry(club.ann, 1)), :points(450), "")
    sent = [
      club.clearing(club.ann, 1),
      if is_other_clearing { club.clearing(club.ann, 1) } else { setting },
    ]
    simulate(only: [], () => {
      replies = tasks.map_index(2, i => directors[i].post_call(sent[i]))
      expect replies.count(reply => reply.contains("has just changed")) == 1
      kept = if replies[0].status() == 200 { 0 } else { 1 }
      is_cleared = kept == 0 or is_other_clearing
      expect club.entry(club.ann, 1).score == if is_cleared { none } else { some(:points(450)) }
      expect records_at(club, 1) is [only]
        and only.director == ["Admin", "kim"][kept]
        and only.is_clearing == is_cleared
    })
  })
}
