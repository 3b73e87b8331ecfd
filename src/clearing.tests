// A director clears a result. These tests use a Mitchell for six pairs.
//
//   Boards   Table 1 (N–S v E–W)   Table 2        Table 3
//   1, 2     1 Ann v 4 Di          2 Bo v 6 Flo   3 Cy v 5 Ed
import test_tabs { BrowserTab, css }
import server/scenarios { TestClient }
import ../share/entry { Status }
import ../share/movement { Plan }
import ./account { joined }
import ./evening { Evening, signed_up }
import ./main { play }
import ./pairs { sign_up }
import ./progress { Progress }
import ./scorecards { Scorecard }
import ./travellers { Traveller, table_rows }

with scenarios

// Returns the game, Ed and Flo.
fn six_pairs() -> (Evening, TestClient, TestClient) {
  (club, ed, flo) = (signed_up(), joined("Ed"), joined("Flo"))
  sign_up(ed, club.id, "Eve")
  sign_up(flo, club.id, "Fay")
  club.director.send(club.starting(Plan { movement: :mitchell, rounds: 3, boards_per_round: 2 }))
  (club, ed, flo)
}

fn open_board(club: Evening, viewer: TestClient, board: Int) -> BrowserTab {
  viewer.open_tab("/games/{club.id}/boards/{board}")
}

fn clear_on_page(desk: BrowserTab, table: Int, reason: Str = "") {
  desk.click("Correct table {table}")
  desk.click("Clear this result")
  desk.type("Reason (optional)", reason)
  desk.click("Clear result")
}

test "a result that was set at the wrong table is cleared, and its pairs can enter their own"
    with test_tabs {
  play(() => {
    (club, _, flo) = six_pairs()
    club.agree(1, club.ann, club.di, 420)
    club.rule(club.bo, 1, :points(450))
    desk = open_board(club, club.director, 1)
    clear_on_page(desk, 2, "Wrong table")

    for player in [copy club.bo, flo] {
      tab = open_board(club, player, 1)
      expect tab.has_text(css("main"), "once yours is confirmed") and tab.count(css("td")) == 0
      tab.click("My table")
      tab.click("Round 3")
      expect tab.is_visible("Enter result of board 1")
    }

    expect table_rows(open_board(club, club.ann, 1)) == ["1|1 Ann & Al|4 Di & Dot|–|+420||"]
    desk.click("Room")
    expect desk.texts(css("dd")) == ["1", "0", "0", "17"]
  })
}

// The room, and each player's scorecard and traveller of board 1.
fn screens(club: Evening, players: [TestClient]) -> (Progress, List<(Scorecard, Traveller)>) {
  shown = players.map(
    player => (
      player.send(Server.scorecards.mine(club.id)),
      player.send(Server.travellers.of_board(club.id, 1)),
    )
  )

  (club.director.send(Server.progress.of_game(club.id)), shown)
}

test "however a result was settled, clearing it leaves every pair as if it had never been entered"
    with test_tabs {
  (status, table) = (each(Status.confirmed, Status.ruled, Status.not_played), each(1..=3))
  have_others_played = each(false, true)
  play(() => {
    (club, ed, flo) = six_pairs()
    players = [copy club.ann, copy club.di, copy club.bo, flo, copy club.cy, ed]
    for at, seated in players.chunks(2) {
      if have_others_played and at + 1 != table { club.agree(1, seated[0], seated[1], 100 * at) }
    }

    (north, east) = (players[2 * table - 2], players[2 * table - 1])
    club.agree(2, north, east, 90)
    before = screens(club, players)
    match status {
      :confirmed => club.agree(1, north, east, 100)
      :ruled => club.rule(north, 1, :points(100))
      else => club.rule(north, 1, none)
    }

    expect screens(club, players) != before
    clear_on_page(open_board(club, club.director, 1), table)
    expect screens(club, players) == before
    club.agree(1, east, north, -50)
    expect club.entry(north, 1).status == :confirmed
  })
}
