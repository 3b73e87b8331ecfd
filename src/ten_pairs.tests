// A game that the tests of awards, scaling and doubts share. It's a Mitchell for ten pairs, with
// five rounds of two boards, and its director isn't playing.
//
//   Boards   Table 1 (N–S v E–W)   Table 2   Table 3   Table 4   Table 5
//   1, 2     1 v 6                 2 v 8     3 v 10    4 v 7     5 v 9
import test_tabs { BrowserTab, css }
import server/scenarios { TestClient }
import ../share/board { BoardNumber }
import ../share/movement { Plan }
import ../share/score { Points }
import ./evening { Evening, signed_up }
import ./helpers/accounts { joined }
import ./helpers/screens { table_rows }
import ./pairs { sign_up }

// `players` has one member of each pair.
pub data TenPairs { club: Evening, players: List<TestClient> }

pub const five_rounds = Plan { movement: :mitchell, rounds: 5, boards_per_round: 2 }

pub fn ten_signed_up() -> TenPairs {
  club = signed_up()
  var players: List<TestClient> = [copy club.ann, copy club.bo, copy club.cy, copy club.di]
  for name in ["Ed", "Flo", "Gil", "Hal", "Ivy", "Jo"] {
    player = joined(name)
    sign_up(player, club.id, "Pat")
    players.push(player)
  }

  TenPairs { club, players }
}

pub fn ten_in_play(plan: Plan = five_rounds) -> TenPairs {
  room = ten_signed_up()
  room.club.director.send(room.club.starting(plan))
  room
}

pub fn TenPairs.pair(self, number: Int) -> TestClient { @players[number - 1] }

// The pair who sit East–West at a table for boards 1 and 2.
pub fn TenPairs.east_west(self, table: Int) -> TestClient { @pair([6, 8, 10, 7, 9][table - 1]) }

// Has the pairs at a table agree on North–South's points for board 1 or 2.
pub fn TenPairs.agree(self, board: BoardNumber, table: Int, points: Points) {
  @club.agree(board, @pair(table), @east_west(table), points)
}

// Tables 1 to 4 agree on scores for board 1, and the director awards 60%/40% at table 5.
pub fn TenPairs.play_first_board(self) {
  for at, points in [450, 420, 420, -50] { @agree(1, at + 1, points) }
  @club.rule(@pair(5), 1, :award(:sixty_forty))
}

pub fn TenPairs.open(self, viewer: TestClient, screen: Str) -> BrowserTab {
  viewer.open_tab("/games/{@club.id}/{screen}")
}

// Each line of a board's traveller, as the director sees it: the table and its pairs' matchpoints.
pub fn TenPairs.matchpoints(self, board: BoardNumber) -> List<Text> {
  table_rows(@open(@club.director, "boards/{board}")).map(row => {
    cells = row.split('|').list()
    "{cells[0]}: {cells[5]} v {cells[6]}"
  })
}

pub fn TenPairs.records(self, viewer: TestClient) -> List<Text> {
  @open(viewer, "boards/1").texts(css(".rulings p"))
}
