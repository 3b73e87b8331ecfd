// A small game that the other tests share. It's a Howell for four pairs, with two boards a round.
//
//   Boards   Table 1 (N–S v E–W)   Table 2
//   1, 2     Di v Ann              Bo v Cy
//   3, 4     Di v Bo               Cy v Ann
//   5, 6     Di v Cy               Ann v Bo
import calls { ExportCall, Seen }
import server/scenarios { TestClient }
import ../share/board { BoardNumber }
import ../share/entry { Entry }
import ../share/movement { Plan }
import ../share/score { Points, Score }
import ./games { monday_pairs }
import ./helpers/accounts { joined, signed_in }
import ./pairs { sign_up }
import ./results
import ./rulings
import ./scorecards
import ./stages

pub data Evening {
  id: Text,
  director: TestClient,
  ann: TestClient,
  bo: TestClient,
  cy: TestClient,
  di: TestClient,
}

pub const small_howell = Plan { movement: :howell, rounds: 3, boards_per_round: 2 }

pub fn signed_up() -> Evening {
  director = signed_in("admin")
  id = director.send(Server.games.create(monday_pairs()))
  (ann, bo, cy, di) = (joined("Ann"), joined("Bo"), joined("Cy"), joined("Di"))
  sign_up(ann, id, "Al")
  sign_up(bo, id, "Bea")
  sign_up(cy, id, "Cas")
  sign_up(di, id, "Dot")
  Evening { id, director, ann, bo, cy, di }
}

pub fn in_play() -> Evening {
  evening = signed_up()
  evening.director.send(evening.starting(small_howell))
  evening
}

pub fn Evening.starting(self, plan: Plan) -> ExportCall<()> {
  pair_ids = @director.send(Server.games.overview(@id)).pairs.map(pair => pair.id)
  Server.stages.start_play(@id, Seen.of(pair_ids), plan)
}

// Goes back to sign-up, moves the pair at `from` in front of the one at `to`, and starts again.
pub fn Evening.reseat(self, from: Int, to: Int?) {
  @director.send(Server.stages.return_to_sign_up(@id))
  listed = @director.send(Server.games.overview(@id)).pairs
  @director.send(Server.pairs.move(@id, listed[from].id, to.map(at => copy listed[at].id)))
  @director.send(@starting(small_howell))
}

// A board's result, as it is on a player's scorecard.
pub fn Evening.entry(self, player: TestClient, board: BoardNumber) -> Entry {
  lines = player.send(Server.scorecards.mine(@id)).rounds.flat_map(round => round.lines)
  (lines.first_where(line => line.entry.board == board) else panic("they don't play it")).entry
}

// `points` is what North–South won.
pub fn Evening.entering(
  self,
  player: TestClient,
  board: BoardNumber,
  points: Points,
) -> ExportCall<()> {
  Server.results.enter(@id, Seen.of(@entry(player, board)), :points(points))
}

pub fn Evening.enter(self, player: TestClient, board: BoardNumber, points: Points) {
  player.send(@entering(player, board, points))
}

pub fn Evening.confirm(self, player: TestClient, board: BoardNumber) {
  player.send(Server.results.confirm(@id, Seen.of(@entry(player, board))))
}

pub fn Evening.dispute(self, player: TestClient, board: BoardNumber) {
  player.send(Server.results.dispute(@id, Seen.of(@entry(player, board))))
}

// Has one pair enter North–South's points, and the other confirm them.
pub fn Evening.agree(
  self,
  board: BoardNumber,
  first: TestClient,
  second: TestClient,
  points: Points,
) {
  @enter(first, board, points)
  @confirm(second, board)
}

// The call that clears the result that's on a player's scorecard.
pub fn Evening.clearing(self, player: TestClient, board: BoardNumber) -> ExportCall<()> {
  Server.rulings.clear_result(@id, Seen.of(@entry(player, board)), "")
}

// Has the director set the result that's on a player's scorecard.
pub fn Evening.rule(self, player: TestClient, board: BoardNumber, new_score: Score?) {
  @director.send(Server.rulings.set_result(@id, Seen.of(@entry(player, board)), new_score, ""))
}
