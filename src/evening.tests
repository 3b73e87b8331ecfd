// A small game that the other tests share. It's a Howell for four pairs, with two boards a round.
//
//   Boards   Table 1 (N–S v E–W)   Table 2
//   1, 2     Di v Ann              Bo v Cy
//   3, 4     Di v Bo               Cy v Ann
//   5, 6     Di v Cy               Ann v Bo
import calls { ExportCall, Seen }
import server/scenarios { TestClient }
import ../share/movement { Plan }
import ./account { joined, signed_in }
import ./games { monday_pairs }
import ./pairs { sign_up }
import ./stages

pub data Evening {
  id: Text,
  director: TestClient,
  ann: TestClient,
  bo: TestClient,
  cy: TestClient,
  di: TestClient,
}

pub const small_howell = Plan { movement: :howell, rounds: 3, boards_per_round: 2 }

pub fn signed_up() -> Evening {
  director = signed_in("admin")
  id = director.send(Server.games.create(monday_pairs()))
  (ann, bo, cy, di) = (joined("Ann"), joined("Bo"), joined("Cy"), joined("Di"))
  sign_up(ann, id, "Al")
  sign_up(bo, id, "Bea")
  sign_up(cy, id, "Cas")
  sign_up(di, id, "Dot")
  Evening { id, director, ann, bo, cy, di }
}

pub fn in_play() -> Evening {
  evening = signed_up()
  evening.director.send(evening.starting(small_howell))
  evening
}

pub fn Evening.starting(self, plan: Plan) -> ExportCall<()> {
  pair_ids = @director.send(Server.games.overview(@id)).pairs.map(pair => pair.id)
  Server.stages.start_play(@id, Seen.of(pair_ids), plan)
}
