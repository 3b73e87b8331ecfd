// Who may see and do what. Queries and mutations get their rows from these functions, and don't
// test the user themselves.
import calls
import server/backend { User }
import ./game { Game, Pair }
import ./roles { Role }
import ./state { State }

pub fn is_director(user: User) -> Bool { user.role >= Role.director.rank() }

// Every member may see a game's pairs and seats.
pub fn game(db: State, id: Str) -> Game {
  db.games.get(id) else fail calls.not_found("There's no such game. It may have been deleted.")
}

pub fn may_change_pair(user: User, pair: Pair) -> Bool { is_director(user) or pair.has(user.id) }

pub fn check_may_change_pair(user: User, pair: Pair) {
  if not may_change_pair(user, pair) {
    fail calls.forbidden("Only a director can add or remove someone else's pair.")
  }
}
