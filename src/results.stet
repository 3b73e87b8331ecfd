// One pair enters a result, and their opponents confirm or dispute it. Each passes the entry that
// was on their screen, so nobody confirms or overwrites one that they haven't seen.
import calls { Seen }
import server/backend { User }
import server/private_rows { Private }
import ../share/board { Side }
import ../share/entry { Entry }
import ../share/score { Score }
import ./access
import ./state { State }
import ./table_result { ResultKey, TableResult }

export mutation enter(
  user: User,
  edit db: State,
  game_id: Text,
  seen: Seen<Entry>,
  new_score: Score,
) {
  claim if succeeds {
    db.saved_score((game_id, seen.value.board, seen.value.table)) == new_score
  }

  (key, side) = open_result(db, user, game_id, seen)
  if db.results.get(key)?.status == :entered(side.opposite()) {
    fail calls.invalid("Your opponents have entered this result. Confirm it, or dispute it first.")
  }

  db.results.put(key, TableResult { status: :entered(side), score: Private(game_id, new_score) })
}

export mutation confirm(user: User, edit db: State, game_id: Text, seen: Seen<Entry>) {
  // The score that comes to count is the one that was on their screen.
  spec seen_key = (game_id, seen.value.board, seen.value.table)
  claim if succeeds {
    db.results.row(seen_key)?.status == :confirmed and db.saved_score(seen_key) == seen.value.score
  }

  (key, side) = open_result(db, user, game_id, seen)
  db.results.put(key, TableResult { ..opponents_entry(db, key, side), status: :confirmed })
}

export mutation dispute(user: User, edit db: State, game_id: Text, seen: Seen<Entry>) {
  (key, side) = open_result(db, user, game_id, seen)
  db.results.put(key, TableResult {
    ..opponents_entry(db, key, side),
    status: :disputed(side.opposite()),
  })
}

// Returns the result's key and the user's side, if they may still act on it.
fn open_result(db: State, user: User, game_id: Str, seen: Seen<Entry>) -> (ResultKey, Side) {
  viewer = access.viewer(db, user, game_id)
  (board, table) = (seen.value.board, seen.value.table)
  side = access.side_to_play(viewer, board, table)
  current = access.entry(db, viewer, board, table)
  if current.status is some(status) and status.is_settled() {
    fail calls.invalid("Board {board} is already settled. Only the director can change it now.")
  }

  seen.check_unchanged(current, "Board {board}'s result has just changed. Please check it again.")
  (viewer.key(board, table), side)
}

fn opponents_entry(db: State, key: ResultKey, side: Side) -> TableResult {
  saved = db.results.get(key) else fail calls.invalid("Nobody has entered this result yet.")
  if saved.status is :entered(by) | :disputed(by) and by != side { return saved }
  fail calls.forbidden("Your pair entered this result, so your opponents have to check it.")
}
