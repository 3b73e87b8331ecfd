// One pair enters a result, and their opponents confirm or dispute it. Each passes the entry that
// was on their screen, so nobody confirms or overwrites one that they haven't seen.
import calls { Seen }
import server/backend { User }
import server/private_rows { Private }
import ../share/board { Side }
import ../share/entry { Entry }
import ../share/score { Score }
import ./access
import ./state { State }
import ./table_result { ResultKey, TableResult }

export mutation enter(
  user: User,
  edit db: State,
  game_id: Text,
  seen: Seen<Entry>,
  new_score: Score,
) {
  spec seen_key = (game_id, seen.value.board, seen.value.table)
  claim if succeeds {
    db.saved_score(seen_key) == new_score and new_score is not :award(_)
  }

  // Either pair at the table can make the first entry.
  claim if acting_side(old db, user, game_id, seen.value) is not none
      and seen.value.status is none
      and new_score is not :award(_) {
    succeeds
  }

  (key, side) = open_result(db, user, game_id, seen)
  if new_score is :award(_) {
    fail calls.forbidden("A pair can't enter an award. Call the director.")
  }

  if db.results.get(key)?.status == :entered(side.opposite()) {
    fail calls.invalid("Your opponents have entered this result. Confirm it, or dispute it first.")
  }

  db.results.put(key, TableResult { status: :entered(side), score: Private(game_id, new_score) })
}

export mutation confirm(user: User, edit db: State, game_id: Text, seen: Seen<Entry>) {
  // The score that comes to count is the one that was on their screen.
  spec seen_key = (game_id, seen.value.board, seen.value.table)
  claim if succeeds {
    db.results.row(seen_key)?.status == :confirmed and db.saved_score(seen_key) == seen.value.score
  }

  claim succeeds == may_answer(old db, user, game_id, seen.value)

  (key, side) = open_result(db, user, game_id, seen)
  db.results.put(key, TableResult { ..opponents_entry(db, key, side), status: :confirmed })
}

export mutation dispute(user: User, edit db: State, game_id: Text, seen: Seen<Entry>) {
  claim succeeds == may_answer(old db, user, game_id, seen.value)
  claim if succeeds {
    db.results.row((game_id, seen.value.board, seen.value.table))?.status is some(:disputed(_))
  }

  (key, side) = open_result(db, user, game_id, seen)
  db.results.put(key, TableResult {
    ..opponents_entry(db, key, side),
    status: :disputed(side.opposite()),
  })
}

// Returns the result's key and the user's side, if they may still act on it.
fn open_result(db: State, user: User, game_id: Str, seen: Seen<Entry>) -> (ResultKey, Side) {
  viewer = access.viewer(db, user, game_id)
  (board, table) = (seen.value.board, seen.value.table)
  side = access.side_to_play(viewer, board, table)
  current = access.entry(db, viewer, board, table)
  if current.status is some(status) and status.is_settled() {
    fail calls.invalid("Board {board} is already settled. Only the director can change it now.")
  }

  seen.check_unchanged(current, "Board {board}'s result has just changed. Please check it again.")
  (viewer.key(board, table), side)
}

fn opponents_entry(db: State, key: ResultKey, side: Side) -> TableResult {
  saved = db.results.get(key) else fail calls.invalid("Nobody has entered this result yet.")
  if saved.status is :entered(by) | :disputed(by) and by != side { return saved }
  fail calls.forbidden("Your pair entered this result, so your opponents have to check it.")
}

// The user's side, if they're playing at this result's table and their screen is up to date.
spec fn acting_side(db: State, user: User, game_id: Text, shown: Entry) -> Side? {
  played = try db.games.row(game_id)
  key = (game_id, shown.board, shown.table)
  is_current = shown.seats == played.seats_at(shown.board, shown.table)
    and shown.status == db.results.row(key)?.status
    and shown.score == db.saved_score(key)
  if played.stage is :playing and is_current {
    played.side_of(user.id, shown.board, shown.table)
  } else {
    none
  }
}

// Whether they can confirm or dispute it, which takes an entry from the other side.
spec fn may_answer(db: State, user: User, game_id: Text, shown: Entry) -> Bool {
  acting_side(db, user, game_id, shown) is some(side)
    and shown.status is some(:entered(by) | :disputed(by))
    and by != side
}
