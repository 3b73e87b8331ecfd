// A director sets or corrects a result, during play or after it.
import calls { Seen }
import server/backend { Tx, User }
import server/private_rows { Private }
import ../share/entry { Entry, Status }
import ../share/score { Score }
import ./access
import ./account
import ./state { State }
import ./table_result { Reason, Ruling, TableResult }

// With no `new_score`, this marks the board as not played at that table.
export mutation set_result(
  user: User,
  edit db: State,
  edit tx: Tx,
  game_id: Text,
  seen: Seen<Entry>,
  new_score: Score?,
  reason: Reason,
) {
  // `State.rules` ties the record to what's saved. This ties that to what the director asked for.
  spec key = (game_id, seen.value.board, seen.value.table)
  claim if succeeds {
    db.saved_score(key) == new_score
      and db.results.row(key)?.status
        == if new_score is none { Status.not_played } else { Status.ruled }
  }

  viewer = access.viewer(db, user, game_id)
  (board, table) = (seen.value.board, seen.value.table)
  current = access.entry_to_correct(db, viewer, board, table)
  seen.check_unchanged(current, "This result has just changed. Please look at it again.")

  ruling = Ruling {
    director: account.name_of(db, user.id),
    at: tx.now,
    old_score: current.score,
    new_score,
    reason,
    old_score_counted: current.status?.counts() == true,
    director_id: user.id,
  }

  earlier = db.rulings.count_under((game_id, board, table))
  db.rulings.insert((game_id, board, table, earlier + 1), Private(game_id, ruling))
  db.results.put((game_id, board, table), match new_score {
    some(ruled) => TableResult { status: :ruled, score: Private(game_id, ruled) }
    none => TableResult { status: :not_played, score: none }
  })
}
