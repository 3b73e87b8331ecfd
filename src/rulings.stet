// A director sets, corrects or clears a result.
import calls { Seen }
import server/backend { Tx, User }
import server/private_rows { Private }
import ../share/entry { Entry, Status }
import ../share/score { Score }
import ./access
import ./account
import ./state { State }
import ./table_result { NewResult, Reason, ResultKey, Ruling, TableResult }

const just_changed = "This result has just changed. Please look at it again."

// With no `new_score`, this marks the board as not played at that table.
export mutation set_result(
  user: User,
  edit db: State,
  edit tx: Tx,
  game_id: Text,
  seen: Seen<Entry>,
  new_score: Score?,
  reason: Reason,
) {
  // `State.rules` ties the record to what's saved. This ties that to what the director asked for.
  spec key = (game_id, seen.value.board, seen.value.table)
  claim if succeeds {
    db.saved_score(key) == new_score
      and db.results.row(key)?.status
        == if new_score is none { Status.not_played } else { Status.ruled }
  }

  viewer = access.viewer(db, user, game_id)
  (board, table) = (seen.value.board, seen.value.table)
  current = access.entry_to_correct(db, viewer, board, table)
  seen.check_unchanged(current, just_changed)

  after: NewResult = if new_score is some(ruled) { :score(ruled) } else { :not_played }
  record(edit db, tx, user, game_id, current, after, reason)
  db.results.put((game_id, board, table), match new_score {
    some(ruled) => TableResult { status: :ruled, score: Private(game_id, ruled) }
    none => TableResult { status: :not_played, score: none }
  })
}

// Leaves the table with no result on that board, so that its pairs can enter one.
export mutation clear_result(
  user: User,
  edit db: State,
  edit tx: Tx,
  game_id: Text,
  seen: Seen<Entry>,
  reason: Reason,
) {
  // Just the result that was on their screen goes.
  spec key = (game_id, seen.value.board, seen.value.table)
  claim if succeeds {
    db.results.row(key) is none
      and (old db).results.row(key)?.status == seen.value.status
      and (old db).saved_score(key) == seen.value.score
  }

  claim every other: ResultKey {
    other == key or identical(db.results.row(other), (old db).results.row(other))
  }

  viewer = access.viewer(db, user, game_id)
  (board, table) = (seen.value.board, seen.value.table)
  current = access.entry_to_correct(db, viewer, board, table)
  seen.check_unchanged(current, just_changed)
  if not access.may_clear(db, viewer, board, table) {
    fail calls.invalid(
      if viewer.game.stage is :ended {
        "Play has ended, so a result can be corrected but not cleared."
      } else {
        "Only a result that's settled can be cleared."
      }
    )
  }

  record(edit db, tx, user, game_id, current, :cleared, reason)
  db.results.remove((game_id, board, table))
}

fn record(
  edit db: State,
  tx: Tx,
  user: User,
  game_id: Text,
  before: Entry,
  after: NewResult,
  reason: Reason,
) {
  ruling = Ruling {
    director: account.name_of(db, user.id),
    at: tx.now,
    old_score: before.score,
    new_score: if after is :score(ruled) { ruled } else { none },
    reason,
    old_score_counted: before.status?.counts() == true,
    director_id: user.id,
    is_clearing: after is :cleared,
    was_not_played: before.status == :not_played,
  }

  earlier = db.rulings.count_under((game_id, before.board, before.table))
  db.rulings.insert((game_id, before.board, before.table, earlier + 1), Private(game_id, ruling))
}
