// How a director takes a game from one stage to the next.
import calls { Seen }
import server/backend { Staff }
import ../share/movement { Plan }
import ./access
import ./game { Game }
import ./state { State }

// The director passes the pairs that they planned for, in case one has since come or gone.
export mutation start_play(
  _: Staff,
  edit db: State,
  id: Text,
  pair_ids: Seen<List<Text>>,
  plan: Plan,
) {
  saved = access.game(db, id)
  if saved.stage is not :signing_up { fail calls.invalid("Play has already started.") }
  pair_ids.check_unchanged(
    saved.pairs.map(pair => pair.id),
    "The pairs have just changed. Check them, and start again.",
  )
  if plan.problem(saved.pairs.size) is some(problem) { fail calls.invalid(problem) }
  db.games.put(id, Game {
    ..saved,
    stage: :playing,
    plan,
    schedule: plan.schedule(saved.pairs.size),
  })
}

// For when a pair arrives late, or the movement was wrong.
export mutation return_to_sign_up(_: Staff, edit db: State, id: Text) {
  saved = access.game(db, id)
  if saved.stage is :ended { fail calls.invalid("Play has ended, and can't start again.") }

  // A result that was cleared has left a record.
  if db.results.count_under(id) > 0 or db.rulings.count_under(id) > 0 {
    fail calls.invalid("Results have been entered, so it's too late to change the pairs.")
  }

  db.games.put(id, Game { details: saved.details, pairs: saved.pairs })
}

// Unconfirmed results don't stop this, since a director who is playing may be unable to settle them
// until afterward.
export mutation end_play(_: Staff, edit db: State, id: Text) {
  saved = access.game(db, id)
  if saved.stage is :signing_up { fail calls.invalid("Play hasn't started yet.") }
  db.games.put(id, Game { ..saved, stage: :ended })
}
