// Each mutation of a result compares the saved entry with one that its caller passes. This proves
// that nobody can use that to test a guess at a hidden score. Nothing calls these functions.
import calls { Seen }
import server/backend { Tx, User }
import server/private_rows { Private }
import ../share/entry { Entry }
import ../share/score { Score }
import ./access
import ./results
import ./rulings
import ./state { State }
import ./table_result { Reason, ResultKey, TableResult }

pub data Swap { key: ResultKey, other_score: Score }

// Gives a result another score, but only if it has one that's hidden from this user.
fn swapped(db: State, user: User, swap: Swap) -> State {
  var changed = copy db
  (game_id, board, table) = swap.key
  saved = db.results.get(swap.key) else return changed
  viewer = access.viewer(db, user, game_id) catch _ { return changed }
  if saved.score?.owner == game_id and access.score(db, viewer, board, table) is none {
    changed.results.put(swap.key, TableResult {
      ..saved,
      score: Private(game_id, swap.other_score),
    })
  }

  changed
}

fn refusal<E>(call: fn() fails E) -> E? {
  call() catch failure { return failure }
  none
}

pub type PairsCall = enter(Score) | confirm | dispute

fn send(user: User, edit db: State, game_id: Text, guess: Seen<Entry>, call: PairsCall) {
  match call {
    :enter(new_score) => results.enter(user, edit db, game_id, guess, new_score)
    :confirm => results.confirm(user, edit db, game_id, guess)
    :dispute => results.dispute(user, edit db, game_id, guess)
  }
}

pub fn a_pairs_call_tells_no_hidden_score(
  user: User,
  edit db: State,
  game_id: Text,
  guess: Seen<Entry>,
  call: PairsCall,
  swap: Swap,
) -> ProofOnly<Bool> fails nothing {
  claim result

  var changed = swapped(db, user, swap)
  first = refusal(() => send(user, edit db, game_id, guess, call))

  // allow(lost-edit): only the refusals are compared.
  second = refusal(() => send(user, edit changed, game_id, guess, call))
  proof_only(identical(first, second))
}

pub fn a_correction_tells_no_hidden_score(
  user: User,
  edit db: State,
  edit tx: Tx,
  game_id: Text,
  guess: Seen<Entry>,
  new_score: Score?,
  reason: Reason,
  swap: Swap,
) -> ProofOnly<Bool> fails nothing {
  claim result

  var changed = swapped(db, user, swap)
  first =
    refusal(() => rulings.set_result(user, edit db, edit tx, game_id, guess, new_score, reason))
  second = refusal(() => {
    // allow(lost-edit): only the refusals are compared.
    rulings.set_result(user, edit changed, edit tx, game_id, guess, new_score, reason)
  })

  proof_only(identical(first, second))
}

pub fn a_clearing_tells_no_hidden_score(
  user: User,
  edit db: State,
  edit tx: Tx,
  game_id: Text,
  guess: Seen<Entry>,
  reason: Reason,
  swap: Swap,
) -> ProofOnly<Bool> fails nothing {
  claim result

  var changed = swapped(db, user, swap)
  first = refusal(() => rulings.clear_result(user, edit db, edit tx, game_id, guess, reason))

  // allow(lost-edit): only the refusals are compared.
  second = refusal(() => rulings.clear_result(user, edit changed, edit tx, game_id, guess, reason))
  proof_only(identical(first, second))
}
