// These tests break each rule in `State.rules` on purpose. The mutations never do, so nothing else
// would notice if a rule were weakened or removed.
import ./games { monday_pairs }

// Returns the name of the rule that stops `user_id` from making this edit, or "". Di is a director.
fn broken_rule(before: State, user_id: Str, make_edit: fn(edit State)) -> Text {
  role = if user_id == "di" { Role.director } else { Role.member }
  var after = copy before, tx = saved_state.fake_tx(user_id, Moment.epoch(), role.rank())
  make_edit(edit after)
  saved_state.run_rules(before, after, edit tx)
  if tx.broken_rule is some(rule) { "{rule.text()}" } else { "" }
}

test "only a director can set someone else's name" {
  expect broken_rule(State {}, each("ann", "di"), db => db.names.put("ann", "Ann")) == ""
  expect broken_rule(State {}, "bo", db => db.names.put("ann", "Ann")).contains("else's name")
}

test "only a director can set up a game" {
  new_game = Game { details: monday_pairs() }
  expect broken_rule(State {}, "di", db => db.games.put("g", new_game)) == ""
  expect broken_rule(State {}, "ann", db => db.games.put("g", new_game)).contains("run a game")
}
