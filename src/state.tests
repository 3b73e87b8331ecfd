// These tests break each rule in `State.rules` on purpose. The mutations never do, so nothing else
// would notice if a rule were weakened or removed.
import server/private_rows { Private }
import ../share/entry { Status }
import ../share/movement { Plan }
import ../share/score { Points, Score }
import ./game { Pair, Player, Stage }
import ./helpers/evening { monday_pairs }

// Returns the name of the rule that stops `user_id` from making this edit, or "". Di is a director.
fn broken_rule(before: State, user_id: Str, make_edit: fn(edit State)) -> Text {
  role = if user_id == "di" { Role.director } else { Role.member }
  var after = copy before, tx = saved_state.fake_tx(user_id, Moment.epoch(), role.rank())
  make_edit(edit after)
  saved_state.run_rules(before, after, edit tx)
  if tx.broken_rule is some(rule) { "{rule.text()}" } else { "" }
}

test "only a director can set someone else's name" {
  expect broken_rule(State {}, each("ann", "di"), db => db.names.put("ann", "Ann")) == ""
  expect broken_rule(State {}, "bo", db => db.names.put("ann", "Ann")).contains("else's name")
}

test "only a director can set up a game" {
  new_game = Game { details: monday_pairs() }
  expect broken_rule(State {}, "di", db => db.games.put("g", new_game)) == ""
  expect broken_rule(State {}, "ann", db => db.games.put("g", new_game)).contains("run a game")
}

fn pair_with(member_id: Str) -> Pair {
  Pair {
    id: member_id,
    first: Player { name: "A guest" },
    second: Player { name: "A member", member_id },
  }
}

// Ann, Bo, Cy and Ed each have a pair in the game "g".
fn signing_up() -> State {
  var db = State {}
  db.games.put("g", Game {
    details: monday_pairs(),
    pairs: ["ann", "bo", "cy", "ed"].map(id => pair_with(id)),
  })

  db
}

fn rule_against(before: State, user_id: Str, edit_game: fn(edit Game)) -> Text {
  broken_rule(before, user_id, db => { _ = db.games.update("g", edit_game) })
}

test "a member can add or remove only their own pair" {
  expect rule_against(signing_up(), "flo", it => it.pairs.push(pair_with("flo"))) == ""
  expect rule_against(signing_up(), each("ed", "di"), it => it.pairs.truncate(3)) == ""
  expect rule_against(signing_up(), "ann", it => it.pairs.push(pair_with("flo")))
    .contains("run a game")
  expect rule_against(signing_up(), "ann", it => it.pairs.truncate(3)).contains("run a game")
  expect rule_against(signing_up(), "ann", it => { it.stage = :playing }).contains("run a game")
}

test "nobody is in two pairs" {
  expect rule_against(signing_up(), "di", it => it.pairs.push(pair_with("bo")))
    .contains("two pairs")
}

// On board 1 at table 1, Ed sits North–South and Ann sits East–West.
fn at_stage(stage: Stage) -> State {
  var db = signing_up()
  plan = Plan { movement: :howell, rounds: 3, boards_per_round: 1 }
  _ = db.games.update("g", it => { it = Game { ..it, stage, plan, schedule: plan.schedule(4) } })
  db
}

test "play that has ended never starts again, and a game that was played isn't deleted" {
  earlier = each(Stage.signing_up, Stage.playing)
  expect rule_against(at_stage(:ended), "di", it => { it.stage = earlier }).contains("in order")
  expect broken_rule(at_stage(each(:playing, :ended)), "di", db => db.games.remove("g"))
    .contains("in order")
  expect broken_rule(signing_up(), "di", db => db.games.remove("g")) == ""
}

test "pairs and seats are fixed once play starts" {
  db = at_stage(each(:playing, :ended))
  expect rule_against(db, "di", it => it.pairs.swap(0, 1)).contains("are fixed")
  expect rule_against(db, "di", it => it.schedule.truncate(1)).contains("are fixed")
  expect rule_against(db, "di", it => { it.plan = none }).contains("are fixed")
  expect rule_against(db, "di", it => {
    it.plan = it.plan.map(plan => Plan { ..plan, is_scaled: true })
  }).contains("are fixed")

  expect rule_against(db, "di", it => { it.details.title = "Tuesday Pairs" }) == ""
}

test "play can't start with a schedule that gives a table the same board twice" {
  var seated = at_stage(:playing).games.get("g") else panic("it was just saved")
  expect rule_against(signing_up(), "di", it => { it = copy seated }) == ""
  seated.schedule[1].table = 1
  expect rule_against(signing_up(), "di", it => { it = copy seated }).contains("a board twice")
}

const first_key: ResultKey = ("g", 1, 1)

fn put_result(edit db: State, status: Status, points: Points = 420) {
  db.results.put(first_key, TableResult { status, score: Private("g", Score.points(points)) })
}

fn with_result(status: Status, stage: Stage = :playing) -> State {
  var db = at_stage(stage)
  put_result(edit db, status)
  db
}

fn may_save(before: State, user_id: Str, status: Status, points: Points = 420) -> Bool {
  broken_rule(before, user_id, db => put_result(edit db, status, points)) == ""
}

test "only a pair at the table enters a result, for their own side and during play" {
  expect may_save(at_stage(:playing), "ann", :entered(:east_west))
  expect not may_save(at_stage(:playing), each("ed", "bo", "di"), :entered(:east_west))
  expect not may_save(at_stage(:ended), "ann", :entered(:east_west))
  expect not may_save(at_stage(:playing), "ann", each(:confirmed, :ruled))
}

test "a score can't be saved where its game couldn't read it" {
  stray = TableResult { status: :entered(:east_west), score: Private("h", Score.points(420)) }
  expect broken_rule(at_stage(:playing), "ann", db => db.results.put(first_key, stray))
    .contains("belongs to its game")
}

test "only the opponents confirm a result, and just as it was entered" {
  entered = with_result(each(:entered(:east_west), :disputed(:east_west)))
  expect may_save(entered, "ed", :confirmed)
  expect not may_save(entered, each("ann", "bo", "di"), :confirmed)
  expect not may_save(entered, "ed", :confirmed, points: 450)
  expect not may_save(entered, each("ann", "ed"), :disputed(:north_south))
}

test "a pair can't change a result that counts, and nobody deletes one without a record" {
  settled = with_result(each(:confirmed, :ruled))
  expect not may_save(settled, "ann", :entered(:east_west))
  expect broken_rule(settled, each("ann", "di"), db => db.results.remove(first_key)) != ""
  expect rule_against(settled, "di", it => { it.stage = :signing_up }).contains("had results")
}

fn put_ruling(edit db: State, reason: Str = "") {
  put_result(edit db, :ruled, 450)
  ruling = Ruling {
    director: "Di",
    at: Moment.epoch(),
    old_score: none,
    new_score: :points(450),
    reason,
  }

  db.rulings.put(("g", 1, 1, 1), Private("g", ruling))
}

test "only a director corrects a result, and that's recorded for good" {
  var settled = with_result(:confirmed, each(:playing, :ended))
  expect broken_rule(settled, "di", db => put_ruling(edit db)) == ""
  expect broken_rule(settled, each("ann", "bo"), db => put_ruling(edit db))
    .contains("set by a director")
  expect broken_rule(settled, "di", db => put_result(edit db, :ruled)).contains("is recorded")
  put_ruling(edit settled)
  expect broken_rule(settled, "di", db => put_ruling(edit db, "Another")).contains("never altered")
}

test "a director who is playing can't settle their own result" {
  var entered = with_result(:entered(:east_west))
  _ = entered.games.update("g", it => { it.pairs[0] = pair_with("di") })
  expect broken_rule(entered, "di", db => put_ruling(edit db)).contains("agreed by both pairs")
}

fn clear_result(edit db: State) {
  put_ruling(edit db)
  db.results.remove(first_key)
}

test "only a director clears a result, once it's settled and during play, and that's recorded" {
  var settled = with_result(each(:confirmed, :ruled))
  expect broken_rule(settled, "di", db => clear_result(edit db)) == ""
  expect broken_rule(settled, each("ann", "bo"), db => clear_result(edit db))
    .contains("set by a director")
  expect broken_rule(settled, "di", db => db.results.remove(first_key)).contains("is recorded")
  for fixed in [
    with_result(:entered(:east_west)),
    with_result(:disputed(:east_west)),
    with_result(:confirmed, :ended),
  ] {
    expect broken_rule(fixed, "di", db => clear_result(edit db)).contains("set by a director")
  }

  clear_result(edit settled)
  expect rule_against(settled, "di", it => { it.stage = :signing_up }).contains("had results")
}
