// What the server saves, and the rules that it follows. Rows are held in memory, and each change is
// synced to a log on disk before the reply is sent.
import time
import server/members
import server/private_rows { Private }
import server/saved_state
import server/store
import ../share/score { Score }
import ./game { Game }
import ./roles { Role }
import ./rules
import ./table_result { ResultKey, Ruling, TableResult }

// A form shows the message that follows each `where`.
pub type UserName = Text
  where not it.is_blank() and it.char_count() <= 100, "Enter a name of up to 100 characters."

pub type State {
  // By user id. Show these to others, and not email addresses.
  pub names: store.Table<Text, UserName> = store.Table(),
  pub games: store.Table<Text, Game, store.InMemory, GameIndexes> = store.Table(),  // by id
  pub results: store.Table<ResultKey, TableResult> = store.Table(),

  // By the result's key, and then numbered from 1.
  pub rulings: store.Table<(Text, Int, Int, Int), Private<Ruling>> = store.Table(),
}

pub State is store.Tables

// `State.invariants` keeps these two true.
pub spec fn State.games_are_well_seated(self) -> Bool {
  every id: Text {
    if @games.row(id) is some(saved) { rules.is_well_seated(saved) }
  }
}

pub spec fn State.scores_are_readable(self) -> Bool {
  every key: ResultKey {
    if @results.row(key)?.score is some(saved) { saved.owner == key.0 }
  }
}

// Whether this result has been confirmed, or set by a director.
pub spec fn State.counts(self, key: ResultKey) -> Bool {
  @results.row(key)?.status is some(:confirmed | :ruled)
}

// The score that's saved, whoever may see it. Only a claim can call this.
pub spec fn State.saved_score(self, key: ResultKey) -> Score? {
  (try @results.row(key)?.score).read(private_rows.read_as(key.0))
}

// An award is never a pair's entry, confirmed or not.
spec fn State.awards_are_ruled(self) -> Bool {
  every key: ResultKey {
    if @saved_score(key) is some(:award(_)) { @results.row(key)?.status == :ruled }
  }
}

// Each record that a change adds has the account and the name of the director who made it, the
// time, the score before and after, whether the board had been marked as not played, and whether it
// cleared the result. It comes last among that result's records.
spec fn State.has_true_records_since(
  self,
  before: State,
  user_id: Str,
  now: Moment,
  is_director: Bool,
) -> Bool {
  every key: (Text, Int, Int, Int) {
    if before.rulings.row(key) is none and @rulings.row(key) is some(added) {
      (game_id, board, table, number) = key
      is_director
        and added.read(private_rows.read_as(game_id)) is some(ruling)
        and ruling.director_id == user_id
        and ruling.director == (before.names.row(user_id) else "")
        and ruling.at == now
        and ruling.old_score == before.saved_score((game_id, board, table))
        and ruling.old_score_counted == before.counts((game_id, board, table))
        and ruling.was_not_played
          == (before.results.row((game_id, board, table))?.status == :not_played)
        and ruling.new_score == @saved_score((game_id, board, table))
        and ruling.is_clearing == (@results.row((game_id, board, table)) is none)
        and number == before.rulings.count_under((game_id, board, table)) + 1
    }
  }
}

pub data GameIndexes { current: store.Index<time.Date>, past: store.Index<time.Date> }

pub GameIndexes is store.Indexes<Text, Game> {
  fn add_keys(edit self, _id: Text, saved: Game) {
    if saved.stage is :ended {
      @past.add(saved.details.date)
    } else {
      @current.add(saved.details.date)
    }
  }
}

pub const database = saved_state.Database<State>.new()

// Users sign in with an email address that they've shown is theirs. Their session is in a cookie.
pub const store_options: saved_state.Options = saved_state.Options {
  members: members.Options {
    token_transport: :cookie,
    names: :confirmed_emails,
    // So that an admin who leaves can be removed by another. Any admin can then demote or disable
    // the rest.
    top_role: Role.admin.rank(),
  },
}

pub State is saved_state.Stored {
  keeps_members = true
  keeps_jobs = true
  staff_role = Role.director.rank()  // The lowest rank for an export that takes `Staff`.

  // This runs after every change. If a rule is broken, nothing is saved.
  fn rules(before: State, after: State, edit tx: saved_state.Tx) {
    // A new table won't compile until it's listed here, so that it isn't left without rules.
    State { names, games: _, results: _, rulings: _ } = after
    is_director = tx.role >= Role.director.rank()

    only_own_name = names.all_changes(before.names, (member_id, _, _) => member_id == tx.user_id)
    tx.guard_rule("only a director can set someone else's name", only_own_name or is_director)
    keep_game_rules(before, after, is_director, edit tx)
    keep_result_rules(before, after, is_director, edit tx)

    // These are proved, and never run. The first two look inside a record or a score, which only
    // access.stet may do. The other two say that no mutation breaks the invariants below.
    if not tx.skips_proof {
      proved require after.has_true_records_since(before, tx.user_id, tx.now, is_director)
      proved require if before.awards_are_ruled() { after.awards_are_ruled() }
      proved require if before.games_are_well_seated() { after.games_are_well_seated() }
      proved require if before.scores_are_readable() { after.scores_are_readable() }
    }
  }

  // These run after every change too, and a new release tests all the saved rows when it starts.
  fn invariants(before: State, after: State, edit checks: saved_state.Checks) {
    are_seated = after.games.all_changes(before.games, (_, _, now) => {
      if now is some(saved) { rules.is_well_seated(saved) } else { true }
    })

    checks.guard_rule("no table or pair meets a board twice", are_seated)
    proved require if before.games_are_well_seated() and checks.have_passed() {
      after.games_are_well_seated()
    }

    // One that belonged to another game couldn't be read, and would drop out of the standings.
    are_readable = after.results.all_changes(before.results, (key, _, now) => {
      if now?.score is some(saved) { saved.owner == key.0 } else { true }
    })

    checks.guard_rule("a score belongs to its game", are_readable)
    proved require if before.scores_are_readable() and checks.have_passed() {
      after.scores_are_readable()
    }
  }
}

// Here and below, `keeps_rule` tests a rule on every change, and the `proved require` after it has
// the prover show that no mutation breaks it. rules.stet has what's asked of each row.
fn keep_game_rules(before: State, after: State, is_director: Bool, edit tx: saved_state.Tx) {
  games = after.games

  only_own_pair = games.all_changes(
    before.games,
    (_, was, now) => rules.changes_only_own_pair(was, now, tx.user_id),
  )
  only_directors_run_games =
    tx.keeps_rule("only a director can run a game", only_own_pair or is_director)
  proved require only_directors_run_games

  in_order =
    games.all_changes(before.games, (_, was, now) => rules.is_next_stage(was?.stage, now?.stage))
  stages_come_in_order = tx.keeps_rule("a game's stages come in order", in_order)
  proved require stages_come_in_order

  same_seats = games.all_changes(before.games, (_, was, now) => rules.keeps_seats(was, now))
  seats_are_fixed = tx.keeps_rule("pairs and seats are fixed once play starts", same_seats)
  proved require seats_are_fixed

  no_results_left = games.all_changes(
    before.games,
    (id, was, now) => rules.goes_back_only_if_unplayed(after, id, was, now),
  )
  played_games_never_go_back =
    tx.keeps_rule("a game that had results doesn't go back to sign-up", no_results_left)
  proved require played_games_never_go_back

  one_pair_each =
    games.all_changes(before.games, (_, was, now) => rules.gives_nobody_a_second_pair(was, now))
  nobody_is_in_two_pairs = tx.keeps_rule("nobody is put in two pairs", one_pair_each)
  proved require nobody_is_in_two_pairs
}

fn keep_result_rules(before: State, after: State, is_director: Bool, edit tx: saved_state.Tx) {
  results = after.results

  allowed_steps = results.all_changes(before.results, (key, was, now) => {
    played = before.games.get(key.0) else return false
    rules.is_a_pairs_step(played, key, was, now, tx.user_id)
      or (is_director and rules.is_a_ruling(played, key, was, now, tx.user_id))
  })

  results_are_agreed_or_ruled =
    tx.keeps_rule("a result is agreed by both pairs, or set by a director", allowed_steps)
  proved require results_are_agreed_or_ruled

  records_added = results.all_changes(
    before.results,
    (key, was, now) => rules.is_recorded_if_ruled(before, after, key, was, now),
  )
  rulings_are_recorded = tx.keeps_rule("a director's change is recorded", records_added)
  proved require rulings_are_recorded

  same_records = after.rulings.all_old_rows(before.rulings, _ => false)
  records_are_never_altered = tx.keeps_rule("the record of changes is never altered", same_records)
  proved require records_are_never_altered
}
