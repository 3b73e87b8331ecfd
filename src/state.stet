// What the server saves, and the rules that it follows. Rows are held in memory, and each change is
// synced to a log on disk before the reply is sent.
import time
import server/members
import server/private_rows { Private }
import server/saved_state
import server/store
import ./game { Game }
import ./roles { Role }
import ./rules
import ./table_result { ResultKey, Ruling, TableResult }

// A form shows the message that follows each `where`.
pub type UserName = Text
  where not it.is_blank() and it.char_count() <= 100, "Enter a name of up to 100 characters."

pub type State {
  // By user id. Show these to others, and not email addresses.
  pub names: store.Table<Text, UserName> = store.Table(),
  pub games: store.Table<Text, Game, store.InMemory, GameIndexes> = store.Table(),  // by id
  pub results: store.Table<ResultKey, TableResult> = store.Table(),

  // By the result's key, and then numbered from 1.
  pub rulings: store.Table<(Text, Int, Int, Int), Private<Ruling>> = store.Table(),
}

pub State is store.Tables

pub data GameIndexes { current: store.Index<time.Date>, past: store.Index<time.Date> }

pub GameIndexes is store.Indexes<Text, Game> {
  fn add_keys(edit self, _id: Text, saved: Game) {
    if saved.stage is :ended {
      @past.add(saved.details.date)
    } else {
      @current.add(saved.details.date)
    }
  }
}

pub const database = saved_state.Database<State>.new()

// Users sign in with an email address that they've shown is theirs. Their session is in a cookie.
pub const store_options: saved_state.Options = saved_state.Options {
  members: members.Options {
    token_transport: :cookie,
    names: :confirmed_emails,
    // So that an admin who leaves can be removed by another. Any admin can then demote or disable
    // the rest, so say that in your README.
    top_role: Role.admin.rank(),
  },
}

pub State is saved_state.Stored {
  keeps_members = true
  keeps_jobs = true
  staff_role = Role.director.rank()  // The lowest rank for an export that takes `Staff`.

  // This runs after every change. If a rule is broken, nothing is saved.
  fn rules(before: State, after: State, edit tx: saved_state.Tx) {
    State { names, games, results, rulings } = after
    is_director = tx.role >= Role.director.rank()

    only_own_name = names.all_changes(before.names, (member_id, _, _) => member_id == tx.user_id)
    tx.guard_rule("only a director can set someone else's name", only_own_name or is_director)

    only_own_pair = games.all_changes(
      before.games,
      (_, was, now) => rules.changes_only_own_pair(was, now, tx.user_id),
    )
    tx.guard_rule("only a director can run a game", only_own_pair or is_director)

    in_order =
      games.all_changes(before.games, (_, was, now) => rules.is_next_stage(was?.stage, now?.stage))
    tx.guard_rule("a game's stages come in order", in_order)

    seats_stay = games.all_changes(before.games, (_, was, now) => rules.keeps_seats(was, now))
    tx.guard_rule("pairs and seats are fixed once play starts", seats_stay)

    nobody_twice =
      games.all_new_values(before.games, it => it.pairs, pairs => rules.has_nobody_twice(pairs))
    tx.guard_rule("nobody is in two pairs", nobody_twice)

    results_keep_seats = games.all_changes(before.games, (id, was, now) => {
      was?.stage != :playing or now?.stage != :signing_up or results.count_under(id) == 0
    })

    tx.guard_rule("a game that has results doesn't go back to sign-up", results_keep_seats)

    is_agreed_or_ruled = results.all_changes(before.results, (key, was, now) => {
      played = before.games.get(key.0) else return false
      rules.is_a_pairs_step(played, key, was, now, tx.user_id)
        or (is_director and rules.is_a_ruling(played, key, was, now, tx.user_id))
    })

    tx.guard_rule("a result is agreed by both pairs, or set by a director", is_agreed_or_ruled)

    is_recorded = results.all_changes(before.results, (key, _, now) => {
      now?.status is not some(:ruled | :not_played)
        or rulings.count_under(key) > before.rulings.count_under(key)
    })

    tx.guard_rule("a director's change is recorded", is_recorded)

    record_is_fixed = rulings.all_old_rows(before.rulings, _ => false)
    tx.guard_rule("the record of changes is never altered", record_is_fixed)
  }
}
