// The club's games, which every member can see and directors set up.
import calls { Edit }
import server/backend { Staff, Tx, User }
import ../share/movement { Meeting, Plan }
import ./access { Viewer }
import ./game { Details, Game, Player, Stage }
import ./standings { Standing }
import ./state { State }

// A game has `winners` and `my_standing` once play has ended.
pub data ListedGame {
  key id: Text,
  details: Details,
  stage: Stage,
  pair_count: Int,
  my_pair: Int?,
  winners: List<Standing>,
  my_standing: Standing?,
}

// `earlier` is what to pass as `before` for the next page of past games, if there is one.
pub data Calendar { current: List<ListedGame>, past: List<ListedGame>, earlier: Text? }

const page_size = 10

export query list(user: User, db: State, before: Text?) -> Calendar {
  current = db.games.all_by(it => it.current).keys()
  past = db.games
    .all_by(it => it.past)
    .reversed()
    .page(before else "", page_size, (id, _) => some(copy id))
  Calendar {
    current: current.map(id => listed(db, access.viewer(db, user, id))),
    past: past.items.map(id => listed(db, access.viewer(db, user, id))),
    earlier: past.next,
  }
}

fn listed(db: State, viewer: Viewer) -> ListedGame {
  claim if viewer.game.stage is not :ended {
    result.winners.is_empty() and result.my_standing is none
  }

  claim every row in result.winners {
    row.place?.number == 1 and standings.has_own_results(row, db, viewer)
  }

  claim if result.my_standing is some(row) {
    row.pair.number == viewer.pair() and standings.has_own_results(row, db, viewer)
  }

  ranked = standings.ranked(db, viewer) else []
  ListedGame {
    id: viewer.game_id,
    details: viewer.game.details,
    stage: viewer.game.stage,
    pair_count: viewer.game.pairs.size,
    my_pair: viewer.pair(),
    winners: ranked.filter(row => row.place?.number == 1),
    my_standing: ranked.first_where(row => row.pair.number == viewer.pair()),
  }
}

pub data ListedPair { key id: Text, names: Text, has_account: Bool, may_remove: Bool }

// What each of a game's screens needs to know about it.
pub data Overview {
  id: Text,
  details: Details,
  stage: Stage,
  pairs: List<ListedPair>,
  plan: Plan?,
  schedule: List<Meeting>,
  my_pair: Int?,
  is_director: Bool,
}

export query overview(user: User, db: State, id: Text) -> Overview {
  saved = access.game(db, id)
  Overview {
    id,
    details: saved.details,
    stage: saved.stage,
    pairs: saved.pairs.map(pair => ListedPair {
      id: pair.id,
      names: pair.names(),
      has_account: has_account(db, pair.first) or has_account(db, pair.second),
      may_remove: saved.stage is :signing_up and access.may_change_pair(user, pair),
    }),
    plan: saved.plan,
    schedule: saved.schedule,
    my_pair: saved.pair_of(user.id),
    is_director: access.is_director(user),
  }
}

// A pair keeps the id of someone whose invitation is deleted, but `names` doesn't.
fn has_account(db: State, player: Player) -> Bool {
  player.member_id is some(id) and db.names.has(id)
}

export mutation create(_: Staff, edit db: State, edit tx: Tx, details: Details) -> Text {
  id = tx.new_id()
  db.games.insert(id, Game { details })
  id
}

export mutation update(_: Staff, edit db: State, id: Text, change: Edit<Details>) -> Details {
  saved = access.game(db, id)
  details = change.over(saved.details)
  db.games.put(id, Game { ..saved, details })
  details
}

export mutation delete(_: Staff, edit db: State, id: Text) {
  if access.game(db, id).stage is not :signing_up {
    fail calls.invalid("A game can't be deleted once play has started.")
  }

  db.games.remove(id)
}
