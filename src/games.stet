// The club's games, which every member can see and directors set up.
import calls { Edit }
import server/backend { Staff, Tx, User }
import ../share/movement { Meeting, Plan }
import ./access
import ./game { Details, Game, Stage }
import ./state { State }

pub data ListedGame { key id: Text, details: Details, stage: Stage }

// Gives the latest date first.
export query list(_: User, db: State) -> List<ListedGame> {
  listed = db.games.all().to_list().map(((id, saved)) => {
    ListedGame { id, details: saved.details, stage: saved.stage }
  })

  listed.sorted_by(it => it.details.date).reversed()
}

pub data ListedPair { key id: Text, names: Text, has_account: Bool, may_remove: Bool }

// What each of a game's screens needs to know about it.
pub data Overview {
  id: Text,
  details: Details,
  stage: Stage,
  pairs: List<ListedPair>,
  plan: Plan?,
  schedule: List<Meeting>,
  my_pair: Int?,
  is_director: Bool,
}

export query overview(user: User, db: State, id: Text) -> Overview {
  saved = access.game(db, id)
  Overview {
    id,
    details: saved.details,
    stage: saved.stage,
    pairs: saved.pairs.map(pair => ListedPair {
      id: pair.id,
      names: pair.names(),
      has_account: pair.first.member_id is not none or pair.second.member_id is not none,
      may_remove: saved.stage is :signing_up and access.may_change_pair(user, pair),
    }),
    plan: saved.plan,
    schedule: saved.schedule,
    my_pair: saved.pair_of(user.id),
    is_director: access.is_director(user),
  }
}

export mutation create(_: Staff, edit db: State, edit tx: Tx, details: Details) -> Text {
  id = tx.new_id()
  db.games.insert(id, Game { details })
  id
}

export mutation update(_: Staff, edit db: State, id: Text, change: Edit<Details>) -> Details {
  saved = access.game(db, id)
  details = change.over(saved.details)
  db.games.put(id, Game { ..saved, details })
  details
}

export mutation delete(_: Staff, edit db: State, id: Text) {
  if access.game(db, id).stage is not :signing_up {
    fail calls.invalid("A game can't be deleted once play has started.")
  }

  db.games.remove(id)
}
