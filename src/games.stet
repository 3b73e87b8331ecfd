// The club's games, which every member can see and directors set up.
import server/backend { Staff, Tx, User }
import ./access
import ./game { Details, Game, Stage }
import ./state { State }

pub data ListedGame { key id: Text, details: Details, stage: Stage }

// Gives the latest date first.
export query list(_: User, db: State) -> List<ListedGame> {
  listed = db.games.all().to_list().map(((id, saved)) => {
    ListedGame { id, details: saved.details, stage: saved.stage }
  })

  listed.sorted_by(it => it.details.date).reversed()
}

pub data ListedPair { key id: Text, names: Text, has_account: Bool, may_remove: Bool }

// What each of a game's screens needs to know about it.
pub data Overview {
  id: Text,
  details: Details,
  stage: Stage,
  pairs: List<ListedPair>,
  my_pair: Int?,
  is_director: Bool,
}

export query overview(user: User, db: State, id: Text) -> Overview {
  saved = access.game(db, id)
  Overview {
    id,
    details: saved.details,
    stage: saved.stage,
    pairs: saved.pairs.map(pair => ListedPair {
      id: pair.id,
      names: pair.names(),
      has_account: pair.first.member_id is not none or pair.second.member_id is not none,
      may_remove: access.may_change_pair(user, pair),
    }),
    my_pair: saved.pair_of(user.id),
    is_director: access.is_director(user),
  }
}

export mutation create(_: Staff, edit db: State, edit tx: Tx, details: Details) -> Text {
  id = tx.new_id()
  db.games.insert(id, Game { details })
  id
}
