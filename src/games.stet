// The club's games, which every member can see and directors set up.
import server/backend { Staff, Tx, User }
import ./game { Details, Game, Stage }
import ./state { State }

pub data ListedGame { key id: Text, details: Details, stage: Stage }

// Gives the latest date first.
export query list(_: User, db: State) -> List<ListedGame> {
  listed = db.games.all().to_list().map(((id, saved)) => {
    ListedGame { id, details: saved.details, stage: saved.stage }
  })

  listed.sorted_by(it => it.details.date).reversed()
}

export mutation create(_: Staff, edit db: State, edit tx: Tx, details: Details) -> Text {
  id = tx.new_id()
  db.games.insert(id, Game { details })
  id
}
