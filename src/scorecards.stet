// A pair's evening, round by round.
import calls
import server/backend { User }
import ../share/board { Side }
import ../share/entry { Entry }
import ../share/tally { Tally }
import ./access { Viewer }
import ./game { NamedPair }
import ./matchpoints
import ./standings { Standing }
import ./state { State }
import ./travellers

pub data Line { entry: Entry, tally: Tally }

pub data Round { number: Int, table: Int, side: Side, opponents: NamedPair, lines: List<Line> }

// `rounds` leaves out any that the pair sits out.
pub data Scorecard { pair: NamedPair, rounds: List<Round>, standing: Standing? }

export query mine(user: User, db: State, game_id: Text) -> Scorecard {
  viewer = access.viewer(db, user, game_id)
  scorecard(db, viewer, viewer.pair() else fail calls.not_found("You aren't playing in this game."))
}

export query of_pair(user: User, db: State, game_id: Text, pair: Int) -> Scorecard {
  viewer = access.viewer(db, user, game_id)
  access.check_may_see_scorecard(viewer, pair)
  scorecard(db, viewer, pair)
}

fn scorecard(db: State, viewer: Viewer, pair: Int) -> Scorecard {
  rounds = viewer.game.schedule.filter_map(meeting => {
    side = try meeting.side_of(pair)
    some(Round {
      number: meeting.round,
      table: meeting.table,
      side,
      opponents: viewer.game.named_pair(meeting.pair_on(side.opposite())),
      lines: meeting.boards.map(board => Line {
        entry: access.entry(db, viewer, board, meeting.table),
        tally: matchpoints.award_to(pair, travellers.counted(db, viewer, board)),
      }),
    })
  })

  ranked = standings.ranked(db, viewer) else []
  standing = ranked.first_where(row => row.pair.number == pair)
  Scorecard { pair: viewer.game.named_pair(pair), rounds, standing }
}
