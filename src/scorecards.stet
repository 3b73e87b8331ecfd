// A pair's evening, round by round.
import calls
import server/backend { User }
import ../share/board { Side }
import ../share/entry { Entry }
import ../share/movement { Count }
import ../share/tally { Tally }
import ./access { Viewer }
import ./counting
import ./doubts
import ./game { NamedPair }
import ./matchpoints
import ./standings { Standing }
import ./state { State }

pub data Line { entry: Entry, is_doubtful: Bool, tally: Tally }

pub data Round { number: Int, table: Int, side: Side, opponents: NamedPair, lines: List<Line> }

// `rounds` leaves out any that the pair sits out, and `round_count` is the game's, once play has
// started. They come together so that the page never has one from before a restart and one from
// after.
pub data Scorecard {
  pair: NamedPair,
  round_count: Count?,
  rounds: List<Round>,
  standing: Standing?,
}

export query mine(user: User, db: State, game_id: Text) -> Scorecard {
  claim if succeeds {
    db.games.row(game_id)?.pair_of(user.id) == result.pair.number
  }

  viewer = access.viewer(db, user, game_id)
  scorecard(db, viewer, viewer.pair() else fail calls.not_found("You aren't playing in this game."))
}

export query of_pair(user: User, db: State, game_id: Text, pair: Int) -> Scorecard {
  // If they could open everyone's during play, they could add up the standings.
  claim if succeeds {
    result.pair.number == pair
      and db.games.row(game_id) is some(played)
      and (played.stage is :ended or played.pair_of(user.id) == pair)
  }

  viewer = access.viewer(db, user, game_id)
  access.check_may_see_scorecard(viewer, pair)
  scorecard(db, viewer, pair)
}

fn scorecard(db: State, viewer: Viewer, pair: Int) -> Scorecard {
  claim result.pair.number == pair
  claim result.rounds.size
    == viewer.game.schedule.count(meeting => meeting.side_of(pair) is not none)
  claim every round in result.rounds {
    any meeting in viewer.game.schedule {
      meeting.table == round.table
        and meeting.pair_on(round.side) == pair
        and round.lines.map(line => line.entry.board) == meeting.boards
    }
  }

  claim every round in result.rounds {
    every line in round.lines {
      line.entry.score == access.score(db, viewer, line.entry.board, round.table)
        and counting.is_due(line.tally, pair, db, viewer, line.entry.board)
    }
  }

  claim every round in result.rounds {
    every line in round.lines {
      line.is_doubtful == doubts.is_marked(db, viewer, line.entry.board, round.table)
    }
  }

  claim if result.standing is some(row) {
    viewer.game.stage is :ended
      and row.pair.number == pair
      and standings.has_own_results(row, db, viewer)
  }

  scale = viewer.game.scale()
  rounds = viewer.game.schedule.filter_map(meeting => {
    side = try meeting.side_of(pair)
    some(Round {
      number: meeting.round,
      table: meeting.table,
      side,
      opponents: viewer.game.named_pair(meeting.pair_on(side.opposite())),
      lines: meeting.boards.map(board => Line {
        entry: access.entry(db, viewer, board, meeting.table),
        is_doubtful: doubts.marked_tables(db, viewer, board).has(meeting.table),
        tally: matchpoints.tally_of(pair, counting.counted(db, viewer, board), scale),
      }),
    })
  })

  ranked = standings.ranked(db, viewer) else []
  standing = ranked.first_where(row => row.pair.number == pair)
  Scorecard {
    pair: viewer.game.named_pair(pair),
    round_count: viewer.game.plan?.rounds,
    rounds,
    standing,
  }
}
