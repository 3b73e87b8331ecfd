// A board's traveller lists its results from every table.
part proofs/travellers

import server/backend { User }
import ../share/board { BoardNumber }
import ../share/entry { Entry }
import ../share/movement { Meeting }
import ../share/score { Score }
import ../share/tally { Tally }
import ./access { Viewer }
import ./counting { counted, is_due }
import ./doubts
import ./game { NamedPair }
import ./matchpoints { tally_of }
import ./state { State }
import ./table_result { ShownRuling }

// Where a result was made, and by whom.
pub data Source {
  entry: Entry,
  north_south: NamedPair,
  east_west: NamedPair,
  rulings: List<ShownRuling>,
  may_clear: Bool,
}

pub data TravellerLine {
  score: Score?,
  is_doubtful: Bool,
  north_south: Tally,
  east_west: Tally,
  source: Source?,
}

pub data BoardLink { key number: BoardNumber, is_open: Bool }

// `lines` is none while the board is hidden from the user.
pub data Traveller {
  lines: List<TravellerLine>?,
  my_pair: Int?,
  may_correct: Bool,
  boards: List<BoardLink>,
}

export query of_board(user: User, db: State, game_id: Text, number: BoardNumber) -> Traveller {
  claim if succeeds {
    reader = access.viewer(db, user, game_id)
    match result.lines {
      some(lines) => has_a_line_for_each_result(lines, db, reader, number)
      none => access.is_hidden(db, reader, number)
    }
  }

  viewer = access.viewer(db, user, game_id)
  Traveller {
    lines: if access.may_see_board(db, viewer, number) {
      lines_of(db, viewer, number)
    } else {
      none
    },
    my_pair: viewer.pair(),
    may_correct: access.may_correct(db, viewer, number),
    boards: viewer.game.boards()
      .map(it => BoardLink { number: it, is_open: access.may_see_board(db, viewer, it) }),
  }
}

fn lines_of(db: State, viewer: Viewer, board: BoardNumber) -> List<TravellerLine> {
  claim every line in result {
    any meeting in viewer.game.schedule {
      meeting.plays(board) and is_line_for(line, meeting, db, viewer, board)
    }
  }

  // No table is left out if the viewer may see its score.
  claim every meeting in viewer.game.schedule {
    if meeting.plays(board) and access.score(db, viewer, board, meeting.table) is not none {
      any line in result { is_line_for(line, meeting, db, viewer, board) }
    }
  }

  claim has_a_line_for_each_result(result, db, viewer, board)

  (deal, scale) = (counted(db, viewer, board), viewer.game.scale())
  meetings = viewer.game.meetings_on(board)
  marked = doubts.marked_tables(db, viewer, board)
  lines = meetings.map(meeting => TravellerLine {
    score: access.score(db, viewer, board, meeting.table),
    is_doubtful: marked.any(table => table == meeting.table),
    north_south: tally_of(meeting.north_south, deal, scale),
    east_west: tally_of(meeting.east_west, deal, scale),
    source: source_of(db, viewer, board, meeting),
  })

  shown = lines
    .filter(line => line.score is not none or line.source is not none)
    .sorted_by(line => best_first(line, board))
  prove every at, meeting in meetings { is_line_for(lines[at], meeting, db, viewer, board) }
  prove every line in lines { line.score is none or shown.has(line) }
  prove every at, meeting in meetings {
    lines[at].score is none or any line in shown { is_line_for(line, meeting, db, viewer, board) }
  }

  proof no_line_is_merged(shown, lines, db, viewer, board)
  shown
}

// Each score or award has as many lines as there are tables where the viewer may see it.
spec fn has_a_line_for_each_result(
  lines: [TravellerLine],
  db: State,
  viewer: Viewer,
  board: BoardNumber,
) -> Bool {
  opaque
  every made: Score {
    lines.count(line => line.score == made)
      == viewer.game.schedule
        .filter(meeting => meeting.plays(board))
        .count(meeting => access.score(db, viewer, board, meeting.table) == made)
  }
}

// The line has that table's score and mark, and its two pairs' points. It names them only if it
// may.
spec fn is_line_for(
  line: TravellerLine,
  meeting: Meeting,
  db: State,
  viewer: Viewer,
  board: BoardNumber,
) -> Bool {
  opaque
  line.score == access.score(db, viewer, board, meeting.table)
    and line.is_doubtful == doubts.is_marked(db, viewer, board, meeting.table)
    and is_due(line.north_south, meeting.north_south, db, viewer, board)
    and is_due(line.east_west, meeting.east_west, db, viewer, board)
    and (line.source is none) == access.is_source_hidden(viewer, board, meeting.table)
    and if line.source is some(source) {
      source.entry.table == meeting.table
        and source.north_south.number == meeting.north_south
        and source.east_west.number == meeting.east_west
    }
}

fn source_of(db: State, viewer: Viewer, board: BoardNumber, meeting: Meeting) -> Source? {
  if not access.may_see_source(viewer, board, meeting.table) { return none }
  Source {
    entry: access.entry(db, viewer, board, meeting.table),
    north_south: viewer.game.named_pair(meeting.north_south),
    east_west: viewer.game.named_pair(meeting.east_west),
    rulings: access.rulings(db, viewer, board, meeting.table),
    may_clear: access.may_clear(db, viewer, board, meeting.table),
  }
}

// The scores come first, and then the awards. Ties go by their contracts, and then a pair's own
// line comes first, since the order of play would give away who made the others.
fn best_first(line: TravellerLine, board: BoardNumber) -> (Int, Int, List<Int>, Bool) {
  known = line.score else return (2, 0, [], false)
  tie_break: List<Int> = match known {
    :points(_) | :award(_) => []
    :contract(bid) => [bid.level, Int(bid.strain), Int(bid.doubling), Int(bid.declarer), bid.tricks]
  }

  match known.outcome(board) {
    :points(won) => (0, -won, tie_break, line.source is none)
    :award(split) => (1, -split.north_south, tie_break, line.source is none)
  }
}
