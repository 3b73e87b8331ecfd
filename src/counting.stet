// Which of a board's results count. The travellers, the scorecards and the standings are all scored
// from these.
part proofs/counting

import ../share/board { BoardNumber }
import ../share/entry { Entry }
import ../share/movement { Meeting }
import ../share/tally { Tally }
import ./access { Viewer }
import ./matchpoints { Deal, Played }
import ./rules
import ./state { State }

// The results that count on a board. There are none if it's hidden from the viewer.
pub fn counted(db: State, viewer: Viewer, board: BoardNumber) -> Deal {
  claim if access.is_hidden(db, viewer, board) {
    result.is_empty()
  } else {
    identical(result, saved_deal(db, viewer, board))
  }

  viewer.game.meetings_on(board).filter_map(meeting => {
    Entry { status, score, .. } = access.entry(db, viewer, board, meeting.table)
    if not (try status).counts() { return none }
    outcome = (try score).outcome(board)
    some(Played { north_south: meeting.north_south, east_west: meeting.east_west, outcome })
  })
}

// Each table's result on a board, as it's saved, if it's been confirmed or set by a director.
pub spec fn saved_deal(db: State, viewer: Viewer, board: BoardNumber) -> [Played] {
  viewer.game.schedule
    .filter(meeting => meeting.plays(board))
    .filter_map(meeting => saved_line(db, viewer.game_id, board, meeting))
}

spec fn saved_line(db: State, game_id: Text, board: BoardNumber, meeting: Meeting) -> Played? {
  key = (game_id, board, meeting.table)
  if not db.counts(key) { return none }
  Played {
    north_south: meeting.north_south,
    east_west: meeting.east_west,
    outcome: (try db.saved_score(key)).outcome(board),
  }
}

// Whether this is what the pair gets for the board's saved results. It's 0 of 0 while they're
// hidden.
pub spec fn is_due(tally: Tally, pair: Int, db: State, viewer: Viewer, board: BoardNumber) -> Bool {
  if access.is_hidden(db, viewer, board) { return tally.available == 0 }
  tally.earned_parts
      == matchpoints.parts_due(pair, saved_deal(db, viewer, board), viewer.game.scale())
    and tally.available
      == matchpoints.points_at_stake(pair, saved_deal(db, viewer, board), viewer.game.scale())
}

// In the rows that the server saves, no result that counts is lost, and no pair has two.
pub proof fn each_result_counts_once(db: State, viewer: Viewer, board: BoardNumber) {
  require db.games_are_well_seated() and db.scores_are_readable()
  require db.games.row(viewer.game_id) == viewer.game

  claim saved_deal(db, viewer, board).size == viewer.game.schedule.count(
    meeting => meeting.plays(board) and db.counts((viewer.game_id, board, meeting.table))
  )
  claim matchpoints.lists_each_pair_once(saved_deal(db, viewer, board))

  no_line_is_lost(db, viewer.game_id, board, viewer.game.schedule)
  no_pair_has_two_lines(db, viewer.game_id, board, viewer.game.schedule)
}

// Scaling only ever stretches a deal's points, since no board has more results than the scale.
pub proof fn no_deal_outgrows_the_scale(db: State, viewer: Viewer, board: BoardNumber) {
  claim if viewer.game.scale() is some(tables) { saved_deal(db, viewer, board).size <= tables }
}

// A table with no result, as after a clearing, gives its pairs neither points nor a look at the
// deal.
pub proof fn no_result_earns_or_opens_nothing(
  db: State,
  viewer: Viewer,
  board: BoardNumber,
  table: Int,
) {
  require rules.is_well_seated(viewer.game) and access.sits_at(viewer, board, table)
  require db.results.row((viewer.game_id, board, table)) is none

  claim viewer.game.stage is :ended or access.is_hidden(db, viewer, board)
  claim every line in saved_deal(db, viewer, board) {
    viewer.pair() != line.north_south and viewer.pair() != line.east_west
  }
}
