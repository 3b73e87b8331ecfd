// The lemma that `lines_of` needs.
part of travellers

// `lines` has one for each table, and `shown` leaves out only some that have no score.
proof fn no_line_is_merged(
  shown: [TravellerLine],
  lines: [TravellerLine],
  db: State,
  viewer: Viewer,
  board: BoardNumber,
) {
  spec meetings = viewer.game.schedule.filter(meeting => meeting.plays(board))

  require lines.size == meetings.size
  require every at, meeting in meetings {
    lines[at].score == access.score(db, viewer, board, meeting.table)
  }

  require is_permutation(
    shown,
    lines.filter(line => line.score is not none or line.source is not none),
  )

  claim has_a_line_for_each_result(shown, db, viewer, board)

  prove every made: Score {
    shown.count(line => line.score == made)
      == meetings.count(meeting => access.score(db, viewer, board, meeting.table) == made)
  }
}
