// The lemmas that `each_result_counts_once` needs.
part of counting

spec fn saved_lines(db: State, game_id: Text, board: BoardNumber, meetings: [Meeting]) -> [Played] {
  meetings
    .filter(meeting => meeting.plays(board))
    .filter_map(meeting => saved_line(db, game_id, board, meeting))
}

proof fn last_meeting_adds_its_line(
  db: State,
  game_id: Text,
  board: BoardNumber,
  meetings: [Meeting],
) {
  require meetings.size > 0

  spec last = meetings[meetings.size - 1]
  spec earlier = saved_lines(db, game_id, board, meetings[..meetings.size - 1])
  claim if last.plays(board) and saved_line(db, game_id, board, last) is some(line) {
    identical(saved_lines(db, game_id, board, meetings), earlier + [line])
  } else {
    identical(saved_lines(db, game_id, board, meetings), earlier)
  }
}

proof fn no_line_is_lost(db: State, game_id: Text, board: BoardNumber, meetings: [Meeting]) {
  require db.scores_are_readable()
  claim saved_lines(db, game_id, board, meetings).size == meetings.count(
    meeting => meeting.plays(board) and db.counts((game_id, board, meeting.table))
  )

  if meetings.size > 0 {
    no_line_is_lost(db, game_id, board, meetings[..meetings.size - 1])
    last_meeting_adds_its_line(db, game_id, board, meetings)
  }
}

proof fn no_pair_has_two_lines(db: State, game_id: Text, board: BoardNumber, meetings: [Meeting]) {
  require seats_each_pair_once(meetings, board)
  claim matchpoints.lists_each_pair_once(saved_lines(db, game_id, board, meetings))

  last = meetings.last() else return
  earlier = meetings[..meetings.size - 1]
  no_pair_has_two_lines(db, game_id, board, earlier)
  if last.plays(board) {
    an_absent_pair_has_no_line(db, game_id, board, earlier, last.north_south)
    an_absent_pair_has_no_line(db, game_id, board, earlier, last.east_west)
  }
}

proof fn an_absent_pair_has_no_line(
  db: State,
  game_id: Text,
  board: BoardNumber,
  meetings: [Meeting],
  pair: Int,
) {
  require every meeting in meetings {
    not meeting.plays(board) or (meeting.north_south != pair and meeting.east_west != pair)
  }

  claim every line in saved_lines(db, game_id, board, meetings) {
    line.north_south != pair and line.east_west != pair
  }
}

spec fn seats_each_pair_once(meetings: [Meeting], board: Int) -> Bool {
  every i, a in meetings {
    every j, b in meetings {
      if a.plays(board) and b.plays(board) {
        a.north_south != b.east_west
          and (i == j or (a.north_south != b.north_south and a.east_west != b.east_west))
      }
    }
  }
}
