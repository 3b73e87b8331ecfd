// Why comparing the contracts that a viewer may see gives the club's rule.
part of doubts

spec fn declared_among(
  db: State,
  viewer: Viewer,
  board: BoardNumber,
  meetings: [Meeting],
) -> [Declared] {
  meetings
    .filter(meeting => meeting.plays(board))
    .filter_map(meeting => declared_at(db, viewer, board, meeting.table))
}

proof fn the_code_follows_the_rule(
  db: State,
  viewer: Viewer,
  board: BoardNumber,
  deal: [Declared],
  own: Declared,
) {
  require identical(deal, declared_among(db, viewer, board, viewer.game.schedule)) and deal.has(own)
  claim own.is_doubtful_in(deal) == is_marked(db, viewer, board, own.table)

  prove declared_at(db, viewer, board, own.table) == own
  prove any meeting in viewer.game.schedule { meeting.table == own.table and meeting.plays(board) }
  prove not access.is_score_hidden(db, viewer, board, own.table)

  all_or_none_are_seen(db, viewer, board, own, own.side, viewer.game.schedule)
  all_or_none_are_seen(db, viewer, board, own, own.side.opposite(), viewer.game.schedule)
  spec (key, schedule) = ((viewer.game_id, board, own.table), viewer.game.schedule)
  spec is_closed = access.is_hidden(db, viewer, board)
  spec ours = deal.count(other => own.is_compared_with(other) and other.side == own.side)
  spec theirs =
    deal.count(other => own.is_compared_with(other) and other.side == own.side.opposite())
  prove theirs == deal.count(other => own.is_compared_with(other) and other.side != own.side)
  prove own.is_doubtful_in(deal) == (own.status != :ruled and ours == 0 and theirs >= 2)
  some(:contract(bid)) = db.saved_score(key) else never
  spec is_north_south = bid.declarer is :north | :south
  prove bid.strain == own.suit and is_north_south == (own.side is :north_south)
  prove ours
    == if is_closed {
      0
    } else {
      schedule.count(other => is_another(db, key, other, bid.strain, is_north_south))
    }

  prove theirs
    == if is_closed {
      0
    } else {
      schedule.count(other => is_another(db, key, other, bid.strain, not is_north_south))
    }
}

// An open deal shows every result that counts, and a closed one shows none that does.
proof fn all_or_none_are_seen(
  db: State,
  viewer: Viewer,
  board: BoardNumber,
  own: Declared,
  side: Side,
  meetings: [Meeting],
) {
  require own.suit is not :no_trump

  spec key = (viewer.game_id, board, own.table)
  claim declared_among(db, viewer, board, meetings)
      .count(other => own.is_compared_with(other) and other.side == side)
    == if access.is_hidden(db, viewer, board) {
      0
    } else {
      meetings.count(other => is_another(db, key, other, own.suit, side is :north_south))
    }

  last = meetings.last() else return
  earlier = meetings[..meetings.size - 1]
  all_or_none_are_seen(db, viewer, board, own, side, earlier)
  last_meeting_adds_its_contract(db, viewer, board, meetings)
  is_seen_if_the_deal_is_open(db, viewer, board, own, side, last)
}

proof fn last_meeting_adds_its_contract(
  db: State,
  viewer: Viewer,
  board: BoardNumber,
  meetings: [Meeting],
) {
  require meetings.size > 0

  spec last = meetings[meetings.size - 1]
  spec earlier = declared_among(db, viewer, board, meetings[..meetings.size - 1])
  claim if last.plays(board) and declared_at(db, viewer, board, last.table) is some(added) {
    identical(declared_among(db, viewer, board, meetings), earlier + [added])
  } else {
    identical(declared_among(db, viewer, board, meetings), earlier)
  }
}

proof fn is_seen_if_the_deal_is_open(
  db: State,
  viewer: Viewer,
  board: BoardNumber,
  own: Declared,
  side: Side,
  meeting: Meeting,
) {
  require own.suit is not :no_trump

  spec key = (viewer.game_id, board, own.table)
  spec is_seen = meeting.plays(board)
    and declared_at(db, viewer, board, meeting.table) is some(other)
    and own.is_compared_with(other)
    and other.side == side
  claim is_seen
    == (not access.is_hidden(db, viewer, board)
      and is_another(db, key, meeting, own.suit, side is :north_south))
}
