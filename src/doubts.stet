// Two sides seldom play a deal in the same suit, so a result that's alone on its side may have the
// wrong declarer. Nothing about that is saved, and it's no part of an Entry, so a mark that comes
// or goes doesn't put anyone's screen out of date.
part proofs/doubts

import server/backend { Staff, User }
import ../share/board { BoardNumber, Side }
import ../share/entry { Status }
import ../share/movement { Meeting }
import ../share/score { Strain }
import ./access { Viewer }
import ./state { State }
import ./table_result { ResultKey }

// One table's contract in a suit, and the side that declared it.
data Declared { table: Int, suit: Strain, side: Side, status: Status }

// The tables whose result on a board is marked for this viewer. It's worked out from just the
// scores that they may see, so there are none while the board is hidden from them.
pub fn marked_tables(db: State, viewer: Viewer, board: BoardNumber) -> List<Int> {
  claim every table: Int { result.has(table) == is_marked(db, viewer, board, table) }

  // A mark tells nobody about a deal that's closed to them, or about an entry that they can't see.
  claim if access.is_hidden(db, viewer, board) { result.is_empty() }
  claim every table in result { access.score(db, viewer, board, table) is not none }

  // A director is never asked again about a result that they've checked.
  claim every table in result {
    db.results.row((viewer.game_id, board, table))?.status != :ruled
  }

  deal = viewer.game.meetings_on(board)
    .filter_map(meeting => declared_at(db, viewer, board, meeting.table))
  prove every own in deal {
    own.is_doubtful_in(deal) == is_marked(db, viewer, board, own.table)
  } by {
    the_code_follows_the_rule(db, viewer, board, deal, own)
  }

  deal.filter(own => own.is_doubtful_in(deal)).map(own => own.table)
}

fn declared_at(db: State, viewer: Viewer, board: BoardNumber, table: Int) -> Declared? {
  :contract(bid) = try access.score(db, viewer, board, table) else return none
  if bid.strain is :no_trump { return none }
  status = try access.status(db, viewer, board, table)
  Declared { table, suit: bid.strain, side: bid.declarer.side, status }
}

fn Declared.is_doubtful_in(self, deal: [Declared]) -> Bool {
  @status is not :ruled
    and not deal.any(other => @is_compared_with(other) and other.side == @side)
    and deal.count(other => @is_compared_with(other) and other.side != @side) >= 2
}

fn Declared.is_compared_with(self, other: Declared) -> Bool {
  other.table != @table and other.suit == @suit and other.status.counts()
}

// ## The director's list

pub data Doubt { table: Int, board: BoardNumber }

// The room lists these by table and then by board. A mark tells something of a board's scores, so a
// director who is playing only gets those on boards that are open to them.
export query in_room(director: Staff, db: State, game_id: Text) -> List<Doubt> {
  all_doubts(db, access.viewer(db, User.of_staff(director), game_id))
}

fn all_doubts(db: State, viewer: Viewer) -> List<Doubt> {
  claim every doubt: Doubt {
    result.has(doubt) == is_marked(db, viewer, doubt.board, doubt.table)
  }

  claim every at in 1..result.size {
    (result[at - 1].table, result[at - 1].board) <= (result[at].table, result[at].board)
  }

  boards = viewer.game.boards()
  found = boards.flat_map(board => doubts_on(db, viewer, board))
  prove every doubt: Doubt {
    if is_marked(db, viewer, doubt.board, doubt.table) {
      boards.has(doubt.board) and doubts_on(db, viewer, doubt.board).has(doubt) and found.has(doubt)
    }
  }

  found.sorted_by(doubt => (doubt.table, doubt.board))
}

fn doubts_on(db: State, viewer: Viewer, board: BoardNumber) -> List<Doubt> {
  claim every doubt: Doubt {
    result.has(doubt) == (doubt.board == board and is_marked(db, viewer, board, doubt.table))
  }

  marked_tables(db, viewer, board).map(table => Doubt { table, board })
}

// ## What the claims ask of a mark

// A doubtful result is marked for anyone who may see both it and the deal's other results.
pub spec fn is_marked(db: State, viewer: Viewer, board: BoardNumber, table: Int) -> Bool {
  opaque
  is_doubtful(db, viewer, board, table)
    and not access.is_hidden(db, viewer, board)
    and not access.is_score_hidden(db, viewer, board, table)
}

// The club's rule, on the results as they're saved. It shares no helper with the code above.
spec fn is_doubtful(db: State, viewer: Viewer, board: BoardNumber, table: Int) -> Bool {
  (key, schedule) = ((viewer.game_id, board, table), viewer.game.schedule)
  some(:contract(bid)) = db.saved_score(key) else return false
  is_north_south = bid.declarer is :north | :south
  (any meeting in schedule { meeting.table == table and meeting.plays(board) })
    and bid.strain is :clubs | :diamonds | :hearts | :spades
    and schedule.count(other => is_another(db, key, other, bid.strain, not is_north_south)) >= 2
    and schedule.count(other => is_another(db, key, other, bid.strain, is_north_south)) == 0
    and db.results.row(key)?.status != :ruled
}

// Whether a meeting has another result that counts on that deal, in this suit and by this side.
spec fn is_another(
  db: State,
  own: ResultKey,
  meeting: Meeting,
  suit: Strain,
  is_north_south: Bool,
) -> Bool {
  (game_id, board, table) = own
  meeting.plays(board)
    and meeting.table != table
    and db.counts((game_id, board, meeting.table))
    and db.saved_score((game_id, board, meeting.table)) is some(:contract(bid))
    and bid.strain == suit
    and (bid.declarer is :north | :south) == is_north_south
}
