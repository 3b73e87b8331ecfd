// Two sides seldom play a deal in the same suit, so a result that's alone on its side may have the
// wrong declarer. Nothing about that is saved, and it's no part of an Entry, so a mark that comes
// or goes doesn't put anyone's screen out of date.
import ../share/board { BoardNumber, Side }
import ../share/entry { Status }
import ../share/score { Strain }
import ./access { Viewer }
import ./state { State }

// One table's contract in a suit, and the side that declared it.
data Declared { table: Int, suit: Strain, side: Side, status: Status }

// The tables whose result on a board is marked for this viewer. It's worked out from just the
// scores that they may see, so there are none while the board is hidden from them.
pub fn marked_tables(db: State, viewer: Viewer, board: BoardNumber) -> List<Int> {
  deal = viewer.game.meetings_on(board)
    .filter_map(meeting => declared_at(db, viewer, board, meeting.table))
  deal.filter(own => own.is_doubtful_in(deal)).map(own => own.table)
}

fn declared_at(db: State, viewer: Viewer, board: BoardNumber, table: Int) -> Declared? {
  :contract(bid) = try access.score(db, viewer, board, table) else return none
  if bid.strain is :no_trump { return none }
  status = try access.status(db, viewer, board, table)
  Declared { table, suit: bid.strain, side: bid.declarer.side, status }
}

fn Declared.is_doubtful_in(self, deal: [Declared]) -> Bool {
  @status is not :ruled
    and not deal.any(other => @is_compared_with(other) and other.side == @side)
    and deal.count(other => @is_compared_with(other) and other.side != @side) >= 2
}

fn Declared.is_compared_with(self, other: Declared) -> Bool {
  other.table != @table and other.suit == @suit and other.status.counts()
}
