// How far each table has got. There are no scores here, so a director who is playing may see it.
import server/backend { Staff, User }
import ../share/board { BoardNumber }
import ../share/entry { Status }
import ./access { Viewer }
import ./doubts
import ./state { State }

pub data Slot { table: Int, round: Int, board: BoardNumber, status: Status? }

pub data Counts { settled: Int, unconfirmed: Int, disputed: Int, missing: Int }

pub data Progress { slots: List<Slot>, counts: Counts }

export query of_game(director: Staff, db: State, game_id: Text) -> Progress {
  so_far(db, access.viewer(db, User.of_staff(director), game_id))
}

pub data Doubt { table: Int, board: BoardNumber }

// By table and then by board. A mark tells something of a board's scores, so a director who is
// playing only gets those on boards that are open to them.
export query doubtful(director: Staff, db: State, game_id: Text) -> List<Doubt> {
  doubts_in_room(db, access.viewer(db, User.of_staff(director), game_id))
}

fn doubts_in_room(db: State, viewer: Viewer) -> List<Doubt> {
  claim every doubt: Doubt {
    result.has(doubt) == doubts.is_marked(db, viewer, doubt.board, doubt.table)
  }

  claim every at in 1..result.size {
    (result[at - 1].table, result[at - 1].board) <= (result[at].table, result[at].board)
  }

  boards = viewer.game.boards()
  found = boards.flat_map(board => doubts_on(db, viewer, board))
  prove every doubt: Doubt {
    if doubts.is_marked(db, viewer, doubt.board, doubt.table) {
      boards.has(doubt.board) and doubts_on(db, viewer, doubt.board).has(doubt) and found.has(doubt)
    }
  }

  found.sorted_by(doubt => (doubt.table, doubt.board))
}

fn doubts_on(db: State, viewer: Viewer, board: BoardNumber) -> List<Doubt> {
  claim every doubt: Doubt {
    result.has(doubt) == (doubt.board == board and doubts.is_marked(db, viewer, board, doubt.table))
  }

  doubts.marked_tables(db, viewer, board).map(table => Doubt { table, board })
}

pub fn so_far(db: State, viewer: Viewer) -> Progress {
  slots = viewer.game.schedule.flat_map(meeting => meeting.boards.map(board => Slot {
    table: meeting.table,
    round: meeting.round,
    board,
    status: access.status(db, viewer, board, meeting.table),
  }))

  counts = Counts {
    settled: slots.count(slot => slot.status?.is_settled() == true),
    unconfirmed: slots.count(slot => slot.status is some(:entered(_))),
    disputed: slots.count(slot => slot.status is some(:disputed(_))),
    missing: slots.count(slot => slot.status is none),
  }

  Progress { slots, counts }
}
