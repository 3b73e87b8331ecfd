// How far each table has got. There are no scores here, so a director who is playing may see it.
import server/backend { Staff, User }
import ../share/board { BoardNumber }
import ../share/entry { Status }
import ./access { Viewer }
import ./state { State }

pub data Slot { table: Int, round: Int, board: BoardNumber, status: Status? }

pub data Counts { settled: Int, unconfirmed: Int, disputed: Int, missing: Int }

pub data Progress { slots: List<Slot>, counts: Counts }

export query of_game(director: Staff, db: State, game_id: Text) -> Progress {
  so_far(db, access.viewer(db, User.of_staff(director), game_id))
}

pub fn so_far(db: State, viewer: Viewer) -> Progress {
  slots = viewer.game.schedule.flat_map(meeting => meeting.boards.map(board => Slot {
    table: meeting.table,
    round: meeting.round,
    board,
    status: access.status(db, viewer, board, meeting.table),
  }))

  counts = Counts {
    settled: slots.count(slot => slot.status?.is_settled() == true),
    unconfirmed: slots.count(slot => slot.status is some(:entered(_))),
    disputed: slots.count(slot => slot.status is some(:disputed(_))),
    missing: slots.count(slot => slot.status is none),
  }

  Progress { slots, counts }
}
