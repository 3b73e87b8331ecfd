// One table's result on one board.
import server/private_rows { Private }
import ../share/board { BoardNumber, Side }
import ../share/score { Score }

// The game's id, the board and the table.
pub type ResultKey = (Text, Int, Int)

pub type Status =
  | entered(by: Side)
  | disputed(entered_by: Side)
  | confirmed
  | ruled       // A director set the score.
  | not_played  // A director said so.

pub fn Status.counts(self) -> Bool { self is :confirmed | :ruled }

// Only a director can change a result that's settled.
pub fn Status.is_settled(self) -> Bool { self is :confirmed | :ruled | :not_played }

// The score belongs to its game, and only access.stet can look inside it.
pub data TableResult { status: Status, score: Private<Score>? }
  where (score is none) == (status is :not_played)

// A result as one person may see it. It has no status until something is entered.
pub data Entry { board: BoardNumber, table: Int, status: Status?, score: Score? }
