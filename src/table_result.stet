// One table's result on one board.
import server/private_rows { Private }
import ../share/entry { Status }
import ../share/score { Score }

// The game's id, the board and the table.
pub type ResultKey = (Text, Int, Int)

// The score belongs to its game, and only access.stet can look inside it.
pub data TableResult { status: Status, score: Private<Score>? }
  where (score is none) == (status is :not_played)
