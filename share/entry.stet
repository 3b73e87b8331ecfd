// How far a result has got, from being entered to being settled.
import ./board { BoardNumber, Side }
import ./score { Score }

pub type Status =
  | entered(by: Side)
  | disputed(entered_by: Side)
  | confirmed
  | ruled       // A director set the score, or gave an award.
  | not_played  // A director said so.

pub fn Status.counts(self) -> Bool { self is :confirmed | :ruled }

// Only a director can change a result that's settled.
pub fn Status.is_settled(self) -> Bool { self is :confirmed | :ruled | :not_played }

// The ids of the two pairs at a table.
pub data Seats { north_south: Text, east_west: Text }

// A result as one person may see it. It has no status until something is entered. It has the seats
// so that a screen from before the pairs were seated again is known to be out of date.
pub data Entry { board: BoardNumber, table: Int, seats: Seats?, status: Status?, score: Score? }
