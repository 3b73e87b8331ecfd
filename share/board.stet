// The seats at a table, and what's printed on a board.

pub table Side | label: Str    | short: Str {
  north_south  | "North–South" | "N–S"
  east_west    | "East–West"   | "E–W"
}

pub table Side.opposite(self) -> Side {
  :north_south => :east_west
  :east_west   => :north_south
}

claim every side: Side { side.opposite() != side }

pub table Seat | label: Str | letter: Str | side: Side {
  north        | "North"    | "N"         | :north_south
  east         | "East"     | "E"         | :east_west
  south        | "South"    | "S"         | :north_south
  west         | "West"     | "W"         | :east_west
}

// A club's case of boards holds this many.
pub const max_boards = 36

pub type BoardNumber = Int where 1 <= it <= max_boards

pub fn dealer(board: BoardNumber) -> Seat { Seat.all[(board - 1) % 4] }

// Law 2 of duplicate bridge sets this for boards 1 to 16, and then it repeats.
pub fn is_vulnerable(board: BoardNumber, side: Side) -> Bool {
  number = (board - 1) % 16 + 1
  match side {
    :north_south => number is 2 | 4 | 5 | 7 | 10 | 12 | 13 | 15
    :east_west => number is 3 | 4 | 6 | 7 | 9 | 10 | 13 | 16
  }
}
