// A movement says which pairs meet at each table in each round, and which boards they play.
part proofs/movement

import ./board { BoardNumber, Side, max_boards }

pub table Movement | label: Str {
  howell           | "Howell"
  mitchell         | "Mitchell"
}

// It takes two tables to compare a result, and each table needs two boards.
pub const min_pairs = 4
pub const max_pairs = 36
pub const max_tables = max_pairs / 2

pub type Count = Int where 1 <= it <= max_boards

// In a scaled game, a board that's played fewer times weighs as much as any other.
pub data Plan {
  movement: Movement,
  rounds: Count,
  boards_per_round: Count,
  is_scaled: Bool = false,
}

// One round at one table. Pairs go by their numbers.
pub data Meeting {
  round: Int,
  table: Int,
  north_south: Int,
  east_west: Int,
  boards: List<BoardNumber>,
}

pub fn Meeting.plays(self, board: Int) -> Bool {
  claim result == any number in @boards { number == board }

  @boards.any(number => number == board)
}

pub fn Meeting.side_of(self, pair: Int) -> Side? {
  claim match result {
    some(:north_south) => pair == @north_south
    some(:east_west) => pair == @east_west
    none => pair != @north_south and pair != @east_west
  }

  if pair == @north_south { :north_south } else if pair == @east_west { :east_west } else { none }
}

pub fn Meeting.pair_on(self, side: Side) -> Int {
  claim @north_south == @east_west or @side_of(result) == side

  if side is :north_south { @north_south } else { @east_west }
}

// Results are saved by board and table, and a pair's line on a traveller is found by their number.
// So neither a table nor a pair may meet a board twice.
pub fn is_playable(schedule: [Meeting], pairs: Int) -> Bool {
  claim result
    == ((every meeting in schedule { meeting.is_well_formed(pairs) }) and every i, a in schedule {
      every j, b in schedule { i == j or not a.repeats(b) }
    })

  for at, meeting in schedule {
    if not meeting.is_well_formed(pairs) { return false }
    if schedule[..at].any(earlier => meeting.repeats(earlier)) { return false }
  }

  true
}

// It has two of the game's pairs, and lists no board twice.
fn Meeting.is_well_formed(self, pairs: Int) -> Bool {
  1 <= @north_south <= pairs
    and 1 <= @east_west <= pairs
    and @north_south != @east_west
    and @boards.all(board => @boards.count(other => other == board) == 1)
}

// Whether the two give some board to the same table, or to the same pair.
fn Meeting.repeats(self, other: Meeting) -> Bool {
  (@table == other.table
      or @side_of(other.north_south) is not none
      or @side_of(other.east_west) is not none)
    and @boards.any(board => other.plays(board))
}

// The most tables that play any one board.
pub fn most_tables(schedule: [Meeting]) -> Size {
  claim every board in 1..=max_boards { schedule.count(meeting => meeting.plays(board)) <= result }
  claim any board in 1..=max_boards { schedule.count(meeting => meeting.plays(board)) == result }

  List.filled_by(max_boards, at => schedule.count(meeting => meeting.plays(at + 1))).max()
    else never
}

pub fn table_count(pairs: Size) -> Size { (pairs + 1) / 2 }

// Each round at a table uses one set of boards.
pub fn Movement.board_sets(self, pairs: Size) -> Int {
  match self {
    :howell => 2 * table_count(pairs) - 1
    :mitchell => table_count(pairs)
  }
}

pub fn Movement.most_rounds(self, pairs: Size) -> Int {
  if @has_skip(pairs) { @board_sets(pairs) - 1 } else { @board_sets(pairs) }
}

// With fewer than this, many boards would be played just once, and compared with nothing.
// In two rounds of a Mitchell with a sit-out, that would be all of one pair's boards.
pub fn Movement.fewest_rounds(self, pairs: Size) -> Int {
  over_half = @most_rounds(pairs) / 2 + 1
  if self is :mitchell and pairs % 2 == 1 { max(over_half, 3) } else { over_half }
}

// Without a skip, East–West would meet their first boards again halfway round the room.
pub fn Movement.has_skip(self, pairs: Size) -> Bool {
  self is :mitchell and table_count(pairs) % 2 == 0
}

// No Howell for two or three tables gives each its own boards in every round.
pub fn Movement.shares_boards(self, pairs: Size) -> Bool { self is :howell and pairs <= 6 }

pub fn Movement.suits(self, pairs: Size) -> Bool {
  match self {
    :howell => min_pairs <= pairs <= 16
    :mitchell => 5 <= pairs <= max_pairs
  }
}

// Returns why this many pairs can't play to this plan, or none if they can.
pub fn Plan.problem(self, pairs: Size) -> Text? {
  if pairs < min_pairs {
    return "It takes at least {min_pairs} pairs to compare results."
  }

  if not @movement.suits(pairs) { return "A {@movement.label} doesn't suit {pairs} pairs." }

  (fewest, most) = (@movement.fewest_rounds(pairs), @movement.most_rounds(pairs))
  if not (fewest <= @rounds <= most) {
    if fewest == most { return "It takes {most} rounds." }
    return "Choose from {fewest} to {most} rounds."
  }

  boards = @movement.board_sets(pairs) * @boards_per_round
  if boards > max_boards {
    return "That needs {boards} boards, and the most is {max_boards}."
  }

  none
}

// In order of round and table. With an odd number of pairs, the highest number is left unused, and
// whoever would have met that pair sits out.
pub fn Plan.schedule(self, pairs: Size) -> List<Meeting> {
  require @problem(pairs) is none
  claim is_playable(result, pairs)

  tables = table_count(pairs)
  var meetings = List<Meeting>()
  for round in 1..@rounds + 1 {
    for table in 1..tables + 1 {
      invariant every earlier in meetings {
        @gives(earlier, pairs) and (earlier.round, earlier.table) < (round, table)
      }

      invariant is_playable(meetings, pairs)

      (north_south, east_west, set) = @movement.lineup(tables, table, round)
      if north_south > pairs or east_west > pairs { continue }
      meeting = Meeting { round, table, north_south, east_west, boards: @boards_in(set) }
      proof stays_playable(self, pairs, meetings, meeting)
      meetings.push(meeting)
    }
  }

  meetings
}

fn Plan.boards_in(self, set: Int) -> List<BoardNumber> {
  List.filled_by(@boards_per_round, at => BoardNumber((set - 1) * @boards_per_round + at + 1))
}

// A table's North–South pair, its East–West pair and its set of boards.
type Lineup = (Int, Int, Int)

fn Movement.lineup(self, tables: Int, table: Int, round: Int) -> Lineup {
  match self {
    :howell => howell_lineup(tables, table, round)
    :mitchell => mitchell_lineup(tables, table, round)
  }
}

// Counts on from `start`, going back to 1 after `last`.
fn count_on(start: Int, steps: Int, last: Int) -> Int { (start - 1 + steps).floor_mod(last) + 1 }

// North–South stay, East–West move up a table, and the boards move down one.
fn mitchell_lineup(tables: Int, table: Int, round: Int) -> Lineup {
  has_skipped = tables % 2 == 0 and round > tables / 2
  moves = if has_skipped { round } else { round - 1 }
  (table, tables + count_on(table, -moves, tables), count_on(table, round - 1, tables))
}

// The highest pair stays, and each of the others takes the seat of the pair below them.
fn howell_lineup(tables: Int, table: Int, round: Int) -> Lineup {
  (north_south, east_west, set) = howell_first_rounds[tables - 2][table - 1]
  (steps, last) = (round - 1, 2 * tables - 1)
  (
    if north_south > last { north_south } else { count_on(north_south, steps, last) },
    count_on(east_west, steps, last),
    count_on(set, steps, last),
  )
}

// For two to eight tables. These were found by a search, so that any two pairs sit in the same
// direction about as often as any other two.
const howell_first_rounds: List<List<Lineup>> = [
  [(4, 1, 1), (2, 3, 1)],
  [(6, 1, 1), (2, 5, 1), (3, 4, 1)],
  [(8, 1, 1), (5, 4, 2), (2, 7, 3), (3, 6, 5)],
  [(10, 1, 1), (2, 8, 3), (7, 6, 5), (4, 9, 6), (3, 5, 8)],
  [(12, 1, 1), (4, 7, 3), (11, 9, 4), (8, 2, 5), (6, 5, 7), (10, 3, 8)],
  [(14, 1, 1), (3, 10, 2), (7, 8, 4), (2, 11, 5), (5, 13, 6), (9, 12, 7), (4, 6, 8)],
  [(16, 1, 1), (14, 10, 2), (5, 2, 3), (8, 13, 4), (12, 6, 5), (9, 11, 6), (3, 4, 8), (15, 7, 9)],
]
