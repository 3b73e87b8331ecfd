// A game is one evening's play.
import time
import ../share/board { BoardNumber, Side }
import ../share/entry { Seats }
import ../share/movement { Meeting, Plan, most_tables }

// A form shows the message that follows each `where`.
pub type Title = Text
  where not it.is_blank() and it.char_count() <= 80, "Enter a title of up to 80 characters."

pub data Details { title: Title, date: time.Date }

pub type Stage = signing_up | playing | ended

// A guest has no account, or one whose invitation was deleted. The name is as it was on the day.
pub data Player { name: Text, member_id: Text? = none }

pub data Pair { id: Text, first: Player, second: Player }

pub fn Pair.has(self, member_id: Str) -> Bool {
  // The mutations, the saved-data rules and the claims about who sees what all call this, so they
  // would agree on a mistake in it. Either partner counts, and a guest is never taken for a member.
  claim result
    == any player in [@first, @second] { player.member_id is some(id) and id == member_id }

  @first.member_id == member_id or @second.member_id == member_id
}

pub fn Pair.names(self) -> Text { "{@first.name} & {@second.name}" }

// Pairs are numbered from 1, in the order of `pairs`. The schedule is saved when play starts, so
// that a later change to the movements can't alter who played what.
pub data Game {
  details: Details,
  stage: Stage = :signing_up,
  pairs: List<Pair> = [],
  plan: Plan? = none,
  schedule: List<Meeting> = [],
}

pub fn Game.pair_of(self, member_id: Str) -> Int? {
  claim if result is some(number) {
    1 <= number <= @pairs.size and @pairs[number - 1].has(member_id)
  } else {
    every pair in @pairs { not pair.has(member_id) }
  }

  (try @pairs.find_where(pair => pair.has(member_id))) + 1
}

pub fn Game.boards(self) -> List<BoardNumber> {
  // The standings add up these boards, so each one that's played has to be here, just once.
  claim every meeting in @schedule {
    every board in meeting.boards { result.has(board) }
  }

  claim every board in result {
    any meeting in @schedule { meeting.boards.has(board) }
  }

  claim every at in 1..result.size { result[at - 1] < result[at] }

  var numbers = @schedule.flat_map(meeting => meeting.boards).sorted()
  numbers.dedup()
  numbers
}

// The number of tables that each board is scaled to, or none in an unscaled game.
pub fn Game.scale(self) -> Size? {
  claim result
    == if @plan is some(plan) and plan.is_scaled { some(most_tables(@schedule)) } else { none }

  if @plan?.is_scaled == true { most_tables(@schedule) } else { none }
}

pub fn Game.meetings_on(self, board: Int) -> List<Meeting> {
  @schedule.filter(meeting => meeting.plays(board))
}

pub fn Game.meeting_at(self, board: Int, table: Int) -> Meeting? {
  claim if result is some(found) {
    @schedule.has(found) and found.table == table and found.plays(board)
  } else {
    every meeting in @schedule { meeting.table != table or not meeting.plays(board) }
  }

  @schedule.first_where(meeting => meeting.table == table and meeting.plays(board))
}

pub fn Game.seats_at(self, board: Int, table: Int) -> Seats? {
  meeting = try @meeting_at(board, table)
  Seats {
    north_south: @pairs[meeting.north_south - 1].id,
    east_west: @pairs[meeting.east_west - 1].id,
  }
}

// Where a member sits while this table plays this board, if they're one of its four players.
pub fn Game.side_of(self, member_id: Str, board: Int, table: Int) -> Side? {
  // The rules and the mutations both call this, so only this claim would notice a mistake in it.
  claim if result is some(side) {
    any meeting in @schedule {
      meeting.table == table
        and meeting.plays(board)
        and @pair_of(member_id) == meeting.pair_on(side)
    }
  }

  // Nobody who sits there is turned away.
  claim if @meeting_at(board, table) is some(meeting) and @pair_of(member_id) is some(pair) {
    (result is none) == (pair != meeting.north_south and pair != meeting.east_west)
  }

  (try @meeting_at(board, table)).side_of(try @pair_of(member_id))
}

// Only in a Mitchell does a pair keep one direction all evening.
pub fn Game.direction_of(self, pair: Int) -> Side? {
  claim if result is some(side) {
    @plan?.movement == :mitchell and any meeting in @schedule { meeting.pair_on(side) == pair }
  } else {
    @plan?.movement != :mitchell or every meeting in @schedule { meeting.side_of(pair) is none }
  }

  if @plan?.movement != :mitchell { return none }
  (try @schedule.first_where(meeting => meeting.side_of(pair) is not none)).side_of(pair)
}

// A pair, as the page shows it.
pub data NamedPair { key number: Int, names: Text }

pub fn Game.named_pair(self, number: Int) -> NamedPair {
  NamedPair { number, names: @pairs[number - 1].names() }
}
