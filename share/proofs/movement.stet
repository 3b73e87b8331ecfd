// Why every schedule is playable: two meetings share a board only if they have the same set of
// boards, and each movement then puts them at different tables, with four different pairs.
part of movement

// Whether this is what the plan has for the meeting's table and round.
spec fn Plan.gives(self, meeting: Meeting, pairs: Size) -> Bool {
  opaque
  if not (1 <= meeting.table <= table_count(pairs) and 1 <= meeting.round <= @rounds) {
    return false
  }

  (north_south, east_west, set) = @movement.lineup(table_count(pairs), meeting.table, meeting.round)
  meeting.north_south == north_south
    and meeting.east_west == east_west
    and meeting.boards.size == @boards_per_round
    and every at, board in meeting.boards { board == (set - 1) * @boards_per_round + at + 1 }
}

proof fn stays_playable(plan: Plan, pairs: Size, meetings: [Meeting], next: Meeting) {
  require plan.movement.suits(pairs) and plan.rounds <= plan.movement.most_rounds(pairs)
  require plan.gives(next, pairs) and next.north_south <= pairs and next.east_west <= pairs
  require every earlier in meetings {
    plan.gives(earlier, pairs) and (earlier.round != next.round or earlier.table != next.table)
  }

  claim next.is_well_formed(pairs)
  claim every earlier in meetings { not next.repeats(earlier) and not earlier.repeats(next) }

  has_two_pairs(plan.movement, pairs, next.table, next.round)
  prove every earlier in meetings { not next.repeats(earlier) and not earlier.repeats(next) } by {
    nothing_repeats(plan, pairs, next, earlier)
  }
}

proof fn has_two_pairs(movement: Movement, pairs: Size, table: Int, round: Int) {
  require movement.suits(pairs) and 1 <= table <= table_count(pairs) and 1 <= round <= max_boards

  spec lineup = movement.lineup(table_count(pairs), table, round)
  claim lineup.0 >= 1 and lineup.1 >= 1 and lineup.0 != lineup.1
}

proof fn nothing_repeats(plan: Plan, pairs: Size, a: Meeting, b: Meeting) {
  require plan.movement.suits(pairs) and plan.rounds <= plan.movement.most_rounds(pairs)
  require plan.gives(a, pairs)
    and plan.gives(b, pairs)
    and (a.round != b.round or a.table != b.table)
  claim not a.repeats(b)

  match plan.movement {
    :howell => howell_keeps_apart(table_count(pairs), a, b)
    :mitchell => mitchell_keeps_apart(table_count(pairs), a, b)
  }
}

spec fn share_no_pair(a: Lineup, b: Lineup) -> Bool {
  a.0 != b.0 and a.0 != b.1 and a.1 != b.0 and a.1 != b.1
}

proof fn mitchell_keeps_apart(tables: Int, a: Meeting, b: Meeting) {
  spec rounds = if tables % 2 == 0 { tables - 1 } else { tables }

  require 3 <= tables <= 18 and 1 <= a.table <= tables and 1 <= b.table <= tables
  require 1 <= a.round <= rounds and 1 <= b.round <= rounds
  require a.table != b.table or a.round != b.round

  spec one = mitchell_lineup(tables, a.table, a.round)
  spec other = mitchell_lineup(tables, b.table, b.round)
  claim if one.2 == other.2 { a.table != b.table and share_no_pair(one, other) }
}

// In a Howell, a pair that moves keeps step with the boards. So each seat's pair is always the same
// distance ahead of its set of boards. The pair that stays is given -1.
spec fn lead(pair: Int, set: Int, tables: Int) -> Int {
  if pair == 2 * tables {
    -1
  } else if pair >= set {
    pair - set
  } else {
    pair - set + 2 * tables - 1
  }
}

spec fn leads(lineup: Lineup, tables: Int) -> (Int, Int) {
  (lead(lineup.0, lineup.2, tables), lead(lineup.1, lineup.2, tables))
}

proof fn leads_stay(tables: Int, table: Int, round: Int) {
  require 2 <= tables <= 8 and 1 <= table <= tables and 1 <= round < 2 * tables
  claim leads(howell_lineup(tables, table, round), tables)
    == leads(howell_first_rounds[tables - 2][table - 1], tables)
}

proof fn leads_differ(tables: Int, table: Int, other_table: Int) {
  require 2 <= tables <= 8 and 1 <= table <= tables and 1 <= other_table <= tables

  spec a = leads(howell_first_rounds[tables - 2][table - 1], tables)
  spec b = leads(howell_first_rounds[tables - 2][other_table - 1], tables)
  claim table == other_table or (a.0 != b.0 and a.0 != b.1 and a.1 != b.0 and a.1 != b.1)
}

proof fn howell_keeps_apart(tables: Int, a: Meeting, b: Meeting) {
  require 2 <= tables <= 8 and 1 <= a.table <= tables and 1 <= b.table <= tables
  require 1 <= a.round < 2 * tables and 1 <= b.round < 2 * tables
  require a.table != b.table or a.round != b.round

  spec one = howell_lineup(tables, a.table, a.round)
  spec other = howell_lineup(tables, b.table, b.round)
  claim if one.2 == other.2 { a.table != b.table and share_no_pair(one, other) }

  leads_stay(tables, a.table, a.round)
  leads_stay(tables, b.table, b.round)
  leads_differ(tables, a.table, b.table)
}
