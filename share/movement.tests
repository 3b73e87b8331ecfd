fn full_schedule(movement: Movement, pairs: Size) -> List<Meeting> {
  Plan { movement, rounds: movement.most_rounds(pairs), boards_per_round: 2 }.schedule(pairs)
}

fn are_distinct(numbers: [Int]) -> Bool { Set.of(numbers).size == numbers.size }

// Every plan that a director can start play with.
pub fn accepted_plans(movement: Movement, pairs: Size) -> List<Plan> {
  counts = List.filled_by(max_boards, at => Count(at + 1))
  counts
    .flat_map(rounds => counts.map(boards_per_round => Plan { movement, rounds, boards_per_round }))
    .filter(plan => plan.problem(pairs) is none)
}

fn boards_of(meetings: [Meeting]) -> List<Int> {
  meetings.flat_map(meeting => meeting.boards.map(board => Int(board)))
}

test "a Howell takes 4 to 16 pairs, and a Mitchell 5 to 36" {
  pairs = each(0..=38)
  for (movement, fewest, most) in [(Movement.howell, 4, 16), (Movement.mitchell, 5, 36)] {
    plans = accepted_plans(movement, pairs)
    expect plans.is_empty() != (fewest <= pairs <= most)
    expect plans.is_empty()
      or plans.has(Plan { movement, rounds: movement.most_rounds(pairs), boards_per_round: 2 })
  }
}

test "in every plan, no pair meets a board or an opponent twice, or sits out twice" {
  (movement, pairs) = (each(Movement.all), each(min_pairs..=max_pairs))
  for plan in accepted_plans(movement, pairs) {
    schedule = plan.schedule(pairs)
    for pair in 1..=pairs {
      own = schedule.filter(meeting => meeting.side_of(pair) is not none)
      expect own.size >= plan.rounds - pairs % 2
      expect are_distinct(own.map(meeting => meeting.round))
      expect are_distinct(boards_of(own))
      expect are_distinct(
        own.map(meeting => meeting.north_south + meeting.east_west - pair) + [pair]
      )
    }
  }
}

test "no plan gives a board to more tables than scaling can divide by" {
  (movement, pairs) = (each(Movement.all), each(min_pairs..=max_pairs))
  for plan in accepted_plans(movement, pairs) {
    expect 2 <= most_tables(plan.schedule(pairs)) <= max_tables
  }
}

test "in every plan, each round seats all who can play, and no table meets a board twice" {
  (movement, pairs) = (each(Movement.all), each(min_pairs..=max_pairs))
  for plan in accepted_plans(movement, pairs) {
    schedule = plan.schedule(pairs)
    expect schedule.size == plan.rounds * (pairs / 2)
    expect schedule.all(meeting => 1 <= meeting.round <= plan.rounds)
    expect schedule.all(meeting => 1 <= meeting.table <= (pairs + 1) / 2)
    expect schedule.all(meeting => meeting.boards.size == plan.boards_per_round)
    for table in 1..=table_count(pairs) {
      own = schedule.filter(meeting => meeting.table == table)
      expect are_distinct(own.map(meeting => meeting.round))
      expect are_distinct(boards_of(own))
    }
  }
}

test "in every plan, each pair plays a board that another table plays, so they get a place" {
  (movement, pairs) = (each(Movement.all), each(min_pairs..=max_pairs))
  for plan in accepted_plans(movement, pairs) {
    schedule = plan.schedule(pairs)
    compared = schedule.filter(meeting => {
      meeting.boards.any(board => schedule.count(other => other.plays(board)) > 1)
    })

    for pair in 1..=pairs {
      expect compared.any(meeting => meeting.side_of(pair) is not none)
    }
  }
}

test "a board is at one table at a time, unless the movement says that they're shared" {
  (movement, pairs) = (each(Movement.all), each(min_pairs..=max_pairs))
  for plan in accepted_plans(movement, pairs) {
    uses = plan.schedule(pairs)
      .flat_map(meeting => meeting.boards.map(board => meeting.round * 100 + board))
    expect are_distinct(uses) != movement.shares_boards(pairs)
  }
}

test "in every Mitchell, a pair keeps one direction" {
  pairs = each(min_pairs..=max_pairs)
  for plan in accepted_plans(:mitchell, pairs) {
    expect plan.schedule(pairs)
      .all(meeting => meeting.north_south <= table_count(pairs) < meeting.east_west)
  }
}

test "a schedule isn't playable if it gives a board to a table or a pair twice" {
  first = Meeting { round: 1, table: 1, north_south: 1, east_west: 2, boards: [1, 2] }
  second = Meeting { round: 2, table: 2, north_south: 3, east_west: 4, boards: [2, 3] }
  expect is_playable([first, second], 4)
  expect is_playable([first, Meeting { ..first, round: 2, boards: [3, 4] }], 4)
  faulty = each(
    Meeting { ..second, table: 1 },
    Meeting { ..second, north_south: 1 },
    Meeting { ..second, north_south: 2 },
    Meeting { ..second, east_west: 1 },
    Meeting { ..second, east_west: 2 },
    Meeting { ..second, east_west: 3 },
    Meeting { ..second, east_west: 5 },
    Meeting { ..second, north_south: 0 },
    Meeting { ..second, boards: [3, 3] },
  )
  expect not is_playable([first, faulty], 4)
}

test "in a Mitchell of four tables, East–West skip a table after the second round" {
  own = full_schedule(:mitchell, 8).filter(meeting => meeting.east_west == 5)
  expect own.map(meeting => (meeting.table, Int(meeting.boards[0]))) == [(1, 1), (2, 5), (4, 3)]
}

test "a plan that can't be played is explained" {
  howell = Plan { movement: :howell, rounds: 7, boards_per_round: 5 }
  expect howell.problem(8) is none
  expect howell.problem(3) == "It takes at least 4 pairs to compare results."
  expect howell.problem(6) == "Choose from 3 to 5 rounds."
  expect howell.problem(10) == "That needs 45 boards, and the most is 36."
  expect howell.problem(17) == "A Howell doesn't suit 17 pairs."
}

test "a Mitchell in which a pair sits out can't be just two rounds" {
  plan = Plan { movement: :mitchell, rounds: 2, boards_per_round: 9 }
  expect plan.problem(each(5, 7)) == "It takes 3 rounds."
  expect plan.problem(each(6, 8)) is none
}
