fn full_schedule(movement: Movement, pairs: Size) -> List<Meeting> {
  Plan { movement, rounds: movement.most_rounds(pairs), boards_per_round: 2 }.schedule(pairs)
}

fn are_distinct(numbers: [Int]) -> Bool { Set.of(numbers).size == numbers.size }

test "at every size, no pair meets a board or an opponent twice, or sits out twice" {
  (movement, pairs) = (each(Movement.all), each(min_pairs..=max_pairs))
  if not movement.suits(pairs) { return }
  schedule = full_schedule(movement, pairs)
  for pair in 1..=pairs {
    own = schedule.filter(meeting => meeting.side_of(pair) is not none)
    expect own.size >= movement.most_rounds(pairs) - pairs % 2
    expect are_distinct(own.map(meeting => meeting.round))
    expect are_distinct(own.flat_map(meeting => meeting.boards.map(board => Int(board))))
    expect are_distinct(own.map(meeting => meeting.north_south + meeting.east_west - pair) + [pair])
  }
}

test "a board is at one table at a time, unless the movement says that they're shared" {
  (movement, pairs) = (each(Movement.all), each(min_pairs..=max_pairs))
  if not movement.suits(pairs) { return }
  uses = full_schedule(movement, pairs).map(meeting => meeting.round * 100 + meeting.boards[0])
  expect are_distinct(uses) != movement.shares_boards(pairs)
}

test "in a Mitchell of four tables, East–West skip a table after the second round" {
  own = full_schedule(:mitchell, 8).filter(meeting => meeting.east_west == 5)
  expect own.map(meeting => (meeting.table, Int(meeting.boards[0]))) == [(1, 1), (2, 5), (4, 3)]
}

test "a plan that can't be played is explained" {
  howell = Plan { movement: :howell, rounds: 7, boards_per_round: 5 }
  expect howell.problem(8) is none
  expect howell.problem(3) == "It takes at least 4 pairs to compare results."
  expect howell.problem(6) == "Choose from 3 to 5 rounds."
  expect howell.problem(10) == "That needs 45 boards, and the most is 36."
  expect howell.problem(17) == "A Howell doesn't suit 17 pairs."
}
