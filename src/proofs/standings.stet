// The lemmas behind the claims in standings.stet.
part of standings

spec fn is_placed_in_direction(
  given: (Side, Place)?,
  played: Game,
  numbers: [Int],
  tallies: [Tally],
  number: Int,
) -> Bool {
  opaque
  side = played.direction_of(number) else return given is none
  rivals = numbers.filter(it => played.direction_of(it) == side).map(it => tallies[it - 1])
  is_placed_on_side(given, side, tallies[number - 1], rivals)
}

proof fn sums_agree(
  db: State,
  viewer: Viewer,
  boards: [board.BoardNumber],
  deals: [Deal],
  pair: Int,
  scale: matchpoints.Scale,
) {
  require deals.size == boards.size
  require every at, board in boards { identical(deals[at], saved_deal(db, viewer, board)) }
  claim deals.sum(deal => parts_due(pair, deal, scale))
    == boards.sum(board => parts_due(pair, saved_deal(db, viewer, board), scale))
  claim deals.sum(deal => points_at_stake(pair, deal, scale))
    == boards.sum(board => points_at_stake(pair, saved_deal(db, viewer, board), scale))
  claim deals.count(deal => took_part(pair, deal))
    == boards.count(board => took_part(pair, saved_deal(db, viewer, board)))

  if boards.size > 0 {
    sums_agree(db, viewer, boards[..boards.size - 1], deals[..deals.size - 1], pair, scale)
  }
}

proof fn numbers_come_once(rows: [Standing]) {
  require every at, row in rows { row.pair.number == at + 1 }
  claim every number: Int {
    rows.count(row => row.pair.number == number) == Int(1 <= number <= rows.size)
  }

  if rows.size > 0 { numbers_come_once(rows[..rows.size - 1]) }
}

proof fn place_is_among_rows(
  played: Game,
  numbers: [Int],
  tallies: [Tally],
  rows: [Standing],
  own: Int,
) {
  require 0 <= own < rows.size and rows.size == numbers.size == tallies.size
  require every at, row in rows {
    numbers[at] == at + 1 and row.pair.number == at + 1 and identical(row.tally, tallies[at])
  }

  require is_placed_among(rows[own].place, rows[own].tally, tallies)
  require is_placed_in_direction(rows[own].in_direction, played, numbers, tallies, own + 1)
  claim is_rightly_placed(rows[own], rows, played)

  if played.direction_of(own + 1) is some(side) {
    rivals_agree(played, numbers, tallies, rows, side)
  }
}

proof fn rivals_agree(
  played: Game,
  numbers: [Int],
  tallies: [Tally],
  rows: [Standing],
  side: Side,
) {
  require rows.size == numbers.size <= tallies.size
  require every at, row in rows {
    numbers[at] == at + 1 and row.pair.number == at + 1 and identical(row.tally, tallies[at])
  }

  claim identical(
    numbers.filter(it => played.direction_of(it) == side).map(it => tallies[it - 1]),
    rows.filter(other => played.direction_of(other.pair.number) == side).map(other => other.tally),
  )

  if rows.size > 0 {
    rivals_agree(played, numbers[..rows.size - 1], tallies, rows[..rows.size - 1], side)
  }
}

// Whoever is above the better of two is above the worse too, and so is the better itself.
proof fn fewer_are_above_the_better(field: [Tally], a: Tally, b: Tally) {
  require field.has(a)

  spec above_a = field.count(other => has_higher_percentage(other, a))
  spec above_b = field.count(other => has_higher_percentage(other, b))
  claim if has_higher_percentage(a, b) { above_a < above_b }
  claim if has_same_percentage(a, b) { above_a == above_b }
}

proof fn place_ignores_order(played: Game, rows: [Standing], sorted: [Standing], row: Standing) {
  require is_permutation(sorted, rows) and has_right_places(rows, played) and sorted.has(row)
  claim is_rightly_placed(row, sorted, played)

  prove is_rightly_placed(row, rows, played)

  direction = played.direction_of(row.pair.number)
  permutation_map(sorted, rows, other => other.tally)
  permutation_filter(sorted, rows, other => played.direction_of(other.pair.number) == direction)
  permutation_map(
    sorted.filter(other => played.direction_of(other.pair.number) == direction),
    rows.filter(other => played.direction_of(other.pair.number) == direction),
    other => other.tally,
  )
}

proof fn order_of_places_is_best_first(played: Game, rows: [Standing]) {
  require has_right_places(rows, played) and rows.size < Int.max_value() - 1
  require every later in 0..rows.size {
    every earlier in 0..later {
      (rows[earlier].place?.number else Int.max_value())
        <= (rows[later].place?.number else Int.max_value())
    }
  }

  claim is_best_first(rows)

  field = rows.map(other => other.tally)
  prove every later in 0..rows.size {
    every earlier in 0..later { may_come_before(rows[earlier].tally, rows[later].tally) }
  } by {
    fewer_are_above_the_better(field, field[later], field[earlier])
  }
}
