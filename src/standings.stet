// The ranking of a game's pairs. It's worked out afresh each time, so it follows every correction.
part proofs/standings

import server/backend { User }
import ../share/board { Side }
import ../share/tally { Tally }
import ./access { Viewer }
import ./counting { counted, saved_deal }
import ./game { Game, NamedPair }
import ./matchpoints { Deal, has_higher_percentage, points_at_stake, parts_due, took_part }
import ./progress { Counts }
import ./state { State }

pub data Place { number: Int, is_shared: Bool }

// Pairs keep their direction in a Mitchell, and clubs like to know the best in each.
pub data Standing {
  pair: NamedPair,
  place: Place?,
  in_direction: (Side, Place)?,
  tally: Tally,
  boards: Int,
}

pub data Standings { rows: List<Standing>, counts: Counts }

export query of_game(user: User, db: State, game_id: Text) -> Standings? {
  claim if succeeds { (result is none) == (db.games.row(game_id)?.stage != :ended) }

  viewer = access.viewer(db, user, game_id)
  Standings { rows: try ranked(db, viewer), counts: progress.so_far(db, viewer).counts }
}

// Gives the best first, or none until play has ended.
pub fn ranked(db: State, viewer: Viewer) -> List<Standing>? {
  claim (result is none) == (viewer.game.stage is not :ended)
  claim if result is some(shown) {
    has_each_pair_once(shown, viewer.game)
      and (every row in shown { has_own_results(row, db, viewer) })
      and has_right_places(shown, viewer.game)
      and is_best_first(shown)
  }

  if not access.may_see_standings(viewer) { return none }
  deals = viewer.game.boards().map(board => counted(db, viewer, board))
  rows = in_pair_order(viewer.game, deals)
  prove every row in rows { has_own_results(row, db, viewer) } by {
    sums_agree(db, viewer, viewer.game.boards(), deals, row.pair.number, viewer.game.scale())
  }

  best_first(rows, viewer.game)
}

fn in_pair_order(played: Game, deals: [Deal]) -> List<Standing> {
  claim has_each_pair_once(result, played)
  claim has_right_places(result, played)
  claim every row in result {
    row.pair.names == played.pairs.get(row.pair.number - 1)?.names()
      and row.tally.earned_parts
        == deals.sum(deal => parts_due(row.pair.number, deal, played.scale()))
      and row.tally.available
        == deals.sum(deal => points_at_stake(row.pair.number, deal, played.scale()))
      and row.boards == deals.count(deal => took_part(row.pair.number, deal))
  }

  numbers = List.filled_by(played.pairs.size, at => Int(at + 1))
  scale = played.scale()
  tallies = numbers.map(number => matchpoints.total(number, deals, scale))
  rows = numbers.map(number => Standing {
    pair: played.named_pair(number),
    place: place_among(tallies, tallies[number - 1]),
    in_direction: place_in_direction(played, numbers, tallies, number),
    tally: tallies[number - 1],
    boards: matchpoints.deals_played(number, deals),
  })

  prove rows.size == numbers.size == tallies.size
  prove every at, row in rows {
    numbers[at] == at + 1 and row.pair.number == at + 1 and identical(row.tally, tallies[at])
  }

  prove every row in rows { is_placed_among(row.place, row.tally, tallies) }
  prove every at, row in rows {
    is_placed_in_direction(row.in_direction, played, numbers, tallies, at + 1)
  }

  proof numbers_come_once(rows)
  prove every at, row in rows { is_rightly_placed(row, rows, played) } by {
    place_is_among_rows(played, numbers, tallies, rows, at)
  }

  rows
}

fn place_in_direction(
  played: Game,
  numbers: [Int],
  tallies: [Tally],
  number: Int,
) -> (Side, Place)? {
  proved require numbers.has(number)
  claim is_placed_in_direction(result, played, numbers, tallies, number)

  side = try played.direction_of(number)
  rivals = numbers.filter(it => played.direction_of(it) == side).map(it => tallies[it - 1])
  (side, try place_among(rivals, tallies[number - 1]))
}

fn place_among(field: [Tally], own: Tally) -> Place? {
  proved require field.has(own)
  claim is_placed_among(result, own, field)

  number = try matchpoints.place(own, field)
  prove every other in field {
    (matchpoints.place(other, field) == number) == has_same_percentage(other, own)
  }

  Place { number, is_shared: field.count(other => matchpoints.place(other, field) == number) > 1 }
}

fn best_first(rows: [Standing], played: Game) -> List<Standing> {
  proved require has_right_places(rows, played)
  claim is_permutation(result, rows) and has_right_places(result, played) and is_best_first(result)

  sorted = rows.sorted_by(row => row.place?.number else Int.max_value())
  prove every row in sorted { is_rightly_placed(row, sorted, played) } by {
    place_ignores_order(played, rows, sorted, row)
  }

  prove every later in 0..sorted.size {
    every earlier in 0..later { may_come_before(sorted[earlier].tally, sorted[later].tally) }
  } by {
    order_of_places_is_best_first(played, sorted)
  }

  sorted
}

// ## What the claims ask of the standings

spec fn has_each_pair_once(rows: [Standing], played: Game) -> Bool {
  rows.size == played.pairs.size
    and every number in 1..=rows.size { rows.count(row => row.pair.number == number) == 1 }
}

// The row's names and figures are those of its own pair, from the saved results of every board.
pub spec fn has_own_results(row: Standing, db: State, viewer: Viewer) -> Bool {
  (pair, boards, scale) = (row.pair.number, viewer.game.boards(), viewer.game.scale())
  row.pair.names == viewer.game.pairs.get(pair - 1)?.names()
    and row.tally.earned_parts
      == boards.sum(board => parts_due(pair, saved_deal(db, viewer, board), scale))
    and row.tally.available
      == boards.sum(board => points_at_stake(pair, saved_deal(db, viewer, board), scale))
    and row.boards == boards.count(board => took_part(pair, saved_deal(db, viewer, board)))
}

spec fn has_right_places(rows: [Standing], played: Game) -> Bool {
  every row in rows { is_rightly_placed(row, rows, played) }
}

// A pair is placed among all the rows, and also among those who kept the same direction, if they
// did.
spec fn is_rightly_placed(row: Standing, rows: [Standing], played: Game) -> Bool {
  opaque
  direction = played.direction_of(row.pair.number)
  rivals = rows.filter(other => played.direction_of(other.pair.number) == direction)
  is_placed_among(row.place, row.tally, rows.map(other => other.tally))
    and is_placed_on_side(row.in_direction, direction, row.tally, rivals.map(other => other.tally))
}

spec fn is_placed_on_side(
  given: (Side, Place)?,
  direction: Side?,
  own: Tally,
  rivals: [Tally],
) -> Bool {
  (side, place) = given else return direction is none or own.available == 0
  side == direction and is_placed_among(place, own, rivals)
}

// A place is one more than the number of higher percentages, and is shared if two have this one.
spec fn is_placed_among(place: Place?, own: Tally, field: [Tally]) -> Bool {
  given = place else return own.available == 0
  own.available > 0
    and given.number == 1 + field.count(other => has_higher_percentage(other, own))
    and given.is_shared == (field.count(other => has_same_percentage(other, own)) > 1)
}

spec fn has_same_percentage(a: Tally, b: Tally) -> Bool {
  a.available > 0
    and b.available > 0
    and a.earned_parts * b.available == b.earned_parts * a.available
}

spec fn is_best_first(rows: [Standing]) -> Bool {
  every later in 0..rows.size {
    every earlier in 0..later { may_come_before(rows[earlier].tally, rows[later].tally) }
  }
}

// Pairs with no percentage come last.
spec fn may_come_before(a: Tally, b: Tally) -> Bool {
  b.available == 0 or has_higher_percentage(a, b) or has_same_percentage(a, b)
}
