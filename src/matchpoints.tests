// Pairs 1, 2, 3 and so on sit North–South, against 11, 12, 13 and so on.
fn deal_of(scores: [Points]) -> Deal {
  List.filled_by(scores.size, at => Played {
    north_south: at + 1,
    east_west: at + 11,
    points: scores[at],
  })
}

pub fn whole(earned: Size, available: Size) -> Tally {
  Tally { earned_parts: earned * parts_per_point, available }
}

// As the page shows them, in hundredths.
fn earned_by(side: Side, deal: Deal) -> List<Int> {
  List.filled_by(deal.size, at => tally_at(deal, at, side).earned_hundredths())
}

test "a pair gets two points for each pair beaten, and one for each tie" {
  deal = deal_of([420, 450, 420, -50, 170])
  expect earned_by(:north_south, deal) == [5_00, 8_00, 5_00, 0, 2_00]
  expect earned_by(:east_west, deal) == [3_00, 0, 3_00, 8_00, 6_00]
  expect tally_at(deal, 0, :east_west).available == 8
}

test "losing the least on a poor hand earns the maximum" {
  expect earned_by(:north_south, deal_of([-620, -500, -650])) == [2_00, 4_00, 0]
}

test "a deal that was played once has no points available" {
  alone = total(1, [deal_of([620])])
  expect alone == Tally {} and alone.percentage() is none and place(alone, [alone]) is none
}

test "a deal that a pair didn't play doesn't count for or against them" {
  deals = [deal_of([100, 50, 200]), deal_of([90, 120]), deal_of([])]
  expect total(3, deals) == whole(4, 4) and deals_played(3, deals) == 1
  expect total(1, deals).percentage() == 33_33
  expect total(11, deals).percentage() == 66_67
}

test "places go by exact percentage, and a tie shares one" {
  field = [(3, 4), (10, 20), (1, 2), (0, 0), (0, 8), (500, 999), (501, 1001)].map(
    ((earned, available)) => whole(earned, available)
  )
  expect field.map(own => place(own, field) else 0) == [1, 4, 4, 0, 6, 2, 3]
  expect field[5].percentage() == field[6].percentage()
}
