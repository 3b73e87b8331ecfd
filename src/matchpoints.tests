import ./helpers/scores { whole }

// Pairs 1, 2, 3 and so on sit North–South, against 101, 102, 103 and so on.
fn deal_of(scores: [Points], awards: [Split] = []) -> Deal {
  outcomes = scores.map(it => Outcome.points(it)) + awards.map(it => Outcome.award(it))
  List.filled_by(outcomes.size, at => Played {
    north_south: at + 1,
    east_west: at + 101,
    outcome: outcomes[at],
  })
}

// As the page shows them, in hundredths.
fn earned_by(side: Side, deal: Deal, scale: Scale = none) -> List<Int> {
  List.filled_by(deal.size, at => tally_at(deal, at, side, scale).earned_hundredths())
}

test "a pair gets two points for each pair beaten, and one for each tie" {
  deal = deal_of([420, 450, 420, -50, 170])
  expect earned_by(:north_south, deal) == [5_00, 8_00, 5_00, 0, 2_00]
  expect earned_by(:east_west, deal) == [3_00, 0, 3_00, 8_00, 6_00]
  expect tally_at(deal, 0, :east_west, none).available == 8
}

test "losing the least on a poor hand earns the maximum" {
  expect earned_by(:north_south, deal_of([-620, -500, -650])) == [2_00, 4_00, 0]
}

test "a deal that was played once has no points available" {
  alone = total(1, [deal_of([620])], none)
  expect alone == Tally {} and alone.percentage() is none and place(alone, [alone]) is none
}

test "an award is a share of the maximum, and a tie for each pair with a score" {
  deal = deal_of([450, 420, 420, -50], [:sixty_forty])
  expect earned_by(:north_south, deal) == [7_00, 4_00, 4_00, 1_00, 4_80]
  expect earned_by(:east_west, deal) == [1_00, 4_00, 4_00, 7_00, 3_20]
  expect total(5, [deal], none).percentage() == 60_00 and deals_played(5, [deal]) == 1

  awards_alone = deal_of([], [:forty_sixty, :fifty_fifty, :forty_sixty])
  expect earned_by(:north_south, awards_alone) == [1_60, 2_00, 1_60]
  expect earned_by(:east_west, awards_alone) == [2_40, 2_00, 2_40]
}

test "one award alone has no points available, but with one score it has" {
  expect total(1, [deal_of([], [:sixty_forty])], none) == Tally {}
  deal = deal_of([420], [:sixty_forty])
  expect earned_by(:north_south, deal) == [1_00, 1_20] and earned_by(:east_west, deal) == [1_00, 80]
  expect total(1, [deal], none).available == 2
}

test "scaling spreads the scores over the game's maximum, and an award doesn't move them" {
  scores: List<Points> = [450, 420, 420, -50]
  expect earned_by(:north_south, deal_of(scores), 5) == [7_75, 4_00, 4_00, 25]
  expect earned_by(:north_south, deal_of(scores, [:sixty_forty]), 5) == [7_75, 4_00, 4_00, 25, 4_80]
  expect earned_by(:east_west, deal_of(scores, [:sixty_forty]), 5) == [25, 4_00, 4_00, 7_75, 3_20]
  expect earned_by(:north_south, deal_of(scores), 4) == earned_by(:north_south, deal_of(scores))
}

test "scaled, one result alone has no points available, and one score beside an award gets half" {
  expect total(1, [deal_of([420]), deal_of([], [:sixty_forty])], 5) == Tally {}
  deal = deal_of([420], [:sixty_forty])
  expect earned_by(:north_south, deal, 5) == [4_00, 4_80]
  expect earned_by(:east_west, deal, 5) == [4_00, 3_20] and total(1, [deal], 5).available == 8
}

test "a total is exact, and opponents' halves are rounded in opposite ways" {
  bottom = deal_of([-100, 110, 140])
  expect earned_by(:north_south, bottom, 5) == [67, 4_00, 7_33]
  expect total(1, [copy bottom, copy bottom, bottom], 5) == whole(2, 24)

  eight = deal_of([10, 20, 30, 40, 50, 60, 70, 80])
  expect earned_by(:north_south, eight, 9)[..2] == [12, 2_38]
  expect earned_by(:east_west, eight, 9)[..2] == [15_88, 13_62]
}

test "a deal that a pair didn't play doesn't count for or against them" {
  deals = [deal_of([100, 50, 200]), deal_of([90, 120]), deal_of([])]
  expect total(3, deals, none) == whole(4, 4) and deals_played(3, deals) == 1
  expect total(1, deals, none).percentage() == 33_33
  expect total(101, deals, none).percentage() == 66_67
}

test "places go by exact percentage, and a tie shares one" {
  field = [(3, 4), (10, 20), (1, 2), (0, 0), (0, 8), (500, 999), (501, 1001)].map(
    ((earned, available)) => whole(earned, available)
  )
  expect field.map(own => place(own, field) else 0) == [1, 4, 4, 0, 6, 2, 3]
  expect field[5].percentage() == field[6].percentage()
}
