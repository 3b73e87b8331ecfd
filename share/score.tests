// Returns what the declarer scores when not vulnerable, and when vulnerable.
fn scored(level: Level, strain: Strain, doubling: Doubling, tricks: Tricks) -> (Int, Int) {
  contract = Contract { level, strain, doubling, declarer: :north, tricks }
  (contract.declarers_points(false), contract.declarers_points(true))
}

test "part scores, games and slams" {
  expect scored(1, :clubs, :undoubled, 7) == (70, 70)
  expect scored(1, :no_trump, :undoubled, 9) == (150, 150)
  expect scored(3, :hearts, :undoubled, 10) == (170, 170)
  expect scored(4, :diamonds, :undoubled, 11) == (150, 150)
  expect scored(3, :no_trump, :undoubled, 9) == (400, 600)
  expect scored(4, :spades, :undoubled, 11) == (450, 650)
  expect scored(5, :clubs, :undoubled, 11) == (400, 600)
  expect scored(6, :hearts, :undoubled, 12) == (980, 1430)
  expect scored(7, :no_trump, :undoubled, 13) == (1520, 2220)
}

test "doubled and redoubled contracts that make" {
  expect scored(2, :diamonds, :doubled, 8) == (180, 180)
  expect scored(2, :hearts, :doubled, 8) == (470, 670)
  expect scored(4, :spades, :doubled, 11) == (690, 990)
  expect scored(1, :clubs, :redoubled, 7) == (230, 230)
  expect scored(1, :no_trump, :redoubled, 13) == (1760, 3160)
  expect scored(7, :no_trump, :redoubled, 13) == (2280, 2980)
}

test "contracts that go down" {
  expect scored(4, :spades, :undoubled, 7) == (-150, -300)
  expect [9, 8, 7, 6, 5].map(tricks => scored(4, :spades, :doubled, tricks))
    == [(-100, -200), (-300, -500), (-500, -800), (-800, -1100), (-1100, -1400)]
  expect scored(7, :clubs, :redoubled, 0) == (-7000, -7600)
}

test "a contract is scored by its declarer's vulnerability" {
  by_west = Score.contract(Contract {
    level: 4,
    strain: :hearts,
    doubling: :undoubled,
    declarer: :west,
    tricks: 10,
  })

  expect by_west.points_for(:east_west, 2) == 420
  expect by_west.points_for(:east_west, 3) == 620
  expect by_west.points_for(:north_south, 3) == -620
  expect Score.points(-50).points_for(:east_west, 1) == 50
}
