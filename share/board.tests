test "each board has the dealer and the vulnerability that Law 2 gives it" {
  (repeat, side) = (each(0, 16), each(Side.all))
  for board in [1, 8, 11, 14] { expect not is_vulnerable(board + repeat, side) }
  for board in [2, 5, 12, 15] {
    expect is_vulnerable(board + repeat, side) == (side is :north_south)
  }

  for board in [3, 6, 9, 16] {
    expect is_vulnerable(board + repeat, side) == (side is :east_west)
  }

  for board in [4, 7, 10, 13] { expect is_vulnerable(board + repeat, side) }
  expect [1, 2, 3, 4, 5, 36].map(board => dealer(board).letter).join("") == "NESWNW"
}
