// A pair's matchpoints, on one deal or on several, out of the most that they could have had.
pub data Tally { earned: Size = 0, available: Size = 0 } where earned <= available

// In hundredths of a percent, to the nearest.
pub fn Tally.percentage(self) -> Int? {
  claim (result is none) == (@available == 0)
  claim if result is some(hundredths) {
    0 <= hundredths <= 10_000
      and -@available <= 2 * (hundredths * @available - 10_000 * @earned) <= @available
  }

  if @available == 0 { return none }
  (20_000 * @earned + @available) / (2 * @available)
}

// This compares the exact fractions, since two that differ can round to the same percentage.
pub fn Tally.beats(self, other: Tally) -> Bool {
  i128(@earned) * other.available > i128(other.earned) * @available
}
