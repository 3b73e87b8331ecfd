// Matchpoints are counted exactly, in parts of a point. An award gives a number of fifths, and
// scaling divides by the number of scores on a deal, so this is the least that all of those divide.
pub const parts_per_point = 12_252_240

// A pair's matchpoints, on one deal or on several, out of the most that they could have had. That's
// always a whole number, so `available` is in points.
pub data Tally { earned_parts: Size = 0, available: Size = 0 }
  where earned_parts <= i128(available) * parts_per_point

// In hundredths of a percent, to the nearest.
pub fn Tally.percentage(self) -> Int? {
  spec whole = @available * parts_per_point
  claim (result is none) == (@available == 0)
  claim if result is some(hundredths) {
    0 <= hundredths <= 10_000
      and -whole < 2 * (hundredths * whole - 10_000 * @earned_parts) <= whole
  }

  if @available == 0 { return none }
  available_parts = @available * parts_per_point
  (20_000 * @earned_parts + available_parts) / (2 * available_parts)
}

// The points as they're shown, in hundredths. A half goes to the even one.
pub fn Tally.earned_hundredths(self) -> Int {
  spec twice_the_error = 2 * (result * parts_per_point - 100 * @earned_parts)
  claim -parts_per_point <= twice_the_error <= parts_per_point
  claim if twice_the_error.abs() == parts_per_point { result % 2 == 0 }

  Int(@earned_parts).mul_div(100, parts_per_point, :half_even) else never
}

pub proof fn shares_add_up_as_shown(ours: Tally, theirs: Tally) {
  require ours.earned_parts + theirs.earned_parts == ours.available * parts_per_point
  claim ours.earned_hundredths() + theirs.earned_hundredths() == 100 * ours.available
}

// This compares the exact fractions, since two that differ can round to the same percentage.
pub fn Tally.beats(self, other: Tally) -> Bool {
  i128(@earned_parts) * other.available > i128(other.earned_parts) * @available
}
