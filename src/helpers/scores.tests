// Scores and matchpoints, as tests write them.
import /share/board { Seat }
import /share/score { Contract, Doubling, Level, Score, Strain, Tricks }
import /share/tally { Tally, parts_per_point }

pub fn contract(
  level: Level,
  strain: Strain,
  declarer: Seat,
  tricks: Tricks,
  doubling: Doubling = :undoubled,
) -> Score {
  :contract(Contract { level, strain, doubling, declarer, tricks })
}

// This is worth 420 to North–South, unless they're vulnerable.
pub const four_spades = contract(4, :spades, :north, 10)

// A whole number of matchpoints, out of those that were available.
pub fn whole(earned: Size, available: Size) -> Tally {
  Tally { earned_parts: earned * parts_per_point, available }
}
