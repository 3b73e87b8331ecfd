// A score that's still being filled in.
import calls
import ../../share/board { Seat, Side }
import ../../share/score { Contract, Doubling, Level, Points, Score, Strain, Tricks }

pub table Mode | label: Str {
  contract     | "Contract"
  points       | "Points"
  passed_out   | "Passed out"
}

pub data ScoreDraft {
  mode: Mode = :contract,
  level: Level? = none,
  strain: Strain? = none,
  doubling: Doubling = :undoubled,
  declarer: Seat? = none,
  overtricks: Int = 0,
  winner: Side? = none,
  points: Text = "",
}

pub fn ScoreDraft.of(saved: Score) -> ScoreDraft {
  match saved {
    :points(0) => ScoreDraft { mode: :passed_out }
    :points(points) => ScoreDraft {
      mode: :points,
      winner: if points > 0 { Side.north_south } else { Side.east_west },
      points: "{points.abs()}",
    }
    :contract(contract) => ScoreDraft {
      level: contract.level,
      strain: contract.strain,
      doubling: contract.doubling,
      declarer: contract.declarer,
      overtricks: contract.overtricks(),
    }
    :award(_) => ScoreDraft {}
  }
}

// The overtricks stay when the level changes, as far as thirteen tricks allow.
pub fn ScoreDraft.tricks(self) -> Tricks? { Tricks(((try @level) + 6 + @overtricks).clamp(0, 13)) }

// Fails with a message that says what's missing or wrong.
pub fn ScoreDraft.finish(self) -> Score {
  match @mode {
    :passed_out => :points(0)
    :points => :points(@north_souths_points())
    :contract =>
      :contract(@contract() else fail calls.invalid("Choose a level, a suit and a declarer."))
  }
}

fn ScoreDraft.contract(self) -> Contract? {
  Contract {
    level: try @level,
    strain: try @strain,
    doubling: @doubling,
    declarer: try @declarer,
    tricks: try @tricks(),
  }
}

fn ScoreDraft.north_souths_points(self) -> Points {
  winner = @winner else fail calls.invalid("Choose who won the points.")
  typed = @points.trim().parse_digits(10)
    else fail calls.invalid("Enter the points in digits, such as 420.")
  points =
    Points.of(typed) else fail calls.invalid("A bridge score is a multiple of 10, up to 7,600.")
  if winner is :north_south { points } else { -points }
}

test "a saved score comes back from its form unchanged" (saved: Score) {
  if saved is :award(_) {
    expect ScoreDraft.of(saved) == ScoreDraft {}  // These fields can't make an award.
  } else {
    expect ScoreDraft.of(saved).finish() == saved
  }
}
