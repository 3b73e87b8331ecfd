// How figures are written.
import ../../share/board { BoardNumber, Side }
import ../../share/score { Score, Split }
import ../../share/tally { Tally, parts_per_point }
import ../../src/standings { Place }

pub fn signed(number: Int) -> Text {
  if number > 0 { "+{number}" } else if number < 0 { "−{-number}" } else { "0" }
}

// North–South's share comes first, as in "60%/40%".
pub fn split_text(split: Split) -> Text { "{split.north_south}%/{split.east_west}%" }

// What one side got, as in "+420", or "60%" for an award.
pub fn figure_for(side: Side, score: Score, board: BoardNumber) -> Text {
  if score is :award(split) { return "{split.percent_for(side)}%" }
  signed(score.points_for(side, board) else panic("only an award has no points"))
}

// As in "7–9".
pub fn board_range(boards: [BoardNumber]) -> Text {
  match boards {
    [first, .., last] => "{first}–{last}"
    else => boards.map(number => "{number}").join("")
  }
}

pub fn percent(tally: Tally) -> Text {
  hundredths = tally.percentage() else return "–"
  "{hundredths / 100}.{(hundredths % 100).zero_pad(2)}%"
}

expect percent(Tally { earned_parts: parts_per_point, available: 99 }) == "1.01%"

// To two decimals at most, without trailing zeros.
pub fn earned(tally: Tally) -> Text {
  hundredths = tally.earned_hundredths()
  (whole, rest) = (hundredths / 100, hundredths % 100)
  if rest == 0 {
    "{whole}"
  } else if rest % 10 == 0 {
    "{whole}.{rest / 10}"
  } else {
    "{whole}.{rest.zero_pad(2)}"
  }
}

pub fn out_of(tally: Tally) -> Text { "{earned(tally)} of {tally.available}" }

test "points have no trailing zeros, and a half goes to the even digit" {
  fractions = [(0, 1), (10, 1), (24, 5), (2, 3), (17, 16), (1, 8), (127, 8), (19, 8), (109, 8)]
  shown = fractions.map(((top, bottom)) => {
    earned(Tally { earned_parts: top * parts_per_point / bottom, available: 16 })
  })

  expect shown == ["0", "10", "4.8", "0.67", "1.06", "0.12", "15.88", "2.38", "13.62"]
  expect out_of(Tally { earned_parts: 2 * parts_per_point - 1, available: 24 }) == "2 of 24"
}

pub fn nth(number: Int) -> Text {
  suffix = match (number % 100, number % 10) {
    (11..=13, _) => "th"
    (_, 1) => "st"
    (_, 2) => "nd"
    (_, 3) => "rd"
    else => "th"
  }

  "{number}{suffix}"
}

// A shared place is marked, as in "2nd=".
pub fn ordinal(place: Place) -> Text {
  "{nth(place.number)}{if place.is_shared { "=" } else { "" }}"
}

expect [1, 4, 12, 22, 33].map(number => ordinal(Place { number, is_shared: false }))
  == ["1st", "4th", "12th", "22nd", "33rd"]
