// How figures are written.
import ../../share/tally { Tally }
import ../../src/standings { Place }

pub fn percent(tally: Tally) -> Text {
  hundredths = tally.percentage() else return "–"
  "{hundredths / 100}.{(hundredths % 100).zero_pad(2)}%"
}

expect percent(Tally { earned: 1, available: 99 }) == "1.01%"

pub fn nth(number: Int) -> Text {
  suffix = match (number % 100, number % 10) {
    (11..=13, _) => "th"
    (_, 1) => "st"
    (_, 2) => "nd"
    (_, 3) => "rd"
    else => "th"
  }

  "{number}{suffix}"
}

// A shared place is marked, as in "2nd=".
pub fn ordinal(place: Place) -> Text {
  "{nth(place.number)}{if place.is_shared { "=" } else { "" }}"
}

expect [1, 4, 12, 22, 33].map(number => ordinal(Place { number, is_shared: false }))
  == ["1st", "4th", "12th", "22nd", "33rd"]
