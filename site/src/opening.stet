// The round that "My table" opens at, which is rule 13 in NOTES.md. The app can't know which round
// the room has got to, so this goes by the pair's own results.
import ../../src/scorecards { Round, Scorecard }

// A board that was skipped earlier doesn't hold the pair back.
pub fn opening_round(card: Scorecard, count: Int) -> Int {
  claim if count >= 1 and card.rounds.all(round => 1 <= round.number <= count) {
    1 <= result <= count
  }

  // No award, and no other pair's entry, takes them past a round that they have still to play.
  claim every passed in 1..result {
    has_got_to(card, passed + 1)
      or card.rounds.any(round => round.number == passed and is_all_settled(round))
  }

  // Nor are they held back.
  claim not has_got_to(card, result + 1)
  claim result >= count
    or not card.rounds.any(round => round.number == result and is_all_settled(round))

  var number = card.rounds.filter(has_begun).map(round => round.number).max() else 1
  while number < count and card.rounds.any(round => round.number == number and is_finished(round)) {
    number += 1
  }

  number
}

pub fn is_finished(round: Round) -> Bool {
  round.lines.all(line => line.entry.status?.is_settled() == true)
}

// An award, the opponents' entry or a disputed one may be for a board that they haven't got to.
fn has_begun(round: Round) -> Bool {
  round.lines.any(
    line => line.entry.status == :entered(round.side)
      or (line.entry.status?.counts() == true and line.entry.score is not some(:award(_)))
  )
}

// ## What the claims ask of the round
// These share no helper with the code above, so that a slip there can't pass.

// Whether they've played in this round or a later one, going only by their own word or a score that
// counts.
spec fn has_got_to(card: Scorecard, number: Int) -> Bool {
  any round in card.rounds {
    round.number >= number and any line in round.lines {
      match line.entry.status {
        some(:entered(by)) => by == round.side
        some(:confirmed | :ruled) => line.entry.score is not some(:award(_))
        some(:disputed(_) | :not_played) | none => false
      }
    }
  }
}

spec fn is_all_settled(round: Round) -> Bool {
  every line in round.lines { line.entry.status is some(:confirmed | :ruled | :not_played) }
}
