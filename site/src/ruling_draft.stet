// A director's change to a result, while it's still being filled in.
import calls
import ../../share/score { Score, Split }
import ./score_draft { ScoreDraft }

pub table Choice | label: Str {
  score          | "Score"
  award          | "Award"
  not_played     | "Not played"
  clearing       | "Clear"
}

pub data RulingDraft {
  choice: Choice = :score,
  score: ScoreDraft = ScoreDraft {},
  split: Split? = none,
}

// A settled result with no score is marked as not played.
pub fn RulingDraft.of(settled: Score?) -> RulingDraft {
  saved = settled else return RulingDraft { choice: :not_played }
  if saved is :award(split) { return RulingDraft { choice: :award, split } }
  RulingDraft { score: ScoreDraft.of(saved) }
}

// Fails with a message that says what's missing or wrong.
pub fn RulingDraft.finish(self) -> Score? {
  match @choice {
    :score => @score.finish()
    :award => :award(@split else fail calls.invalid("Choose a split."))
    :not_played | :clearing => none
  }
}

test "a settled result comes back from its form unchanged" (settled: Score?) {
  expect RulingDraft.of(settled).finish() == settled
}
