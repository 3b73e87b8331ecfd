// A director's change to a result, while it's still being filled in.
import ../../share/score { Score }
import ./score_draft { ScoreDraft }

pub table Choice | label: Str {
  score          | "Score"
  not_played     | "Not played"
  clearing       | "Clear"
}

pub data RulingDraft { choice: Choice = :score, score: ScoreDraft = ScoreDraft {} }

// A settled result with no score is marked as not played.
pub fn RulingDraft.of(settled: Score?) -> RulingDraft {
  saved = settled else return RulingDraft { choice: :not_played }
  RulingDraft { score: ScoreDraft.of(saved) }
}

// Fails with a message that says what's missing or wrong.
pub fn RulingDraft.finish(self) -> Score? {
  match @choice {
    :score => @score.finish()
    :not_played | :clearing => none
  }
}

test "a settled result comes back from its form unchanged" (settled: Score?) {
  expect RulingDraft.of(settled).finish() == settled
}
