// A director's change to a result, while it's still being filled in.
import calls
import ../../share/entry { Entry, Status }
import ../../share/score { Score, Split }
import ../../src/table_result { NewResult }
import ./score_draft { ScoreDraft }

pub table RulingKind | label: Str   | button: Str    | done: Str {
  score              | "Score"      | "Save result"  | "saved"
  award              | "Award"      | "Save result"  | "saved"
  not_played         | "Not played" | "Save result"  | "saved"
  clearing           | "Clear"      | "Clear result" | "cleared"
}

pub data RulingDraft {
  kind: RulingKind = :score,
  score: ScoreDraft = ScoreDraft {},
  split: Split? = none,
}

// The form starts at what the table has now.
pub fn RulingDraft.of(entry: Entry) -> RulingDraft {
  if entry.status == :not_played { return RulingDraft { kind: :not_played } }
  match entry.score {
    some(:award(split)) => RulingDraft { kind: :award, split }
    some(saved) => RulingDraft { score: ScoreDraft.of(saved) }
    none => RulingDraft {}
  }
}

// Fails with a message that says what's missing or wrong.
pub fn RulingDraft.finish(self) -> NewResult {
  match @kind {
    :score => :score(@score.finish())
    :award => :score(:award(@split else fail calls.invalid("Choose a split.")))
    :not_played => :not_played
    :clearing => :cleared
  }
}

test "a settled result comes back from its form unchanged" (score: Score?) {
  (status, expected) = match score {
    some(saved) => (Status.ruled, NewResult.score(saved))
    none => (Status.not_played, NewResult.not_played)
  }

  entry = Entry { board: 1, table: 1, seats: none, status, score }
  expect RulingDraft.of(entry).finish() == expected
}
