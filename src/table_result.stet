// One table's result on one board.
import server/private_rows { Private }
import ../share/entry { Status }
import ../share/score { Score }

// The game's id, the board and the table.
pub type ResultKey = (Text, Int, Int)

// The score belongs to its game, and only access.stet can look inside it.
pub data TableResult { status: Status, score: Private<Score>? }
  where (score is none) == (status is :not_played)

pub type Reason = Text where it.char_count() <= 200, "Keep the reason to 200 characters."

// The record of a director's change to a result, as it's saved. Its fields were added over several
// releases, so read what changed with `before` and `after`.
pub data Ruling {
  director: Text,
  at: Moment,
  old_score: Score?,
  new_score: Score?,
  reason: Reason,

  // The oldest records have neither of these, so their old scores stay private.
  old_score_counted: Bool = false,
  director_id: Text? = none,

  // Any other record with no new score marks the board as not played.
  is_clearing: Bool = false,

  // Whether the board had been marked as not played. Older records don't say.
  was_not_played: Bool = false,
}

// What a table had before a director's change. Only `access.rulings` gives `hidden_entry`, to a
// reader who may not see the score.
pub type OldResult = score(Score) | not_played | no_result | hidden_entry

// What the director changed it to.
pub type NewResult = score(Score) | not_played | cleared

pub fn Ruling.before(self) -> OldResult {
  if @old_score is some(replaced) { return :score(replaced) }

  // An older record only tells this if it's a clearing, as what's cleared was settled.
  if @was_not_played or @is_clearing { :not_played } else { :no_result }
}

pub fn Ruling.after(self) -> NewResult {
  if @new_score is some(ruled) { return :score(ruled) }
  if @is_clearing { :cleared } else { :not_played }
}

// A ruling as one person may see it. A director can change their name at will, so this has both the
// one that they have now and the one that they had then.
pub data ShownRuling {
  director: Text,
  director_then: Text,
  at: Moment,
  before: OldResult,
  after: NewResult,
  reason: Reason,
}
