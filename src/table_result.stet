// One table's result on one board.
import server/private_rows { Private }
import ../share/entry { Status }
import ../share/score { Score }

// The game's id, the board and the table.
pub type ResultKey = (Text, Int, Int)

// The score belongs to its game, and only access.stet can look inside it.
pub data TableResult { status: Status, score: Private<Score>? }
  where (score is none) == (status is :not_played)

pub type Reason = Text where it.char_count() <= 200, "Keep the reason to 200 characters."

// The record of a director's change to a result.
pub data Ruling {
  director: Text,
  at: Moment,
  old_score: Score?,
  new_score: Score?,
  reason: Reason,

  // The oldest records have neither of these, so their old scores stay private.
  old_score_counted: Bool = false,
  director_id: Text? = none,

  // Any other record with no new score marks the board as not played.
  is_clearing: Bool = false,

  // Whether the board had been marked as not played. Older records don't say.
  was_not_played: Bool = false,
}

// A ruling as one person may see it. A director can change their name at will, so this has both the
// one that they have now and the one that they had then.
pub data ShownRuling {
  director: Text,
  director_then: Text,
  at: Moment,
  old_score: Score?,
  is_old_score_hidden: Bool,
  was_not_played: Bool,
  new_score: Score?,
  is_clearing: Bool,
  reason: Reason,
}
