// A game is one evening's play.
import time

// A form shows the message that follows each `where`.
pub type Title = Text
  where not it.is_blank() and it.char_count() <= 80, "Enter a title of up to 80 characters."

pub data Details { title: Title, date: time.Date }

pub type Stage = signing_up | playing | ended

pub data Game { details: Details, stage: Stage = :signing_up }
