// What members write.
import ./line { Line }

pub type Title = Text
  where not it.is_blank() and it.char_count() <= 140, "Give it a title of up to 140 characters."

pub type Body = Text
  where not it.is_blank() and it.char_count() <= 10_000,
    "Write something, in up to 10,000 characters."

// The query that begins a thread. `line` is its label, by which it's matched.
pub data Question { line: Line, title: Title, body: Body }

pub fn Question.tidied(self) -> Question { Question { ..self, line: @line.tidied() } }
