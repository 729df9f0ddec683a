// Two spellings of a surname, which a moderator may link.
import ./line { Surname }
import ./soundex

pub type Note = Text where it.char_count() <= 200, "Keep the reason to 200 characters."

pub data Pair { first: Surname, second: Surname, note: Note = "" }

pub type PairKey = (Text, Text)

// A link works both ways, so the key is the same whichever surname comes first.
pub fn key_of(first: Str, second: Str) -> PairKey {
  (one, other) = (soundex.spelling(first), soundex.spelling(second))
  if one <= other { (one, other) } else { (other, one) }
}

pub fn Pair.key(self) -> PairKey { key_of(@first, @second) }

pub fn Pair.names(self) -> Text { "{@first} and {@second}" }
