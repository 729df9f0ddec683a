// American Soundex, as the census indexes use it. A surname's code is its first letter, and then a
// digit for each of its next three consonant sounds, so that Smith and Smyth are both S530.
import text_search

// Returns the text in lower case and without accents, and with "th" for Þ.
pub fn fold(text: Str) -> Text { text_search.fold(text).replace("þ", "th") }

// Returns just the letters of a name, in capitals and without accents. "O'Brien" and "Obrien" are
// the same spelling.
pub fn spelling(name: Str) -> Text {
  var letters = ""
  for byte in fold(name).upper_ascii().bytes {
    if byte is 'A'..='Z' { letters.push(byte) }
  }

  letters
}

// Whether a name has only Latin letters, and the marks that are written between them.
pub fn is_plain(name: Str) -> Bool {
  fold(name).bytes.all(byte => byte is 'a'..='z' | ' ' | '-' | '\'' | '.')
}

// A vowel parts two consonants that sound alike, so both count. H and W don't part them.
type Sound = consonant(digit: u8) | vowel | silent

table sound_of(letter: u8) -> Sound {
  'B' or 'F' or 'P' or 'V' => :consonant('1')
  'C' or 'G' or 'J' or 'K' => :consonant('2')
  'Q' or 'S' or 'X' or 'Z' => :consonant('2')
  'D' or 'T'               => :consonant('3')
  'L'                      => :consonant('4')
  'M' or 'N'               => :consonant('5')
  'R'                      => :consonant('6')
  'H' or 'W'               => :silent
  else                     => :vowel
}

// Returns "" for a name that has no letters.
pub fn code(name: Str) -> Text { code_of_spelling(spelling(name)) }

pub fn code_of_spelling(letters: Str) -> Text {
  first = letters.bytes.first() else return ""
  var coded = "", previous = sound_of(first)
  coded.push(first)
  for letter in letters.bytes[1..] {
    sound = sound_of(letter)
    if sound is :consonant(digit) and sound != previous { coded.push(digit) }
    if sound is not :silent { previous = sound }
  }

  "{coded}000".first_bytes(4)
}
