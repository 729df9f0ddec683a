// A line is a surname in one county over a span of years. Members list the lines that they're
// researching, and each query is labeled with one.
import ./counties
import ./soundex

// A form shows the message that follows each `where`.
pub type Surname = Text
  where is_surname(it), "Enter one surname, in up to 40 letters of the Latin alphabet."

pub type County = Text where counties.is_county(it), "Choose a county from the list."
pub type Year = Int where 1000 <= it <= 2100, "Enter a year from 1000 to 2100."

// Both years are part of the span.
pub data Line { surname: Surname, county: County, first_year: Year, last_year: Year }
  where first_year <= last_year, "The first year can't be after the last."

pub fn Line.years(self) -> Text {
  if @first_year == @last_year { "{@first_year}" } else { "{@first_year}–{@last_year}" }
}

pub fn Line.summary(self) -> Text { "{@surname} of {@county}, {@years()}" }

// A phone's keyboard adds a space after a word, which would show in the middle of a sentence.
pub fn Line.tidied(self) -> Line {
  Line { ..self, surname: Surname.of(@surname.trim()) else @surname }
}

pub fn Line.is_same_as(self, other: Line) -> Bool {
  soundex.spelling(@surname) == soundex.spelling(other.surname)
    and counties.key(@county) == counties.key(other.county)
    and (@first_year, @last_year) == (other.first_year, other.last_year)
}

// Soundex skips whatever it can't code, so "Smith/Jones" would quietly be taken for one name.
pub fn is_surname(name: Str) -> Bool {
  soundex.is_plain(name) and name.char_count() <= 40 and not soundex.spelling(name).is_empty()
}
