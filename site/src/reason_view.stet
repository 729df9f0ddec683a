// Why a thread matches one of the member's lines, in words and as two bars of years.
import ../../share/line { Line }
import ../../share/soundex
import ../../src/front_page { Reason }

pub view ReasonView(reason: Reason, label: Line) {
  <div class="reason">
    <p>"{surnames_in_words(reason, label)} {years_in_words(reason.line, label)}"</p>
    <div class="bars" aria-hidden="true">
      <YearBar name="Query" line={label} other={reason.line}/>
      <YearBar name="Yours" line={reason.line} other={label}/>
    </div>
  </div>
}

fn surnames_in_words(reason: Reason, label: Line) -> Text {
  own = reason.line.surname
  match reason.likeness {
    :same_spelling => "Matches your {own} line."
    :same_code => "{label.surname} sounds like your {own}, since both are {soundex.code(own)}."
    :linked => "A moderator linked {label.surname} with your {own}."
  }
}

fn years_in_words(own: Line, label: Line) -> Text {
  (first, last) = (max(own.first_year, label.first_year), min(own.last_year, label.last_year))
  if first == last { "You share the year {first}." } else { "You share the years {first}–{last}." }
}

// Draws `line` on a scale that just holds both lines. Each year has a width, so a single one shows.
view YearBar(name: Str, line: Line, other: Line) {
  live start = min(line.first_year, other.first_year)
  live length = max(line.last_year, other.last_year) + 1 - @start
  live offset = (line.first_year - @start) * 100 / @length
  live width = (line.last_year + 1 - @start) * 100 / @length - @offset

  <span>{name}</span>
  <span class="track">
    <span class="bar" style.margin-inline-start="{@offset}%" style.width="{@width}%"></span>
  </span>
  <span>{line.years()}</span>
}
