// Values that many tests start from.
import ../share/line { County, Line, Surname, Year }
import ../share/pair { Pair }
import ../share/post { Question, Title }
import ./state { Link, State, Thread }

pub fn line_in(county: County, surname: Surname, first_year: Year, last_year: Year) -> Line {
  Line { surname, county, first_year, last_year }
}

pub fn kent(surname: Surname, first_year: Year = 1800, last_year: Year = 1850) -> Line {
  line_in("Kent, England", surname, first_year, last_year)
}

pub fn about(line: Line, title: Title = "Who were they?") -> Question {
  Question { line, title, body: "I've tried the parish registers." }
}

// These are K542 and N420.
pub fn knowles() -> Pair { Pair { first: "Knowles", second: "Noles" } }

pub fn add_link(edit db: State, pair: Pair) {
  db.links.put(pair.key(), Link { pair, moderator_id: "mo", linked_at: Moment.epoch() })
}

// A thread that has had no replies.
pub fn thread_by(
  asker_id: Str,
  question: Question = about(kent("Smith")),
  asked_at: Moment = Moment.epoch(),
) -> Thread {
  Thread { asker_id, question, asked_at, active_at: asked_at }
}
