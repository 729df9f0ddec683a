// A member's front page: the threads that match their research, however old those are.
import server/backend { User }
import ../share/line { Line }
import ./access { OwnLine }
import ./listing { Paging, Summary }
import ./matching { Likeness }
import ./state { State }

// One of the member's own lines that a thread matches.
pub data Reason { key line_number: Int, line: Line, likeness: Likeness }

pub data Card { summary: Summary, reasons: List<Reason> }
pub data LineCount { own: OwnLine, count: Int }
pub data FrontPage { cards: List<Card>, paging: Paging, lines: List<LineCount>, match_count: Int }

// `line` narrows the cards to those that match one of the member's lines.
export query get(user: User, db: State, line: Int?, page: Int) -> FrontPage {
  lines = access.own_lines(db, user)
  var counts = List<LineCount>(), every_match = Set<Int>(), chosen = Set<Int>()
  for own in lines {
    numbers = matching.threads_for(db, own.line)
    counts.push(LineCount { own, count: numbers.size })
    for number in numbers {
      every_match.add(number)
      if line is none or line == own.number { chosen.add(number) }
    }
  }

  (shown, paging) =
    listing.page_of(chosen.keys().sorted_by(number => listing.recency(db, number)), page)
  cards = shown.map(number => card(db, lines, number))
  FrontPage { cards, paging, lines: counts, match_count: every_match.size }
}

fn card(db: State, lines: [OwnLine], number: Int) -> Card {
  summary = listing.summary(db, number)
  Card { reasons: reasons_for(db, lines, summary.line), summary }
}

fn reasons_for(db: State, lines: [OwnLine], label: Line) -> List<Reason> {
  lines.filter_map(own => {
    Reason {
      line_number: own.number,
      line: own.line,
      likeness: try matching.compare(db, own.line, label),
    }
  })
}
