// A member's front page: the threads that match their research, however old those are.
import server/backend { User }
import ../share/line { Line }
import ./access { OwnLine }
import ./dismissals { Standing }
import ./listing { Paging, Summary }
import ./matching { Likeness }
import ./state { State }

// One of the member's own lines that a thread matches.
pub data Reason { key line_number: Int, line: Line, likeness: Likeness }

pub type Shelf = waiting | dismissed

pub data Card { summary: Summary, reasons: List<Reason>, standing: Standing }

// `count` leaves out the threads that have been dismissed.
pub data LineCount { own: OwnLine, count: Int }

pub data FrontPage {
  cards: List<Card>,
  paging: Paging,
  waiting_count: Int,
  dismissed_count: Int,
  lines: List<LineCount>,
  all_lines_count: Int,
}

// `line` narrows the cards, and the two shelves' counts, to one of the member's lines.
export query get(user: User, db: State, shelf: Shelf, line: Int?, page: Int) -> FrontPage {
  lines = access.own_lines(db, user)
  matches = matches_for(db, user, lines)
  chosen = matches.filter(it => line is none or line == it.line_number)
  newest_first = threads_on(shelf, chosen).sorted_by(number => listing.recency(db, number))
  (shown, paging) = listing.page_of(newest_first, page)
  FrontPage {
    cards: shown.map(number => card(db, user, lines, number)),
    paging,
    waiting_count: threads_on(:waiting, chosen).size,
    dismissed_count: threads_on(:dismissed, chosen).size,
    lines: lines.map(own => LineCount {
      own,
      count: matches.count(it => it.line_number == own.number and it.shelf is :waiting),
    }),
    all_lines_count: threads_on(:waiting, matches).size,
  }
}

// A thread has one of these for each of the member's lines that it matches.
data Match { line_number: Int, thread: Int, shelf: Shelf }

fn matches_for(db: State, user: User, lines: [OwnLine]) -> List<Match> {
  var matches = List<Match>()
  for own in lines {
    for thread in matching.threads_for(db, own.line) {
      shelf: Shelf = if dismissals.standing(db, user, thread) is :dismissed {
        :dismissed
      } else {
        :waiting
      }

      matches.push(Match { line_number: own.number, thread, shelf })
    }
  }

  matches
}

fn threads_on(shelf: Shelf, matches: [Match]) -> List<Int> {
  var threads = Set<Int>()
  for found in matches {
    if found.shelf == shelf { threads.add(found.thread) }
  }

  threads.keys()
}

fn card(db: State, user: User, lines: [OwnLine], number: Int) -> Card {
  summary = listing.summary(db, number)
  reasons = reasons_for(db, lines, summary.line)
  Card { summary, reasons, standing: dismissals.standing(db, user, number) }
}

pub fn reasons_for(db: State, lines: [OwnLine], label: Line) -> List<Reason> {
  lines.filter_map(own => {
    Reason {
      line_number: own.number,
      line: own.line,
      likeness: try matching.compare(db, own.line, label),
    }
  })
}
