// A member's front page: the threads that match their research, however old those are.
import server/backend { User }
import ../share/line { Line }
import ./access { OwnLine }
import ./dismissals { Standing }
import ./listing { Paging, Summary }
import ./matching { Likeness }
import ./state { State }

// One of the member's own lines that a thread matches.
pub data Reason { key line_number: Int, line: Line, likeness: Likeness }

pub type Shelf = waiting | dismissed

pub data Card { summary: Summary, reasons: List<Reason>, standing: Standing }

// `count` leaves out the threads that have been dismissed.
pub data LineCount { own: OwnLine, count: Int }

pub data FrontPage {
  cards: List<Card>,
  paging: Paging,
  waiting_count: Int,
  dismissed_count: Int,
  lines: List<LineCount>,
  all_lines_count: Int,
}

// `line` narrows the cards, and the two shelves' counts, to one of the member's lines.
export query get(user: User, db: State, shelf: Shelf, line: Int?, page: Int) -> FrontPage {
  claim succeeds and every card in result.cards { belongs_on(db, user, shelf, card.summary.number) }
  claim if succeeds and line is none and result.paging.page_count == 1 {
    every thread: Int {
      if belongs_on(db, user, shelf, thread) {
        result.cards.any(card => card.summary.number == thread)
      }
    }
  }

  matches = matches_for(db, user)
  chosen = matches.filter(it => line is none or line == it.line_number)
  (cards, paging) = page_of_cards(db, user, threads_on(shelf, chosen), page)
  FrontPage {
    cards,
    paging,
    waiting_count: threads_on(:waiting, chosen).size,
    dismissed_count: threads_on(:dismissed, chosen).size,
    lines: access.own_lines(db, user).map(own => LineCount {
      own,
      count: matches.count(it => it.line_number == own.number and it.shelf is :waiting),
    }),
    all_lines_count: threads_on(:waiting, matches).size,
  }
}

// The thread matches one of the member's lines, and this is the shelf for it.
spec fn belongs_on(db: State, user: User, shelf: Shelf, thread: Int) -> Bool {
  any line_number: Int { is_true(db, user, Match { line_number, thread, shelf }) }
}

// A thread has one of these for each of the member's lines that it matches.
data Match { line_number: Int, thread: Int, shelf: Shelf }

spec fn is_true(db: State, user: User, found: Match) -> Bool {
  access.line_at(db, user, found.line_number) is some(line)
    and matching.thread_matches(db, line, found.thread)
    and (found.shelf is :dismissed) == dismissals.is_dismissed(db, user, found.thread)
}

fn matches_for(db: State, user: User) -> List<Match> {
  claim every found: Match { result.has(found) == is_true(db, user, found) }

  lines = access.own_lines(db, user)
  var matches = List<Match>()
  for done, own in lines {
    invariant every found: Match {
      matches.has(found)
        == (is_true(db, user, found) and lines[..done].any(it => it.number == found.line_number))
    }

    matches.append(matches_of_line(db, user, own))
  }

  matches
}

fn matches_of_line(db: State, user: User, own: OwnLine) -> List<Match> {
  proved require access.line_at(db, user, own.number) == own.line
  claim every found: Match {
    result.has(found) == (is_true(db, user, found) and found.line_number == own.number)
  }

  matching.threads_for(db, own.line)
    .map(thread => Match { line_number: own.number, thread, shelf: shelf_for(db, user, thread) })
}

fn shelf_for(db: State, user: User, thread: Int) -> Shelf {
  claim (result is :dismissed) == dismissals.is_dismissed(db, user, thread)

  if dismissals.standing(db, user, thread) is :dismissed { :dismissed } else { :waiting }
}

fn threads_on(shelf: Shelf, matches: [Match]) -> List<Int> {
  claim every thread in result { matches.any(it => it.thread == thread and it.shelf == shelf) }
  claim every found in matches {
    if found.shelf == shelf { result.has(found.thread) }
  }

  Set.of(matches.filter(it => it.shelf == shelf).map(it => it.thread)).keys()
}

fn page_of_cards(db: State, user: User, threads: [Int], page: Int) -> (List<Card>, Paging) {
  claim every card in result.0 { threads.has(card.summary.number) }
  claim if result.1.page_count == 1 {
    every thread in threads { result.0.any(card => card.summary.number == thread) }
  }

  lines = access.own_lines(db, user)
  (shown, paging) = listing.page_of(threads.sorted_by(number => listing.recency(db, number)), page)
  (shown.map(number => card(db, user, lines, number)), paging)
}

fn card(db: State, user: User, lines: [OwnLine], number: Int) -> Card {
  claim result.summary.number == number

  summary = listing.summary(db, number)
  reasons = reasons_for(db, lines, summary.line)
  Card { summary, reasons, standing: dismissals.standing(db, user, number) }
}

pub fn reasons_for(db: State, lines: [OwnLine], label: Line) -> List<Reason> {
  lines.filter_map(own => {
    Reason {
      line_number: own.number,
      line: own.line,
      likeness: try matching.compare(db, own.line, label),
    }
  })
}
