// A member's front page: the threads that match their research, however old those are.
import server/backend { User }
import ../share/line { Line }
import ./access { OwnLine }
import ./counting
import ./dismissals { Standing }
import ./listing { Paging, Summary }
import ./matching { Likeness }
import ./news
import ./sightings
import ./state { State }

// One of the member's own lines that a thread matches.
pub data Reason { key line_number: Int, line: Line, likeness: Likeness }

// A thread that's new is waiting too.
pub type Shelf = waiting | new | dismissed

// The shelf that choosing a line leads to, and so the one that's counted beside each line.
fn Shelf.for_lines(self) -> Shelf {
  if self is :new { :new } else { :waiting }
}

pub data Card { summary: Summary, reasons: List<Reason>, standing: Standing, is_new: Bool }

pub data LineCount { own: OwnLine, count: Int }

pub data FrontPage {
  cards: List<Card>,
  paging: Paging,
  waiting_count: Int,
  new_count: Int,
  dismissed_count: Int,
  lines: List<LineCount>,
  all_lines_count: Int,

  // The threads on every page of the New shelf, if that's the one shown. "Mark all as seen" sends
  // these back, so that it can't take in one that has arrived since.
  to_mark: List<Int>,
}

// `line` narrows the cards, and the shelves' counts, to one of the member's lines.
export query get(user: User, db: State, shelf: Shelf, line: Int?, page: Int) -> FrontPage {
  claim succeeds and is_right_page(db, user, shelf, line, page, result)

  // All that's private is read here, which lets privacy.stet prove that it's the member's own.
  lines = access.own_lines(db, user)
  lay_out(db, user, lines, matches_for(db, user, lines), shelf, line, page)
}

spec fn is_right_page(
  db: State,
  user: User,
  shelf: Shelf,
  line: Int?,
  wanted: Int,
  front: FrontPage,
) -> Bool {
  has_its_threads = every thread: Int {
    front.cards.any(card => card.summary.number == thread)
      == (belongs_on(db, user, shelf, line, thread)
        and listing.page_at(place_of(db, user, shelf, line, thread)) == front.paging.page)
  }

  is_in_order =
    front.cards.strictly_sorted((a, b) => listing.is_ahead(db, a.summary.number, b.summary.number))
  has_right_badges = every card in front.cards {
    card.standing == dismissals.standing_of(db, user.id, card.summary.number)
      and card.is_new == belongs_on(db, user, :new, none, card.summary.number)
  }

  counted: Shelf = if shelf is :new { :new } else { :waiting }
  has_right_totals = front.waiting_count == on_shelf(db, user, :waiting, line).size
    and front.new_count == on_shelf(db, user, :new, line).size
    and front.dismissed_count == on_shelf(db, user, :dismissed, line).size
    and front.all_lines_count == on_shelf(db, user, counted, none).size
    and every it in front.lines { it.count == on_shelf(db, user, counted, it.own.number).size }

  marks_just_the_new = every thread: Int {
    front.to_mark.has(thread) == (shelf is :new and belongs_on(db, user, :new, line, thread))
  }

  // The page takes an empty list for a newcomer's, and shows no cards.
  has_every_line = every number: Int {
    if access.line_at(db, user, number) is some(listed) {
      front.lines.any(it => it.own == OwnLine { number, line: listed })
    }
  }

  front.paging.is_for(on_shelf(db, user, shelf, line).size, wanted)
    and has_its_threads
    and is_in_order
    and has_right_badges
    and has_right_totals
    and marks_just_the_new
    and has_every_line
}

// However old a match is, the front page offers its page, and it's there.
pub proof fn no_match_is_lost(
  db: State,
  user: User,
  shelf: Shelf,
  line: Int?,
  thread: Int,
  page: Int,
) {
  require belongs_on(db, user, shelf, line, thread)

  spec its_page = listing.page_at(place_of(db, user, shelf, line, thread))
  claim if get(user, db, shelf, line, page) returns front {
    1 <= its_page <= front.paging.page_count
      and (page != its_page or front.cards.any(card => card.summary.number == thread))
  }
}

pub proof fn mail_agrees_on_what_is_new(db: State, user: User, thread: Int) {
  claim news.is_new(db, user.id, thread) == belongs_on(db, user, :new, none, thread)
}

// The thread matches one of the member's lines, or the one that they chose, and this shelf has it.
spec fn belongs_on(db: State, user: User, shelf: Shelf, line: Int?, thread: Int) -> Bool {
  standing = dismissals.standing_of(db, user.id, thread)
  is_seen = sightings.has_seen(db, user.id, thread)
  (shelf is :dismissed) == dismissals.is_dismissed(db, user.id, thread)
    and not (shelf is :new and is_seen)
    and any line_number: Int {
      (line is none or line == line_number)
        and is_true(db, user, Match { line_number, thread, standing, is_seen })
    }
}

spec fn on_shelf(db: State, user: User, shelf: Shelf, line: Int?) -> [Int] {
  opaque

  claim every thread in result { belongs_on(db, user, shelf, line, thread) }
  claim every thread: Int {
    if belongs_on(db, user, shelf, line, thread) { result.has(thread) }
  }

  claim result.all_distinct(thread => thread)

  db.threads.contents().keys().filter(thread => belongs_on(db, user, shelf, line, thread))
}

// How many of the shelf's threads come before this one.
spec fn place_of(db: State, user: User, shelf: Shelf, line: Int?, thread: Int) -> Int {
  on_shelf(db, user, shelf, line).filter(other => listing.is_ahead(db, other, thread)).size
}

// A thread has one of these for each of the member's lines that it matches.
data Match { line_number: Int, thread: Int, standing: Standing, is_seen: Bool }

fn Match.is_on(self, shelf: Shelf) -> Bool {
  match shelf {
    :waiting => @standing is not :dismissed
    :new => @standing is not :dismissed and not @is_seen
    :dismissed => @standing is :dismissed
  }
}

spec fn is_true(db: State, user: User, found: Match) -> Bool {
  access.line_at(db, user, found.line_number) is some(line)
    and matching.thread_matches(db, line, found.thread)
    and found.standing == dismissals.standing_of(db, user.id, found.thread)
    and found.is_seen == sightings.has_seen(db, user.id, found.thread)
}

spec fn are_all_matches(db: State, user: User, matches: [Match]) -> Bool {
  every found: Match { matches.has(found) == is_true(db, user, found) }
}

fn matches_for(db: State, user: User, lines: [OwnLine]) -> List<Match> {
  proved require every own in lines { access.line_at(db, user, own.number) == own.line }
  proved require every number: Int {
    if access.line_at(db, user, number) is some(line) { lines.has(OwnLine { number, line }) }
  }

  claim are_all_matches(db, user, result)

  threads_by_line(db, lines).map(((line_number, thread)) => Match {
    line_number,
    thread,
    standing: dismissals.standing(db, user, thread),
    is_seen: sightings.has_seen(db, user.id, thread),
  })
}

// Pairs each line's number with each thread that it matches.
fn threads_by_line(db: State, lines: [OwnLine]) -> List<(Int, Int)> {
  claim every pair in result {
    lines.any(own => own.number == pair.0 and matching.thread_matches(db, own.line, pair.1))
  }

  claim every own in lines {
    every thread: Int {
      if matching.thread_matches(db, own.line, thread) { result.has((own.number, thread)) }
    }
  }

  var pairs = List<(Int, Int)>()
  for done, own in lines {
    invariant every pair in pairs {
      lines.any(it => it.number == pair.0 and matching.thread_matches(db, it.line, pair.1))
    }

    invariant every seen in lines[..done] {
      every thread: Int {
        if matching.thread_matches(db, seen.line, thread) { pairs.has((seen.number, thread)) }
      }
    }

    pairs.append(matching.threads_for(db, own.line).map(thread => (own.number, thread)))
  }

  pairs
}

fn lay_out(
  db: State,
  user: User,
  lines: [OwnLine],
  matches: [Match],
  shelf: Shelf,
  line: Int?,
  page: Int,
) -> FrontPage {
  proved require are_all_matches(db, user, matches)
  proved require every number: Int {
    if access.line_at(db, user, number) is some(listed) {
      lines.has(OwnLine { number, line: listed })
    }
  }

  claim is_right_page(db, user, shelf, line, page, result)

  (shown, paging) = listing.page_of(in_order(db, user, matches, shelf, line), page)
  cards = shown.map(number => card(db, user, lines, matches, number))
  prove every it in cards {
    it.standing == dismissals.standing_of(db, user.id, it.summary.number)
      and it.is_new == belongs_on(db, user, :new, none, it.summary.number)
  }

  new_threads = threads_on(db, user, matches, :new, line)
  FrontPage {
    cards,
    paging,
    waiting_count: threads_on(db, user, matches, :waiting, line).size,
    new_count: new_threads.size,
    dismissed_count: threads_on(db, user, matches, :dismissed, line).size,
    lines: lines.map(own => LineCount {
      own,
      count: threads_on(db, user, matches, shelf.for_lines(), own.number).size,
    }),
    all_lines_count: threads_on(db, user, matches, shelf.for_lines(), none).size,
    to_mark: if shelf is :new { new_threads } else { [] },
  }
}

fn threads_on(db: State, user: User, matches: [Match], shelf: Shelf, line: Int?) -> List<Int> {
  proved require are_all_matches(db, user, matches)
  claim every thread: Int {
    result.has(thread) == belongs_on(db, user, shelf, line, thread)
  }

  claim result.all_distinct(thread => thread)
  claim result.size == on_shelf(db, user, shelf, line).size

  chosen = matches.filter(it => it.is_on(shelf) and (line is none or line == it.line_number))
  threads = Set.of(chosen.map(it => it.thread)).keys()
  prove every thread: Int {
    threads.has(thread) == belongs_on(db, user, shelf, line, thread)
  }

  proof counting.same_members_same_size(threads, on_shelf(db, user, shelf, line))
  threads
}

fn in_order(db: State, user: User, matches: [Match], shelf: Shelf, line: Int?) -> List<Int> {
  proved require are_all_matches(db, user, matches)
  claim every thread: Int {
    result.has(thread) == belongs_on(db, user, shelf, line, thread)
  }

  claim result.size == on_shelf(db, user, shelf, line).size
  claim result.strictly_sorted((a, b) => listing.is_ahead(db, a, b))
  claim every place, thread in result { place_of(db, user, shelf, line, thread) == place }

  threads =
    threads_on(db, user, matches, shelf, line).sorted_by(number => listing.recency(db, number))
  prove threads.strictly_sorted((a, b) => listing.is_ahead(db, a, b))
  prove every place, thread in threads { place_of(db, user, shelf, line, thread) == place } by {
    spec ahead =
      on_shelf(db, user, shelf, line).filter(other => listing.is_ahead(db, other, thread))
    prove ahead.all_distinct(it => it)
    prove threads[..place].all_distinct(it => it)
    prove every other in threads[..place] { ahead.has(other) }
    prove every other in ahead { threads.has(other) }
    prove every other in ahead { threads[..place].has(other) }
    counting.same_members_same_size(threads[..place], ahead)
  }

  threads
}

fn card(db: State, user: User, lines: [OwnLine], matches: [Match], number: Int) -> Card {
  proved require are_all_matches(db, user, matches)
  proved require matches.any(it => it.thread == number)
  claim result.summary.number == number
  claim result.standing == dismissals.standing_of(db, user.id, number)
  claim result.is_new == belongs_on(db, user, :new, none, number)

  found = matches.first_where(it => it.thread == number) else never
  summary = listing.summary(db, number)
  reasons = reasons_for(db, lines, summary.line)
  Card { summary, reasons, standing: found.standing, is_new: found.is_on(:new) }
}

pub fn reasons_for(db: State, lines: [OwnLine], label: Line) -> List<Reason> {
  lines.filter_map(own => {
    Reason {
      line_number: own.number,
      line: own.line,
      likeness: try matching.compare(db, own.line, label),
    }
  })
}
