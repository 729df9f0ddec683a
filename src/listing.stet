// How threads appear in a list, and how a long list is cut into pages.
import ../share/line { Line }
import ./account
import ./state { State }

pub data LatestReply { author: Text, sent_at: Moment }

pub data Summary {
  key number: Int,
  title: Text,
  excerpt: Text,
  line: Line,
  asker: Text,
  asked_at: Moment,
  reply_count: Int,
  last_reply: Int,
  latest_reply: LatestReply?,
  is_solved: Bool,
}

pub fn summary(db: State, number: Int) -> Summary {
  thread = db.threads.get(number) else panic("only threads that exist are listed")
  Summary {
    number,
    title: thread.question.title,
    excerpt: excerpt_of(thread.question.body),
    line: thread.question.line,
    asker: account.name_of(db, thread.asker_id),
    asked_at: thread.asked_at,
    reply_count: db.replies.count_under(number),
    last_reply: thread.last_reply,
    latest_reply: state.latest_reply(db.replies, number).map(reply => LatestReply {
      author: account.name_of(db, reply.author_id),
      sent_at: reply.sent_at,
    }),
    is_solved: thread.is_solved,
  }
}

const excerpt_bytes = 200

fn excerpt_of(body: Str) -> Text {
  flat = body.words().list().join(" ")
  if flat.size <= excerpt_bytes { return flat }
  "{flat.first_bytes(excerpt_bytes).cut_last(' ').0}…"
}

// A key that sorts the most recently active threads first.
pub fn recency(db: State, number: Int) -> (Int, Int) {
  latest = db.threads.read(number, thread => thread.active_at.ms()) else 0
  (-latest, -number)
}

// Of two threads that were last active at the same moment, the one that was asked later is ahead.
pub spec fn is_ahead(db: State, one: Int, other: Int) -> Bool {
  (active_ms(db, one), one) > (active_ms(db, other), other)
}

spec fn active_ms(db: State, number: Int) -> Int { db.threads.row(number)?.active_at.ms() else 0 }

pub const page_size = 20

// `total` counts the items on every page.
pub data Paging { page: Size, page_count: Size, total: Size }

// There are just enough pages for the items, and each can be asked for by its number.
pub spec fn Paging.is_for(self, total: Int, wanted: Int) -> Bool {
  has_room = total <= @page_count * page_size
  has_none_to_spare = @page_count == 1 or (@page_count - 1) * page_size < total
  @total == total
    and has_room
    and has_none_to_spare
    and 1 <= @page <= @page_count
    and @page == max(1, min(wanted, @page_count))
}

// The page of an item that has `place` others before it.
pub spec fn page_at(place: Int) -> Int { place / page_size + 1 }

// A page past the end gives the last one, since a list can shrink while it's on the screen.
pub fn paging_for(total: Size, wanted: Int) -> Paging {
  claim result.is_for(total, wanted)

  page_count = max(1, total.ceil_div(page_size))
  Paging { page: wanted.clamp(1, page_count), page_count, total }
}

pub fn page_of<T: Copy + Owned>(items: [T], wanted: Int) -> (List<T>, Paging) {
  claim result.1.is_for(items.size, wanted)
  spec start = (result.1.page - 1) * page_size
  claim identical(result.0[..], items[start..min(items.size, start + page_size)])

  paging = paging_for(items.size, wanted)
  (items[(paging.page - 1) * page_size..min(items.size, paging.page * page_size)], paging)
}
