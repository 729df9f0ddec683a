// How threads appear in a list, and how a long list is cut into pages.
import ../share/line { Line }
import ./account
import ./state { State }

pub data LatestReply { author: Text, sent_at: Moment }

pub data Summary {
  key number: Int,
  title: Text,
  excerpt: Text,
  line: Line,
  asker: Text,
  asked_at: Moment,
  reply_count: Int,
  last_reply: Int,
  latest_reply: LatestReply?,
  is_solved: Bool,
}

pub fn summary(db: State, number: Int) -> Summary {
  thread = db.threads.get(number) else panic("only threads that exist are listed")
  Summary {
    number,
    title: thread.question.title,
    excerpt: excerpt_of(thread.question.body),
    line: thread.question.line,
    asker: account.name_of(db, thread.asker_id),
    asked_at: thread.asked_at,
    reply_count: db.replies.count_under(number),
    last_reply: thread.last_reply,
    latest_reply: db.latest_reply(number).map(reply => LatestReply {
      author: account.name_of(db, reply.author_id),
      sent_at: reply.sent_at,
    }),
    is_solved: thread.is_solved,
  }
}

const excerpt_bytes = 200

fn excerpt_of(body: Str) -> Text {
  flat = body.words().list().join(" ")
  if flat.size <= excerpt_bytes { return flat }
  "{flat.first_bytes(excerpt_bytes).cut_last(' ').0}…"
}

// A key that sorts the most recently active threads first.
pub fn recency(db: State, number: Int) -> (Int, Int) {
  active_ms = db.threads.read(number, thread => thread.active_at.ms()) else 0
  (-active_ms, -number)
}

const page_size = 20

// `total` counts the items on every page.
pub data Paging { page: Size, page_count: Size, total: Size }

// A page past the end gives the last one, since a list can shrink while it's on the screen.
pub fn page_of<T: Copy + Owned>(items: [T], wanted: Int) -> (List<T>, Paging) {
  claim if result.1.page_count == 1 { identical(result.0[..], items) }

  page_count = max(1, items.size.ceil_div(page_size))
  page = wanted.clamp(1, page_count)
  shown = items[(page - 1) * page_size..min(items.size, page * page_size)]
  (shown, Paging { page, page_count, total: items.size })
}
