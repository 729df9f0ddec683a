// How much a member may post, which keeps one account from burying everyone else's queries.
import calls
import server/backend { User }
import server/rules
import ./access
import ./state { database, PostTimes, State }

const period = 24h

// How many of each a member may post in any one period.
pub table Allowance | limit: Size {
  queries           | 20
  replies           | 100
}

// Counts a post that's being made now, or refuses it. A moderator's are counted too, in case they
// lose the role.
pub fn spend(edit times: PostTimes, allowance: Allowance, user: User, now: Moment) {
  var latest = times.get(user.id) else []
  if latest.size >= allowance.limit {
    next = latest[latest.size - allowance.limit] + period
    if now < next and not access.is_moderator(user) { fail refusal(allowance, next) }
  }

  latest.push(now)
  save(edit times, allowance, user.id, latest)
}

fn save(edit times: PostTimes, allowance: Allowance, author_id: Str, posted: [Moment]) {
  times.put(author_id, posted[max(0, posted.size - allowance.limit)..])
}

// The time comes last, where site/src/refusals.stet finds it and puts it in the member's own zone.
fn refusal(allowance: Allowance, next: Moment) -> calls.CallError {
  rule = "You can post {allowance.limit} {allowance.name} in 24 hours."
  calls.forbidden("{rule} You can post your next on {next}").with_code("over_allowance")
}

// A release from before the allowance saved no times, so each start takes those that are missing
// from the posts themselves.
pub fn count_earlier_posts() {
  database.change(rules.no_caller(), (db, tx) => add_missing_times(edit db, tx.now))
}

fn add_missing_times(edit db: State, now: Moment) {
  queries = db.threads.all().map(row => row.read(it => (it.asked_at, copy it.asker_id)))
  fill_in(edit db.query_times, :queries, queries, now)
  replies = db.replies.all().map(row => row.read(it => (it.sent_at, copy it.author_id)))
  fill_in(edit db.reply_times, :replies, replies, now)
}

fn fill_in(edit times: PostTimes, allowance: Allowance, posts: [(Moment, Text)], now: Moment) {
  var by_author = Map<Text, List<Moment>>()
  for (at, author_id) in posts {
    if now < at + period { by_author.get_or_insert(author_id, []).push(at) }
  }

  for author_id, posted in by_author {
    invariant every id: Text {
      if (old times).row(id) is not none { identical(times.row(id), (old times).row(id)) }
    }

    if not times.has(author_id) { save(edit times, allowance, author_id, posted.sorted()) }
  }
}
