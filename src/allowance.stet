// How much a member may post, which keeps one account from burying everyone else's queries.
import calls
import server/backend { User }
import ./access
import ./state { PostTimes }

pub const period = 24h

// How many of each a member may post in any one period.
pub table Allowance | limit: Size {
  queries           | 20
  replies           | 100
}

// Counts a post that's being made now, or refuses it. A moderator's are counted too, in case they
// lose the role.
pub fn spend(edit times: PostTimes, allowance: Allowance, user: User, now: Moment) {
  var latest = times.get(user.id) else []
  if latest.size >= allowance.limit {
    next = latest[latest.size - allowance.limit] + period
    if now < next and not access.is_moderator(user) { fail refusal(allowance, next) }
  }

  latest.push(now)
  save(edit times, allowance, user.id, latest)
}

// Only the latest of the times are kept.
pub fn save(edit times: PostTimes, allowance: Allowance, author_id: Str, posted: [Moment]) {
  times.put(author_id, posted[max(0, posted.size - allowance.limit)..])
}

// The time comes last, where site/src/refusals.stet finds it and puts it in the member's own zone.
fn refusal(allowance: Allowance, next: Moment) -> calls.CallError {
  rule = "You can post {allowance.limit} {allowance.name} in 24 hours."
  calls.forbidden("{rule} You can post your next on {next}").with_code("over_allowance")
}
