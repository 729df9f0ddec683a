// A run is one member's replies in a row in a thread, and only one reply of each run is mailed.
import ./moves { has_had_arrivals }
import ./old_data
import ./state { Moves, Replies, Reply, Run }

pub const longest_run = 24h

// Returns the run of a reply that's about to be saved with this key. It joins the latest reply's,
// unless that run is too old, or replies have been moved to the thread since it began.
pub fn run_for(
  replies: Replies,
  moved: Moves,
  key: (Int, Int),
  author_id: Str,
  now: Moment,
) -> Run {
  if latest_run(replies, key.0, author_id) is some(run)
      and now - run.began_at < longest_run
      and not has_had_arrivals(moved, run.first) {
    return run
  }

  Run { first: key, began_at: now }
}

// Returns the run of the thread's latest reply, if it's this author's and hasn't been moved.
fn latest_run(replies: Replies, thread: Int, author_id: Str) -> Run? {
  latest = try state.latest_reply(replies, thread)
  if latest.author_id != author_id or latest.is_moved() { return none }
  if latest.run is some(run) { run } else { old_data.latest_run(replies, thread, author_id) }
}

// Only a reply that begins a run is owed a mail.
pub fn begins_run(key: (Int, Int), reply: Reply) -> Bool { reply.run?.first == key }

// Returns the reply to mail for the run that began at `first`, and the thread that it's now in. If
// that first reply has been removed, the next of the run that's left takes its place.
pub fn reply_to_mail(
  replies: Replies,
  moved: Moves,
  first: (Int, Int),
  author_id: Str,
) -> (Int, Reply)? {
  key = try moves.current_key(moved, first)
  if replies.get(key) is some(reply) { return (key.0, reply) }
  next = try replies.all().under(key.0).after(key).limit(1).values().first()
  is_of_run = match next.run {
    some(run) => run.first == first
    none => old_data.carries_on_run(next, key.0, author_id, first.0)
  }

  if is_of_run { (key.0, next) } else { none }
}
