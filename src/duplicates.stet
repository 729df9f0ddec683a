// Removing a query that was asked twice, and moving its replies to the one that's kept.
import calls { Seen }
import server/backend { Staff, User }
import ../share/line { Line }
import ./access
import ./replies as replying
import ./state { Move, Replies, Reply, State, Thread }
import ./threads { SeenThread }

// What a moderator is told before they confirm. The title and the label are the kept query's.
pub data MovePlan { duplicate: SeenThread, title: Text, label: Line, reply_count: Int }

export query plan(moderator: Staff, db: State, duplicate: Int, kept: Int) -> MovePlan {
  (going, staying) = both_threads(db, moderator, duplicate, kept)
  MovePlan {
    duplicate: SeenThread(duplicate, going),
    title: staying.question.title,
    label: staying.question.line,
    reply_count: db.replies.count_under(duplicate),
  }
}

export mutation remove(moderator: Staff, edit db: State, seen: Seen<SeenThread>, kept: Int) {
  spec number = seen.value.number
  claim succeeds
    == (access.is_moderator(User.of_staff(moderator)) and may_go(old db, seen.value, kept))
  claim if fails { identical(db, old db) }
  claim if succeeds { has_moved_threads(old db, db, number, kept) }
  claim if succeeds and (old db).threads.row(kept) is some(thread) {
    has_moved((old db).replies, db.replies, number, Move { kept, offset: thread.last_reply })
  }

  claim identical(db, State { ..old db, threads: db.threads, replies: db.replies, moves: db.moves })

  duplicate = seen.value.number
  (going, staying) = both_threads(db, moderator, duplicate, kept)
  seen.check_unchanged(
    SeenThread(duplicate, going),
    message: "This query has just been edited or replied to, so it wasn't removed.",
  )

  had_replies = state.latest_reply(db.replies, duplicate) is not none
  move = Move { kept, offset: staying.last_reply, had_replies }
  move_replies(edit db.replies, duplicate, going.last_reply, move)
  db.moves.insert(duplicate, move)
  db.threads.remove(duplicate)
  db.threads.put(kept, Thread { ..staying, last_reply: move.offset + going.last_reply })
  replying.reset_activity(edit db.threads, db.replies, kept)
}

// The two are different queries, and the duplicate is as the moderator saw it.
spec fn may_go(db: State, seen: SeenThread, kept: Int) -> Bool {
  kept != seen.number
    and db.threads.row(kept) is not none
    and db.threads.row(seen.number) is some(going)
    and going.question == seen.question
    and going.last_reply == seen.last_reply
}

// The duplicate has gone, and the rest are as they were, but for the kept one's counter and time.
spec fn has_moved_threads(before: State, after: State, duplicate: Int, kept: Int) -> Bool {
  after.threads.row(duplicate) is none
    and before.threads.row(kept) is some(was)
    and after.threads.row(kept) is some(now)
    and identical(now, Thread { ..was, last_reply: now.last_reply, active_at: now.active_at })
    and every number: Int {
      number == duplicate
        or number == kept
        or identical(after.threads.row(number), before.threads.row(number))
    }
}

// Each of the duplicate's replies has a place of its own in the kept thread, which was free, and no
// other reply has come, gone or changed.
spec fn has_moved(before: Replies, after: Replies, duplicate: Int, move: Move) -> Bool {
  every key: (Int, Int) {
    if key.0 == duplicate {
      after.row(key) is none
    } else if source_of(key, duplicate, move) is some(source) and before.row(source) is not none {
      has_arrived(before, after, source, key)
    } else {
      identical(after.row(key), before.row(key))
    }
  }
}

// The key in the duplicate from which a reply would move to this one.
spec fn source_of(key: (Int, Int), duplicate: Int, move: Move) -> (Int, Int)? {
  if key.0 == move.kept { (duplicate, try Int.of(key.1 - move.offset)) } else { none }
}

spec fn has_arrived(before: Replies, after: Replies, source: (Int, Int), key: (Int, Int)) -> Bool {
  before.row(key) is none
    and before.row(source) is some(was)
    and identical(
      after.row(key),
      some(Reply { ..was, first_thread: was.first_thread else source.0 }),
    )
}

fn both_threads(db: State, moderator: Staff, duplicate: Int, kept: Int) -> (Thread, Thread) {
  going = access.thread(db, User.of_staff(moderator), duplicate, :move_replies)
  if kept == duplicate {
    fail calls.invalid("That's this query's own number. Give the number of the one to keep.")
  }

  staying = db.threads.get(kept)
    else fail calls.invalid("Query no. {kept} has been removed, or never existed.")
  (going, staying)
}

fn move_replies(edit replies: Replies, duplicate: Int, last_reply: Int, move: Move) {
  require last_reply >= 0
  proved require move.kept != duplicate
  claim has_moved(old replies, replies, duplicate, move)
  claim every key: (Int, Int) {
    if key.0 == duplicate and (old replies).row(key) is not none { 1 <= key.1 <= last_reply }
  }

  keys = replies.keys_in(:under(duplicate))
  for done, key in keys {
    invariant every it in keys[..done] { 1 <= it.1 <= last_reply }
    invariant every it: (Int, Int) {
      if keys[..done].has(it) {
        replies.row(it) is none
      } else if source_of(it, duplicate, move) is some(source) and keys[..done].has(source) {
        has_arrived(old replies, replies, source, it)
      } else {
        identical(replies.row(it), (old replies).row(it))
      }
    }

    reply = replies.get(key) else panic("only replies that exist are listed")
    if not (1 <= key.1 <= last_reply) { panic("a reply's number is one that its thread gave out") }
    replies.remove(key)
    replies.insert((move.kept, move.offset + key.1), Reply {
      ..reply,
      first_thread: reply.first_thread else duplicate,
    })
  }
}
