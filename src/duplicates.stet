// Removing a query that was asked twice, and moving its replies to the one that's kept.
import calls { Seen }
import server/backend { Staff, User }
import ../share/line { Line }
import ./access
import ./replies as replying
import ./state { Move, Replies, Reply, State, Thread }
import ./threads { SeenThread }

// What a moderator is told before they confirm. The title and the label are the kept query's.
pub data MovePlan { duplicate: SeenThread, title: Text, label: Line, reply_count: Int }

export query plan(moderator: Staff, db: State, duplicate: Int, kept: Int) -> MovePlan {
  (going, staying) = both_threads(db, moderator, duplicate, kept)
  MovePlan {
    duplicate: SeenThread(duplicate, going),
    title: staying.question.title,
    label: staying.question.line,
    reply_count: db.replies.count_under(duplicate),
  }
}

export mutation remove(moderator: Staff, edit db: State, seen: Seen<SeenThread>, kept: Int) {
  duplicate = seen.value.number
  (going, staying) = both_threads(db, moderator, duplicate, kept)
  seen.check_unchanged(
    SeenThread(duplicate, going),
    message: "This query has just been edited or replied to, so it wasn't removed.",
  )

  move = Move { kept, offset: staying.last_reply }
  move_replies(edit db.replies, duplicate, going.last_reply, move)
  db.moves.insert(duplicate, move)
  db.threads.remove(duplicate)
  db.threads.put(kept, Thread { ..staying, last_reply: move.offset + going.last_reply })
  replying.reset_activity(edit db.threads, db.replies, kept)
}

fn both_threads(db: State, moderator: Staff, duplicate: Int, kept: Int) -> (Thread, Thread) {
  going = access.thread(db, User.of_staff(moderator), duplicate, :move_replies)
  if kept == duplicate {
    fail calls.invalid("That's this query's own number. Give the number of the one to keep.")
  }

  staying = db.threads.get(kept)
    else fail calls.invalid("Query no. {kept} has been removed, or never existed.")
  (going, staying)
}

fn move_replies(edit replies: Replies, duplicate: Int, last_reply: Int, move: Move) {
  for key in replies.keys_in(:under(duplicate)) {
    reply = replies.get(key) else panic("only replies that exist are listed")
    if not (1 <= key.1 <= last_reply) { panic("a reply's number is one that its thread gave out") }
    replies.remove(key)
    replies.insert((move.kept, move.offset + key.1), Reply {
      ..reply,
      first_thread: reply.first_thread else duplicate,
    })
  }
}
