// Asking a query, reading it, and changing it afterward.
import calls { Edit, Seen }
import server/backend { Tx, User }
import ../share/post { Question }
import ./access
import ./account
import ./allowance
import ./cousins
import ./dismissals { Standing }
import ./front_page { Reason }
import ./rules
import ./sightings
import ./state { State, Thread }

// A thread as someone saw it when they chose to remove it.
pub data SeenThread { number: Int, question: Question, last_reply: Int }

pub fn SeenThread.new(number: Int, thread: Thread) -> SeenThread {
  SeenThread { number, question: thread.question, last_reply: thread.last_reply }
}

pub data ThreadPage {
  thread: SeenThread,
  asker: Text,
  asked_at: Moment,
  is_edited: Bool,
  is_solved: Bool,
  may_change: Bool,
  may_remove: Bool,
  may_move_replies: Bool,
  may_remove_all: Bool,  // of the asker's posts
  cousin_count: Size?,   // only for the asker
  reasons: List<Reason>,
  standing: Standing,
  is_seen: Bool,
}

export query one(user: User, db: State, number: Int) -> ThreadPage {
  claim succeeds == (db.threads.row(number) is not none)
  claim if succeeds and db.threads.row(number) is some(saved) {
    result.thread.question == saved.question
      and cousins.is_right_count(db, user, saved, result.cousin_count)
      and result.standing == dismissals.standing_of(db, user.id, number)
      and result.is_seen == sightings.has_seen(db, user.id, number)
  }

  thread = access.thread(db, user, number, :read)
  ThreadPage {
    thread: SeenThread(number, thread),
    asker: account.name_of(db, thread.asker_id),
    asked_at: thread.asked_at,
    is_edited: thread.is_edited,
    is_solved: thread.is_solved,
    may_change: access.thread_refusal(db, user, number, thread, :change) is none,
    may_remove: access.thread_refusal(db, user, number, thread, :remove) is none,
    may_move_replies: access.thread_refusal(db, user, number, thread, :move_replies) is none,
    may_remove_all: access.may_remove_all(db, user, thread.asker_id),
    cousin_count: cousins.count(db, user, thread),
    reasons: front_page.reasons_for(db, access.own_lines(db, user), thread.question.line),
    standing: dismissals.standing(db, user, number),
    is_seen: sightings.has_seen(db, user.id, number),
  }
}

// Gives the query to its asker to edit, and refuses anyone else before they start typing.
export query to_change(user: User, db: State, number: Int) -> Question {
  access.thread(db, user, number, :change).question
}

// Returns the new thread's number.
export mutation ask(user: User, edit db: State, edit tx: Tx, question: Question) -> Int {
  spec has_room = rules.has_room((old db).query_times.row(user.id) else [], 20, (old tx).now)
  claim succeeds == (has_room or access.is_moderator(user))
  claim if succeeds {
    db.threads.row(result) is some(saved) and saved.question == question.tidied()
  }

  allowance.spend(edit db.query_times, :queries, user, tx.now)
  thread = Thread {
    asker_id: user.id,
    question: question.tidied(),
    asked_at: tx.now,
    active_at: tx.now,
  }

  db.last_thread += 1
  number = db.last_thread
  db.threads.insert(number, thread)
  sightings.record(edit db, tx.members, user.id, number)
  number
}

export mutation change(
  user: User,
  edit db: State,
  number: Int,
  change: Edit<Question>,
) -> Question {
  thread = access.thread(db, user, number, :change)
  question = change.over(thread.question).tidied()
  if question != thread.question {
    db.threads.put(number, Thread { ..thread, question, is_edited: true })
  }

  question
}

export mutation set_solved(user: User, edit db: State, number: Int, is_solved: Bool) {
  thread = access.thread(db, user, number, :change)
  db.threads.put(number, Thread { ..thread, is_solved })
}

export mutation remove(user: User, edit db: State, seen: Seen<SeenThread>) {
  number = seen.value.number
  thread = access.thread(db, user, number, :remove)
  seen.check_unchanged(SeenThread(number, thread))
  _ = db.replies.remove_range(:under(number))
  db.threads.remove(number)
}
