// Asking a query, and reading its thread.
import server/backend { Tx, User }
import ../share/post { Question }
import ./access
import ./account
import ./state { State, Thread }

pub data ThreadPage { number: Int, question: Question, asker: Text, asked_at: Moment }

export query one(user: User, db: State, number: Int) -> ThreadPage {
  thread = access.thread(db, user, number, :read)
  ThreadPage {
    number,
    question: thread.question,
    asker: account.name_of(db, thread.asker_id),
    asked_at: thread.asked_at,
  }
}

// Returns the new thread's number.
export mutation ask(user: User, edit db: State, edit tx: Tx, question: Question) -> Int {
  thread = Thread { asker_id: user.id, question, asked_at: tx.now, active_at: tx.now }
  db.last_thread += 1
  db.threads.insert(db.last_thread, thread)
  db.last_thread
}
