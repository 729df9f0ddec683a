// Which threads a member has seen. That's for good, and nobody else can tell.
import server/backend { Tx, User }
import server/members { Members }
import ./access
import ./state { Mark, State }

// A thread's page calls this when it's opened, and the New tab with the threads that it has
// counted. Some of those may have been removed since.
export mutation mark(user: User, edit db: State, edit tx: Tx, threads: List<Int>) {
  run in background  // so that members can go on reading while nothing can be saved

  access.check_is_active(db, user)
  for thread in threads { record(edit db, tx.members, user.id, thread) }
}

pub fn record(edit db: State, accounts: Members, member_id: Text, thread: Int) {
  if access.may_keep_mark(db, accounts, member_id, thread) {
    db.sightings.put((member_id, thread), Mark {})
  }
}

// A dismissal is kept until its member leaves, even once a reply has brought the thread back, so it
// needs no sighting beside it.
pub fn has_seen(db: State, member_id: Text, thread: Int) -> Bool {
  db.sightings.has((member_id, thread)) or db.dismissals.has((member_id, thread))
}
