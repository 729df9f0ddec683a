// Which threads a member has seen. That's for good, and nobody else can tell.
import server/backend { Tx, User }
import server/members { Members }
import ./access
import ./state { Mark, Marks, State }

// A thread's page calls this when it's opened, and the New tab with the threads that it has
// counted. Some of those may have been removed since.
export mutation mark(user: User, edit db: State, edit tx: Tx, threads: List<Int>) {
  run in background  // so that members can go on reading while nothing can be saved

  claim succeeds == ((old db).left_or_disabled.row(user.id) is none)
  claim if succeeds {
    adds_just(old db, (old db).sightings, db.sightings, user.id, threads)
  }

  claim identical(db, State { ..old db, sightings: db.sightings })

  access.check_is_active(db, user)
  for thread in threads { record(edit db, tx.members, user.id, thread) }
}

// The member now has a mark for each of these threads that exists, and no other mark has come or
// gone.
pub spec fn adds_just(
  db: State,
  before: Marks,
  after: Marks,
  member_id: Text,
  threads: [Int],
) -> Bool {
  every key: (Text, Int) {
    is_added = key.0 == member_id and threads.has(key.1) and db.threads.row(key.1) is not none
    (after.row(key) is not none) == (before.row(key) is not none or is_added)
  }
}

pub fn record(edit db: State, accounts: Members, member_id: Text, thread: Int) {
  if access.may_keep_mark(db, accounts, member_id, thread) {
    db.sightings.put((member_id, thread), Mark {})
  }
}

// A dismissal is kept until its member leaves, even once a reply has brought the thread back, so it
// needs no sighting beside it.
pub fn has_seen(db: State, member_id: Text, thread: Int) -> Bool {
  db.sightings.has((member_id, thread)) or db.dismissals.has((member_id, thread))
}
