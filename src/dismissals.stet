// Putting a thread aside until it gets a new reply. Nobody else can tell that a member has.
import calls { Seen }
import server/backend { User }
import server/private_rows { Private }
import ./access
import ./rules
import ./state { Dismissal, State }

// How far a thread had got when a member chose to dismiss it.
pub data Progress { thread: Int, last_reply: Int }

// Where a thread stands with one member. One that has `returned` has had a reply since they
// dismissed it.
pub type Standing = undismissed | dismissed | returned

// A reply that came in meanwhile may be the one that they've been waiting for, so it's never
// dismissed unseen.
export mutation dismiss(user: User, edit db: State, seen: Seen<Progress>) {
  claim if succeeds and rules.is_valid(old db) { is_dismissed(db, user.id, seen.value.thread) }
  claim identical(db, State { ..old db, dismissals: db.dismissals })

  access.check_is_active(db, user)
  thread = seen.value.thread
  last_reply = access.thread(db, user, thread, :read).last_reply
  seen.check_unchanged(
    Progress { thread, last_reply },
    message: "This query has just had a reply, so it wasn't dismissed.",
  )

  db.dismissals.put((user.id, thread), Private(user.id, Dismissal { last_reply }))
}

pub fn standing(db: State, user: User, thread: Int) -> Standing {
  claim result == standing_of(db, user.id, thread)

  dismissal = access.own_dismissal(db, user, thread) else return :undismissed
  if has_reply_after(db, thread, dismissal.last_reply) { :returned } else { :dismissed }
}

// This looks for the reply itself, so that spam that has been removed doesn't bring a thread back.
// Nor does a reply that was moved from a duplicate, which isn't new.
fn has_reply_after(db: State, thread: Int, number: Int) -> Bool {
  claim result
    == any key: (Int, Int) { key.0 == thread and key.1 > number and was_sent_to(db, key) }

  db.replies.all().under(thread).keys().any(key => {
    key.1 > number and db.replies.read(key, reply => reply.is_moved()) == false
  })
}

// There's a reply with this key, and it has always been in this thread.
pub spec fn was_sent_to(db: State, key: (Int, Int)) -> Bool {
  db.replies.row(key) is some(reply) and reply.first_thread is none
}

pub spec fn standing_of(db: State, member_id: Text, thread: Int) -> Standing {
  if is_dismissed(db, member_id, thread) { return :dismissed }
  if db.dismissals.row((member_id, thread))?.owner == member_id { :returned } else { :undismissed }
}

// The member has dismissed the thread, and it has no reply that was sent to it after that.
pub spec fn is_dismissed(db: State, member_id: Text, thread: Int) -> Bool {
  db.dismissals.row((member_id, thread)) is some(stored)
    and stored.read(private_rows.read_as(member_id)) is some(dismissal)
    and every key: (Int, Int) {
      if key.0 == thread and was_sent_to(db, key) { key.1 <= dismissal.last_reply }
    }
}
