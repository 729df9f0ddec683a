// How many members match a query. This is the only code that reads other people's research lists,
// and all that it gives out is a number.
import server/backend { User }
import server/private_rows
import ./matching
import ./state { State, Thread }

// Returns none for anyone but the asker.
pub fn count(db: State, user: User, thread: Thread) -> Size? {
  claim (result is not none) == (thread.asker_id == user.id)

  if thread.asker_id == user.id { matching_members(db, thread).size } else { none }
}

fn matching_members(db: State, thread: Thread) -> Set<Text> {
  var members = Set<Text>()
  for bucket in matching.buckets_near(db, thread.question.line) {
    for stored in db.lines.all_with_key(it => it.bucket, bucket).values() {
      if stored.owner == thread.asker_id or db.former_members.has(stored.owner) { continue }
      interest = stored.read(private_rows.read_as(stored.owner)) else never
      if matching.compare(db, interest.line, thread.question.line) is not none {
        members.add(stored.owner)
      }
    }
  }

  members
}
