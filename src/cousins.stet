// How many members match a query. This reads other people's research lists, and all that it gives
// out is a number. news.stet reads them too, but only to mail each list's owner.
import server/backend { User }
import server/private_rows { Private }
import ../share/line { Line }
import ./counting
import ./matching
import ./state { Bucket, Interest, State, Thread, bucket_of }

// Returns none for anyone but the asker.
pub fn count(db: State, user: User, thread: Thread) -> Size? {
  claim is_right_count(db, user, thread, result)

  if thread.asker_id != user.id { return none }
  members = matching_members(db, thread)
  proof counting.same_members_same_size(members.keys(), cousins_of(db, thread))
  members.size
}

// The asker is told how many cousins their query has, and nobody else is told anything.
pub spec fn is_right_count(db: State, user: User, thread: Thread, figure: Size?) -> Bool {
  match figure {
    some(number) => thread.asker_id == user.id and number == cousins_of(db, thread).size
    none => thread.asker_id != user.id
  }
}

// Whoever could move one member in or out of the counts could read that member's list from them.
// So no count depends on anything about an account, whichever mutation changes that.
pub proof fn only_research_moves_a_count(one: State, other: State, user: User, thread: Thread) {
  require have_same_research(one, other)
  claim count(one, user, thread) == count(other, user, thread)

  prove every id: Text { is_cousin(one, thread, id) == is_cousin(other, thread, id) }

  counting.same_members_same_size(cousins_of(one, thread), cousins_of(other, thread))
}

pub spec fn have_same_research(one: State, other: State) -> Bool {
  identical(one.lines, other.lines) and identical(one.links, other.links)
}

pub spec fn cousins_of(db: State, thread: Thread) -> [Text] {
  opaque

  claim every id in result { is_cousin(db, thread, id) }
  claim every id: Text {
    if is_cousin(db, thread, id) { result.has(id) }
  }

  claim result.all_distinct(id => id)

  owners = SpecSet.of(db.lines.entries().map(((_, stored)) => stored.owner))
  owners.keys().filter(id => is_cousin(db, thread, id))
}

// A member, other than the asker, who has a line that matches the query. They may be disabled, but
// they haven't left, since leaving erases a list.
spec fn is_cousin(db: State, thread: Thread, id: Text) -> Bool {
  id != thread.asker_id and researches(db, id, thread.question.line)
}

fn matching_members(db: State, thread: Thread) -> Set<Text> {
  claim every id: Text { result.has(id) == is_cousin(db, thread, id) }

  Set.of(researchers(db, thread.question.line).filter(id => id != thread.asker_id))
}

// One of the member's lines matches the label.
spec fn researches(db: State, member_id: Text, label: Line) -> Bool {
  any key: (Text, Int) {
    line_matches(db, key, label) and db.lines.row(key)?.owner == member_id
  }
}

// Every saved line has a bucket, since it's indexed by that, but the prover has to be told.
spec fn line_matches(db: State, key: (Text, Int), label: Line) -> Bool {
  db.lines.row(key) is some(stored)
    and bucket_of(line_of(stored)) returns _
    and matching.is_match(db, label, line_of(stored))
}

// Returns the owner of each line that matches the label.
fn researchers(db: State, label: Line) -> List<Text> {
  claim every id: Text { result.has(id) == researches(db, id, label) }

  near = lines_near(db, label)
  var owners = List<Text>()
  for done, key in near {
    invariant every id in owners { researches(db, id, label) }
    invariant every seen in near[..done] {
      if line_matches(db, seen, label) and db.lines.row(seen) is some(row) { owners.has(row.owner) }
    }

    stored = db.lines.get(key) else continue
    if matching.compare(db, label, line_of(stored)) is not none { owners.push(stored.owner) }
  }

  owners
}

fn lines_near(db: State, label: Line) -> List<(Text, Int)> {
  claim every key: (Text, Int) {
    if line_matches(db, key, label) { result.has(key) }
  }

  buckets = matching.buckets_near(db, label)
  var near = List<(Text, Int)>()
  for done, bucket in buckets {
    invariant every key: (Text, Int) {
      if db.lines.row(key) is some(stored) and buckets[..done].has(bucket_of(line_of(stored))) {
        near.has(key)
      }
    }

    near.append(lines_in(db, bucket))
  }

  near
}

fn lines_in(db: State, bucket: Bucket) -> List<(Text, Int)> {
  claim every key: (Text, Int) {
    if db.lines.row(key) is some(stored) and bucket_of(line_of(stored)) == bucket {
      result.has(key)
    }
  }

  db.lines.all_with_key(it => it.bucket, bucket).keys()
}

fn line_of(stored: Private<Interest>) -> read Line {
  from stored

  (stored.read(private_rows.read_as(stored.owner)) else never).line
}
