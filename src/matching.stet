// When a research line matches a query's label, and how to find the matches without reading every
// thread.
import ../share/counties
import ../share/line { Line }
import ../share/pair
import ../share/soundex
import ./state { Bucket, State, bucket_of }

// Why two surnames count as one.
pub type Likeness = same_spelling | same_code | linked

// Returns why the two match, or none if they don't.
pub fn compare(db: State, line: Line, label: Line) -> Likeness? {
  claim (result is not none) == is_match(db, line, label)

  if line.last_year < label.first_year or label.last_year < line.first_year { return none }
  if counties.key(line.county) != counties.key(label.county) { return none }
  likeness(db, line.surname, label.surname)
}

pub fn likeness(db: State, one: Str, other: Str) -> Likeness? {
  if soundex.code(one) != soundex.code(other) {
    return if db.links.has(pair.key_of(one, other)) { :linked } else { none }
  }

  if soundex.spelling(one) == soundex.spelling(other) { :same_spelling } else { :same_code }
}

// The brief's rule, as it's worded there.
pub spec fn is_match(db: State, line: Line, label: Line) -> Bool {
  opaque

  is_same_place = counties.key(line.county) == counties.key(label.county)
  years_overlap = max(line.first_year, label.first_year) <= min(line.last_year, label.last_year)
  share_code = soundex.code(line.surname) == soundex.code(label.surname)
  share_link = db.links.row(pair.key_of(line.surname, label.surname)) is not none
  is_same_place and years_overlap and (share_code or share_link)
}

pub spec fn thread_matches(db: State, line: Line, number: Int) -> Bool {
  db.threads.row(number) is some(thread) and is_match(db, line, thread.question.line)
}

// A member is never counted for a query that their own front page wouldn't match, and nobody misses
// a query about the very family that they listed.
pub proof fn matching_is_mutual(db: State, line: Line, label: Line) {
  claim (compare(db, line, label) is none) == (compare(db, label, line) is none)
  claim compare(db, line, line) is not none
}

// Whatever matches a line is in one of these buckets: its own, or that of a spelling that's linked
// to it. They hold near misses too, so `compare` has the last word.
pub fn buckets_near(db: State, line: Line) -> List<Bucket> {
  claim every label: Line {
    if is_match(db, line, label) { result.has(bucket_of(label)) }
  }

  county = counties.key(line.county)
  spelling = soundex.spelling(line.surname)
  spellings = linked_spellings(db, spelling) + [spelling]
  buckets = Set.of(spellings.map(it => (copy county, soundex.code_of_spelling(it)))).keys()

  // A label that matches has this line's code, or else one of the linked spellings.
  prove buckets.has(bucket_of(line))
  prove every label: Line {
    if is_match(db, line, label) { buckets.has(bucket_of(label)) }
  } by {
    if is_match(db, line, label) and soundex.code(label.surname) != soundex.code(line.surname) {
      spec other = soundex.spelling(label.surname)
      prove spellings.has(other)
      prove buckets.has((county, soundex.code_of_spelling(other)))
      prove bucket_of(label) == (county, soundex.code_of_spelling(other))
    }
  }

  buckets
}

fn linked_spellings(db: State, spelling: Text) -> List<Text> {
  claim every other: Text {
    if db.links.row((spelling, other)) is not none or db.links.row((other, spelling)) is not none {
      result.has(other)
    }
  }

  keys = db.links.all_with_key(it => it.spelling, spelling).keys()
  keys.map(((one, other)) => if one == spelling { other } else { one })
}

// Returns the number of each thread that matches the line, however old it is.
pub fn threads_for(db: State, line: Line) -> List<Int> {
  claim every number in result { thread_matches(db, line, number) }
  claim every number: Int {
    if thread_matches(db, line, number) { result.has(number) }
  }

  near = threads_near(db, line)
  prove every number: Int {
    if thread_matches(db, line, number) { near.has(number) }
  }

  near.filter(number => is_found(db, line, number))
}

fn is_found(db: State, line: Line, number: Int) -> Bool {
  claim result == thread_matches(db, line, number)

  db.threads.get(number) is some(thread) and compare(db, line, thread.question.line) is not none
}

fn threads_near(db: State, line: Line) -> List<Int> {
  claim every number: Int {
    if thread_matches(db, line, number) { result.has(number) }
  }

  buckets = buckets_near(db, line)
  var near = List<Int>()
  for done, bucket in buckets {
    invariant every number: Int {
      if db.threads.row(number) is some(thread)
          and buckets[..done].has(bucket_of(thread.question.line)) {
        near.has(number)
      }
    }

    near.append(threads_in(db, bucket))
  }

  near
}

fn threads_in(db: State, bucket: Bucket) -> List<Int> {
  claim every number: Int {
    if db.threads.row(number) is some(thread) and bucket_of(thread.question.line) == bucket {
      result.has(number)
    }
  }

  db.threads.all_with_key(it => it.bucket, bucket).keys()
}
