// When a research line matches a query's label, and how to find the matches without reading every
// thread.
import ../share/counties
import ../share/line { Line }
import ../share/pair
import ../share/soundex
import ./state { Bucket, State, bucket_of }

// Why two surnames count as one.
pub type Likeness = same_spelling | same_code | linked

// Returns why the two match, or none if they don't.
pub fn compare(db: State, line: Line, label: Line) -> Likeness? {
  claim (result is not none) == is_match(db, line, label)

  if line.last_year < label.first_year or label.last_year < line.first_year { return none }
  if counties.key(line.county) != counties.key(label.county) { return none }
  likeness(db, line.surname, label.surname)
}

pub fn likeness(db: State, one: Str, other: Str) -> Likeness? {
  if soundex.code(one) != soundex.code(other) {
    return if db.links.has(pair.key_of(one, other)) { :linked } else { none }
  }

  if soundex.spelling(one) == soundex.spelling(other) { :same_spelling } else { :same_code }
}

// The brief's rule, as it's worded there.
pub spec fn is_match(db: State, line: Line, label: Line) -> Bool {
  is_same_place = counties.key(line.county) == counties.key(label.county)
  years_overlap = max(line.first_year, label.first_year) <= min(line.last_year, label.last_year)
  share_code = soundex.code(line.surname) == soundex.code(label.surname)
  share_link = db.links.row(pair.key_of(line.surname, label.surname)) is not none
  is_same_place and years_overlap and (share_code or share_link)
}

// Whatever matches a line is in one of these buckets: its own, or that of a spelling that's linked
// to it. They hold near misses too, so `compare` has the last word.
pub fn buckets_near(db: State, line: Line) -> List<Bucket> {
  var buckets: List<Bucket> = [bucket_of(line)]
  spelling = soundex.spelling(line.surname)
  for (one, other) in db.links.all_with_key(it => it.spelling, spelling).keys() {
    bucket = (counties.key(line.county), soundex.code(if one == spelling { other } else { one }))
    if not buckets.has(bucket) { buckets.push(bucket) }
  }

  buckets
}

// Returns the number of each thread that matches the line, however old it is.
pub fn threads_for(db: State, line: Line) -> List<Int> {
  claim every number in result {
    db.threads.row(number) is some(thread) and is_match(db, line, thread.question.line)
  }

  var found = List<Int>()
  for bucket in buckets_near(db, line) {
    for number in db.threads.all_with_key(it => it.bucket, bucket).keys() {
      thread = db.threads.get(number) else continue
      if compare(db, line, thread.question.line) is not none { found.push(number) }
    }
  }

  found
}
