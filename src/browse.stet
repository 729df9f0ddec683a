// Looking through all the threads, whether or not they match one's research.
import server/backend { User }
import ../share/counties { Mentions }
import ../share/soundex
import ./access
import ./cousins
import ./listing { Paging, Summary }
import ./matching
import ./state { State, Thread }

pub type Scope = everything | unanswered | mine

pub type SearchText = Text where it.char_count() <= 200, "Search for up to 200 characters."

// `cousin_count` is only given for the user's own queries.
pub data Listed { summary: Summary, cousin_count: Size? }

pub data Results { threads: List<Listed>, paging: Paging }

// `surname` finds labels as a research line would. Each of `words` has to be in the query, or help
// to name its county. Either may be blank. The most recently active threads come first.
export query search(
  user: User,
  db: State,
  scope: Scope,
  surname: SearchText,
  words: SearchText,
  page: Int,
) -> Results {
  claim succeeds
  claim if succeeds {
    every it in result.threads { has_right_count(db, user, it) }
  }

  (shown, paging) = listing.page_of(find(db, user, scope, surname, words), page)
  Results { threads: shown.map(number => listed(db, user, number)), paging }
}

fn find(db: State, user: User, scope: Scope, surname: Str, words: Str) -> List<Int> {
  claim every number in result { db.threads.row(number) is not none }

  wanted = soundex.fold(words).words().list().map(word => Text(word))
  mentions = Mentions(wanted)
  var found = List<Int>()
  for row in db.threads.all_by(it => it.active_at).reversed() {
    invariant every number in found { db.threads.row(number) is not none }

    number = row.key()
    is_found = row.read(thread => {
      is_in_scope(db, user, scope, number, thread)
        and has_surname(db, thread, surname)
        and has_words(thread, wanted, mentions)
    })

    if is_found { found.push(number) }
  }

  found
}

fn is_in_scope(db: State, user: User, scope: Scope, number: Int, thread: Thread) -> Bool {
  match scope {
    :everything => true
    :unanswered => not thread.is_solved and db.replies.count_under(number) == 0
    :mine => thread.asker_id == user.id
  }
}

// The start of a surname is enough, so that the list narrows as it's typed.
fn has_surname(db: State, thread: Thread, typed: Str) -> Bool {
  if typed.is_blank() { return true }
  (surname, start) = (thread.question.line.surname, soundex.spelling(typed))
  if start.is_empty() { return false }
  soundex.spelling(surname).starts_with(start) or matching.likeness(db, typed, surname) is not none
}

fn has_words(thread: Thread, folded_words: [Text], mentions: Mentions) -> Bool {
  if folded_words.is_empty() { return true }
  question = thread.question
  text = soundex.fold("{question.line.summary()} {question.title} {question.body}")
  naming_county = mentions.of(question.line.county)
  for at, word in folded_words {
    if not naming_county.has(at) and not text.contains(word) { return false }
  }

  true
}

fn listed(db: State, user: User, number: Int) -> Listed {
  claim succeeds == (db.threads.row(number) is not none)
  claim if succeeds { has_right_count(db, user, result) }

  thread = access.thread(db, user, number, :read)
  Listed { summary: listing.summary(db, number), cousin_count: cousins.count(db, user, thread) }
}

spec fn has_right_count(db: State, user: User, shown: Listed) -> Bool {
  db.threads.row(shown.summary.number) is some(thread)
    and shown.summary.line == thread.question.line
    and cousins.is_right_count(db, user, thread, shown.cousin_count)
}
