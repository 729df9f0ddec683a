// The links between spellings that Soundex misses. Every member can read them, and suggest more.
import calls
import server/backend { Staff, Tx, User }
import server/store
import ../share/pair { Pair }
import ../share/soundex
import ./access
import ./account
import ./state { Link, State, Suggestion }

pub data ShownLink { pair: Pair, moderator: Text, linked_at: Moment }

export query links(_: User, db: State) -> List<ShownLink> {
  db.links.all().values().map(link => ShownLink {
    pair: link.pair,
    moderator: account.name_of(db, link.moderator_id),
    linked_at: link.linked_at,
  })
}

export mutation link(moderator: Staff, edit db: State, edit tx: Tx, pair: Pair) {
  check_is_needed(db, pair)
  db.links.insert(pair.key(), Link { pair, moderator_id: moderator.id, linked_at: tx.now })
  remove_suggestions(edit db.suggestions, pair)
}

export mutation unlink(_: Staff, edit db: State, pair: Pair) { db.links.remove(pair.key()) }

export query suggestions(user: User, db: State) -> List<Pair> { access.suggestions(db, user) }

// This keeps one member from burying the moderators.
const max_suggestions = 20

// Suggesting a pair again replaces the reason that was given for it.
export mutation suggest(user: User, edit db: State, pair: Pair) {
  access.check_is_active(db, user)
  check_is_needed(db, pair)
  (one, other) = pair.key()
  db.suggestions.put((user.id, one, other), Suggestion { pair })
  if db.suggestions.count_under(user.id) > max_suggestions {
    fail calls.invalid(
      "You have {max_suggestions} suggestions waiting. Let the moderators catch up first."
    )
  }
}

export mutation decline(_: Staff, edit db: State, pair: Pair) {
  remove_suggestions(edit db.suggestions, pair)
}

// Several members may have suggested the same pair.
fn remove_suggestions(edit suggested: store.Table<(Text, Text, Text), Suggestion>, pair: Pair) {
  settled = pair.key()
  for key in suggested.all().keys() {
    if (key.1, key.2) == settled { suggested.remove(key) }
  }
}

fn check_is_needed(db: State, pair: Pair) {
  code = soundex.code(pair.first)
  if code == soundex.code(pair.second) {
    fail calls.invalid("{pair.names()} already match, since both are {code}.")
  }

  if db.links.has(pair.key()) { fail calls.invalid("{pair.names()} are already linked.") }
}
