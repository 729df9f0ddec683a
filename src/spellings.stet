// The links between spellings that Soundex misses. Every member can read them.
import calls
import server/backend { Staff, Tx, User }
import ../share/pair { Pair }
import ../share/soundex
import ./account
import ./state { Link, State }

pub data ShownLink { pair: Pair, moderator: Text, linked_at: Moment }

export query links(_: User, db: State) -> List<ShownLink> {
  db.links.all().values().map(link => ShownLink {
    pair: link.pair,
    moderator: account.name_of(db, link.moderator_id),
    linked_at: link.linked_at,
  })
}

export mutation link(moderator: Staff, edit db: State, edit tx: Tx, pair: Pair) {
  check_is_needed(db, pair)
  db.links.insert(pair.key(), Link { pair, moderator_id: moderator.id, linked_at: tx.now })
}

export mutation unlink(_: Staff, edit db: State, pair: Pair) { db.links.remove(pair.key()) }

fn check_is_needed(db: State, pair: Pair) {
  code = soundex.code(pair.first)
  if code == soundex.code(pair.second) {
    fail calls.invalid("{pair.names()} already match, since both are {code}.")
  }

  if db.links.has(pair.key()) { fail calls.invalid("{pair.names()} are already linked.") }
}
