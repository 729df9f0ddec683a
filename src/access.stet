// Who may see and do what. Every member may read the threads, replies and links. For any other row,
// or to change one, a query or a mutation asks here. Two other files read people's lines:
// cousins.stet to count an asker's matches, and news.stet to write each member's own mail.
import calls
import server/backend { User }
import server/members { Members }
import server/private_rows { Private }
import ../share/line { Line }
import ../share/pair { Pair }
import ./moves { Found }
import ./roles { Role }
import ./state { Dismissal, Frequency, Reply, State, Thread }

pub fn is_moderator(user: User) -> Bool { user.role >= Role.moderator.rank() }

// Otherwise the last admin could leave, with nobody to give out roles.
pub fn check_may_leave(user: User) {
  if is_moderator(user) {
    fail calls.forbidden("Before you leave, ask an admin to make you an ordinary member.")
  }
}

// Leaving or being disabled ends a member's sessions, so this is a second lock, which the proofs
// can see.
pub fn check_is_active(db: State, user: User) {
  if db.left_or_disabled.has(user.id) { fail calls.forbidden("Your account is no longer open.") }
}

// Returns none if the row is someone else's.
pub fn own<T>(user: User, stored: Private<T>) -> read T? {
  from stored

  claim (result is not none) == (stored.owner == user.id)

  stored.read(private_rows.read_as(user.id))
}

// ## Research lists

pub data OwnLine { key number: Int, line: Line }

// The user's research list, in the order that they wrote it.
pub fn own_lines(db: State, user: User) -> List<OwnLine> {
  claim every listed in result { line_at(db, user, listed.number) == listed.line }
  claim every number: Int {
    if line_at(db, user, number) is some(line) { result.has(OwnLine { number, line }) }
  }

  claim result.strictly_sorted((one, other) => one.number < other.number)

  keys = db.lines.keys_in(:under(user.id))
  numbers = keys.map(key => key.1)
  prove numbers.strictly_sorted((one, other) => one < other)
  var lines = List<OwnLine>()
  for done, number in numbers {
    invariant every listed in lines { line_at(db, user, listed.number) == listed.line }
    invariant every seen in numbers[..done] {
      if line_at(db, user, seen) is some(line) { lines.has(OwnLine { number: seen, line }) }
    }

    invariant lines.strictly_sorted((one, other) => one.number < other.number)
    invariant every listed in lines {
      every later in numbers[done..] { listed.number < later }
    }

    if find_line(db, user, number) is some(line) { lines.push(OwnLine { number, line }) }
  }

  lines
}

fn find_line(db: State, user: User, number: Int) -> Line? {
  claim result == line_at(db, user, number)

  stored = try db.lines.get((user.id, number))
  own(user, stored)?.line
}

pub spec fn line_at(db: State, user: User, number: Int) -> Line? {
  own(user, try db.lines.row((user.id, number)))?.line
}

pub fn own_line(db: State, user: User, number: Int) -> Line {
  find_line(db, user, number) else fail calls.not_found("That line is no longer on your list.")
}

// ## Dismissals

pub fn own_dismissal(db: State, user: User, thread: Int) -> Dismissal? {
  stored = try db.dismissals.get((user.id, thread))
  own(user, stored)
}

// ## What a member has seen

// Nothing is kept about someone who has left. A number that has no thread may yet be given to one.
pub fn may_keep_mark(db: State, accounts: Members, member_id: Text, thread: Int) -> Bool {
  db.threads.has(thread) and not has_left(db, accounts, member_id)
}

// Someone who is disabled still has an account.
pub fn has_left(db: State, accounts: Members, member_id: Text) -> Bool {
  accounts.get(member_id) is none and db.left_or_disabled.has(member_id)
}

// ## Mail about new matches

pub fn own_frequency(db: State, user: User) -> Frequency {
  stored = db.match_mail_choices.get(user.id) else return state.first_frequency
  own(user, stored)?.frequency else panic("a choice is saved under its owner's id")
}

// ## Threads

pub type ThreadAction = read | reply | change | remove | move_replies

// Returns why `user` may not do `action` to this thread, or none if they may. Its page asks this
// too, so it offers only what the server would allow.
pub fn thread_refusal(
  db: State,
  user: User,
  number: Int,
  saved: Thread,
  action: ThreadAction,
) -> Str? {
  thread_rules(
    action,
    is_asker: saved.asker_id == user.id,
    moderates: is_moderator(user),
    has_replies: db.replies.count_under(number) > 0,
  )
}

// The first row that matches wins.
table thread_rules(
  action: ThreadAction,
  is_asker: Bool,
  moderates: Bool,
  has_replies: Bool,
) -> Str? {
  :read or :reply | _    | _    | _     => none
  :change         | true | _    | _     => none
  :change         | _    | _    | _     => "Only its asker can change a query."
  :remove         | _    | true | _     => none
  :remove         | true | _    | false => none
  :remove         | true | _    | true  => "This query has replies, so only a moderator can remove it."
  :remove         | _    | _    | _     => "Only its asker or a moderator can remove a query."
  :move_replies   | _    | true | _     => none
  :move_replies   | _    | _    | _     => "Only a moderator can remove a query as a duplicate."
}

// Returns the thread if `user` may do `action` to it. Otherwise the page shows why they may not.
pub fn thread(db: State, user: User, number: Int, action: ThreadAction) -> Thread {
  saved = db.threads.get(number)
    else fail calls.not_found("That query has been removed, or never existed.")
  if thread_refusal(db, user, number, saved, action) is some(reason) {
    fail calls.forbidden(reason)
  }

  saved
}

// ## Replies

pub type ReplyAction = change | remove

pub fn reply_refusal(user: User, saved: Reply, action: ReplyAction) -> Str? {
  reply_rules(action, is_author: saved.author_id == user.id, moderates: is_moderator(user))
}

table reply_rules(action: ReplyAction, is_author: Bool, moderates: Bool) -> Str? {
  _       | true | _    => none
  :change | _    | _    => "Only its author can edit a reply."
  :remove | _    | true => none
  :remove | _    | _    => "Only its author or a moderator can remove a reply."
}

// The user's screen may be from before a move, so this also returns where the reply is now.
pub fn reply(db: State, user: User, thread: Int, number: Int, action: ReplyAction) -> Found {
  found = moves.find_reply(db.moves, db.replies, (thread, number))
    else fail calls.not_found("That reply has been removed.")
  if reply_refusal(user, found.reply, action) is some(reason) { fail calls.forbidden(reason) }
  found
}

// ## All of an author's posts

pub fn may_remove_all(db: State, user: User, author_id: Text) -> Bool {
  is_moderator(user) and db.left_or_disabled.has(author_id)
}

// Returns who wrote this reply, or else this thread's query, if `user` may remove all their posts.
pub fn author_to_clear(db: State, user: User, number: Int, reply_number: Int?) -> Text {
  author_id = match reply_number {
    some(it) => reply(db, user, number, it, :remove).reply.author_id
    none => thread(db, user, number, :remove).asker_id
  }

  if not may_remove_all(db, user, author_id) {
    fail calls.forbidden(
      "You can only remove all the posts of someone who is disabled or has left."
    )
  }

  author_id
}

// ## Suggestions

// A suggestion hints at what its member is researching. So other members don't see it, and
// moderators aren't told whose it is.
pub fn suggestions(db: State, user: User) -> List<Pair> {
  rows = if is_moderator(user) {
    db.suggestions.all().values()
  } else {
    db.suggestions.all().under(user.id).values()
  }

  // They're saved in the order of their members, which would show who had made which.
  rows.map(row => copy row.pair).sorted_by(it => (it.key(), copy it.note, it.names()))
}
