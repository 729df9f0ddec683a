// These tests break each rule on purpose. The mutations never do, so nothing else would notice if
// a rule were weakened or left out of `State.rules`.
import system
import server/members
import server/private_rows { Private }
import server/saved_state
import ../share/pair { Pair }
import ./roles { Role }
import ./samples { add_link, kent, knowles, thread_by }
import ./state { database, Dismissal, Frequency, Interest, MailChoice, Move, Suggestion, Thread }

// Every change here is made at the epoch.
fn count_post(edit times: PostTimes, author_id: Str) {
  times.put(author_id, (times.get(author_id) else []) + [Moment.epoch()])
}

fn add_thread(edit db: State, asker_id: Str, number: Int) {
  count_post(edit db.query_times, asker_id)
  db.threads.put(number, thread_by(asker_id))
  db.last_thread = max(db.last_thread, number)
  see(edit db, asker_id, number)
}

fn add_reply(edit db: State, author_id: Str, number: Int) {
  if not db.replies.has((1, number)) { count_post(edit db.reply_times, author_id) }
  db.replies.put((1, number), Reply { author_id, body: "Try Wye.", sent_at: Moment.epoch() })
  _ = db.threads.update(1, thread => { thread.last_reply = max(thread.last_reply, number) })
  see(edit db, author_id, 1)
}

fn see(edit db: State, member_id: Str, thread: Int) {
  db.sightings.put((member_id, thread), Mark {})
}

fn dismiss(edit db: State, member_id: Str, thread: Int, last_reply: Int) {
  db.dismissals.put((member_id, thread), Private(member_id, Dismissal { last_reply }))
}

fn choose(edit db: State, member_id: Str, frequency: Frequency) {
  db.match_mail_choices.put(member_id, Private(member_id, MailChoice { frequency }))
}

// Ann has a line and a suggestion, and has asked two queries. The first has lost its reply 1, and
// its reply 2 is Bo's. The second has none, and she has dismissed it. She also dismissed a third,
// which has been removed. Cy has been disabled.
fn forum() -> State {
  var db = State { last_thread: 3 }
  db.lines.insert(("ann", 1), Private("ann", Interest { line: kent("Smith") }))
  db.threads.insert(1, thread_by("ann"))
  add_reply(edit db, "bo", 2)
  db.threads.insert(2, thread_by("ann"))
  add_link(edit db, knowles())
  dismiss(edit db, "ann", 2, 0)
  dismiss(edit db, "ann", 3, 0)
  db.left_or_disabled.insert("cy", Moment.epoch())
  db.suggestions.insert(("ann", "A", "B"), Suggestion { pair: knowles() })
  db
}

// Returns whether the rules let this person make this edit to the forum. Mo is a moderator.
fn is_allowed(user_id: Str, before: State = forum(), make_edit: fn(edit State)) -> Bool {
  role = if user_id == "mo" { Role.moderator } else { Role.member }
  var after = copy before, tx = saved_state.fake_tx(user_id, Moment.epoch(), role.rank())
  make_edit(edit after)
  saved_state.run_rules(before, after, edit tx)
  tx.broken_rule is none
}

test "a member sets their own name, and nobody names someone who has no account" {
  who = each("ann", "bo", "mo")
  expect is_allowed(who, db => db.names.put("ann", "Ann")) == (who == "ann")
}

// An account is invited until it has a password, and only an open store can hash one.
fn chosen_password() -> members.PasswordHash {
  with Fs, Disk, FileInfo, FileControl = system.FakeDisk.new() {
    with saved_state.Store = database.open_in("data", state.store_options) {
      members.hash_password("a-password", database)
    }
  }
}

type Stage = invited | joined | disabled | left

test "only a moderator changes someone else's name, and only while they're invited" {
  (role, stage) =
    (each(Role.member, :moderator, :admin), each(Stage.invited, :joined, :disabled, :left))
  var before = State {}, tx = saved_state.fake_tx("mo", Moment.epoch(), role.rank())
  password = if stage is :invited { members.no_password() } else { chosen_password() }
  id = copy members.add_account(edit tx, "di@example.com", password, database).id
  before.names.put(id, "Di")
  if stage is :disabled {
    members.disable(edit tx, id, members.allowed_by_app(), database)
  }

  if stage is :left {
    members.remove_account(edit tx, id, members.allowed_by_app(), database)
  }

  if stage is :disabled | :left { before.left_or_disabled.put(id, Moment.epoch()) }

  var after = copy before
  if each(true, false) { after.names.put(id, "Restored member") } else { after.names.remove(id) }
  saved_state.run_rules(before, after, edit tx)
  expect (tx.broken_rule is none) == (role is not :member and stage is :invited)
}

test "only a moderator ends someone else's membership, or restores one" {
  who = each("bo", "cy", "di", "mo")
  expect is_allowed(who, db => db.left_or_disabled.put("di", Moment.epoch()))
    == (who == "di" or who == "mo")
  expect is_allowed(who, db => db.left_or_disabled.remove("cy")) == (who == "mo")
}

// What a change has done to an account.
type Fate = open | disabled | closed

// Di is a moderator with a real account and a private row of each kind. Returns whether the rules
// let her make this edit, which is given her id.
fn is_allowed_to_di(
  fate: Fate,
  was_recorded: Bool = false,
  make_edit: fn(edit State, Text),
) -> Bool {
  var tx = saved_state.fake_tx("", Moment.epoch(), Role.moderator.rank())
  id = copy members.add_account(edit tx, "di@example.com", members.no_password(), database).id
  saved_state.act_as(edit tx, id)
  match fate {
    :open => {}
    :disabled => members.disable(edit tx, id, members.allowed_by_app(), database)
    :closed => members.remove_account(edit tx, id, members.allowed_by_app(), database)
  }

  var before = forum()
  before.names.put(id, "Di")
  add_private_rows(edit before, id, PrivateRow.all, 1)
  if was_recorded { before.left_or_disabled.put(id, Moment.epoch()) }
  var after = copy before
  make_edit(edit after, id)
  saved_state.run_rules(before, after, edit tx)
  tx.broken_rule is none
}

type PrivateRow = line | dismissal | suggestion | sighting | telling | choice

fn add_private_rows(edit db: State, id: Text, rows: [PrivateRow], number: Int) {
  if rows.has(:line) {
    db.lines.put((id, number), Private(id, Interest { line: kent("Smith") }))
  }

  if rows.has(:dismissal) {
    dismiss(edit db, id, number, db.threads.get(number)?.last_reply else 0)
  }

  if rows.has(:suggestion) {
    db.suggestions.put((id, "A", "{number}"), Suggestion { pair: knowles() })
  }

  if rows.has(:sighting) { see(edit db, id, number) }
  if rows.has(:telling) { db.told.put((id, number), Mark {}) }
  if rows.has(:choice) {
    choose(edit db, id, if number == 1 { :weekly } else { :off })
  }
}

fn record_as_out(edit db: State, id: Text, erased: [PrivateRow]) {
  db.left_or_disabled.put(id, Moment.epoch())
  if erased.has(:line) { db.lines.remove((id, 1)) }
  if erased.has(:dismissal) { db.dismissals.remove((id, 1)) }
  if erased.has(:suggestion) { db.suggestions.remove((id, "A", "1")) }
  if erased.has(:sighting) { db.sightings.remove((id, 1)) }
  if erased.has(:telling) { db.told.remove((id, 1)) }
  if erased.has(:choice) { db.match_mail_choices.remove(id) }
}

test "the record of who has left or is disabled only changes along with their account" {
  fate = each(Fate.open, :disabled, :closed)
  expect is_allowed_to_di(fate, (db, id) => record_as_out(edit db, id, [])) == (fate is :disabled)
  expect is_allowed_to_di(fate, was_recorded: true, (db, id) => db.left_or_disabled.remove(id))
    == (fate is :open)
}

test "dismissals are only erased once the account has gone" {
  fate = each(Fate.open, :disabled, :closed)
  expect is_allowed_to_di(fate, (db, id) => record_as_out(edit db, id, PrivateRow.all))
    == (fate is :closed)
}

test "someone who has left has no research list, dismissals or suggestions" {
  row = each(PrivateRow.line, :dismissal, :suggestion)
  others = PrivateRow.all.filter(it => it != row)
  expect not is_allowed_to_di(:closed, (db, id) => record_as_out(edit db, id, others))

  fate = each(Fate.open, :disabled, :closed)
  expect is_allowed_to_di(
    fate,
    was_recorded: fate is not :open,
    (db, id) => add_private_rows(edit db, id, [row], 2),
  ) == (fate is :open)
}

test "nothing is kept of what someone who has left saw, was told of or chose" {
  row = each(PrivateRow.sighting, :telling, :choice)
  others = PrivateRow.all.filter(it => it != row)
  expect not is_allowed_to_di(:closed, (db, id) => record_as_out(edit db, id, others))
  expect not is_allowed_to_di(
    :closed,
    was_recorded: true,
    (db, id) => add_private_rows(edit db, id, [row], 2),
  )
  expect not is_allowed_to_di(:disabled, (db, id) => record_as_out(edit db, id, [:sighting]))
}

test "a member sees a thread only for themselves, and can't undo that" {
  who = each("ann", "bo", "mo", "")
  expect is_allowed(who, db => see(edit db, "bo", 2)) == (who == "bo")
  expect not is_allowed(who, db => see(edit db, "bo", 4))
  expect not is_allowed(who, db => db.sightings.remove(("bo", 1)))
}

test "only the server records that a member has been told of a thread, and that stays" {
  who = each("bo", "mo", "")
  var before = forum()
  before.told.put(("bo", 1), Mark {})
  expect is_allowed(who, before: before, db => db.told.put(("bo", 2), Mark {})) == (who == "")
  expect not is_allowed(who, before: before, db => db.told.put(("bo", 4), Mark {}))
  expect not is_allowed(who, before: before, db => db.told.remove(("bo", 1)))

  // Cy has no account here, so she has left.
  expect not is_allowed(who, db => db.told.put(("cy", 2), Mark {}))
}

test "whoever writes in a thread has seen it" {
  (is_query, is_seen) = (each(true, false), each(true, false))
  is_saved = is_allowed("mo", db => {
    if is_query { add_thread(edit db, "mo", 4) } else { add_reply(edit db, "mo", 3) }
    if not is_seen {
      db.sightings.remove(("mo", if is_query { 4 } else { 1 }))
    }
  })

  expect is_saved == is_seen
}

test "only a start fills in what members have seen and chosen, and only once" {
  (who, was_filled_in) = (each("", "mo"), each(true, false))
  var before = State { ..forum(), has_match_mail: was_filled_in }
  before.reply_mail_opt_outs.put("ann", Moment.epoch())
  is_saved = is_allowed(who, before: before, db => {
    db.has_match_mail = true
    if each(true, false) { see(edit db, "ann", 1) } else { choose(edit db, "ann", :off) }
  })

  expect is_saved == (who == "" and not was_filled_in)
  expect is_allowed(who, before: before, db => { db.has_match_mail = false }) == not was_filled_in
  expect not is_allowed(who, before: before, db => {
    db.has_match_mail = true
    choose(edit db, "bo", :off)
  })
}

test "only a member chooses whether they're mailed" {
  who = each("ann", "bo", "mo")
  expect is_allowed(who, db => db.reply_mail_opt_outs.put("ann", Moment.epoch())) == (who == "ann")
  expect is_allowed(who, db => choose(edit db, "ann", :off)) == (who == "ann")
  expect not is_allowed("", db => choose(edit db, "ann", :off))
  expect not is_allowed(who, db => db.match_mail_choices.put("ann", Private("bo", MailChoice {
    frequency: :off,
  })))
}

test "only its owner changes a research list" {
  who = each("ann", "bo", "mo")
  expect is_allowed(who, db => db.lines.put(("ann", 2), Private("ann", Interest {
    line: kent("Smith"),
  }))) == (who == "ann")

  expect is_allowed(who, db => db.lines.remove(("ann", 1))) == (who == "ann")
  expect not is_allowed(who, db => db.lines.put(("ann", 1), Private("bo", Interest {
    line: kent("Smith"),
  })))
}

test "a research list stays within its limit" {
  size = each(200, 201)
  is_saved = is_allowed("bo", db => {
    for number in 1..=size {
      db.lines.put(("bo", number), Private("bo", Interest { line: kent("Smith") }))
    }
  })

  expect is_saved == (size == 200)
}

test "only its asker writes or edits a query" {
  who = each("ann", "bo", "mo")
  expect is_allowed(who, db => add_thread(edit db, "ann", 4)) == (who == "ann")
  expect is_allowed(who, db => _ = db.threads.update(1, it => { it.question.title = "Other" }))
    == (who == "ann")
  expect is_allowed(who, db => _ = db.threads.update(1, it => { it.is_solved = true }))
    == (who == "ann")
  expect not is_allowed(who, db => _ = db.threads.update(1, it => { it.asker_id = "bo" }))
}

test "only its author writes or edits a reply, and only they or a moderator remove it" {
  who = each("ann", "bo", "mo")
  expect is_allowed(who, db => add_reply(edit db, "bo", 3)) == (who == "bo")
  expect is_allowed(who, db => _ = db.replies.update((1, 2), it => { it.body = "No." }))
    == (who == "bo")
  expect not is_allowed(who, db => add_reply(edit db, "mo", 2))
  expect is_allowed(who, db => db.replies.remove((1, 2))) == (who != "ann")
}

// Removes query 1 as a duplicate of query 2, where Bo's reply keeps its number.
fn move_reply(edit db: State) {
  reply = db.replies.get((1, 2)) else panic("Bo has replied")
  db.replies.remove((1, 2))
  db.replies.put((2, 2), Reply { ..reply, first_thread: 1 })
  db.threads.remove(1)
  _ = db.threads.update(2, thread => { thread.last_reply = 3 })
  db.moves.put(1, Move { kept: 2, offset: 0 })
}

test "only a moderator moves replies" {
  who = each("ann", "bo", "mo", "")
  expect is_allowed(who, db => move_reply(edit db)) == (who == "mo")
  expect is_allowed(who, db => {
    db.threads.remove(2)
    db.moves.put(2, Move { kept: 1, offset: 2 })
  }) == (who == "mo")
}

type Slip = lost | doubled | reworded | reassigned | redated | marked | stays | unrecorded | sighted

test "a duplicate's replies all move, once each and as they were" {
  slip = each(Slip.all)
  expect not is_allowed("mo", db => {
    move_reply(edit db)
    reply = db.replies.get((2, 2)) else panic("it has moved")
    match slip {
      :lost => db.replies.remove((2, 2))
      :doubled => db.replies.put((2, 3), reply)
      :reworded => db.replies.put((2, 2), Reply { ..reply, body: "No." })
      :reassigned => db.replies.put((2, 2), Reply { ..reply, author_id: "mo" })
      :redated => db.replies.put((2, 2), Reply { ..reply, sent_at: reply.sent_at + 1m })
      :marked => db.replies.put((2, 2), Reply { ..reply, is_edited: true })
      :stays => db.threads.put(1, Thread { ..thread_by("ann"), last_reply: 2 })
      :unrecorded => db.moves.remove(1)
      :sighted => see(edit db, "bo", 2)
    }
  })
}

test "no other reply passes for a moved one, and a move's record never changes" {
  expect not is_allowed("bo", db => _ = db.replies.update((1, 2), it => { it.first_thread = 3 }))

  var before = forum()
  move_reply(edit before)
  expect not is_allowed("mo", before: before, db => db.moves.remove(1))
  expect not is_allowed("mo", before: before, db => db.moves.put(1, Move { kept: 2, offset: 1 }))
}

test "a member posts no more than 20 queries or 100 replies in 24 hours" {
  (who, is_query, age) = (each("bo", "mo"), each(true, false), each(24h - 1ms, 24h))
  limit = if is_query { 20 } else { 100 }
  earlier = List.filled(each(limit - 1, limit), Moment.epoch() - age)
  var before = forum()
  before.query_times.put(who, if is_query { earlier } else { [] })
  before.reply_times.put(who, if is_query { [] } else { earlier })
  is_saved = is_allowed(who, before: before, db => {
    if is_query { add_thread(edit db, who, 4) } else { add_reply(edit db, who, 3) }
    edit times = if is_query { db.query_times } else { db.reply_times }
    times.put(who, earlier[..limit - 1] + [Moment.epoch()])
  })

  expect is_saved == (who == "mo" or earlier.size < limit or age == 24h)
}

test "every post is counted, and nothing else takes or gives back a place" {
  expect is_allowed("", db => count_post(edit db.query_times, "bo"))
  expect not is_allowed("", db => db.reply_times.put("bo", []))

  who = each("bo", "mo")
  is_second = each(true, false)
  expect not is_allowed(who, db => {
    if is_second { add_thread(edit db, who, 4) }
    db.threads.put(5, thread_by(who))
    db.last_thread = 5
    see(edit db, who, 5)
  })

  expect not is_allowed(who, db => {
    if is_second { add_reply(edit db, who, 3) }
    db.replies.put((1, 4), Reply { author_id: who, body: "Try Wye.", sent_at: Moment.epoch() })
    _ = db.threads.update(1, thread => { thread.last_reply = 4 })
    see(edit db, who, 1)
  })

  expect not is_allowed(who, db => count_post(edit db.query_times, "bo"))
  expect not is_allowed(who, db => db.reply_times.remove("bo"))
}

test "each new thread has a higher number than any before it" {
  number = each(0, 3, 4)
  expect is_allowed("bo", db => add_thread(edit db, "bo", number)) == (number == 4)
  expect not is_allowed("bo", db => {
    add_thread(edit db, "bo", 4)
    db.last_thread = 3
  })

  expect not is_allowed("mo", db => { db.last_thread = 2 })
}

test "a start refuses a number that's higher than its counter" {
  var db = forum()
  expect numbers_were_given_out(db)
  match each("thread", "dismissal", "sighting", "telling", "reply") {
    "sighting" => see(edit db, "bo", 4)
    "telling" => db.told.put(("bo", 4), Mark {})
    "thread" => db.threads.put(4, thread_by("bo"))
    "dismissal" => dismiss(edit db, "bo", 4, 0)
    else => _ = db.threads.update(1, thread => { thread.last_reply = 1 })
  }

  expect not numbers_were_given_out(db)
}

test "each new reply has a higher number than any before it" {
  expect not is_allowed("bo", db => add_reply(edit db, "bo", 1))
  expect not is_allowed("ann", db => _ = db.threads.update(1, it => { it.last_reply = 1 }))
}

test "only a moderator removes a query that's someone else's, or has replies" {
  who = each("ann", "bo", "mo")
  expect is_allowed(who, db => db.threads.remove(2)) == (who != "bo")
  expect is_allowed(who, db => {
    db.threads.remove(1)
    db.replies.remove((1, 2))
  }) == (who == "mo")
}

test "every reply's thread exists" { expect not is_allowed("mo", db => db.threads.remove(1)) }

test "only a moderator links or unlinks spellings" {
  who = each("ann", "mo")
  expect is_allowed(who, db => add_link(edit db, Pair { first: "Rice", second: "Price" }))
    == (who == "mo")
  expect is_allowed(who, db => db.links.remove(knowles().key())) == (who == "mo")
}

test "a member dismisses a thread only for themselves, as it stands, and can't undo that" {
  who = each("ann", "bo", "mo")
  expect is_allowed(who, db => dismiss(edit db, "ann", 1, 2)) == (who == "ann")
  expect not is_allowed(who, db => dismiss(edit db, "ann", 1, each(1, 3)))
  expect not is_allowed(who, db => db.dismissals.remove(("ann", 2)))
}

test "a member suggests only for themselves, and only a moderator settles another's suggestion" {
  (who, suggestion) = (each("ann", "bo", "mo"), Suggestion { pair: knowles() })
  expect is_allowed(who, db => db.suggestions.put(("ann", "C", "D"), suggestion)) == (who == "ann")
  expect is_allowed(who, db => db.suggestions.remove(("ann", "A", "B"))) == (who != "bo")
}
