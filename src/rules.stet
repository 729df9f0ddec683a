// The rules about how the saved data may change. Each says whether one change, from `before` to
// `after`, has kept it. `State.rules` puts every change through all of them.
import server/members { Members }
import server/private_rows { Private }
import ./dismissals
import ./sightings
import ./state { Dismissal, Mark, max_lines, PostTimes, Reply, State }

// Who is making the change.
pub data Actor { id: Text, is_moderator: Bool }

// A moderator names the people whom they invite, and a name goes when its invitation is withdrawn.
// Someone who has left has no account either, but is in `left_or_disabled`.
pub fn sets_own_name(before: State, after: State, actor: Actor, accounts: Members) -> Bool {
  after.names.all_changes(before.names, (id, _, name) => {
    is_invitation = match accounts.get(id) {
      some(account) => account.invited
      none => name is none and not after.left_or_disabled.has(id)
    }

    id == actor.id or (actor.is_moderator and is_invitation)
  })
}

pub fn moderates_membership(before: State, after: State, actor: Actor) -> Bool {
  actor.is_moderator
    or after.left_or_disabled.all_changes(
      before.left_or_disabled,
      (id, _, since) => id == actor.id and since is not none,
    )
}

// A rule can't tell which accounts a change has edited. So main.stet lists the mutations that may
// close, disable or enable one, and each of those claims `is_recorded`.
pub fn follows_accounts(before: State, after: State, accounts: Members) -> Bool {
  after.left_or_disabled.all_changes(
    before.left_or_disabled,
    (id, _, _) => is_recorded(after, accounts, id),
  )
}

// Whether `left_or_disabled` says the same of this person as their account does. Someone whose
// invitation was withdrawn has no account and no name, and isn't in it.
pub fn is_recorded(db: State, accounts: Members, id: Text) -> Bool {
  match accounts.get(id) {
    some(account) => db.left_or_disabled.has(id) == account.disabled
    none => db.left_or_disabled.has(id) or not db.names.has(id)
  }
}

// Someone who has been disabled keeps their rows, but can't add to them either.
pub fn leavers_keep_nothing(before: State, after: State, accounts: Members) -> Bool {
  is_erased = after.left_or_disabled.all_changes(before.left_or_disabled, (id, _, since) => {
    is_leaving = since is not none and accounts.get(id) is none
    not is_leaving
      or (after.lines.count_under(id) == 0
        and after.dismissals.count_under(id) == 0
        and after.sightings.count_under(id) == 0
        and after.told.count_under(id) == 0
        and not after.match_mail_choices.has(id)
        and after.suggestions.count_under(id) == 0)
  })

  is_erased
    and after.lines.all_changes(
      before.lines,
      (key, _, row) => row is none or not after.left_or_disabled.has(key.0),
    )
    and after.dismissals.all_changes(
      before.dismissals,
      (key, _, row) => row is none or not after.left_or_disabled.has(key.0),
    )
    and after.suggestions.all_changes(
      before.suggestions,
      (key, _, row) => row is none or not after.left_or_disabled.has(key.0),
    )
    and after.match_mail_choices.all_changes(
      before.match_mail_choices,
      (id, _, row) => row is none or not has_left(after, accounts, id),
    )
}

pub fn chooses_own_mail(before: State, after: State, actor: Actor) -> Bool {
  after.reply_mail_opt_outs.all_changes(before.reply_mail_opt_outs, (id, _, _) => id == actor.id)
    and after.match_mail_choices.all_changes(before.match_mail_choices, (id, old_row, new_row) => {
      is_first_choice =
        is_filling_in(before, after) and old_row is none and after.reply_mail_opt_outs.has(id)
      (id == actor.id or is_first_choice) and (new_row is not some(row) or row.owner == id)
    })
}

pub fn changes_own_lines(before: State, after: State, actor: Actor) -> Bool {
  after.lines.all_changes(before.lines, (key, _, new_row) => {
    key.0 == actor.id and (new_row is not some(row) or row.owner == actor.id)
  })
}

pub fn lists_fit(before: State, after: State) -> Bool {
  after.lines.all_changes(before.lines, (key, old_row, _) => {
    old_row is not none or after.lines.count_under(key.0) <= max_lines
  })
}

// A member's dismissals are only erased when they leave.
pub fn dismisses_for_self(before: State, after: State, actor: Actor, accounts: Members) -> Bool {
  after.dismissals.all_changes(before.dismissals, (key, _, new_row) => {
    (member_id, number) = key
    if member_id != actor.id { return false }
    row = new_row
      else return after.left_or_disabled.has(member_id) and accounts.get(member_id) is none
    after.threads.get(number) is some(thread)
      and row == Private(member_id, Dismissal { last_reply: thread.last_reply })
  })
}

pub fn sees_for_self(before: State, after: State, actor: Actor, accounts: Members) -> Bool {
  after.sightings.all_changes(before.sightings, (key, _, mark) => {
    (key.0 == actor.id or is_filling_in(before, after)) and is_fair_mark(after, accounts, key, mark)
  })
}

pub fn stays_told(before: State, after: State, actor: Actor, accounts: Members) -> Bool {
  after.told.all_changes(before.told, (key, _, mark) => {
    actor.id == (if mark is none { key.0 } else { "" }) and is_fair_mark(after, accounts, key, mark)
  })
}

// A mark is added for a thread that exists, and stays until its member leaves.
fn is_fair_mark(after: State, accounts: Members, key: (Text, Int), mark: Mark?) -> Bool {
  is_gone = has_left(after, accounts, key.0)
  if mark is none { is_gone } else { not is_gone and after.threads.has(key.1) }
}

pub fn has_left(db: State, accounts: Members, id: Text) -> Bool {
  db.left_or_disabled.has(id) and accounts.get(id) is none
}

// A reply may be removed, so it can't be the record of that itself. One that's moved was written in
// another thread.
pub fn authors_have_seen(before: State, after: State, accounts: Members) -> Bool {
  after.threads.all_changes(before.threads, (number, old_thread, new_thread) => {
    old_thread is not none
      or new_thread is not some(thread)
      or is_sighted(after, accounts, thread.asker_id, number)
  })
    and after.replies.all_changes(before.replies, (key, old_reply, new_reply) => {
      old_reply is not none
        or new_reply is not some(reply)
        or reply.is_moved()
        or is_sighted(after, accounts, reply.author_id, key.0)
    })
}

fn is_sighted(db: State, accounts: Members, id: Text, thread: Int) -> Bool {
  db.sightings.has((id, thread)) or has_left(db, accounts, id)
}

// The one change in which a start fills in members' sightings and choices for them.
fn is_filling_in(before: State, after: State) -> Bool {
  after.has_match_mail and not before.has_match_mail
}

pub fn fills_in_once(before: State, after: State, actor: Actor) -> Bool {
  after.has_match_mail == before.has_match_mail or (after.has_match_mail and actor.id == "")
}

pub fn asks_as_self(before: State, after: State, actor: Actor) -> Bool {
  after.threads.all_changes(before.threads, (_, old_thread, new_thread) => {
    thread = new_thread else return true
    previous = old_thread else return thread.asker_id == actor.id
    is_as_it_was = thread.question == previous.question and thread.is_solved == previous.is_solved
    thread.asker_id == previous.asker_id and (thread.asker_id == actor.id or is_as_it_was)
  })
}

pub fn removes_own_query(before: State, after: State, actor: Actor) -> Bool {
  actor.is_moderator
    or after.threads.all_changes(before.threads, (number, old_thread, new_thread) => {
      new_thread is not none
        or (old_thread?.asker_id == actor.id and before.replies.count_under(number) == 0)
    })
}

pub fn replies_as_self(before: State, after: State, actor: Actor) -> Bool {
  after.replies.all_changes(before.replies, (_, old_reply, new_reply) => {
    was_own = old_reply is not some(previous) or previous.author_id == actor.id
    match new_reply {
      some(reply) if old_reply is none and reply.is_moved() => actor.is_moderator
      some(reply) => was_own and reply.author_id == actor.id
      none => was_own or actor.is_moderator
    }
  })
}

// A move is recorded as its duplicate goes, and each of that thread's replies is then in the kept
// one.
pub fn moves_all_replies(before: State, after: State, actor: Actor) -> Bool {
  after.moves.all_changes(before.moves, (duplicate, old_move, new_move) => {
    move = new_move else return false
    actor.is_moderator
      and old_move is none
      and before.threads.has(duplicate)
      and not after.threads.has(duplicate)
      and after.threads.has(move.kept)
      and before.replies.keys_in(:under(duplicate)).all(key => {
        new_key = (move.kept, move.offset + key.1)
        before.replies.get(key) is some(was)
          and not before.replies.has(new_key)
          and after.replies.get(new_key)
            == Reply { ..was, first_thread: was.first_thread else duplicate }
      })
  })
}

// The other rules don't take a moved reply for a new post, so nothing else may pass for one.
pub fn moves_no_others(before: State, after: State) -> Bool {
  after.replies.all_changes(before.replies, (key, old_reply, new_reply) => {
    reply = new_reply else return true
    if old_reply is some(previous) { return reply.first_thread == previous.first_thread }
    not reply.is_moved() or is_moved_to(before, after, key)
  })
}

// Whether one of this change's moves brings a reply to this key.
fn is_moved_to(before: State, after: State, key: (Int, Int)) -> Bool {
  not after.moves.all_changes(before.moves, (duplicate, _, new_move) => {
    new_move is not some(move)
      or move.kept != key.0
      or not before.replies.has((duplicate, key.1 - move.offset))
  })
}

pub fn asks_within_allowance(before: State, after: State, actor: Actor, now: Moment) -> Bool {
  adds_none =
    after.threads.all_changes(before.threads, (_, old_thread, _) => old_thread is not none)
  adds_one_at_most = after.threads.all_changes(before.threads, (number, old_thread, _) => {
    old_thread is not none or number == after.last_thread
  })

  adds_one_at_most
    and is_counted(before.query_times, after.query_times, not adds_none, 20, actor, now)
}

pub fn replies_within_allowance(before: State, after: State, actor: Actor, now: Moment) -> Bool {
  adds_none = after.replies.all_changes(
    before.replies,
    (_, old_reply, new_reply) => not is_posted(old_reply, new_reply),
  )
  adds_one_at_most = after.replies.all_changes(before.replies, (key, old_reply, new_reply) => {
    not is_posted(old_reply, new_reply)
      or after.replies.all_changes(
        before.replies,
        (other, old_other, new_other) => not is_posted(old_other, new_other) or other == key,
      )
  })

  adds_one_at_most
    and is_counted(before.reply_times, after.reply_times, not adds_none, 100, actor, now)
}

fn is_posted(old_reply: Reply?, new_reply: Reply?) -> Bool {
  old_reply is none and new_reply is some(reply) and not reply.is_moved()
}

// A post needs room, and adds its time to its author's. Nothing else changes anyone's times, though
// a start may fill in those of someone who has none.
fn is_counted(
  before: PostTimes,
  after: PostTimes,
  has_posted: Bool,
  limit: Int,
  actor: Actor,
  now: Moment,
) -> Bool {
  require limit > 0

  if not has_posted {
    return after.all_changes(before, (_, old_times, _) => old_times is none and actor.id == "")
  }

  earlier = before.get(actor.id) else []
  (actor.is_moderator or has_room(earlier, limit, now))
    and after.get(actor.id) == latest(earlier + [now], limit)
    and after.all_changes(before, (id, _, _) => id == actor.id)
}

fn latest(times: [Moment], limit: Int) -> List<Moment> {
  require limit > 0

  times[max(0, times.size - limit)..]
}

// Whether someone who has posted at these times, oldest first, may post again now.
pub fn has_room(times: [Moment], limit: Int, now: Moment) -> Bool {
  require limit > 0

  times.size < limit or times[times.size - limit] + 24h <= now
}

// A dismissal outlives its thread, so a number that was used again would hide a new query.
pub fn thread_numbers_rise(before: State, after: State) -> Bool {
  after.last_thread >= before.last_thread
    and after.threads.all_changes(before.threads, (number, old_thread, _) => {
      old_thread is not none or before.last_thread < number <= after.last_thread
    })
}

// This is what lets a number say whether a reply is new.
pub fn reply_numbers_rise(before: State, after: State) -> Bool {
  never_falls = after.threads.all_changes(before.threads, (_, old_thread, new_thread) => {
    previous = old_thread else return true
    new_thread is not some(thread) or thread.last_reply >= previous.last_reply
  })

  never_falls and after.replies.all_changes(before.replies, (key, old_reply, _) => {
    if old_reply is not none { return true }
    (thread, number) = key
    before.threads.get(thread) is some(previous)
      and after.threads.get(thread) is some(current)
      and previous.last_reply < number <= current.last_reply
  })
}

pub fn links_as_moderator(before: State, after: State, actor: Actor) -> Bool {
  actor.is_moderator or after.links.all_changes(before.links, (_, _, _) => false)
}

pub fn suggests_as_self(before: State, after: State, actor: Actor) -> Bool {
  after.suggestions.all_changes(before.suggestions, (key, _, suggestion) => {
    key.0 == actor.id or (suggestion is none and actor.is_moderator)
  })
}

// This can be broken either by adding a reply or by removing a thread.
pub fn replies_have_threads(before: State, after: State) -> Bool {
  after.replies.all_changes(
    before.replies,
    (key, old_reply, _) => old_reply is not none or after.threads.has(key.0),
  )
    and after.threads.all_changes(before.threads, (number, _, thread) => {
      thread is not none or after.replies.count_under(number) == 0
    })
}

pub fn numbers_were_given_out(db: State) -> Bool {
  claim if result { is_valid(db) }

  db.threads.all().keys().all(number => number <= db.last_thread)
    and db.dismissals.all().keys().all(((_, number)) => number <= db.last_thread)
    and db.sightings.all().keys().all(((_, number)) => number <= db.last_thread)
    and db.told.all().keys().all(((_, number)) => number <= db.last_thread)
    and db.replies.all().keys().all(((number, reply)) => {
      db.threads.get(number) is some(thread) and reply <= thread.last_reply
    })
}

// ## What the rules add up to

// No saved number is higher than the counter that gave it out.
pub spec fn is_valid(db: State) -> Bool {
  (every number: Int {
    if db.threads.row(number) is not none { number <= db.last_thread }
  })
    and (every key: (Text, Int) {
      if is_known(db, key) { key.1 <= db.last_thread }
    })
    and every key: (Int, Int) {
      if db.replies.row(key) is not none {
        db.threads.row(key.0) is some(thread) and key.1 <= thread.last_reply
      }
    }
}

// This member has dismissed this thread, seen it or been told of it.
spec fn is_known(db: State, key: (Text, Int)) -> Bool {
  db.dismissals.row(key) is not none
    or db.sightings.row(key) is not none
    or db.told.row(key) is not none
}

pub proof fn a_new_forum_is_valid() { claim is_valid(State {}) }

// Nobody misses a new query because they once dismissed, saw or were told of another.
pub spec fn new_threads_are_unknown(before: State, after: State) -> Bool {
  every key: (Text, Int) {
    if before.threads.row(key.1) is none and after.threads.row(key.1) is not none {
      not is_known(before, key)
    }
  }
}

// While a member has an account, no thread can become new for them again, or be mailed again.
pub spec fn nothing_is_forgotten(before: State, after: State, accounts: Members) -> Bool {
  every key: (Text, Int) {
    (member_id, thread) = key
    stays_seen = if sightings.has_seen(before, member_id, thread) {
      sightings.has_seen(after, member_id, thread)
    }

    is_still_told = if before.told.row(key) is not none { after.told.row(key) is not none }
    accounts.get(member_id) is none or (stays_seen and is_still_told)
  }
}

// A thread stays dismissed unless this very change gives it a new reply, and not a moved one, or
// closes the member's account.
pub spec fn only_replies_bring_back(before: State, after: State, accounts: Members) -> Bool {
  every key: (Text, Int) {
    (member_id, thread) = key
    if dismissals.is_dismissed(before, member_id, thread)
        and not dismissals.is_dismissed(after, member_id, thread) {
      accounts.get(member_id) is none or any reply: (Int, Int) {
        reply.0 == thread
          and before.replies.row(reply) is none
          and dismissals.was_sent_to(after, reply)
      }
    }
  }
}

// `history` has the time of every post of one kind that an account has made, removed or not. If its
// saved times are the latest of those, they are after its next post too. And it has room exactly
// when it has made fewer than its allowance in the last 24 hours.
pub proof fn latest_times_are_enough(history: List<Moment>, limit: Int, now: Moment) {
  require limit > 0, history.size < Size.max_items()
  require every i, earlier in history {
    every later in history[i..] { earlier <= later }
  }

  spec saved = latest(history, limit)
  claim latest(saved + [now], limit) == latest(history + [now], limit)
  claim has_room(saved, limit, now) == (history.count(at => now < at + 24h) < limit)
}
