// All that's done for data that an earlier release saved. A start fills in what it can, and an old
// reply's run is worked out when it's needed. Three saved fields only need their defaults:
// - `Move.had_replies` is true. An old move doesn't say, so it's taken to have ended a run. That
//   may send a mail too many, where false could silence one.
// - `Notice.author_id` is empty, so `carries_on_run` finds no reply to take a removed one's place.
// - `Notice.refusals` is 0, so an old notice has its whole week of tries.
import server/jobs { Queue }
import server/members { Members }
import server/private_rows { Private }
import server/rules
import ./access
import ./allowance { Allowance }
import ./reply_mail { Notices }
import ./runs
import ./sightings
import ./state { database, MailChoice, PostTimes, Replies, Reply, Run, State }

// Call this at every start, before any request is served.
pub fn upgrade() {
  count_earlier_posts()
  fill_in_for_match_mail()
  retry_given_up_mail()
}

// ## From before the allowance

// No times were saved, so each start takes those that are missing from the posts themselves.
fn count_earlier_posts() {
  database.change(rules.no_caller(), (db, tx) => add_missing_times(edit db, tx.now))
}

fn add_missing_times(edit db: State, now: Moment) {
  queries = db.threads.all().map(row => row.read(it => (it.asked_at, copy it.asker_id)))
  fill_in(edit db.query_times, :queries, queries, now)
  replies = db.replies.all().map(row => row.read(it => (it.sent_at, copy it.author_id)))
  fill_in(edit db.reply_times, :replies, replies, now)
}

fn fill_in(edit times: PostTimes, kind: Allowance, posts: [(Moment, Text)], now: Moment) {
  var by_author = Map<Text, List<Moment>>()
  for (at, author_id) in posts {
    if now < at + allowance.period { by_author.get_or_insert(author_id, []).push(at) }
  }

  for author_id, posted in by_author {
    invariant every id: Text {
      if (old times).row(id) is not none { identical(times.row(id), (old times).row(id)) }
    }

    if not times.has(author_id) { allowance.save(edit times, kind, author_id, posted.sorted()) }
  }
}

// ## From before mail about new matches

// No sightings or choices of that mail were saved, so they're worked out from what was. This
// happens only once, since afterward the two choices of mail are separate.
fn fill_in_for_match_mail() {
  database.change(rules.no_caller(), (db, tx) => {
    if not db.has_match_mail {
      add_sightings(edit db, tx.members)
      add_choices(edit db, tx.members)
      db.last_round = tx.now
      db.has_match_mail = true
    }
  })
}

fn add_sightings(edit db: State, accounts: Members) {
  claim identical(db, State { ..old db, sightings: db.sightings })

  queries = db.threads.all().map(row => (row.read(it => copy it.asker_id), row.key()))
  replies = db.replies.all().map(row => (row.read(it => copy it.author_id), row.key().0))
  for (author_id, thread) in queries + replies {
    sightings.record(edit db, accounts, author_id, thread)
  }
}

fn add_choices(edit db: State, accounts: Members) {
  claim identical(db, State { ..old db, match_mail_choices: db.match_mail_choices })
  claim starts_at_never(old db, db, accounts)

  for id in db.reply_mail_opt_outs.all().keys() {
    invariant starts_at_never(old db, db, accounts)

    if not access.has_left(db, accounts, id) and not db.match_mail_choices.has(id) {
      db.match_mail_choices.put(id, Private(id, MailChoice { frequency: :off }))
    }
  }
}

// A choice is only made for a member who has none, and has turned off mail about replies.
spec fn starts_at_never(before: State, after: State, accounts: Members) -> Bool {
  every id: Text {
    identical(after.match_mail_choices.row(id), before.match_mail_choices.row(id))
      or (before.match_mail_choices.row(id) is none
        and before.reply_mail_opt_outs.row(id) is not none
        and not access.has_left(before, accounts, id)
        and after.match_mail_choices.row(id) == Private(id, MailChoice { frequency: :off }))
  }
}

// ## From before a reply's mail outlasted an outage

// A mail was given up at a refusal, or after three days, but was kept for 30 more.
fn retry_given_up_mail() {
  if database.jobs().count_given_up(Notices {}) > 0 {
    database.change(rules.no_caller(), (_, tx) => Notices {}.retry_all_now(edit tx))
  }
}

// ## From before replies saved their runs

// Returns the run of the thread's latest reply, by going back through this author's replies for as
// long as they're under a day apart. A move has ended it if one of those was moved.
pub fn latest_run(replies: Replies, thread: Int, author_id: Str) -> Run? {
  var found: Run? = none
  for row in replies.all_by(it => it.sent).under(thread).reversed() {
    reply = row.value()
    is_apart = found is some(later) and later.began_at - reply.sent_at >= runs.longest_run
    if reply.author_id != author_id or is_apart { break }
    if reply.is_moved() { return none }
    if reply.run is some(run) { return run }
    found = Run { first: row.key(), began_at: reply.sent_at }
  }

  found
}

// Whether `next`, which is now in `thread`, carries on a run that this author began in `began_in`.
pub fn carries_on_run(next: Reply, thread: Int, author_id: Str, began_in: Int) -> Bool {
  next.author_id == author_id and (next.first_thread else thread) == began_in
}
