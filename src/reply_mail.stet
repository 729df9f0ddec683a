// An asker may have stopped visiting long before a cousin arrives, so a reply is mailed to everyone
// else who has written in its thread.
import json { Json }
import logging
import system
import server/backend { Tx }
import server/jobs
import server/rate
import server/rules
import ./account
import ./mailing { Letter, Mailer }
import ./moves
import ./state { database, Reply, State }

// A job holds no address or text, so that nothing is sent after it has been removed.
data Notice { member_id: Text, thread: Int, reply: Int, author_id: Text = "", refusals: Int = 0 }
Notice is Json { is_saved = true }

// A notice is counted against the allowance here. This queue never waits for the relay, so that
// happens as its reply is written.
data NewNotices {}

NewNotices is jobs.Queue {
  name = "new_reply_notices"
  Value = Notice
}

// Then it's here until the relay takes it or refuses it, however long that is.
data Notices {}

Notices is jobs.Queue {
  name = "reply_notices"
  Value = Notice
  max_backlog_from_jobs = system.no_limit
}

// One that's refused waits here for a day, and then goes back.
data RefusedNotices {}

RefusedNotices is jobs.Queue {
  name = "refused_reply_notices"
  Value = Notice
  max_backlog_from_jobs = system.no_limit
}

// These are counted, and not timed, so that an outage doesn't use up the week.
const max_retries = 7
const retry_wait = 24h

// What one member's replies in one thread may send to another. That a reply has been removed makes
// no difference, so nobody can flood a mailbox by posting and removing.
const allowance = rate.Rate { name: "reply_mails", n: 10, per: 24h }

// Call this in the change that saves the first reply of a run.
pub fn queue(db: State, edit tx: Tx, thread: Int, reply: Int, author_id: Str) {
  for member_id in participants(db, thread) {
    if member_id != author_id {
      NewNotices {}.add(edit tx, member_id, Notice { member_id, thread, reply, author_id })
    }
  }
}

fn participants(db: State, thread: Int) -> Set<Text> {
  var ids = Set<Text>()
  if db.threads.get(thread) is some(saved) { ids.add(saved.asker_id) }
  for row in db.replies.all().under(thread) { ids.add(row.read(reply => copy reply.author_id)) }
  ids
}

pub fn count_all() {
  NewNotices {}.run(
    database,
    :exact,
    job => spend_allowance(job.value),
    (_, tx, notice, is_allowed) => {
      if is_allowed { Notices {}.add(edit tx, notice.member_id, notice) }
    },
    options: jobs.Options { give_up: :not_ever },
  )
}

fn spend_allowance(notice: Notice) -> Bool {
  key = "{notice.thread} {notice.author_id} {notice.member_id}"
  owed_reply(database.state(), notice) is not none and rate.spend(allowance, key, 1)
}

// Sends the mail until the server stops.
pub fn send_all(mailer: Mailer) {
  Notices {}.run(
    database,
    :one_peer,
    job => send(mailer, job.value),
    (_, tx, notice, outcome) => {
      if outcome is :retry_tomorrow {
        refused = Notice { ..notice, refusals: notice.refusals + 1 }
        RefusedNotices {}.add(edit tx, notice.member_id, refused)
      }
    },
    options: jobs.Options { give_up: :not_ever },
  )
}

pub fn retry_refused() {
  RefusedNotices {}.run(
    database,
    :exact,
    job => {
      time_left = job.added_at + retry_wait - Clock.now()
      if time_left > 0s { fail jobs.again_in(time_left) }
    },
    (_, tx, notice, _) => Notices {}.add(edit tx, notice.member_id, notice),
    options: jobs.Options { waits: [retry_wait], give_up: :not_ever },
  )
}

// Earlier releases gave a mail up at a refusal, or after three days, but kept it for 30 more.
pub fn retry_given_up() {
  if database.jobs().count_given_up(Notices {}) > 0 {
    database.change(rules.no_caller(), (_, tx) => Notices {}.retry_all_now(edit tx))
  }
}

type Outcome = finished | retry_tomorrow

fn send(mailer: Mailer, notice: Notice) -> Outcome {
  letter = letter_for(database.state(), mailer.site_url, notice) else return :finished
  member = database.members().get(notice.member_id) else return :finished

  // A slow relay leaves time for the reply to be removed, or for the member to be disabled.
  verdict = mailer.try_send(:forum_name, mailing.address_of(member), letter, () => {
    letter_for(database.state(), mailer.site_url, notice) == letter
  })

  // A 554 counts too, or else this queue would try that mail for ever.
  if mailing.any_refusal_in(verdict) is some(reason) {
    if notice.refusals < max_retries {
      logging.warn("a mail about a reply waits for a day: {reason}")
      return :retry_tomorrow
    }

    logging.warn("a mail about a reply is dropped, after a week of tries: {reason}")
    return :finished
  }

  jobs.require_sent(verdict)
  :finished
}

fn letter_for(db: State, site_url: Href, notice: Notice) -> Letter? {
  (number, reply) = try owed_reply(db, notice)
  thread = try db.threads.get(number)
  thread_link: Href = "{site_url}/queries/{number}"
  account_link: Href = "{site_url}/account"
  Letter {
    subject: "A reply about {thread.question.line.summary()}",
    text: """
      {account.name_of(db, reply.author_id)} has replied to "{thread.question.title}":

      {reply.body}

      To read the thread or to answer, open {thread_link}
      To stop these emails, open {account_link}
      """,
  }
}

// Returns the reply and its thread, or none if it has gone or the member shouldn't be mailed.
fn owed_reply(db: State, notice: Notice) -> (Int, Reply)? {
  if db.former_members.has(notice.member_id) or db.mail_refusals.has(notice.member_id) {
    return none
  }

  // The rest of a run have no notices of their own, so if its first reply has been removed, the
  // next is sent in its place.
  first = (notice.thread, notice.reply)
  key = try moves.current_key(db.moves, first)
  if db.replies.get(key) is some(reply) { return (key.0, reply) }
  next = try db.replies.all().under(key.0).after(key).limit(1).values().first()
  is_of_run = match next.run {
    some(run) => run.first == first
    none => next.author_id == notice.author_id and (next.first_thread else key.0) == notice.thread
  }

  if is_of_run { (key.0, next) } else { none }
}
