// An asker may have stopped visiting long before a cousin arrives, so a reply is mailed to everyone
// else who has written in its thread. Each of them is owed a notice. That passes reply_limit.stet,
// and is sent from here in the words of reply_letter.stet. If the relay refuses it, it goes to
// reply_retries.stet.
import json { Json }
import logging
import system
import server/backend { Tx }
import server/jobs
import ./mailing { Letter, Mailer }
import ./reply_letter
import ./reply_limit
import ./reply_retries
import ./runs
import ./state { database, Reply, State }

// A job holds no address or text, so that nothing is sent after it has been removed.
pub data Notice {
  member_id: Text,
  thread: Int,
  reply: Int,
  author_id: Text = "",  // Only an earlier release left this out. See old_data.stet.
  refusals: Int = 0,     // by the relay
}

pub Notice is Json { is_saved = true }

// A notice is here until the relay takes it or refuses it, however long that is.
pub data Notices {}

pub Notices is jobs.Queue {
  name = "reply_notices"
  Value = Notice
  max_backlog_from_jobs = system.no_limit
}

// Call this in the change that saves a new reply.
pub fn queue(db: State, edit tx: Tx, key: (Int, Int), reply: Reply) {
  if not runs.begins_run(key, reply) { return }
  for member_id in participants(db, key.0) {
    if member_id != reply.author_id {
      notice = Notice { member_id, thread: key.0, reply: key.1, author_id: reply.author_id }
      reply_limit.add(edit tx, notice)
    }
  }
}

fn participants(db: State, thread: Int) -> Set<Text> {
  var ids = Set<Text>()
  if db.threads.get(thread) is some(saved) { ids.add(saved.asker_id) }
  for row in db.replies.all().under(thread) { ids.add(row.read(reply => copy reply.author_id)) }
  ids
}

// Returns the reply and its thread, or none if it has gone or the member shouldn't be mailed.
pub fn owed_reply(db: State, notice: Notice) -> (Int, Reply)? {
  if db.left_or_disabled.has(notice.member_id) or db.reply_mail_opt_outs.has(notice.member_id) {
    return none
  }

  runs.reply_to_mail(db.replies, db.moves, (notice.thread, notice.reply), notice.author_id)
}

// Sends the mail until the server stops.
pub fn send_all(mailer: Mailer) {
  Notices {}.run(
    database,
    :one_peer,
    job => send(mailer, job.value),
    (_, tx, notice, outcome) => {
      if outcome is :retry_tomorrow { reply_retries.add(edit tx, notice) }
    },
    options: jobs.Options { give_up: :not_ever },
  )
}

type Outcome = finished | retry_tomorrow

fn send(mailer: Mailer, notice: Notice) -> Outcome {
  letter = letter_for(database.state(), mailer.site_url, notice) else return :finished
  member = database.members().get(notice.member_id) else return :finished

  // A slow relay leaves time for the reply to be removed, or for the member to be disabled.
  verdict = mailer.try_send(:forum_name, mailing.address_of(member), letter, () => {
    letter_for(database.state(), mailer.site_url, notice) == letter
  })

  // A 554 counts too, or else this queue would try that mail for ever.
  if mailing.any_refusal_in(verdict) is some(reason) {
    if reply_retries.has_tries_left(notice) {
      logging.warn("a mail about a reply waits for a day: {reason}")
      return :retry_tomorrow
    }

    logging.warn("a mail about a reply is dropped, after a week of tries: {reason}")
    return :finished
  }

  jobs.require_sent(verdict)
  :finished
}

fn letter_for(db: State, site_url: Href, notice: Notice) -> Letter? {
  (thread, reply) = try owed_reply(db, notice)
  reply_letter.about(db, site_url, thread, reply)
}
