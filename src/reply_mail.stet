// An asker may have stopped visiting long before a cousin arrives, so a reply is mailed to everyone
// else who has written in its thread.
import error
import json { Json }
import smtp
import server/backend { Tx }
import server/jobs
import server/mail
import server/rate
import ./account
import ./mail_settings { Mailer }
import ./state { database, Reply, State }

// A job holds no address or text, so that nothing is sent after it has been removed.
data Notice { member_id: Text, thread: Int, reply: Int, author_id: Text = "" }
Notice is Json { is_saved = true }

data Notices {}

Notices is jobs.Queue {
  name = "reply_notices"
  Value = Notice
}

// A reply isn't mailed if it follows its author's own this closely.
const quiet_time = 24h

// What one member's replies in one thread may send to another. That a reply has been removed makes
// no difference, so nobody can flood a mailbox by posting and removing.
const allowance = rate.Rate { name: "reply_mails", n: 10, per: 24h }

// Call this in the change that saves the reply, before it does so.
pub fn queue(db: State, edit tx: Tx, thread: Int, reply: Int, author_id: Str) {
  if state.latest_reply(db.replies, thread) is some(previous)
      and previous.author_id == author_id
      and tx.now - previous.sent_at < quiet_time {
    return
  }

  for member_id in participants(db, thread) {
    if member_id != author_id {
      Notices {}.add(edit tx, member_id, Notice { member_id, thread, reply, author_id })
    }
  }
}

fn participants(db: State, thread: Int) -> Set<Text> {
  var ids = Set<Text>()
  if db.threads.get(thread) is some(saved) { ids.add(saved.asker_id) }
  for row in db.replies.all().under(thread) { ids.add(row.read(reply => copy reply.author_id)) }
  ids
}

// Sends the mail until the server stops. account_mail.stet logs what's wrong with the settings.
pub fn send_all() {
  (mailer, site_url) = (mail_settings.mailer(), mail_settings.site_url()) catch _ { return }
  Notices {}.run_calls(database, :one_peer, job => send(mailer, site_url, job))
}

fn send(mailer: Mailer, site_url: Href, job: jobs.Job<Notice>) {
  notice = job.value
  letter = letter_for(database.state(), site_url, notice) else return

  // Only the first try counts, or else an outage would use up the allowance.
  key = "{notice.thread} {notice.author_id} {notice.member_id}"
  if job.earlier_tries == 0 and not rate.spend(allowance, key, 1) { return }

  member = database.members().get(notice.member_id) else return
  address = smtp.Address.parse_international(member.name)
    else fail jobs.give_up(error.other("the member's address can't be mailed"))

  message = mailer.message(address, letter.subject, letter.text)
  with mail.Transport = mailer.relay { jobs.require_sent(mail.try_send("", message)) }
}

data Letter { subject: Text, text: Text }

// Returns none if the reply has gone, or the member shouldn't be mailed.
fn letter_for(db: State, site_url: Href, notice: Notice) -> Letter? {
  if db.former_members.has(notice.member_id) or db.mail_refusals.has(notice.member_id) {
    return none
  }

  place = place_of(db, notice)
  thread = try db.threads.get(place.thread)
  reply = try reply_for(db, place, notice.author_id)
  thread_link: Href = "{site_url}/queries/{place.thread}"
  account_link: Href = "{site_url}/account"
  Letter {
    subject: "A reply about {thread.question.line.summary()}",
    text: """
      {account.name_of(db, reply.author_id)} has replied to "{thread.question.title}":

      {reply.body}

      To read the thread or to answer, open {thread_link}
      To stop these emails, open {account_link}
      """,
  }
}

// Where a notice's reply is now, or would be if it hadn't been removed. `homes` has each thread
// that it has been in.
data Place { thread: Int, number: Int, homes: List<Int> }

fn place_of(db: State, notice: Notice) -> Place {
  var place = Place { thread: notice.thread, number: notice.reply, homes: [notice.thread] }
  while db.moves.get(place.thread) is some(move) {
    place.thread = move.kept
    place.number += move.offset
    place.homes.push(move.kept)
  }

  place
}

// The rest of a run have no notices of their own, so if its first reply has been removed, the next
// is sent in its place. One that was moved in from another thread is no part of the run.
fn reply_for(db: State, place: Place, author_id: Str) -> Reply? {
  key = (place.thread, place.number)
  if db.replies.get(key) is some(reply) { return reply }
  for row in db.replies.all().under(place.thread).after(key) {
    next = row.value()
    if place.homes.has(next.first_thread else place.thread) {
      return if next.author_id == author_id { next } else { none }
    }
  }

  none
}
