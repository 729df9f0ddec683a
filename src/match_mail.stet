// A member may stay away for months, so they're mailed about the threads that are new for them.
// Each morning's round queues a job for everyone whose mail is due, and news.stet says what's in
// it.
import logging
import time
import zone
import server/backend { Tx }
import server/jobs
import server/mail
import server/private_rows
import server/store
import ./mailing { Mailer }
import ./news
import ./state { database, Frequency, State }

// A job holds only its member's id, so that each try tells of what's new by then.
data Mailings {}
Mailings is jobs.Queue { name = "match_mails" }

const hour_in_utc = 7

// Runs until the server stops. If it was down for some mornings, one round makes up for them all.
pub fn queue_each_morning() {
  jobs.daily(database, "match mail", zone.Zone.new_utc(), queue_round, hour: hour_in_utc)
}

fn queue_round(edit db: State, edit tx: Tx) {
  for id in db.names.all().keys() {
    frequency = news.frequency_for(db, private_rows.read_as(id))

    // A job that's still waiting for the relay will do for this round too.
    if is_due(frequency, db.last_round, tx.now)
        and db.lines.count_under(id) > 0
        and Mailings {}.count_for(tx, id) == 0 {
      Mailings {}.add(edit tx, id, id)
    }
  }

  db.last_round = tx.now
}

fn is_due(frequency: Frequency, last_round: Moment, now: Moment) -> Bool {
  match frequency {
    :daily => true
    :weekly => last_round < latest_monday_morning(now)
    :off => false
  }
}

fn latest_monday_morning(now: Moment) -> Moment {
  time.date(now - 1h * hour_in_utc).monday().start_of_day() + 1h * hour_in_utc
}

pub fn cancel_for(edit tx: Tx, member_id: Str) { Mailings {}.remove_for(edit tx, member_id) }

// Sends the mail until the server stops.
pub fn send_all(mailer: Mailer) {
  Mailings {}.run(
    database,
    :one_peer,
    job => send(mailer, job.value),
    (db, tx, member_id, threads) => news.record_told(edit db, tx.members, member_id, threads),
    options: jobs.Options { give_up: :not_ever },
  )
}

// Returns the threads that the member has now been told of.
fn send(mailer: Mailer, member_id: Text) -> List<Int> {
  claim if succeeds and not result.is_empty() { mail.try_send_smtp_if returned :done(_) }
  claim mail.try_send_smtp_if.calls.size <= 1

  (threads, letter) = store.read_state(database.state(), db => {
    untold = news.untold(db, private_rows.read_as(member_id))
    (copy untold, news.letter(db, mailer.site_url, untold))
  })

  if threads.is_empty() { return [] }
  member = database.members().get(member_id) else return []

  // A slow relay leaves time for a thread to be seen or removed, or for the member to be disabled.
  var is_stale = false
  verdict = mailer.try_send(:forum_name, mailing.address_of(member), letter, () => {
    is_stale = not are_still_untold(member_id, threads)
    not is_stale
  })

  if is_stale { fail jobs.again_in(1s) }

  // This queue would try for ever, so a mail that's refused for good is left to the next round.
  if mailing.final_refusal_in(verdict) is some(reason) {
    logging.warn("a mail about new matches was refused, and waits for the next round: {reason}")
    return []
  }

  jobs.require_sent(verdict)
  threads
}

fn are_still_untold(member_id: Text, threads: [Int]) -> Bool {
  store.read_state(database.state(), db => {
    untold = Set.of(news.untold(db, private_rows.read_as(member_id)))
    threads.all(thread => untold.has(thread))
  })
}
