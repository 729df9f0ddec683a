// How much mail one member's replies in one thread may send to another. That a reply has been
// removed makes no difference, so nobody can flood a mailbox by posting and removing.
import server/backend { Tx }
import server/jobs
import server/rate
import ./reply_mail { Notice, Notices }
import ./state { database }

const mail_limit = rate.Rate { name: "reply_mails", n: 10, per: 24h }

// This queue never waits for the relay, so a notice is counted as its reply is written.
data NewNotices {}

NewNotices is jobs.Queue {
  name = "new_reply_notices"
  Value = Notice
}

pub fn add(edit tx: Tx, notice: Notice) { NewNotices {}.add(edit tx, notice.member_id, notice) }

// Until the server stops, this has each new notice sent if it's within the limit, or else drops it.
pub fn pass_on_or_drop() {
  NewNotices {}.run(
    database,
    :exact,
    job => spend(job.value),
    (_, tx, notice, is_allowed) => {
      if is_allowed { Notices {}.add(edit tx, notice.member_id, notice) }
    },
    options: jobs.Options { give_up: :not_ever },
  )
}

fn spend(notice: Notice) -> Bool {
  key = "{notice.thread} {notice.author_id} {notice.member_id}"
  reply_mail.owed_reply(database.state(), notice) is not none and rate.spend(mail_limit, key, 1)
}
