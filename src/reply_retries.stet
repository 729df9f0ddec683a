// A mail about a reply that the relay refuses is tried again once a day, for a week.
import system
import server/backend { Tx }
import server/jobs
import ./reply_mail { Notice, Notices }
import ./state { database }

// These are counted, and not timed, so that an outage doesn't use up the week.
const max_retries = 7
const retry_wait = 24h

data RefusedNotices {}

RefusedNotices is jobs.Queue {
  name = "refused_reply_notices"
  Value = Notice
  max_backlog_from_jobs = system.no_limit
}

pub fn has_tries_left(notice: Notice) -> Bool { notice.refusals < max_retries }

pub fn add(edit tx: Tx, notice: Notice) {
  refused = Notice { ..notice, refusals: notice.refusals + 1 }
  RefusedNotices {}.add(edit tx, notice.member_id, refused)
}

// Until the server stops, this has each refused notice sent again once it has waited for a day.
pub fn pass_back_when_due() {
  RefusedNotices {}.run(
    database,
    :exact,
    job => {
      time_left = job.added_at + retry_wait - Clock.now()
      if time_left > 0s { fail jobs.again_in(time_left) }
    },
    (_, tx, notice, _) => Notices {}.add(edit tx, notice.member_id, notice),
    options: jobs.Options { waits: [retry_wait], give_up: :not_ever },
  )
}
