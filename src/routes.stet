// The server's routes.
import system
import server/backend
import server/http
import ./account
import ./account_mail
import ./browse
import ./bulk_removal
import ./dismissals
import ./duplicates
import ./front_page
import ./mailing
import ./match_mail
import ./people
import ./replies
import ./reply_limit
import ./reply_mail
import ./reply_retries
import ./research
import ./reset
import ./sightings
import ./spellings
import ./state { database }
import ./threads

pub fn config() -> http.Config {
  http.Config {
    logged_params: ["id"],  // The log shows each mutation's id, so it mustn't be a secret.
  }
}

// A file's add_routes serves its queries and mutations.
pub fn add(edit router: backend.Router) {
  account.add_routes(edit router)
  browse.add_routes(edit router)
  bulk_removal.add_routes(edit router)
  dismissals.add_routes(edit router)
  front_page.add_routes(edit router)
  people.add_routes(edit router)
  replies.add_routes(edit router)
  research.add_routes(edit router)
  reset.add_routes(edit router)
  sightings.add_routes(edit router)
  spellings.add_routes(edit router)
  threads.add_routes(edit router)

  // A move saves every one of a thread's replies in one change, however long the thread is.
  router.with(http.Options { memory: system.no_limit }, group => duplicates.add_routes(edit group))
  backend.add_sign_out(edit router, database)
  add_mail_tasks(edit router)
}

fn add_mail_tasks(edit router: backend.Router) {
  router.background(() => mailing.warn_unless_set_up())
  router.background(() => mailing.if_set_up(mailer => account_mail.send_codes(mailer)))
  router.background(() => mailing.if_set_up(mailer => account_mail.send_links(mailer)))
  router.background(() => reply_limit.pass_on_or_drop())
  router.background(() => mailing.if_set_up(mailer => reply_mail.send_all(mailer)))
  router.background(() => reply_retries.pass_back_when_due())
  router.background(() => match_mail.queue_each_morning())
  router.background(() => mailing.if_set_up(mailer => match_mail.send_all(mailer)))
}

// Says who sent each request.
pub fn identify(request: backend.Credentials) -> backend.Identity {
  backend.identify(request, database.members())
}
