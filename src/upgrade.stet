// A release from before mail about new matches saved no sightings or choices of that mail, so the
// first start works them out from what it did save.
import server/members { Members }
import server/private_rows { Private }
import server/rules
import ./access
import ./sightings
import ./state { database, MailChoice, State }

// This happens only once, since afterward the two choices of mail are separate.
pub fn run() {
  database.change(rules.no_caller(), (db, tx) => {
    if not db.is_upgraded {
      add_sightings(edit db, tx.members)
      add_choices(edit db, tx.members)
      db.last_round = tx.now
      db.is_upgraded = true
    }
  })
}

fn add_sightings(edit db: State, accounts: Members) {
  queries = db.threads.all().map(row => (row.read(it => copy it.asker_id), row.key()))
  replies = db.replies.all().map(row => (row.read(it => copy it.author_id), row.key().0))
  for (author_id, thread) in queries + replies {
    sightings.record(edit db, accounts, author_id, thread)
  }
}

fn add_choices(edit db: State, accounts: Members) {
  for id in db.mail_refusals.all().keys() {
    if not access.has_left(db, accounts, id) and not db.match_mail_choices.has(id) {
      db.match_mail_choices.put(id, Private(id, MailChoice { frequency: :off }))
    }
  }
}
