// A release from before mail about new matches saved no sightings or choices of that mail, so the
// first start works them out from what it did save.
import server/members { Members }
import server/private_rows { Private }
import server/rules
import ./access
import ./sightings
import ./state { database, MailChoice, State }

// This happens only once, since afterward the two choices of mail are separate.
pub fn run() {
  database.change(rules.no_caller(), (db, tx) => {
    if not db.is_upgraded {
      add_sightings(edit db, tx.members)
      add_choices(edit db, tx.members)
      db.last_round = tx.now
      db.is_upgraded = true
    }
  })
}

fn add_sightings(edit db: State, accounts: Members) {
  claim identical(db, State { ..old db, sightings: db.sightings })

  queries = db.threads.all().map(row => (row.read(it => copy it.asker_id), row.key()))
  replies = db.replies.all().map(row => (row.read(it => copy it.author_id), row.key().0))
  for (author_id, thread) in queries + replies {
    sightings.record(edit db, accounts, author_id, thread)
  }
}

fn add_choices(edit db: State, accounts: Members) {
  claim identical(db, State { ..old db, match_mail_choices: db.match_mail_choices })
  claim starts_at_never(old db, db, accounts)

  for id in db.mail_refusals.all().keys() {
    invariant starts_at_never(old db, db, accounts)

    if not access.has_left(db, accounts, id) and not db.match_mail_choices.has(id) {
      db.match_mail_choices.put(id, Private(id, MailChoice { frequency: :off }))
    }
  }
}

// A choice is only made for a member who has none, and has turned off mail about replies.
spec fn starts_at_never(before: State, after: State, accounts: Members) -> Bool {
  every id: Text {
    identical(after.match_mail_choices.row(id), before.match_mail_choices.row(id))
      or (before.match_mail_choices.row(id) is none
        and before.mail_refusals.row(id) is not none
        and not access.has_left(before, accounts, id)
        and after.match_mail_choices.row(id) == Private(id, MailChoice { frequency: :off }))
  }
}
