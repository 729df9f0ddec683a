// What a mail about new matches tells its member. match_mail.stet sends it.
import server/members { Members }
import server/private_rows { Reader }
import ../share/line { Line }
import ./access
import ./listing
import ./matching
import ./sightings
import ./state { Frequency, Mark, State, first_frequency }

// How often the reader is to be mailed now, which is never while they're disabled.
pub fn frequency_for(db: State, reader: Reader) -> Frequency {
  if db.former_members.has(reader.owner) { return :off }
  stored = db.match_mail_choices.get(reader.owner) else return first_frequency
  stored.read(reader)?.frequency else panic("a choice is saved under its owner's id")
}

// The threads that a mail to the reader would tell of now, in the front page's order.
pub fn untold(db: State, reader: Reader) -> List<Int> {
  if frequency_for(db, reader) is :off { return [] }
  id = reader.owner
  matches = Set.of(lines_of(db, reader).flat_map(line => matching.threads_for(db, line))).keys()
  matches
    .filter(thread => not sightings.has_seen(db, id, thread) and not db.told.has((id, thread)))
    .sorted_by(thread => listing.recency(db, thread))
}

fn lines_of(db: State, reader: Reader) -> List<Line> {
  db.lines.all().under(reader.owner).values().filter_map(stored => copy stored.read(reader)?.line)
}

// The member may have been disabled while the mail was on its way, and has still been told.
pub fn record_told(edit db: State, accounts: Members, member_id: Text, threads: [Int]) {
  for thread in threads {
    if access.may_keep_mark(db, accounts, member_id, thread) {
      db.told.put((member_id, thread), Mark {})
    }
  }
}

pub data Letter { subject: Text, text: Text }

const most_listed = 20

// This isn't given the member, so it can't mention their lines.
pub fn letter(db: State, site_url: Href, threads: [Int]) -> Letter {
  var parts = threads[..min(most_listed, threads.size)].map(thread => entry(db, site_url, thread))
  more = threads.size - parts.size
  if more > 0 {
    parts.push(if more == 1 { "There is 1 more." } else { "There are {more} more." })
  }

  (new_link, account_link): (Href, Href) = ("{site_url}/?shelf=new", "{site_url}/account")
  Letter {
    subject: "{threads.size.with_noun("new query matches", "new queries match")} your research",
    text: """
      {parts.join("\n\n")}

      To see everything that's new for you, open {new_link}
      To choose how often you get these emails, or to stop them, open {account_link}
      """,
  }
}

fn entry(db: State, site_url: Href, number: Int) -> Text {
  question = db.threads.get(number)?.question else panic("only threads that exist are told of")
  link: Href = "{site_url}/queries/{number}"
  "{on_one_line(question.title)}\n{on_one_line(question.line.summary())}\n{link}"
}

// Otherwise an asker could write lines that seemed to be the forum's own.
fn on_one_line(text: Str) -> Text { text.words().list().join(" ") }
