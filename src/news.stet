// What a mail about new matches tells its member. match_mail.stet sends it.
import server/members { Members }
import server/private_rows { Reader }
import ../share/line { Line }
import ./access
import ./dismissals
import ./listing
import ./mailing { Letter }
import ./matching
import ./rules
import ./sightings
import ./state { Frequency, Mark, State, first_frequency }

// How often the reader is to be mailed now, which is never while they're disabled.
pub fn frequency_for(db: State, reader: Reader) -> Frequency {
  if db.left_or_disabled.has(reader.owner) { return :off }
  stored = db.match_mail_choices.get(reader.owner) else return first_frequency
  stored.read(reader)?.frequency else panic("a choice is saved under its owner's id")
}

// The threads that a mail to the reader would tell of now, in the front page's order.
pub fn untold(db: State, reader: Reader) -> List<Int> {
  claim every thread: Int {
    result.has(thread)
      == (wants_match_mail(db, reader.owner)
        and is_new(db, reader.owner, thread)
        and db.told.row((reader.owner, thread)) is none)
  }

  claim result.strictly_sorted((a, b) => listing.is_ahead(db, a, b))

  if frequency_for(db, reader) is :off { return [] }
  id = reader.owner
  threads = matches_for(db, reader)
    .filter(thread => not sightings.has_seen(db, id, thread) and not db.told.has((id, thread)))
  prove threads.all_distinct(thread => thread)
  threads.sorted_by(thread => listing.recency(db, thread))
}

spec fn wants_match_mail(db: State, member_id: Text) -> Bool {
  db.left_or_disabled.row(member_id) is none
    and db.match_mail_choices.row(member_id)?.read(private_rows.read_as(member_id))?.frequency
      != :off
}

// `front_page.mail_agrees_on_what_is_new` shows that these are the threads under the New tab.
pub spec fn is_new(db: State, member_id: Text, thread: Int) -> Bool {
  not dismissals.is_dismissed(db, member_id, thread)
    and not sightings.has_seen(db, member_id, thread)
    and is_match_for(db, member_id, thread)
}

spec fn is_match_for(db: State, member_id: Text, thread: Int) -> Bool {
  any number: Int {
    line_at(db, member_id, number) is some(line) and matching.thread_matches(db, line, thread)
  }
}

spec fn line_at(db: State, member_id: Text, number: Int) -> Line? {
  db.lines.row((member_id, number))?.read(private_rows.read_as(member_id))?.line
}

fn matches_for(db: State, reader: Reader) -> List<Int> {
  claim every thread: Int { result.has(thread) == is_match_for(db, reader.owner, thread) }
  claim result.all_distinct(thread => thread)

  id = reader.owner
  keys = db.lines.keys_in(:under(id))
  var found = List<Int>()
  for done, key in keys {
    invariant every thread in found { is_match_for(db, id, thread) }
    invariant every earlier in keys[..done] {
      every thread: Int {
        if line_at(db, id, earlier.1) is some(line) and matching.thread_matches(db, line, thread) {
          found.has(thread)
        }
      }
    }

    if find_line(db, reader, key.1) is some(line) { found.append(matching.threads_for(db, line)) }
  }

  Set.of(found).keys()
}

fn find_line(db: State, reader: Reader, number: Int) -> Line? {
  claim result == line_at(db, reader.owner, number)

  stored = try db.lines.get((reader.owner, number))
  stored.read(reader)?.line
}

// The member may have been disabled while the mail was on its way, and has still been told.
pub fn record_told(edit db: State, accounts: Members, member_id: Text, threads: [Int]) {
  claim if not rules.has_left(old db, accounts, member_id) {
    sightings.adds_just(old db, (old db).told, db.told, member_id, threads)
  }

  claim identical(db, State { ..old db, told: db.told })

  for thread in threads {
    if access.may_keep_mark(db, accounts, member_id, thread) {
      db.told.put((member_id, thread), Mark {})
    }
  }
}

const most_listed = 20

// This isn't given the member, so it can't mention their lines.
pub fn letter(db: State, site_url: Href, threads: [Int]) -> Letter {
  var parts = threads[..min(most_listed, threads.size)].map(thread => entry(db, site_url, thread))
  more = threads.size - parts.size
  if more > 0 {
    parts.push(if more == 1 { "There is 1 more." } else { "There are {more} more." })
  }

  (new_link, account_link): (Href, Href) = ("{site_url}/?shelf=new", "{site_url}/account")
  Letter {
    subject: "{threads.size.with_noun("new query matches", "new queries match")} your research",
    text: """
      {parts.join("\n\n")}

      To see everything that's new for you, open {new_link}
      To choose how often you get these emails, or to stop them, open {account_link}
      """,
  }
}

fn entry(db: State, site_url: Href, number: Int) -> Text {
  question = db.threads.get(number)?.question else panic("only threads that exist are told of")
  link: Href = "{site_url}/queries/{number}"
  "{on_one_line(question.title)}\n{on_one_line(question.line.summary())}\n{link}"
}

// Otherwise an asker could write lines that seemed to be the forum's own.
fn on_one_line(text: Str) -> Text { text.words().list().join(" ") }
