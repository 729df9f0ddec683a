import calls { Edit }
import test_tabs { css, role }
import server/scenarios {
  Checkpoint, TestClient, checkpoint, kill, last_as_reply, set_peer, start, stored_rows, wait,
}
import ../share/line { Line, Surname }
import ./account { joined, signed_in }
import ./dismissals { dismissal, waiting_for }
import ./front_page { ask, researcher, titles }
import ./main { play }
import ./people { invited }
import ./replies
import ./research
import ./samples { about, kent, knowles }
import ./sightings { counts, mark_all, new_for }
import ./spellings
import ./threads

with scenarios

// A scene begins on the first of these, just after 09:00.
pub type Day =
  | monday
  | tuesday
  | wednesday
  | thursday
  | friday
  | saturday
  | sunday
  | next_monday
  | next_tuesday

pub fn wait_until(day: Day, hour: Int, minute: Int = 0) {
  first_midnight = time.parse("2027-03-01T00:00:00Z") else panic("that's a time")
  then = first_midnight + 24h * Int(day) + 1h * hour + 1m * minute
  wait(Duration.from_ms(then.ms() - checkpoint().at))
}

// The threads that each mail about new matches to this member has listed.
pub fn mails_to(name: Str, since: Checkpoint) -> List<List<Int>> {
  since.outgoing_calls("MAIL {name}@example.com")
    .map(call => last_as_reply([call]))
    .filter(it => it.header("subject").ends_with("your research"))
    .map(
      it => it.body.lines()
        .filter_map(line => line.strip_prefix("https://app.example/queries/")?.to_int())
    )
}

data Forum {
  ann: TestClient,
  bo: TestClient,
  cy: TestClient,
  mo: TestClient,
  bo_id: Text,
  opened: Checkpoint,
}

// Bo lists Smith.
fn Forum.new() -> Forum {
  ((bo, bo_id), (mo, _)) = (invited("bo"), invited("mo", :moderator))
  bo.send(Server.research.add(kent("Smith")))
  Forum { ann: joined("ann"), bo, cy: joined("cy"), mo, bo_id, opened: checkpoint() }
}

fn Forum.mails(self, name: Str) -> List<List<Int>> { mails_to(name, @opened) }

fn label(surname: Surname) -> Line { kent(surname, 1820, 1830) }

fn ask_about(member: TestClient, surname: Surname) { ask(member, label(surname), "A miller") }

fn relabel(asker: TestClient, thread: Int, surname: Surname) {
  question = asker.send(Server.threads.to_change(thread))
  _ = asker.send(
    Server.threads.change(thread, Edit.of(question, about(label(surname), question.title)))
  )
}

fn open_thread(member: TestClient, thread: Int) {
  tab = member.open_tab("/queries/{thread}")
  wait(1s)
  tab.close()
}

test "a member is told of a match once, on the next morning, and it's new until they open it"
    with test_tabs {
  play(() => {
    forum = Forum()
    Forum { ann, bo, cy, opened, .. } = forum
    ann.send(Server.research.add(kent("Smith")))
    ask_about(ann, "Smyth")
    expect counts(ann) == (1, 0, 0) and counts(bo) == (1, 1, 0)
    expect ann.send(Server.threads.one(1)).cousin_count == 1
    wait_until(:tuesday, 6, minute: 59)
    expect opened.outgoing_calls("MAIL").is_empty()

    wait_until(:tuesday, 7, minute: 5)
    expect opened.outgoing_calls("MAIL").size == 1
    sent = last_as_reply(opened.outgoing_calls("MAIL bo@example.com"))
    expect sent.header("subject") == "1 new query matches your research"
    expect sent.body.lines() == [
      "A miller",
      "Smyth of Kent, England, 1820–1830",
      "https://app.example/queries/1",
      "",
      "To see everything that's new for you, open https://app.example/?shelf=new",
      "To choose how often you get these emails, or to stop them, open https://app.example/account",
    ]

    wait_until(:wednesday, 12)
    expect opened.outgoing_calls("MAIL").size == 1 and counts(bo) == (1, 1, 0)
    open_thread(bo, 1)
    expect counts(bo) == (1, 0, 0)
    kill()
    start([])
    relabel(ann, 1, "Smythe")
    cy.send(Server.replies.add(1, "Try Wye."))
    expect counts(bo) == (1, 0, 0) and ann.send(Server.threads.one(1)).cousin_count == 1
  })
}

test "an old query that a link finds is new, and is told of once however often it's linked" {
  play(() => {
    forum = Forum()
    Forum { ann, bo, mo, .. } = forum
    bo.send(Server.research.add(kent("Knowles")))
    ask_about(ann, "Noles")
    for _ in 0..44 { ask_about(mo, "Smith") }
    mark_all(bo)
    expect counts(bo) == (44, 0, 0)
    mo.send(Server.spellings.link(knowles()))
    last = bo.send(Server.front_page.get(:waiting, none, 3)).cards[4]
    expect counts(bo) == (45, 1, 0) and last.summary.number == 1 and last.is_new
    wait_until(:tuesday, 8)
    expect forum.mails("bo") == [[1]]

    mo.send(Server.spellings.unlink(knowles()))
    expect counts(bo) == (44, 0, 0)
    wait_until(:wednesday, 12)
    mo.send(Server.spellings.link(knowles()))
    wait_until(:thursday, 12)
    expect counts(bo) == (45, 1, 0) and forum.mails("bo") == [[1]]
  })
}

test "a mail leaves out what has been opened, dismissed, removed or relabeled" with test_tabs {
  play(() => {
    forum = Forum()
    Forum { ann, bo, cy, mo, .. } = forum
    for _ in 0..5 { ask_about(ann, "Smith") }
    open_thread(bo, 1)
    bo.send(dismissal(2, 0))
    cy.send(Server.replies.add(2, "Try Wye."))
    mo.send(Server.threads.remove(threads.as_seen(mo, 3)))
    relabel(ann, 4, "Jones")
    expect counts(bo) == (3, 1, 0)
    wait_until(:tuesday, 12)
    expect forum.mails("bo") == [[5]]
    relabel(ann, 4, "Smith")
    wait_until(:wednesday, 12)
    expect forum.mails("bo") == [[5], [4]]
  })
}

test "a mail lists the latest 20, and the rest count as told of" with test_tabs {
  play(() => {
    forum = Forum()
    Forum { ann, bo, mo, opened, .. } = forum
    bo.send(Server.research.add(kent("Jones")))
    ask_about(ann, "Jones")
    for _ in 0..25 { ask_about(mo, "Smith") }
    wait_until(:wednesday, 12)
    expect forum.mails("bo") == [List.filled_by(20, i => 26 - i)]
    sent = last_as_reply(opened.outgoing_calls("MAIL bo@example.com"))
    expect sent.header("subject").starts_with("26 new") and sent.contains("There are 6 more.")

    tab = bo.open_tab("/?line=1&shelf=new")
    expect tab.is_visible("New (25)")
    tab.set_network(:late_request(2s))
    tab.click("Mark all as seen")
    ask_about(ann, "Smith")
    wait(10s)
    expect new_for(bo) == [27, 1]
  })
}

test "weekly mail waits for Monday, and someone who chose never can catch up" {
  play(() => {
    forum = Forum()
    Forum { ann, bo, cy, opened, .. } = forum
    bo.send(Server.account.set_match_mail(:weekly))
    cy.send(Server.research.add(kent("Smith")))
    cy.send(Server.account.set_match_mail(:off))
    ask_about(cy, "Jones")
    for day in [Day.tuesday, :friday] {
      wait_until(day, 6)
      ask_about(ann, "Smith")
    }

    wait_until(:next_monday, 6, minute: 59)
    expect opened.outgoing_calls("MAIL").is_empty()
    wait_until(:next_monday, 7, minute: 5)
    expect forum.mails("bo") == [[3, 2]] and counts(cy) == (2, 2, 0)
    ann.send(Server.replies.add(1, "Try Wye."))
    wait_until(:next_monday, 12)
    expect opened.outgoing_calls("MAIL cy@example.com").size == 1

    cy.send(Server.account.set_match_mail(:daily))
    ask_about(cy, "Smith")  // This is new for Bo, who won't hear of it for a week.
    wait_until(:next_tuesday, 6, minute: 59)
    expect forum.mails("cy").is_empty()
    wait_until(:next_tuesday, 7, minute: 5)
    expect forum.mails("cy") == [[3, 2]] and forum.mails("bo") == [[3, 2]]
  })
}

test "a disabled member is told once they're enabled, and one who leaves is forgotten" {
  play(() => {
    forum = Forum()
    Forum { ann, mo, bo_id, .. } = forum
    ask_about(ann, "Smith")
    mo.send(Server.people.set_disabled(bo_id, true))
    wait_until(:tuesday, 12)
    mo.send(Server.people.set_disabled(bo_id, false))
    wait_until(:wednesday, 6, minute: 59)
    expect forum.mails("bo").is_empty()
    wait_until(:wednesday, 7, minute: 5)
    expect forum.mails("bo") == [[1]]

    bo = signed_in("bo")
    mark_all(bo)
    bo.send(Server.account.set_match_mail(:weekly))
    expect ann.send(Server.threads.one(1)).cousin_count == 1
    expect tables_that_name(bo_id) == ["lines", "match_mail_choices", "names", "sightings", "told"]
    bo.send(Server.account.leave())
    expect tables_that_name(bo_id) == ["former_members", "names"]
  })
}

// This leaves out the library's own tables, which have his account and the ids of his requests.
fn tables_that_name(id: Str) -> List<Text> {
  rows = stored_rows().filter(row => row.key.contains(id) or row.value.contains(id))
  Set.of(rows.map(row => copy row.table))
    .keys()
    .filter(name => not name.starts_with("kit_"))
    .sorted()
}
