import calls { Edit }
import test_tabs { css, open_tab }
import server/scenarios {
  TestClient, becomes_true, checkpoint, close, kill, last_as_reply, listen_at, move_clock,
  send_sigterm, set_peer, start, stored_rows, wait,
}
import ../share/line { Line, Surname }
import ../share/post { Title }
import ./account { joined, sign_in_by_form, signed_in }
import ./cast { Forum }
import ./dismissals { dismissal }
import ./mailboxes { mailed_matches, receive_mail }
import ./main { play }
import ./people { id_of }
import ./replies
import ./research
import ./samples { about, kent, knowles }
import ./scenes { Day, ask, moment_of, researcher, restart, wait_until }
import ./sightings { counts, mark_all, new_for }
import ./spellings
import ./threads
import ./front_page

with scenarios

fn bo_lists_smith() -> Forum {
  forum = Forum()
  forum.bo.send(Server.research.add(kent("Smith")))
  forum
}

fn label(surname: Surname) -> Line { kent(surname, 1820, 1830) }

fn ask_about(member: TestClient, surname: Surname) { ask(member, label(surname), "A miller") }

fn relabel(asker: TestClient, thread: Int, surname: Surname) {
  question = asker.send(Server.threads.to_change(thread))
  _ = asker.send(
    Server.threads.change(thread, Edit.of(question, about(label(surname), question.title)))
  )
}

fn open_thread(member: TestClient, thread: Int) {
  tab = member.open_tab("/queries/{thread}")
  wait(1s)
  tab.close()
}

test "a member is told of a match once, on the next morning, and it's new until they open it"
    with test_tabs {
  play(() => {
    forum = bo_lists_smith()
    Forum { ann, bo, cy, opened, .. } = forum
    ann.send(Server.research.add(kent("Smith")))
    ask_about(ann, "Smyth")
    expect counts(ann) == (1, 0, 0) and counts(bo) == (1, 1, 0)
    expect ann.send(Server.threads.one(1)).cousin_count == 1
    wait_until(:tuesday, 6, minute: 59)
    expect opened.outgoing_calls("MAIL").is_empty()

    wait_until(:tuesday, 7, minute: 5)
    expect opened.outgoing_calls("MAIL").size == 1
    sent = last_as_reply(opened.outgoing_calls("MAIL bo@example.com"))
    expect sent.header("subject") == "1 new query matches your research"
    expect sent.body.lines() == [
      "A miller",
      "Smyth of Kent, England, 1820–1830",
      "https://app.example/queries/1",
      "",
      "To see everything that's new for you, open https://app.example/?shelf=new",
      "To choose how often you get these emails, or to stop them, open https://app.example/account",
    ]

    wait_until(:wednesday, 12)
    expect opened.outgoing_calls("MAIL").size == 1 and counts(bo) == (1, 1, 0)
    open_thread(bo, 1)
    expect counts(bo) == (1, 0, 0)
    restart()
    relabel(ann, 1, "Smythe")
    cy.send(Server.replies.add(1, "Try Wye."))
    expect counts(bo) == (1, 0, 0) and ann.send(Server.threads.one(1)).cousin_count == 1
  })
}

test "an old query that a link finds is new, and is told of once however often it's linked" {
  play(() => {
    forum = bo_lists_smith()
    Forum { ann, bo, mo, .. } = forum
    bo.send(Server.research.add(kent("Knowles")))
    ask_about(ann, "Noles")
    for _ in 0..44 { ask_about(mo, "Smith") }
    mark_all(bo)
    expect counts(bo) == (44, 0, 0)
    mo.send(Server.spellings.link(knowles()))
    last = bo.send(Server.front_page.get(:waiting, none, 3)).cards[4]
    expect counts(bo) == (45, 1, 0) and last.summary.number == 1 and last.is_new
    wait_until(:tuesday, 8)
    expect forum.mailed_matches("bo") == [[1]]

    mo.send(Server.spellings.unlink(knowles()))
    expect counts(bo) == (44, 0, 0)
    wait_until(:wednesday, 12)
    mo.send(Server.spellings.link(knowles()))
    wait_until(:thursday, 12)
    expect counts(bo) == (45, 1, 0) and forum.mailed_matches("bo") == [[1]]
  })
}

test "a mail leaves out what has been opened, dismissed, removed or relabeled" with test_tabs {
  play(() => {
    forum = bo_lists_smith()
    Forum { ann, bo, cy, mo, .. } = forum
    for _ in 0..5 { ask_about(ann, "Smith") }
    open_thread(bo, 1)
    bo.send(dismissal(2, 0))
    cy.send(Server.replies.add(2, "Try Wye."))
    mo.send(Server.threads.remove(threads.as_seen(mo, 3)))
    relabel(ann, 4, "Jones")
    expect counts(bo) == (3, 1, 0)
    wait_until(:tuesday, 12)
    expect forum.mailed_matches("bo") == [[5]]
    relabel(ann, 4, "Smith")
    wait_until(:wednesday, 12)
    expect forum.mailed_matches("bo") == [[5], [4]]
  })
}

test "a mail lists the latest 20, and the rest count as told of" with test_tabs {
  play(() => {
    forum = bo_lists_smith()
    Forum { ann, bo, mo, opened, .. } = forum
    bo.send(Server.research.add(kent("Jones")))
    ask_about(ann, "Jones")
    for _ in 0..25 { ask_about(mo, "Smith") }
    wait_until(:wednesday, 12)
    expect forum.mailed_matches("bo") == [List.filled_by(20, i => 26 - i)]
    sent = last_as_reply(opened.outgoing_calls("MAIL bo@example.com"))
    expect sent.header("subject").starts_with("26 new") and sent.contains("There are 6 more.")

    tab = bo.open_tab("/?line=1&shelf=new")
    expect tab.is_visible("New (25)")
    tab.set_network(:late_request(2s))
    tab.click("Mark all as seen")
    ask_about(ann, "Smith")
    wait(10s)
    expect new_for(bo) == [27, 1]
  })
}

test "weekly mail waits for Monday, and someone who chose never can catch up" {
  play(() => {
    forum = bo_lists_smith()
    Forum { ann, bo, cy, opened, .. } = forum
    bo.send(Server.account.set_match_mail(:weekly))
    cy.send(Server.research.add(kent("Smith")))
    cy.send(Server.account.set_match_mail(:off))
    ask_about(cy, "Jones")
    for day in [Day.tuesday, :friday] {
      wait_until(day, 6)
      ask_about(ann, "Smith")
    }

    wait_until(:next_monday, 6, minute: 59)
    expect opened.outgoing_calls("MAIL").is_empty()
    wait_until(:next_monday, 7, minute: 5)
    expect forum.mailed_matches("bo") == [[3, 2]] and counts(cy) == (2, 2, 0)
    ann.send(Server.replies.add(1, "Try Wye."))
    wait_until(:next_monday, 12)
    expect opened.outgoing_calls("MAIL cy@example.com").size == 1

    cy.send(Server.account.set_match_mail(:daily))
    ask_about(cy, "Smith")  // This is new for Bo, who won't hear of it for a week.
    wait_until(:next_tuesday, 6, minute: 59)
    expect forum.mailed_matches("cy").is_empty()
    wait_until(:next_tuesday, 7, minute: 5)
    expect forum.mailed_matches("cy") == [[3, 2]] and forum.mailed_matches("bo") == [[3, 2]]
  })
}

test "a disabled member is told once they're enabled, and one who leaves is forgotten" {
  play(() => {
    forum = bo_lists_smith()
    (ann, bo_id) = (copy forum.ann, id_of(forum.mo, "bo"))
    ask_about(ann, "Smith")
    forum.disable("bo")
    wait_until(:tuesday, 12)
    forum.enable("bo")
    wait_until(:wednesday, 6, minute: 59)
    expect forum.mailed_matches("bo").is_empty()
    wait_until(:wednesday, 7, minute: 5)
    expect forum.mailed_matches("bo") == [[1]]

    bo = signed_in("bo")
    mark_all(bo)
    bo.send(Server.account.set_match_mail(:weekly))
    expect ann.send(Server.threads.one(1)).cousin_count == 1
    expect tables_that_name(bo_id) == ["lines", "match_mail_choices", "names", "sightings", "told"]
    bo.send(Server.account.leave())
    expect tables_that_name(bo_id) == ["former_members", "names"]
  })
}

test "a mail's links work for someone who has to sign in first" with test_tabs {
  play(() => {
    forum = bo_lists_smith()
    for _ in 0..2 { ask_about(forum.ann, "Smith") }
    tab = open_tab("/queries/1", browser: "laptop")
    expect new_for(forum.bo) == [2, 1]
    sign_in_by_form(tab, "bo", "a-password")
    expect becomes_true(5s, () => new_for(forum.bo) == [2])

    phone = open_tab("/?shelf=new", browser: "phone")
    sign_in_by_form(phone, "bo", "a-password")
    expect phone.texts(css("[role=tab][aria-selected=true]")) == ["New (1)"]
  })
}

// This leaves out the library's own tables, which have his account and the ids of his requests.
fn tables_that_name(id: Str) -> List<Text> {
  rows = stored_rows().filter(row => row.key.contains(id) or row.value.contains(id))
  Set.of(rows.map(row => copy row.table))
    .keys()
    .filter(name => not name.starts_with("kit_"))
    .sorted()
}

// ## Outages

test "mornings that the server missed are made up for with one mail" {
  play(() => {
    forum = bo_lists_smith()
    ask_about(forum.ann, "Smith")
    wait_until(:monday, 12)
    if each(true, false) { kill() } else { send_sigterm() }
    wait_until(:thursday, 12)
    start([])
    wait_until(:thursday, 12, minute: 5)
    expect forum.mailed_matches("bo") == [[1]]
    ask_about(forum.ann, "Smith")
    restart()
    wait_until(:friday, 6, minute: 59)
    expect forum.mailed_matches("bo") == [[1]]
    wait_until(:friday, 12)
    expect forum.mailed_matches("bo") == [[1], [2]]
  })
}

test "weekly mail is made up for only if the server missed a Monday morning" {
  play(() => {
    forum = bo_lists_smith()
    forum.bo.send(Server.account.set_match_mail(:weekly))
    ask_about(forum.ann, "Smith")
    kill()
    (day, hour, is_missed) =
      each((Day.thursday, 12, false), (Day.next_monday, 6, false), (Day.next_tuesday, 6, true))
    wait_until(day, hour)
    start([])
    wait(5m)
    expect forum.mailed_matches("bo") == if is_missed { [[1]] } else { [] }
    wait_until(:next_tuesday, 12)
    expect forum.mailed_matches("bo") == [[1]]
  })
}

test "mornings that the relay missed are made up for with one mail, of what's new by then" {
  play(() => {
    forum = bo_lists_smith()
    set_peer("smtp", :down)
    for day in [Day.monday, :tuesday, :wednesday] {
      wait_until(day, 10)
      ask_about(forum.ann, "Smith")
    }

    wait_until(:wednesday, 12)
    forum.mo.send(Server.threads.remove(threads.as_seen(forum.mo, 1)))
    wait_until(:thursday, 12)
    set_peer("smtp", :ok)
    wait_until(:thursday, 12, minute: 15)
    expect forum.mailed_matches("bo") == [[3, 2]]
    wait_until(:friday, 7, minute: 5)
    expect forum.mailed_matches("bo") == [[3, 2]]
  })
}

test "weekly mail isn't given up, however long the relay is down" {
  play(() => {
    forum = bo_lists_smith()
    forum.bo.send(Server.account.set_match_mail(:weekly))
    ask_about(forum.ann, "Smith")
    set_peer("smtp", :down)
    wait(24h * 12)
    set_peer("smtp", :ok)
    wait(15m)
    expect forum.mailed_matches("bo") == [[1]]
  })
}

type Change = mark_one | choose_never | be_disabled | leave

fn Forum.change_bo(self, change: Change) {
  match change {
    :mark_one => @bo.send(Server.sightings.mark([1]))
    :choose_never => @bo.send(Server.account.set_match_mail(:off))
    :be_disabled => @disable("bo")
    :leave => @bo.send(Server.account.leave())
  }
}

test "a mail that's waiting for the relay follows what its member does" {
  play(() => {
    (forum, change) = (bo_lists_smith(), each(Change.mark_one, :choose_never, :be_disabled, :leave))
    for _ in 0..2 { ask_about(forum.ann, "Smith") }
    set_peer("smtp", :down)
    wait_until(:tuesday, 8)
    forum.change_bo(change)
    expect stored_rows("kit_jobs").size == if change is :leave { 0 } else { 1 }
    set_peer("smtp", :ok)
    wait_until(:wednesday, 12)
    expect forum.mailed_matches("bo") == if change is :mark_one { [[2]] } else { [] }
  })
}

test "while the relay is slow to confirm a mail, the forum answers, and the mail counts" {
  play(() => {
    (forum, change) = (bo_lists_smith(), each(Change.mark_one, :choose_never, :be_disabled, :leave))
    for _ in 0..2 { ask_about(forum.ann, "Smith") }
    set_peer("smtp", :slow(5m))
    wait_until(:tuesday, 7, minute: 1)
    forum.change_bo(change)
    expect stored_rows("told").is_empty()
    wait(5m)  // A longer wait would jump past the time that the relay has to confirm in.
    wait_until(:wednesday, 12)
    expect forum.mailed_matches("bo") == [[2, 1]]
    expect stored_rows("told").size == if change is :leave { 0 } else { 2 }
  })
}

test "a thread that's seen while the relay is slow to answer is left out after all" {
  play(() => {
    forum = bo_lists_smith()
    for _ in 0..2 { ask_about(forum.ann, "Smith") }
    listen_at("relay", 2525)
    kill()
    start(["SMTP=127.0.0.1:2525"])
    wait_until(:tuesday, 6, minute: 59)
    wait(70s)
    forum.change_bo(:mark_one)
    expect receive_mail("relay") is none
    listen_at("relay", 2525)
    wait(5s)
    expect receive_mail("relay") is some(sent)
      and sent.contains("/queries/2")
      and not sent.contains("/queries/1")
  })
}

test "a mail that the relay refuses for good is tried again on the next morning" {
  play(() => {
    forum = bo_lists_smith()
    ask_about(forum.ann, "Smith")
    set_peer("smtp", :status(550))
    wait_until(:tuesday, 12)
    since = checkpoint()
    set_peer("smtp", :ok)
    wait_until(:wednesday, 6, minute: 59)
    expect mailed_matches(since, "bo").is_empty()
    wait_until(:wednesday, 7, minute: 5)
    expect mailed_matches(since, "bo") == [[1]]
  })
}

test "a 550 or a 552 puts a mail off until the next morning, but a 451 or a 554 only delays it" {
  play(() => {
    forum = bo_lists_smith()
    (code, is_put_off) = each((550, true), (552, true), (451, false), (554, false))
    ask_about(forum.ann, "Smith")
    set_peer("smtp", :status(code))
    wait_until(:tuesday, 12)
    set_peer("smtp", :ok)
    for (day, hour) in [(Day.tuesday, 13), (Day.wednesday, 6)] {
      wait_until(day, hour)
      expect forum.mailed_matches("bo") == if is_put_off { [] } else { [[1]] }
    }

    for day in [Day.wednesday, :friday] {
      wait_until(day, 8)
      expect forum.mailed_matches("bo") == [[1]]
    }
  })
}

test "no title can stop a member's mail" {
  play(() => {
    forum = bo_lists_smith()
    for title in ["a\r.\r\nb", ".", "a\u{0}b\u{7f}\u{1b}", "𝔄".repeat(140)] {
      ask(forum.ann, label("Smith"), Title(title))
    }

    wait_until(:tuesday, 7, minute: 5)
    expect forum.mailed_matches("bo") == [[4, 3, 2, 1]]
  })
}

test "whatever fails at 07:00, each member is told, and no later mail repeats it" {
  set_time_limit(5m)
  play(() => {
    (ann, _) = (joined("ann"), ["bo", "cy"].map(name => researcher(name, [kent("Smith")])))
    ask_about(ann, "Smith")
    since = checkpoint()
    move_clock(Duration.from_ms(moment_of(:tuesday, 7, 0).ms() - since.at) - 5s)
    simulate(() => wait(10s))
    wait(30m)

    // Each crash or failed try may repeat that one mail, and nothing else may.
    setbacks =
      since.log_lines().count(it => it.contains("listening on") or it.contains("will be retried"))
    for name in ["bo", "cy"] {
      mails = mailed_matches(since, name)
      expect 1 <= mails.size <= 1 + setbacks and mails.all(threads => threads == [1])
    }

    ask_about(ann, "Smith")
    later = checkpoint()
    move_clock(24h)
    wait(1m)
    expect mailed_matches(later, "bo") == [[2]] and mailed_matches(later, "cy") == [[2]]
  })
}
