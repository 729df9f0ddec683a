import tasks
import test_tabs { css }
import server/scenarios { TestClient, becomes_true }
import ./account { joined }
import ./main { play }
import ./people { invited }
import ./samples { about, kent, thread_by }
import ./state { Thread }
import ./threads

with scenarios

// Ann asks query 1, and Bo replies to it.
fn ann_and_bo() -> (TestClient, TestClient) {
  (ann, bo) = (joined("ann"), joined("bo"))
  _ = ann.send(Server.threads.ask(about(kent("Smith"))))
  bo.send(Server.replies.add(1, "Try Wye."))
  (ann, bo)
}

pub fn removal(thread: Int, number: Int, body: Body) -> calls.ExportCall<()> {
  Server.replies.remove(Seen.of(SeenReply { thread, number, body }))
}

test "replies are listed in order, and appear on a page that's open" with test_tabs {
  play(() => {
    (ann, bo) = ann_and_bo()
    tab = ann.open_tab("/queries/1")
    expect tab.is_visible("1 reply")
    tab.type("Your reply", "Thank you!")
    tab.click("Post reply")
    expect tab.value("Your reply") == "" and tab.address() == "/queries/1"

    bo.send(Server.replies.add(1, "You're welcome."))
    expect becomes_true(15s, () => tab.is_visible("3 replies"))
    expect tab.texts(css(".reply .prose")) == ["Try Wye.", "Thank you!", "You're welcome."]
    expect tab.texts(css(".reply strong, .reply .badge")) == ["bo", "ann", "Asker", "bo"]
  })
}

test "a long thread has pages, and a member who replies is taken to their reply" with test_tabs {
  play(() => {
    (ann, bo) = ann_and_bo()
    for number in 2..=40 { bo.send(Server.replies.add(1, Body("Reply {number}"))) }
    tab = ann.open_tab("/queries/1")
    expect tab.is_visible("40 replies") and tab.count(css(".reply")) == 20
    expect tab.texts(css(".reply .prose"))[19] == "Reply 20"

    tab.type("Your reply", "Thank you!")
    tab.click("Next page")
    expect tab.texts(css(".reply .prose")) == List.filled_by(20, i => "Reply {21 + i}")
    tab.click("Post reply")
    expect tab.texts(css(".reply .prose")) == ["Thank you!"]
    expect tab.address() == "/queries/1?page=3"

    tab.click("Remove reply 41")
    tab.click("Remove")
    expect tab.texts(css(".reply .prose")).last() == "Reply 40"
  })
}

test "an author edits a reply, which then says so, and removes it" with test_tabs {
  play(() => {
    tab = ann_and_bo().1.open_tab("/queries/1")
    tab.click("Edit reply 1")
    tab.type("Edited reply", "Try Chilham.")
    tab.click("Save")
    expect tab.is_visible("Try Chilham.") and tab.has_text(css(".reply"), "edited")
    tab.click("Remove reply 1")
    tab.click("Remove")
    expect tab.is_visible("No replies yet")
  })
}

test "only its author edits a reply, and only they or a moderator remove it" {
  play(() => {
    (who, may_edit, may_remove) =
      each(("ann", false, false), ("bo", true, true), ("mo", false, true))
    (ann, bo) = ann_and_bo()
    member = if who == "ann" { ann } else if who == "bo" { bo } else { invited("mo", :moderator).0 }
    shown = copy member.send(Server.replies.list(1, 1)).replies[0]
    expect (shown.may_edit, shown.may_remove) == (may_edit, may_remove)

    editing = Server.replies.change(1, 1, Edit.of(shown.body, shown.body))
    expect member.post_call(editing).status() == if may_edit { 200 } else { 403 }
    expect member.post_call(removal(1, 1, shown.body)).status()
      == if may_remove { 200 } else { 403 }
  })
}

test "a moderator doesn't remove a reply that was reworded after they read it" {
  play(() => {
    ((_, bo), (mo, _)) = (ann_and_bo(), invited("mo", :moderator))
    _ = bo.send(Server.replies.change(1, 1, Edit.of("Try Wye.", "Try Chilham.")))
    expect mo.send(removal(1, 1, "Try Wye.")) fails e and e.code == "changed_elsewhere"
  })
}

test "four members reply at once, and every reply is kept under its own number" {
  play(() => {
    simulate(only: [], () => {
      (ann, _) = ann_and_bo()
      others = ["cy", "di", "ed", "flo"].map(name => joined(name))
      _ = tasks.map_index(others.size, i => others[i].post_call(Server.replies.add(1, "Me too.")))
      shown = ann.send(Server.replies.list(1, 1)).replies
      expect shown.map(reply => reply.number) == [1, 2, 3, 4, 5]
      expect shown.map(reply => copy reply.author).sorted() == ["bo", "cy", "di", "ed", "flo"]
    })
  })
}

test "a reply is saved once, even if the server crashes or its disk fails" {
  play(() => {
    (ann, _) = ann_and_bo()
    same_call = ann.with_header("idempotency-key", "thanks")
    _ = simulate(() => same_call.post_call(Server.replies.add(1, "Thank you!")))
    same_call.send(Server.replies.add(1, "Thank you!"))
    expect ann.send(Server.replies.list(1, 1)).replies.size == 2
  })
}

test "a thread's latest reply and its place in the lists go by the times, and not the numbers" (
  minutes: List<u8>,
) {
  (asked_at, times) = (Moment.epoch() + 100m, minutes.map(it => Moment.epoch() + 1m * it))
  var db = State {}
  db.threads.put(1, Thread { ..thread_by("ann", asked_at: asked_at), active_at: Moment.epoch() })

  for at, sent_at in times {
    db.replies.put((1, at + 1), Reply { author_id: "{at}", body: "Try Wye.", sent_at })
  }

  db.replies.put((2, 1), Reply { author_id: "bo", body: "Elsewhere", sent_at: asked_at + 24h })
  reset_activity(edit db.threads, db.replies, 1)
  expect db.threads.get(1)?.active_at == (times + [asked_at]).max()
  expect state.latest_reply(db.replies, 1)?.author_id
    == times.find_last_where(it => it == times.max()).map(at => Text("{at}"))
}
