import test_tabs
import server/scenarios { Checkpoint, TestClient, checkpoint, last_as_reply, set_peer, wait }
import ../share/post { Body }
import ./account { joined, signed_in }
import ./duplicates { moving }
import ./front_page { ask, researcher }
import ./main { play }
import ./people { invited }
import ./replies
import ./samples { kent }

with scenarios

// Posts a reply to query 1, and returns who is mailed, once for each mail.
fn mailed_after_reply(author: TestClient) -> List<Text> {
  since = checkpoint()
  author.send(Server.replies.add(1, "Try Wye."))
  wait(1m)
  names: List<Text> = ["ann", "bo", "cy"]
  names.flat_map(name => since.outgoing_calls("MAIL {name}@example.com").map(_ => copy name))
}

test "an asker who has been away for years is mailed the reply, with a link" {
  play(() => {
    ask(joined("ann"), kent("Smith"), "A miller")
    wait(24h * 365 * 3)
    (bo, since) = (joined("bo"), checkpoint())
    expect mailed_after_reply(bo) == ["ann"]
    expect last_as_reply(since.outgoing_calls("MAIL ann@example.com")).body.lines() == [
      "bo has replied to \"A miller\":",
      "",
      "Try Wye.",
      "",
      "To read the thread or to answer, open https://app.example/queries/1",
      "To stop these emails, open https://app.example/account",
    ]
  })
}

test "those who have written in a thread are mailed, but not for each of a run of replies" {
  play(() => {
    (ann, bo, cy) = (joined("ann"), joined("bo"), researcher("cy", [kent("Smith")]))
    ask(ann, kent("Smith"), "A miller")
    expect mailed_after_reply(bo) == ["ann"]
    expect mailed_after_reply(bo).is_empty()
    wait(24h)
    expect mailed_after_reply(bo) == ["ann"]
    expect mailed_after_reply(ann) == ["bo"]
    expect mailed_after_reply(cy) == ["ann", "bo"]
  })
}

test "a member can't flood a mailbox by removing each reply once it's mailed" {
  play(() => {
    (ann, bo, cy) = (joined("ann"), joined("bo"), joined("cy"))
    ask(ann, kent("Smith"), "A miller")
    for number in 1..=30 {
      expect mailed_after_reply(bo).size == if number <= 10 { 1 } else { 0 }
      bo.send(replies.removal(1, number, "Try Wye."))
    }

    expect mailed_after_reply(cy) == ["ann"]
    wait(25h)
    expect mailed_after_reply(bo) == ["ann", "cy"]
  })
}

test "a long conversation is mailed up to the limit, which is each thread's own" {
  play(() => {
    (ann, bo) = (joined("ann"), joined("bo"))
    for _ in 0..2 { ask(ann, kent("Smith"), "A miller") }
    for _ in 0..10 {
      expect mailed_after_reply(bo) == ["ann"] and mailed_after_reply(ann) == ["bo"]
    }

    since = checkpoint()
    bo.send(Server.replies.add(2, "Try Wye."))
    wait(1m)
    expect since.outgoing_calls("MAIL ann@example.com").size == 1
  })
}

test "a reply is still mailed if the one before it is removed while mail is down" {
  play(() => {
    (ann, bo) = (joined("ann"), joined("bo"))
    ask(ann, kent("Smith"), "A miller")
    set_peer("smtp", :down)
    bo.send(Server.replies.add(1, "Try Wey."))
    bo.send(Server.replies.add(1, "Try Wye."))
    wait(1m)
    bo.send(replies.removal(1, 1, "Try Wey."))

    since = checkpoint()
    set_peer("smtp", :ok)
    wait(1h)
    expect mailed_to_ann(since, :bo) == ["Try Wye."]
  })
}

test "mail that's owed follows its reply from one duplicate to the next" {
  play(() => {
    (admin, ann, bo, cy) = (signed_in("admin"), joined("ann"), joined("bo"), joined("cy"))
    ask(ann, kent("Smith"), "A miller")
    for title in ["A baker", "A brewer"] { ask(cy, kent("Jones"), title) }
    for thread in [2, 2, 3] { cy.send(Server.replies.add(thread, "Any news?")) }
    set_peer("smtp", :down)
    bo.send(Server.replies.add(1, "Try Wye."))
    wait(1m)
    admin.send(moving(admin, 1, 2))
    admin.send(moving(admin, 2, 3))

    since = checkpoint()
    set_peer("smtp", :ok)
    wait(1h)
    expect since.outgoing_calls("MAIL").size == 1
    mail = last_as_reply(since.outgoing_calls("MAIL ann@example.com"))
    expect mail.body.lines()[..5] == [
      "bo has replied to \"A brewer\":",
      "",
      "Try Wye.",
      "",
      "To read the thread or to answer, open https://app.example/queries/3",
    ]
  })
}

test "a removed reply's place is taken by the next of its run, and never by another thread's" {
  play(() => {
    (admin, ann, bo, cy) = (signed_in("admin"), joined("ann"), joined("bo"), joined("cy"))
    ask(ann, kent("Smith"), "A miller")
    ask(cy, kent("Smith"), "The miller again")
    bo.send(Server.replies.add(2, "Old news"))
    wait(1m)
    set_peer("smtp", :down)
    bo.send(Server.replies.add(1, "Try Wey."))

    ((duplicate, kept), next_comes) = (each((1, 2), (2, 1)), each("before", "after", "never"))
    if next_comes == "before" { bo.send(Server.replies.add(1, "Try Wye.")) }
    admin.send(moving(admin, duplicate, kept))
    if next_comes == "after" { bo.send(Server.replies.add(kept, "Try Wye.")) }
    slip = copy bo.send(Server.replies.list(kept, 1)).replies[1]
    bo.send(replies.removal(kept, slip.number, "Try Wey."))

    since = checkpoint()
    set_peer("smtp", :ok)
    wait(1h)
    expect mailed_to_ann(since, :bo) == if next_comes == "never" { [] } else { ["Try Wye."] }
  })
}

test "a run is told by the reply that was sent last, and not by the one that was moved last" {
  play(() => {
    (admin, ann, bo, cy) = (signed_in("admin"), joined("ann"), joined("bo"), joined("cy"))
    for _ in 0..2 { ask(ann, kent("Smith"), "A miller") }
    cy.send(Server.replies.add(2, "Try Chilham."))
    wait(1m)
    expect mailed_after_reply(bo) == ["ann"]
    admin.send(moving(admin, 2, 1))
    expect mailed_after_reply(bo).is_empty()
    expect mailed_after_reply(cy) == ["ann", "bo"]
  })
}

test "a member turns the mail off and on, and one who is disabled gets none" with test_tabs {
  play(() => {
    ((ann, ann_id), bo, (cy, _)) = (invited("ann"), joined("bo"), invited("cy", :moderator))
    ask(ann, kent("Smith"), "A miller")
    tab = ann.open_tab("/account")
    tab.click("Email me replies to threads that I've written in")
    expect mailed_after_reply(bo).is_empty()
    tab.click("Email me replies to threads that I've written in")
    expect mailed_after_reply(cy) == ["ann", "bo"]

    cy.send(Server.people.set_disabled(ann_id, true))
    expect mailed_after_reply(bo) == ["cy"]
  })
}

// ## Generated histories
// Ann asks a query and stays away, while Bo and Cy reply and the admin removes replies.

type Author = bo | cy
type Step = reply(Author) | remove(is_newest: Bool)
type Steps = List<Step> where it.size <= 5

data Forum { admin: TestClient, authors: List<TestClient>, replies_sent: Int = 0 }

fn Forum.new() -> Forum {
  ask(joined("ann"), kent("Smith"), "A miller")
  Forum { admin: signed_in("admin"), authors: Author.all.map(author => joined(author.name)) }
}

fn Forum.take_step(edit self, step: Step) {
  match step {
    :reply(author) => {
      @replies_sent += 1
      @authors[Int(author)].send(Server.replies.add(1, Body("Reply {@replies_sent}")))
    }
    :remove(is_newest) => {
      shown =
        @admin.send(Server.replies.list(1, if is_newest { Int.max_value() } else { 1 })).replies
      reply = (if is_newest { shown.last() } else { shown.first() }) else return
      @admin.send(replies.removal(1, reply.number, reply.body))
    }
  }

  wait(1s)
}

// The words of each of the author's replies that Ann has been mailed.
fn mailed_to_ann(since: Checkpoint, author: Author) -> List<Text> {
  mails = since.outgoing_calls("MAIL ann@example.com")
    .map(it => last_as_reply([it]).body.lines().map(line => Text(line)))
  mails.filter(lines => lines[0].starts_with(author.name)).map(lines => copy lines[2])
}

test "whatever is repeated in a thread, nobody is sent over ten mails a day by one member" (
  steps: Steps,
) {
  set_time_limit(5m)
  play(() => {
    var forum = Forum()
    since = checkpoint()
    for _ in 0..11 {
      for step in steps { forum.take_step(step) }
    }

    for author in Author.all {
      mail_count = mailed_to_ann(since, author).size
      expect mail_count <= 10 and (mail_count > 0) == steps.has(:reply(author))
    }
  })
}

test "after an outage, an asker hears from everyone whose reply is left, and of nothing removed" (
  steps: Steps,
) {
  set_time_limit(5m)
  play(() => {
    var forum = Forum()
    set_peer("smtp", :down)

    // Generated steps seldom make a run of replies, so each history begins with one.
    opening: List<Step> = [:reply(:bo), :reply(:bo)]
    for step in opening + steps { forum.take_step(step) }

    since = checkpoint()
    set_peer("smtp", :ok)
    wait(1h)
    left = forum.admin.send(Server.replies.list(1, 1)).replies
    for author in Author.all {
      (mailed, written) =
        (mailed_to_ann(since, author), left.filter(it => it.author == author.name))
      expect mailed.is_empty() == written.is_empty()
      expect mailed.all(words => written.any(it => it.body == words))
    }
  })
}
