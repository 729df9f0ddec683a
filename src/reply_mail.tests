import calls { Edit }
import test_tabs
import server/scenarios {
  PeerResponse, TestClient, checkpoint, kill, last_as_reply, listen_at, set_peer, start, wait,
}
import ../share/post { Body }
import ./account { joined, signed_in }
import ./cast { Author, Forum, with_two_queries }
import ./duplicates { moving }
import ./mailboxes { mailed_replies, receive_mail }
import ./main { play }
import ./people { invited }
import ./replies
import ./samples { kent }
import ./scenes { ask, reply, restart }

with scenarios

// Posts a reply to query 1, and returns who is mailed, once for each mail.
pub fn mailed_after_reply(author: TestClient) -> List<Text> {
  since = checkpoint()
  author.send(Server.replies.add(1, "Try Wye."))
  wait(1m)
  names: List<Text> = ["ann", "bo", "cy"]
  names.flat_map(name => since.outgoing_calls("MAIL {name}@example.com").map(_ => copy name))
}

test "an asker who has been away for years is mailed the reply, with a link" {
  play(() => {
    ask(joined("ann"), kent("Smith"), "A miller")
    wait(24h * 365 * 3)
    (bo, since) = (joined("bo"), checkpoint())
    expect mailed_after_reply(bo) == ["ann"]
    expect last_as_reply(since.outgoing_calls("MAIL ann@example.com")).body.lines() == [
      "bo has replied to \"A miller\":",
      "",
      "Try Wye.",
      "",
      "To read the thread or to answer, open https://app.example/queries/1",
      "To stop these emails, open https://app.example/account",
    ]
  })
}

test "mail that's owed follows its reply from one duplicate to the next" {
  play(() => {
    (admin, ann, bo, cy) = (signed_in("admin"), joined("ann"), joined("bo"), joined("cy"))
    ask(ann, kent("Smith"), "A miller")
    for title in ["A baker", "A brewer"] { ask(cy, kent("Jones"), title) }
    for thread in [2, 2, 3] { cy.send(Server.replies.add(thread, "Any news?")) }
    set_peer("smtp", :down)
    bo.send(Server.replies.add(1, "Try Wye."))
    wait(1m)
    admin.send(moving(admin, 1, 2))
    admin.send(moving(admin, 2, 3))

    since = checkpoint()
    set_peer("smtp", :ok)
    wait(1h)
    expect since.outgoing_calls("MAIL").size == 1
    mail = last_as_reply(since.outgoing_calls("MAIL ann@example.com"))
    expect mail.body.lines()[..5] == [
      "bo has replied to \"A brewer\":",
      "",
      "Try Wye.",
      "",
      "To read the thread or to answer, open https://app.example/queries/3",
    ]
  })
}

test "a member turns the mail off and on, and one who is disabled gets none" with test_tabs {
  play(() => {
    ((ann, ann_id), bo, (cy, _)) = (invited("ann"), joined("bo"), invited("cy", :moderator))
    ask(ann, kent("Smith"), "A miller")
    tab = ann.open_tab("/account")
    tab.click("Email me replies to threads that I've written in")
    expect mailed_after_reply(bo).is_empty()
    tab.click("Email me replies to threads that I've written in")
    expect mailed_after_reply(cy) == ["ann", "bo"]

    cy.send(Server.people.set_disabled(ann_id, true))
    expect mailed_after_reply(bo) == ["cy"]
  })
}

// ## Outages and refusals

test "an outage of any length only delays a reply's mail" {
  play(() => {
    (forum, (length, restarts)) = (with_two_queries(), each((74h, false), (240h, true)))
    set_peer("smtp", :down)
    reply(forum.bo, 1, "Try Wye.")
    wait(length / 2)
    if restarts { restart() }
    wait(length / 2)
    set_peer("smtp", :ok)
    for time in [15m, 48h] {
      wait(time)
      expect forum.mailed_replies("ann") == ["Try Wye."]
    }
  })
}

type Ending = removed | turned_off | disabled | left

test "a mail that's held up isn't sent once its reply has gone, or its reader doesn't want it" {
  play(() => {
    forum = with_two_queries()
    set_peer("smtp", each(:down, :status(552)))
    reply(forum.bo, 1, "Try Wye.")
    reply(forum.bo, 2, "Try Chilham.")
    wait(73h, jumps: 10)
    match each(Ending.all) {
      :removed => forum.bo.send(replies.removal(1, 1, "Try Wye."))
      :turned_off => forum.ann.send(Server.account.set_wants_mail(false))
      :disabled => forum.disable("ann")
      :left => forum.ann.send(Server.account.leave())
    }

    wait(1h, jumps: 10)
    set_peer("smtp", :ok)
    wait(25h, jumps: 10)
    expect forum.mailed_replies("ann").is_empty() and forum.mailed_replies("cy") == ["Try Chilham."]
  })
}

test "a reply that's edited while the relay is slow to answer is sent as it now is" {
  play(() => {
    forum = with_two_queries()
    listen_at("relay", 2525)
    start(["SMTP=127.0.0.1:2525"])
    reply(forum.bo, 1, "Try Wey.")
    _ = forum.bo.send(Server.replies.change(1, 1, Edit.of("Try Wey.", "Try Wye.")))
    expect receive_mail("relay") is none
    listen_at("relay", 2525)
    wait(5s)
    expect receive_mail("relay") is some(sent) and sent.contains("Try Wye.")
  })
}

test "whatever fails as a reply is posted, it's mailed if it was saved" {
  set_time_limit(5m)
  play(() => {
    forum = with_two_queries()
    simulate(() => {
      _ = forum.bo.post_call(Server.replies.add(1, "Try Wye."))
      wait(5s)
    })

    wait(25h, jumps: 10)
    saved = forum.ann.send(Server.replies.list(1, 1)).replies.size

    // Each crash or failed try may repeat that one mail, and nothing else may.
    setbacks = forum.opened.log_lines()
      .count(it => it.contains("listening on") or it.contains("will be retried"))
    expect saved <= forum.mailed_replies("ann").size <= saved * (1 + setbacks)
  })
}

// ## Generated histories
// Ann asks a query and stays away, while Bo and Cy reply and Mo removes replies.

pub type Step = reply(Author) | remove(is_newest: Bool)
pub type Steps = List<Step> where it.size <= 5

pub fn take_step(forum: Forum, step: Step, words: Body) {
  match step {
    :reply(author) => forum.client(author).send(Server.replies.add(1, words))
    :remove(is_newest) => {
      shown =
        forum.mo.send(Server.replies.list(1, if is_newest { Int.max_value() } else { 1 })).replies
      reply = (if is_newest { shown.last() } else { shown.first() }) else return
      forum.mo.send(replies.removal(1, reply.number, reply.body))
    }
  }

  wait(1s)
}

test "after an outage, an asker hears from everyone whose reply is left, and of nothing removed" (
  steps: Steps,
) {
  set_time_limit(5m)
  play(() => {
    forum = Forum()
    ask(forum.ann, kent("Smith"), "A miller")
    set_peer("smtp", :down)

    // Generated steps seldom make a run of replies, so each history begins with one.
    opening: List<Step> = [:reply(:bo), :reply(:bo)]
    for number, step in opening + steps { take_step(forum, step, Body("Reply {number}")) }

    since = checkpoint()
    set_peer("smtp", :ok)
    wait(1h)
    left = forum.mo.send(Server.replies.list(1, 1)).replies
    for author in Author.all {
      mailed = mailed_replies(since, "ann", author: author.name)
      written = left.filter(it => it.author == author.name)
      expect mailed.is_empty() == written.is_empty()
      expect mailed.all(words => written.any(it => it.body == words))
    }
  })
}

// Bo replies as each spell begins.
type Trouble = down | busy | wants_login | mailbox_full | refusing | none_at_all | server_down
type Days = Int where 1 <= it <= 12
type Spell { trouble: Trouble, days: Days, ends_in_crash: Bool }
type Spells = List<Spell> where it.size <= 4

table response_in(trouble: Trouble) -> PeerResponse {
  :down or :server_down => :down
  :busy                 => :status(421)
  :wants_login          => :status(530)
  :mailbox_full         => :status(552)
  :refusing             => :status(554)
  :none_at_all          => :ok
}

test "through any outages, and up to six days of refusals, each reply is mailed once" (
  spells: Spells,
) {
  set_time_limit(5m)
  play(() => {
    _ = joined("bo")
    ask(joined("ann"), kent("Smith"), "A miller")
    since = checkpoint()
    var written = List<Text>(), refusing_days_left = 6
    for spell in spells {
      var days: Int = spell.days
      if spell.trouble is :mailbox_full | :refusing {
        days = min(days, refusing_days_left)
        refusing_days_left -= days
        if days == 0 { continue }
      }

      set_peer("smtp", response_in(spell.trouble))
      written.push("Reply {written.size}")
      reply(signed_in("bo"), 1, written[written.size - 1])
      if spell.trouble is :server_down { kill() }
      wait(24h * days, jumps: 4 * days)
      if spell.trouble is :server_down { start([]) }
      if spell.ends_in_crash { restart() }
    }

    set_peer("smtp", :ok)
    wait(25h)
    expect mailed_replies(since, "ann", author: "bo").sorted() == written
  })
}
