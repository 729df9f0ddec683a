import server/scenarios { checkpoint, set_peer, wait }
import ../share/post { Body }
import ./account { joined, signed_in }
import ./cast { Author, Forum, with_two_queries }
import ./mailboxes { mailed_replies }
import ./main { play }
import ./replies
import ./reply_mail { Steps, mailed_after_reply, take_step }
import ./samples { kent }
import ./scenes { ask, reply }

with scenarios

test "a member can't flood a mailbox by removing each reply once it's mailed" {
  play(() => {
    (ann, bo, cy) = (joined("ann"), joined("bo"), joined("cy"))
    ask(ann, kent("Smith"), "A miller")
    for number in 1..=30 {
      expect mailed_after_reply(bo).size == if number <= 10 { 1 } else { 0 }
      bo.send(replies.removal(1, number, "Try Wye."))
    }

    expect mailed_after_reply(cy) == ["ann"]
    wait(25h)
    expect mailed_after_reply(bo) == ["ann", "cy"]
  })
}

test "a long conversation is mailed up to the limit, which is each thread's own" {
  play(() => {
    (ann, bo) = (joined("ann"), joined("bo"))
    for _ in 0..2 { ask(ann, kent("Smith"), "A miller") }
    for _ in 0..10 {
      expect mailed_after_reply(bo) == ["ann"] and mailed_after_reply(ann) == ["bo"]
    }

    since = checkpoint()
    bo.send(Server.replies.add(2, "Try Wye."))
    wait(1m)
    expect since.outgoing_calls("MAIL ann@example.com").size == 1
  })
}

test "the limit is on replies as they're written, however long their mail waits for its turn" {
  play(() => {
    (forum, admin) = (with_two_queries(), signed_in("admin"))

    // A relay that wants a login is offered only a few mails a minute.
    set_peer("smtp", :status(530))
    for number in 3..=20 {
      ask(forum.ann, kent("Smith"), "A baker")
      for _ in 0..3 {
        for author in [copy admin, copy forum.mo] { author.send(Server.replies.add(number, "No.")) }
      }
    }

    for _ in 0..2 {
      for _ in 0..10 {
        reply(forum.bo, 1, "Try Wye.")
        reply(forum.cy, 1, "Try Chilham.")
      }

      wait(24h + 1m)
    }

    set_peer("smtp", :ok)
    wait(24h)
    expect forum.mailed_replies("ann").count(it => it == "Try Wye.") == 20
  })
}

test "whatever is repeated in a thread, nobody is sent over ten mails a day by one member" (
  steps: Steps,
) {
  set_time_limit(5m)
  play(() => {
    forum = Forum()
    ask(forum.ann, kent("Smith"), "A miller")
    for round in 0..11 {
      for number, step in steps { take_step(forum, step, Body("Reply {round}.{number}")) }
    }

    for author in Author.all {
      mail_count = mailed_replies(forum.opened, "ann", author: author.name).size
      expect mail_count <= 10 and (mail_count > 0) == steps.has(:reply(author))
    }
  })
}
