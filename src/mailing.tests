// Tests of what holds across the kinds of mail.
import server/scenarios { Checkpoint, anonymous, checkpoint, start, wait }
import ./cast { Forum }
import ./main { play }
import ./people
import ./replies
import ./research
import ./reset
import ./samples { kent }
import ./scenes { ask, wait_until }
import ./account

with scenarios

// The sender and the subject of each mail to this member.
fn envelopes(since: Checkpoint, name: Str) -> List<(Text, Text)> {
  since.outgoing_calls("MAIL {name}@example.com")
    .map(it => (it.header("from"), it.header("subject")))
}

fn ask_for_link(name: Str) {
  anonymous().send(Server.reset.send_link("{name}@example.com"))
  wait(1m)
}

test "mail about an account comes from the bare address, and the rest from the forum's name" {
  play(() => {
    (since, forum) = (checkpoint(), Forum())
    forum.bo.send(Server.research.add(kent("Smith")))
    ask(forum.ann, kent("Smith"), "A miller")
    forum.cy.send(Server.replies.add(1, "Try Wye."))
    ask_for_link("cy")
    wait_until(:tuesday, 8)

    (bare, named) = ("app@example.com", "Queries That Wait for Cousins <app@example.com>")
    expect envelopes(since, "mo") == [(bare, "You're invited")]
    expect envelopes(since, "cy") == [(bare, "Your code to join"), (bare, "Reset your password")]
    expect envelopes(forum.opened, "ann")
      == [(named, "A reply about Smith of Kent, England, 1800–1850")]
    expect envelopes(forum.opened, "bo") == [(named, "1 new query matches your research")]
  })
}

test "a password link goes only to its member, and nowhere if nobody has the address" {
  play(() => {
    forum = Forum()
    for name in ["cy", "nobody"] { ask_for_link(name) }
    wait(2h)
    expect forum.opened.outgoing_calls("MAIL").size == 1
    expect envelopes(forum.opened, "cy").map(it => copy it.1) == ["Reset your password"]
  })
}

test "a member who is enabled again gets none of the mail from while they were disabled" {
  play(() => {
    forum = Forum()
    ask(forum.ann, kent("Smith"), "A miller")
    forum.disable("ann")
    forum.bo.send(Server.replies.add(1, "Try Wye."))
    ask_for_link("ann")
    wait(1h)
    forum.enable("ann")
    wait(1h)
    expect forum.opened.outgoing_calls("MAIL ann@example.com").is_empty()

    forum.cy.send(Server.replies.add(1, "Try Chilham."))
    wait(1m)
    ask_for_link("ann")
    wait(48h)
    expect forum.opened.outgoing_calls("MAIL ann@example.com") is [reply, link]
      and reply.contains("Try Chilham.")
      and link.header("subject") == "Reset your password"
  })
}

test "while a mail setting is wrong, what needs mail is refused, and a reply's mail waits" {
  play(() => {
    forum = Forum()
    ask(forum.ann, kent("Smith"), "A miller")
    start(["MAIL_FROM=nonsense"])
    refusal = "This site can't send email yet."
    expect anonymous().send(Server.account.join("di", "di@example.com", "a-password", none)) fails e
      and e.message == refusal
    expect anonymous().send(Server.reset.send_link("cy@example.com")) fails e
      and e.message == refusal
    expect forum.mo.send(Server.people.invite("di", "di@example.com", :member)) fails e
      and e.message == refusal

    forum.bo.send(Server.replies.add(1, "Try Wye."))
    expect forum.ann.send(Server.replies.list(1, 1)).replies.size == 1
    wait(100h)
    expect forum.opened.outgoing_calls("MAIL").is_empty()
    expect forum.opened.log_lines().count(it => it.contains("set MAIL_FROM")) == 1

    start(["MAIL_FROM=app@example.com"])
    for time in [1h, 48h] {
      wait(time)
      expect forum.mailed_replies("ann") == ["Try Wye."]
    }
  })
}
