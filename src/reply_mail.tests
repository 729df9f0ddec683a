import test_tabs
import server/scenarios { Checkpoint, TestClient, checkpoint, last_as_reply, wait }
import ./account { joined }
import ./front_page { ask, researcher }
import ./main { play }
import ./people { invited }
import ./replies
import ./samples { kent }

with scenarios

// Posts a reply to query 1, and returns who is mailed, once for each mail.
fn mailed_after_reply(author: TestClient) -> List<Text> {
  since = checkpoint()
  author.send(Server.replies.add(1, "Try Wye."))
  wait(1m)
  names: List<Text> = ["ann", "bo", "cy"]
  names.flat_map(name => since.outgoing_calls("MAIL {name}@example.com").map(_ => copy name))
}

test "an asker who has been away for years is mailed the reply, with a link" {
  play(() => {
    ask(joined("ann"), kent("Smith"), "A miller")
    wait(24h * 365 * 3)
    (bo, since) = (joined("bo"), checkpoint())
    expect mailed_after_reply(bo) == ["ann"]
    expect last_as_reply(since.outgoing_calls("MAIL ann@example.com")).body.lines() == [
      "bo has replied to \"A miller\":",
      "",
      "Try Wye.",
      "",
      "To read the thread or to answer, open https://app.example/queries/1",
      "To stop these emails, open https://app.example/account",
    ]
  })
}

test "those who have written in a thread are mailed, but not for each of a run of replies" {
  play(() => {
    (ann, bo, cy) = (joined("ann"), joined("bo"), researcher("cy", [kent("Smith")]))
    ask(ann, kent("Smith"), "A miller")
    expect mailed_after_reply(bo) == ["ann"]
    expect mailed_after_reply(bo).is_empty()
    wait(24h)
    expect mailed_after_reply(bo) == ["ann"]
    expect mailed_after_reply(ann) == ["bo"]
    expect mailed_after_reply(cy) == ["ann", "bo"]
  })
}

test "a member can't flood a mailbox by removing each reply once it's mailed" {
  play(() => {
    (ann, bo, cy) = (joined("ann"), joined("bo"), joined("cy"))
    ask(ann, kent("Smith"), "A miller")
    for number in 1..=30 {
      expect mailed_after_reply(bo).size == if number <= 10 { 1 } else { 0 }
      bo.send(replies.removal(1, number, "Try Wye."))
    }

    expect mailed_after_reply(cy) == ["ann"]
    wait(25h)
    expect mailed_after_reply(bo) == ["ann", "cy"]
  })
}

test "a member turns the mail off and on, and one who is disabled gets none" with test_tabs {
  play(() => {
    ((ann, ann_id), bo, (cy, _)) = (invited("ann"), joined("bo"), invited("cy", :moderator))
    ask(ann, kent("Smith"), "A miller")
    tab = ann.open_tab("/account")
    tab.click("Email me replies to threads that I've written in")
    expect mailed_after_reply(bo).is_empty()
    tab.click("Email me replies to threads that I've written in")
    expect mailed_after_reply(cy) == ["ann", "bo"]

    cy.send(Server.people.set_disabled(ann_id, true))
    expect mailed_after_reply(bo) == ["cy"]
  })
}
