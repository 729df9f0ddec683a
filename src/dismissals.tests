import calls { Edit }
import tasks
import test_tabs { css, role }
import server/scenarios { TestClient, becomes_true, wait }
import ./account { joined }
import ./front_page { titles }
import ./main { play }
import ./people { invited }
import ./replies
import ./research
import ./samples { about, kent, knowles }
import ./scenes { ask, researcher, restart }
import ./spellings
import ./threads

with scenarios

pub fn dismissal(thread: Int, last_reply: Int) -> calls.ExportCall<()> {
  Server.dismissals.dismiss(Seen.of(Progress { thread, last_reply }))
}

pub fn waiting_for(member: TestClient) -> List<Int> {
  member.send(Server.front_page.get(:waiting, none, 1)).cards.map(card => card.summary.number)
}

// Ann asks about the Knowleses, whom Bo is researching.
fn ann_and_bo() -> (TestClient, TestClient) {
  ann = joined("ann")
  ask(ann, kent("Knowles"), "A miller")
  (ann, researcher("bo", [kent("Knowles")]))
}

test "a dismissed thread is set aside, and comes back marked when it gets a reply" with test_tabs {
  play(() => {
    (ann, bo) = ann_and_bo()
    ask(ann, kent("Knowles"), "A baker")
    tab = bo.open_tab("/")
    tab.click("Dismiss A miller")
    expect titles(tab) == ["A baker"]
    expect tab.texts(role(:tab)) == ["Waiting (1)", "New (1)", "Dismissed (1)"]
    expect tab.texts(css(".line-filter .badge")) == ["1", "1"]
    tab.click("Dismissed (1)")
    expect titles(tab) == ["A miller"] and not tab.is_visible("Dismiss A miller")

    tab.click("Waiting (1)")
    ann.send(Server.replies.add(1, "I've found his will."))
    expect becomes_true(15s, () => titles(tab) == ["A miller", "A baker"])
    expect tab.texts(css(".thread-card .badge")) == ["Back with a new reply", "New"]
  })
}

test "nothing but a new reply brings a dismissed thread back" {
  play(() => {
    ((ann, bo), (mo, _)) = (ann_and_bo(), invited("mo", :moderator))
    ann.send(Server.replies.add(1, "First"))
    ann.send(Server.replies.add(1, "Second"))
    bo.send(dismissal(1, 2))

    before = about(kent("Knowles"), "A miller")
    _ = ann.send(Server.threads.change(1, Edit.of(before, about(kent("Noles"), "A rich miller"))))
    mo.send(Server.spellings.link(knowles()))
    ann.send(Server.threads.set_solved(1, true))
    _ = ann.send(Server.replies.change(1, 1, Edit.of("First", "First, reworded")))
    ann.send(replies.removal(1, 2, "Second"))
    bo.send(Server.research.add(kent("Noles")))
    wait(24h * 20)
    restart()
    expect waiting_for(bo).is_empty()

    // The thread again has two replies, as it had when it was dismissed.
    ann.send(Server.replies.add(1, "Third"))
    expect waiting_for(bo) == [1]
  })
}

test "a reply that's removed no longer brings a thread back" {
  play(() => {
    (ann, bo) = ann_and_bo()
    bo.send(dismissal(1, 0))
    ann.send(Server.replies.add(1, "Buy watches"))
    ann.send(replies.removal(1, 1, "Buy watches"))
    expect waiting_for(bo).is_empty()
  })
}

test "the dismissal of a removed query doesn't hide the next one, even after a restart" {
  play(() => {
    (ann, bo) = ann_and_bo()
    bo.send(dismissal(1, 0))
    ann.send(Server.threads.remove(threads.as_seen(ann, 1)))
    restart()
    ask(ann, kent("Knowles"), "A baker")
    expect waiting_for(bo) == [2]
  })
}

test "a dismissal is one member's, and can be repeated after the thread returns" {
  play(() => {
    ((ann, bo), cy) = (ann_and_bo(), researcher("cy", [kent("Knowles")]))
    bo.send(dismissal(1, 0))
    ann.send(Server.replies.add(1, "Any news?"))
    bo.send(dismissal(1, 1))
    expect waiting_for(bo).is_empty() and waiting_for(cy) == [1]
    expect cy.send(dismissal(1, 99)) fails _
  })
}

test "a reply that overtakes a dismissal isn't swallowed by it" with test_tabs {
  play(() => {
    (ann, bo) = ann_and_bo()
    tab = bo.open_tab("/")
    tab.set_network(:late_request(2s))
    tab.click("Dismiss A miller")
    ann.send(Server.replies.add(1, "I've found his will."))
    expect becomes_true(10s, () => tab.has_text(css("body"), "has just had a reply"))
    expect titles(tab) == ["A miller"]
  })
}

test "a reply and a dismissal at the same moment leave the thread waiting, in either order" {
  play(() => {
    simulate(only: [], () => {
      (ann, bo) = ann_and_bo()
      _ = tasks.map_index(2, i => {
        if i == 0 {
          bo.post_call(dismissal(1, 0))
        } else {
          ann.post_call(Server.replies.add(1, "News"))
        }
      })

      expect waiting_for(bo) == [1]
    })
  })
}
