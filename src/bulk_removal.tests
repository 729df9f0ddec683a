import tasks
import test_tabs { css }
import server/scenarios { TestClient, checkpoint, set_peer, wait }
import ./account { joined, signed_in }
import ./browse
import ./cast { Forum }
import ./dismissals { dismissal, waiting_for }
import ./main { play }
import ./samples { kent, thread_by }
import ./scenes { ask }
import ./state { Reply }
import ./replies
import ./front_page
import ./research

with scenarios

// Cy asks three queries. The first has no replies, the second has one of hers, and the third has
// Ann's and then hers. Ann asks a fourth, which Bo dismisses, and Cy's reply brings it back.
fn flooded_forum() -> Forum {
  forum = Forum()
  Forum { ann, bo, cy, .. } = forum
  bo.send(Server.research.add(kent("Smith")))
  for _ in 0..3 { ask(cy, kent("Jones"), "Buy watches") }
  cy.send(Server.replies.add(2, "Cheap"))
  ann.send(Server.replies.add(3, "Try Wye."))
  cy.send(Server.replies.add(3, "Cheaper"))
  ask(ann, kent("Smith"), "A miller")
  bo.send(dismissal(4, 0))
  cy.send(Server.replies.add(4, "Cheapest"))
  expect waiting_for(bo) == [4]
  forum
}

// Each thread's number and the words of its replies, with the latest activity first.
fn Forum.posts(self) -> List<(Int, List<Text>)> {
  @ann.send(Server.browse.search(:everything, "", "", 1)).threads.map(listed => {
    number = listed.summary.number
    (number, @ann.send(Server.replies.list(number, 1)).replies.map(it => Text(it.body)))
  })
}

fn Forum.expect_cleared(self) {
  expect @posts() == [(4, []), (3, ["Try Wye."])]
  dismissed = @bo.send(Server.front_page.get(:dismissed, none, 1)).cards
  expect waiting_for(@bo).is_empty() and dismissed.map(card => card.summary.number) == [4]
}

fn removal_from(moderator: TestClient, post: Post) -> calls.ExportCall<()> {
  Server.bulk_removal.remove(Seen.of(moderator.send(Server.bulk_removal.plan(post))))
}

fn counts(plan: Plan) -> (Int, Int, Int) {
  (plan.queries_to_go, plan.replies_to_go, plan.queries_to_stay)
}

test "from any post of someone who is disabled or has left, a moderator removes them all" {
  play(() => {
    forum = flooded_forum()
    if each(true, false) { forum.disable("cy") } else { forum.cy.send(Server.account.leave()) }
    post = each(
      Post { thread: 1 },
      Post { thread: 3 },
      Post { thread: 2, reply: 1 },
      Post { thread: 4, reply: 1 },
    )
    plan = forum.mo.send(Server.bulk_removal.plan(post))
    expect counts(plan) == (2, 3, 1) and plan.removes_thread == (post.thread <= 2)
    forum.mo.send(Server.bulk_removal.remove(Seen.of(plan)))
    forum.expect_cleared()
  })
}

test "a moderator is told what will go and what will stay, and has to confirm" with test_tabs {
  play(() => {
    forum = flooded_forum()
    forum.disable("cy")
    (address, place, ends_at) = each(
      ("/queries/1", "the query", "/"),
      ("/queries/2", "reply 1", "/"),
      ("/queries/3", "the query", "/queries/3"),
      ("/queries/4", "reply 1", "/queries/4"),
    )

    tab = forum.mo.open_tab(address)
    tab.click("Remove all their posts, from {place}")
    expect tab.is_visible("Remove all of cy's posts?")
      and tab.is_visible(
        "2 queries and 3 replies will go, and can't be brought back. 1 query will stay, since someone else has replied to it."
      )
    tab.click("Cancel")
    expect forum.posts().size == 4

    tab.click("Remove all their posts, from {place}")
    tab.click("Remove all")
    expect tab.is_visible("The posts have been removed.") and tab.address() == ends_at
    forum.expect_cleared()
  })
}

test "removing all is only offered to moderators, and only on posts that allow it" with test_tabs {
  play(() => {
    forum = flooded_forum()
    offers = css("button", text: "Remove all their posts")
    expect forum.mo.open_tab("/queries/3").count(offers) == 0
    forum.disable("cy")
    expect forum.ann.open_tab("/queries/3").count(offers) == 0
    tab = forum.mo.open_tab("/queries/3")
    expect tab.count(offers) == 2 and not tab.is_visible("Remove all their posts, from reply 1")
  })
}

test "if the figures for removing all change before it's confirmed, it asks again" with test_tabs {
  play(() => {
    forum = flooded_forum()
    forum.disable("cy")
    tab = forum.mo.open_tab("/queries/4")
    tab.click("Remove all their posts, from reply 1")
    forum.bo.send(Server.replies.add(1, "Stop it."))
    tab.click("Remove all")
    expect tab.has_text(css("body"), "none were removed") and forum.posts().size == 4

    tab.click("Remove all their posts, from reply 1")
    expect tab.has_text(css("dialog"), "1 query and 3 replies will go")
      and tab.has_text(css("dialog"), "2 queries will stay")
  })
}

test "a figure that's zero is left out of what a moderator is told" with test_tabs {
  play(() => {
    (admin, ann, bo, cy) = (signed_in("admin"), joined("ann"), joined("bo"), joined("cy"))
    ask(ann, kent("Smith"), "A miller")
    bo.send(Server.replies.add(1, "Try Wye."))
    ask(cy, kent("Jones"), "Buy watches")
    for member in [ann, bo, cy] { member.send(Server.account.leave()) }
    (address, place, told) = each(
      ("/queries/1", "reply 1", "1 reply will go, and can't be brought back."),
      ("/queries/2", "the query", "1 query will go, and can't be brought back."),
      ("/queries/1", "the query", "1 query will stay, since someone else has replied to it."),
    )

    tab = admin.open_tab(address)
    tab.click("Remove all their posts, from {place}")
    expect tab.is_visible(told)
  })
}

test "an active member's posts can't all be removed, even if they were disabled a moment ago" {
  play(() => {
    forum = flooded_forum()
    before = forum.posts()
    expect forum.mo.send(Server.bulk_removal.plan(Post { thread: 1 })) fails e
      and e.kind is :forbidden

    forum.disable("cy")
    for anns in [Post { thread: 4 }, Post { thread: 3, reply: 1 }] {
      expect forum.mo.send(Server.bulk_removal.plan(anns)) fails e and e.kind is :forbidden
    }

    removal = removal_from(forum.mo, Post { thread: 1 })
    forum.enable("cy")
    expect forum.mo.send(removal) fails e and e.kind is :forbidden
    expect forum.posts() == before
  })
}

test "a member can't remove all of an author's posts, and a moderator leaves a namesake's" {
  play(() => {
    (forum, namesake) = (flooded_forum(), joined("di"))
    _ = namesake.send(Server.account.rename(calls.Edit.of("di", "cy")))
    ask(namesake, kent("Brown"), "A baker")
    namesake.send(Server.replies.add(5, "Any news?"))
    forum.cy.send(Server.account.leave())

    removal = removal_from(forum.mo, Post { thread: 1 })
    expect forum.ann.send(Server.bulk_removal.plan(Post { thread: 1 })) fails e
      and e.kind is :forbidden
    expect forum.ann.send(removal) fails e and e.kind is :forbidden
    forum.mo.send(removal)
    expect forum.posts() == [(5, ["Any news?"]), (4, []), (3, ["Try Wye."])]
  })
}

test "a thread loses its place, and unsent mail is dropped, as when a reply is removed by hand" {
  play(() => {
    forum = flooded_forum()
    wait(1h)
    set_peer("smtp", :down)
    ask(forum.ann, kent("Brown"), "A baker")
    wait(1m)
    forum.cy.send(Server.replies.add(5, "Cheap"))
    wait(25h)
    forum.cy.send(Server.replies.add(3, "Cheap"))
    forum.disable("cy")
    forum.mo.send(removal_from(forum.mo, Post { thread: 1 }))
    expect forum.posts() == [(5, []), (4, []), (3, ["Try Wye."])]

    since = checkpoint()
    set_peer("smtp", :ok)
    wait(24h)
    expect since.outgoing_calls("MAIL ann@example.com").is_empty()
  })
}

test "a reply that races the removal of all an author's posts is either refused or kept" {
  play(() => {
    forum = flooded_forum()
    forum.disable("cy")
    removal = removal_from(forum.mo, Post { thread: 1 })
    simulate(only: [], () => {
      answers = tasks.map_index(2, i => {
        if i == 0 {
          forum.mo.post_call(removal)
        } else {
          forum.bo.post_call(Server.replies.add(1, "Stop it."))
        }
      })

      if answers[1].status() == 200 {
        expect answers[0].contains("none were removed") and forum.posts().size == 4
        expect forum.posts().has((1, ["Stop it."]))
      } else {
        expect answers.map(it => it.status()) == [200, 404]
        forum.expect_cleared()
      }
    })
  })
}

// ## Generated forums

type Author = ann | bo | cy

data Sketch { asker: Author, repliers: List<Author> }

// Thread n is asked n hours after the epoch, and its replies follow a minute apart.
fn time_of(thread: Int, reply: Int) -> Moment { Moment.epoch() + 1h * thread + 1m * reply }

test "in any forum, removing all of an author's posts says what goes, and puts times right" (
  sketches: List<Sketch>,
) {
  var db = State {}
  for number, sketch in sketches {
    db.threads.put(number, Thread {
      ..thread_by(sketch.asker.name, asked_at: time_of(number, 0)),
      active_at: time_of(number, sketch.repliers.size),
    })

    for at, author in sketch.repliers {
      reply = Reply { author_id: author.name, body: "Try Wye.", sent_at: time_of(number, at + 1) }
      db.replies.put((number, at + 1), reply)
    }
  }

  posts = posts_by(db, "cy")
  told = counts(plan_for(db, Post { thread: 0 }, posts))
  erase(edit db.threads, edit db.replies, posts)

  var gone = 0, stayed = 0
  for number, sketch in sketches {
    kept = List
      .filled_by(sketch.repliers.size, at => at + 1)
      .filter(n => sketch.repliers[n - 1] is not :cy)
    expect db.replies.all().under(number).keys().map(key => key.1) == kept
    if sketch.asker is :cy and kept.is_empty() {
      gone += 1
      expect not db.threads.has(number)
    } else {
      if sketch.asker is :cy { stayed += 1 }
      expect db.threads.get(number)?.active_at == time_of(number, kept.last() else 0)
    }
  }

  expect told == (gone, sketches.sum(it => it.repliers.count(author => author is :cy)), stayed)
}
