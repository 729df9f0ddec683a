import calls { Edit }
import tasks
import test_tabs { css, open_blank_tab }
import server/scenarios { TestClient, checkpoint, wait }
import server/store
import ./account { joined, sign_in_by_form, signed_in }
import ./dismissals { dismissal, waiting_for }
import ./main { play }
import ./people { invited }
import ./replies
import ./research { fill_line }
import ./roles { Role }
import ./samples { about, kent }
import ./scenes { ask, researcher, restart }
import ./threads
import ./browse

const query_words = "What you know, and what you're looking for"

test "a member's 21st query in 24 hours is refused, and they're told when to post it"
    with scenarios, test_tabs {
  play(() => {
    ann = joined("ann")
    ask(ann, kent("Smith"), "Who were they?")
    wait(6h)  // to 15:00
    for _ in 0..19 { ask(ann, kent("Smith"), "A miller") }
    ann.send(Server.threads.remove(threads.as_seen(ann, 20)))
    restart()

    wait(17h + 59m)  // to 08:59
    tab = ann.open_tab("/ask")
    fill_line(tab, "Smith", "Kent, England", 1800, 1850)
    tab.type("Title", "Who was Hannah?")
    tab.type(query_words, "Baptized at Wye.")
    tab.click("Post query")
    expect tab.texts(css(".form-error"))
      == ["You can post 20 queries in 24 hours. You can post your next on Mar 2, 2027, 9:00 AM."]
    expect tab.value("Title") == "Who was Hannah?" and tab.value(query_words) == "Baptized at Wye."
    _ = ann.send(Server.threads.change(1, Edit.of(about(kent("Smith")), about(kent("Smyth")))))
    ann.send(Server.replies.add(1, "Any news?"))

    wait(2m)
    tab.click("Post query")
    expect tab.address() == "/queries/21"
    tab.visit("/ask")
    fill_line(tab, "Smith", "Kent, England", 1800, 1850)
    tab.type("Title", "Who was John?")
    tab.type(query_words, "Buried at Wye.")
    wait(5h + 58m)  // to 14:59
    tab.click("Post query")
    expect tab.has_text(css(".form-error"), "Mar 2, 2027, 3:00 PM")
    wait(2m)
    tab.click("Post query")
    expect tab.address() == "/queries/22"
  })
}

test "a member's 101st reply in 24 hours is refused, and has no effect" with scenarios, test_tabs {
  play(() => {
    (ann, bo, cy) = (joined("ann"), researcher("bo", [kent("Smith")]), joined("cy"))
    for surname in ["Jones", "Brown", "Smith"] { ask(bo, kent(surname), "A miller") }
    bo.send(dismissal(3, 0))
    for number in 0..100 {
      ann.send(Server.replies.add(if number < 60 { 1 } else { 2 }, "Try Wye."))
    }

    wait(50m)

    (tab, since) = (open_blank_tab(), checkpoint())
    tab.set_time_zone("America/New_York")
    tab.visit("/queries/3")
    sign_in_by_form(tab, "ann", "a-password")
    tab.type("Your reply", "Try Chilham.")
    tab.click("Post reply")
    expect tab.texts(css(".form-error"))
      == ["You can post 100 replies in 24 hours. You can post your next on Mar 2, 2027, 4:00 AM."]
    expect tab.value("Your reply") == "Try Chilham." and tab.is_visible("No replies yet")
    wait(1m)
    expect since.outgoing_calls("MAIL").is_empty() and waiting_for(bo).is_empty()

    cy.send(Server.replies.add(3, "Try Wye."))
    expect waiting_for(bo) == [3]
    ask(ann, kent("Smith"), "A baker")
  })
}

test "moderators and admins have no limit" with scenarios {
  play(() => {
    (mo, _) = invited("mo", each(:moderator, :admin))
    for _ in 0..21 { ask(mo, kent("Smith"), "A miller") }
    for _ in 0..101 { mo.send(Server.replies.add(1, "Try Wye.")) }
  })
}

test "a place is free again after just 24 hours" {
  var times: PostTimes = store.Table()
  (ann, posted) = (backend.fake_user("ann"), Moment.epoch())
  for _ in 0..20 { spend(edit times, :queries, ann, posted) }
  expect spend(edit times, :queries, ann, posted + 24h - 1ms) fails _
  spend(edit times, :queries, ann, posted + 24h)
}

test "of four queries that race for the last two places, two are accepted" with scenarios {
  play(() => {
    ann = joined("ann")
    for _ in 0..18 { ask(ann, kent("Smith"), "A miller") }
    simulate(only: [], () => {
      answers = tasks.map_index(4, _ => ann.post_call(Server.threads.ask(about(kent("Smith")))))
      expect answers.map(it => it.status()).sorted() == [200, 200, 403, 403]
    })
  })
}

test "a query that's sent again after a crash takes only one place" with scenarios {
  play(() => {
    (ann, asking) = (joined("ann"), Server.threads.ask(about(kent("Smith"))))
    for _ in 0..18 { _ = ann.send(asking) }
    same_call = ann.with_header("idempotency-key", "miller")
    _ = simulate(() => same_call.post_call(asking))
    expect same_call.send(asking) == 19 and ann.send(asking) == 20
    expect ann.send(asking) fails e and e.code == "over_allowance"
  })
}

// ## Generated histories
// The model keeps every post that was ever accepted, and counts those of the last 24 hours.

type Author = ann | bo
type Kind = query | reply
type Burst = one | half | all

// No sum of these comes to just 24 hours, where the seconds that the steps take would matter.
table Pause | length: Duration {
  short     | 7h + 1m
  long      | 17h + 1m
  almost    | 23h + 50m
}

type Step =
  | post(Author, Kind, Burst)
  | pause(Pause)
  | remove_newest_threads
  | edit_a_query
  | promote_or_demote(Author)
  | crash

type Steps = List<Step> where it.size <= 10

data Accepted { author: Author, kind: Kind, at: Duration }

data History {
  admin: TestClient,
  authors: List<(TestClient, Text)>,
  thread: Int,  // The admin asks this, and the others reply to it.
  now: Duration = 0s,
  accepted: List<Accepted> = [],
  moderators: Set<Author> = Set(),
}

fn History.post(edit self, author: Author, kind: Kind, burst: Burst) {
  limit = if kind is :query { 20 } else { 100 }
  size = match burst {
    :one => 1
    :half => limit / 2
    :all => limit + 1
  }

  for _ in 0..size {
    client = @authors[Int(author)].0
    reply = match kind {
      :query => client.post_call(Server.threads.ask(about(kent("Smith"))))
      :reply => client.post_call(Server.replies.add(@thread, "Try Wye."))
    }

    recent = @accepted.count(it => it.author == author and it.kind == kind and @now - it.at < 24h)
    is_allowed = recent < limit or @moderators.has(author)
    expect reply.status() == if is_allowed { 200 } else { 403 }
    if not is_allowed { return }
    @accepted.push(Accepted { author, kind, at: @now })
  }
}

fn History.take_step(edit self, step: Step) {
  match step {
    :post(author, kind, burst) => @post(author, kind, burst)
    :pause(pause) => {
      wait(pause.length)
      @now += pause.length
    }
    :remove_newest_threads => {
      for listed in @admin.send(Server.browse.search(:everything, "", "", 1)).threads {
        @admin.send(Server.threads.remove(threads.as_seen(@admin, listed.summary.number)))
      }

      @thread = @admin.send(Server.threads.ask(about(kent("Smith"))))
    }
    :edit_a_query => {
      for (client, _) in @authors {
        own = copy client.send(Server.browse.search(:mine, "", "", 1)).threads.first() else continue
        number = own.summary.number
        question = client.send(Server.threads.to_change(number))
        _ = client.send(Server.threads.change(number, Edit.of(question, about(kent("Smyth")))))
      }
    }
    :promote_or_demote(author) => {
      was_moderator = @moderators.swap_remove(author)
      if not was_moderator { @moderators.add(author) }
      role = if was_moderator { Role.member } else { Role.moderator }
      @admin.send(Server.people.set_role(@authors[Int(author)].1, role))
    }
    :crash => restart()
  }
}

test "after any history, a post is accepted just if its author has some allowance left" (
  first: Kind,
  steps: Steps,
) with scenarios {
  set_time_limit(5m)
  play(() => {
    admin = signed_in("admin")
    thread = admin.send(Server.threads.ask(about(kent("Smith"))))
    var history = History { admin, authors: Author.all.map(author => invited(author.name)), thread }

    // Generated steps seldom reach a limit, so each history begins and ends with a burst.
    history.post(:ann, first, :half)
    for step in steps { history.take_step(step) }
    history.post(:ann, first, :all)
  })
}
