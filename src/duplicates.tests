import calls { Edit }
import tasks
import test_tabs { BrowserTab, css }
import server/scenarios {
  TestClient, becomes_true, checkpoint, move_clock, start, stored_rows, wait,
}
import ../share/post { Body }
import ./account { signed_in }
import ./browse
import ./bulk_removal { Post }
import ./cast { Forum }
import ./dismissals { dismissal, waiting_for }
import ./listing { Summary }
import ./main { play }
import ./replies
import ./samples { about, kent, line_in }
import ./scenes { ask, researcher, restart, wait_until }
import ./sightings { counts, new_for }

with scenarios

// Ann asks query 1 at 09:00, and query 2 at 10:00.
fn asked_twice() -> Forum {
  forum = Forum()
  ask(forum.ann, smith(), "A miller")
  at(10)
  ask(forum.ann, smith(), "The miller again")
  forum
}

fn smith() -> Line { kent("Smith", 1820, 1830) }

fn at(hour: Int, minute: Int = 0) { wait_until(:monday, hour, minute: minute) }

// The call that's made when this moderator, who is asked now, confirms.
pub fn moving(moderator: TestClient, duplicate: Int, kept: Int) -> calls.ExportCall<()> {
  told = moderator.send(Server.duplicates.plan(duplicate, kept))
  Server.duplicates.remove(Seen.of(told.duplicate), kept)
}

fn Forum.cards(self) -> List<Summary> {
  @ann.send(Server.browse.search(:everything, "", "", 1)).threads.map(it => copy it.summary)
}

fn Forum.listed(self) -> List<Int> { @cards().map(card => card.number) }

fn Forum.replies(self, thread: Int, page: Int = 1) -> List<replies.ShownReply> {
  @ann.send(Server.replies.list(thread, page)).replies
}

fn Forum.words(self, thread: Int, page: Int = 1) -> List<Text> {
  @replies(thread, page: page).map(it => Text(it.body))
}

// As in "bo at 14:00".
fn byline(author: Str, sent_at: Moment) -> Text { "{author} at {"{sent_at}"[11..16]}" }

fn latest_on(card: Summary) -> Text? { card.latest_reply.map(it => byline(it.author, it.sent_at)) }

// It's 15:00, and both queries have two replies.
fn with_split_replies() -> Forum {
  forum = asked_twice()
  at(11)
  forum.bo.send(Server.replies.add(1, "Try Wye."))
  at(12)
  forum.cy.send(Server.replies.add(2, "Baptized at Wey."))
  _ = forum.cy.send(Server.replies.change(2, 1, Edit.of("Baptized at Wey.", "Baptized at Wye.")))
  at(13)
  forum.ann.send(Server.replies.add(1, "I will."))
  at(14)
  forum.bo.send(Server.replies.add(2, "Buried there too."))
  at(15)
  forum
}

test "the kept query has all the replies in the order that they were sent, even after a restart" {
  play(() => {
    (forum, since) = (with_split_replies(), checkpoint())
    told = forum.mo.send(Server.duplicates.plan(2, 1))
    expect (told.title, told.label, told.reply_count) == ("A miller", smith(), 2)
    forum.move(2, 1)
    if each(false, true) { restart() }

    shown = forum.replies(1)
    expect shown.map(it => byline(it.author, it.sent_at))
      == ["bo at 11:00", "cy at 12:00", "ann at 13:00", "bo at 14:00"]
    expect forum.words(1) == ["Try Wye.", "Baptized at Wye.", "I will.", "Buried there too."]
    expect shown.map(it => it.is_edited) == [false, true, false, false]
    expect forum.cards() is [card]
      and (card.number, card.reply_count) == (1, 4)
      and latest_on(card) == "bo at 14:00"
    expect forum.ann.send(Server.browse.search(:mine, "Smith", "again", 1)).threads.is_empty()
    expect forum.ann.send(Server.threads.one(2)) fails e
      and e.message == "That query has been removed, or never existed."
    wait(24h, jumps: 2)
    expect since.outgoing_calls("MAIL").is_empty()
  })
}

test "the author of a moved reply is mailed later ones, and can still edit or remove it" {
  play(() => {
    forum = with_split_replies()
    forum.move(2, 1)
    at(16)
    since = checkpoint()
    forum.mo.send(Server.replies.add(1, "Well found."))
    wait(1m)
    [_, cys, _, bos, mos] = forum.replies(1) else panic("there are five")
    expect mos.author == "mo"
    expect ["ann", "bo", "cy", "mo"].map(
      name => since.outgoing_calls("MAIL {name}@example.com").size
    ) == [1, 1, 1, 0]

    editing = Server.replies.change(1, cys.number, Edit.of(cys.body, "Baptized in 1821."))
    expect forum.bo.send(editing) fails e and e.kind is :forbidden
    expect forum.bo.send(replies.removal(1, cys.number, cys.body)) fails e and e.kind is :forbidden
    _ = forum.cy.send(editing)
    forum.mo.send(replies.removal(1, mos.number, mos.body))
    forum.bo.send(replies.removal(1, bos.number, bos.body))
    expect forum.words(1) == ["Try Wye.", "Baptized in 1821.", "I will."]
    expect forum.cards() is [card] and card.reply_count == 3 and latest_on(card) == "ann at 13:00"
  })
}

test "the kept query is listed by its latest reply, or by its asking if that's later" {
  play(() => {
    forum = Forum()
    ask(forum.ann, smith(), "First")
    at(9, minute: 30)
    forum.bo.send(Server.replies.add(1, "Try Wye."))
    at(9, minute: 45)
    ask(forum.cy, smith(), "Second")
    at(10)
    ask(forum.ann, smith(), "Third")
    at(10, minute: 30)
    forum.move(1, 3)
    expect forum.listed() == [3, 2]

    at(11)
    forum.bo.send(Server.replies.add(2, "Or Chilham."))
    at(12)
    ask(forum.ann, smith(), "Fourth")
    at(13)
    forum.move(2, 3)
    expect forum.listed() == [4, 3] and forum.words(3) == ["Try Wye.", "Or Chilham."]

    (card, shown) = (copy forum.cards()[1], forum.replies(3))
    forum.move(4, 3)
    expect forum.cards() == [card] and forum.replies(3) == shown
  })
}

test "a moved reply lifts the kept query above one that was asked before that reply" {
  play(() => {
    forum = asked_twice()
    at(11)
    ask(forum.ann, smith(), "A baker")
    at(12)
    forum.bo.send(Server.replies.add(2, "Try Wye."))
    forum.move(2, 1)
    expect forum.listed() == [1, 3]
  })
}

test "a hundred replies are paged in the order that they were sent, and no allowance changes" {
  play(() => {
    forum = asked_twice()
    for number in 0..100 {
      forum.bo.send(Server.replies.add(1 + number % 2, Body("Reply {number}")))
      wait(1s)
    }

    one_more = Server.replies.add(1, "One more")
    refusal = forum.bo.post_call(one_more)
    expect refusal.status() == 403 and refusal.contains("2027-03-02T10:00")
    forum.move(2, 1)
    expect forum.ann.send(Server.replies.list(1, 1)).paging.page_count == 5
    for page in 1..=5 {
      expect forum.words(1, page: page) == List.filled_by(20, i => "Reply {(page - 1) * 20 + i}")
    }

    expect forum.bo.send(one_more) fails e and refusal.contains(e.message)
    expect stored_rows("reply_times").size == 1  // Mo still has none.
  })
}

test "the kept query stays its asker's, and takes the replies of those who have gone" {
  play(() => {
    forum = Forum()
    ask(forum.ann, smith(), "A miller")
    forum.ann.send(Server.threads.set_solved(1, true))
    ask(forum.cy, line_in("Devon, England", "Jones", 1820, 1830), "A baker")
    forum.cy.send(Server.replies.add(2, "Any news?"))
    forum.bo.send(Server.replies.add(2, "Buy watches"))
    forum.cy.send(Server.account.leave())
    forum.disable("bo")
    forum.move(2, 1)

    page = forum.ann.send(Server.threads.one(1))
    expect page.asker == "ann" and page.thread.question == about(smith(), "A miller")
    expect page.is_solved and not page.is_edited
    shown = forum.replies(1)
    expect shown.map(it => (copy it.author, it.is_by_asker)) == [("cy", false), ("bo", false)]

    bos = forum.mo.send(Server.bulk_removal.plan(Post { thread: 1, reply: shown[1].number }))
    forum.mo.send(Server.bulk_removal.remove(Seen.of(bos)))
    expect forum.words(1) == ["Any news?"]
  })
}

test "a move is refused for a member, a wrong number, or a query that has changed too much" {
  play(() => {
    forum = asked_twice()
    forum.bo.send(Server.replies.add(2, "Try Wye."))
    confirming = moving(forum.mo, 2, 1)
    for member in [copy forum.ann, copy forum.bo] {
      expect member.send(Server.duplicates.plan(2, 1)) fails e and e.kind is :forbidden
      expect member.send(confirming) fails e and e.kind is :forbidden
    }

    seen = threads.as_seen(forum.mo, 2)
    for (kept, reason) in [(2, "this query's own number"), (99, "no. 99 has been removed, or")] {
      expect forum.mo.send(Server.duplicates.plan(2, kept)) fails e and e.message.contains(reason)
      expect forum.mo.send(Server.duplicates.remove(seen, kept)) fails e
        and e.message.contains(reason)
    }

    forum.cy.send(Server.replies.add(2, "Or Chilham."))
    expect forum.mo.send(confirming) fails e and e.message.contains("edited or replied to")

    again = moving(forum.mo, 2, 1)
    forum.ann.send(Server.threads.remove(threads.as_seen(forum.ann, 1)))
    expect forum.mo.send(again) fails e and e.message.contains("no. 1 has been removed")
    expect forum.words(2) == ["Try Wye.", "Or Chilham."]
  })
}

test "a move is refused if the duplicate was edited, and not for a change that doesn't matter" {
  play(() => {
    forum = asked_twice()
    for words in ["Try Wey.", "Buy watches"] { forum.bo.send(Server.replies.add(2, words)) }
    stale = moving(forum.mo, 2, 1)
    was = about(smith(), "The miller again")
    _ = forum.ann.send(Server.threads.change(2, Edit.of(was, about(smith(), "His son"))))
    expect forum.mo.send(stale) fails e and e.message.contains("edited or replied to")

    confirming = moving(forum.mo, 2, 1)
    _ = forum.bo.send(Server.replies.change(2, 1, Edit.of("Try Wey.", "Try Wye.")))
    forum.bo.send(replies.removal(2, 2, "Buy watches"))
    forum.cy.send(Server.replies.add(1, "Or Chilham."))
    _ = forum.ann.send(Server.threads.change(1, Edit.of(about(smith(), "A miller"), was)))
    forum.mo.send(confirming)
    expect forum.words(1) == ["Try Wye.", "Or Chilham."]
    expect forum.mo.send(confirming) fails e and e.kind is :not_found
  })
}

test "in a tie, the kept query's own replies come first, and the others keep their order" {
  play(() => {
    forum = asked_twice()
    move_clock(0s - 50s)  // The time of each change stands still until the clock has caught up.
    for (thread, words) in [(2, "Third"), (1, "First"), (2, "Fourth"), (1, "Second")] {
      forum.bo.send(Server.replies.add(thread, words))
    }

    forum.move(2, 1)
    expect Set.of(forum.replies(1).map(it => it.sent_at.ms())).size == 1
    expect forum.words(1) == ["First", "Second", "Third", "Fourth"]
  })
}

// ## Screens from before a move

// Ann has asked query 1 and Cy query 2, and Bo has sent the same reply to both.
fn with_twin_replies() -> Forum {
  forum = Forum()
  for asker in [copy forum.ann, copy forum.cy] { ask(asker, smith(), "A miller") }
  for thread in [1, 2] {
    forum.bo.send(Server.replies.add(thread, "Try Wye."))
    wait(1m)
  }

  forum
}

// Moves query 2's replies to 1, and perhaps on to a third. Returns the query that has them.
fn Forum.move_once_or_twice(self) -> Int {
  @move(2, 1)
  if each(true, false) { return 1 }
  ask(@ann, smith(), "And again")
  @move(1, 3)
  3
}

// Returns a tab on query 2 that has lost its connection.
fn lagging_tab(member: TestClient) -> BrowserTab {
  tab = member.open_tab("/queries/2")
  tab.set_network(:offline)
  tab
}

fn click_and_reconnect(tab: BrowserTab, button: Str) {
  tab.click(button)
  tab.set_network(:ok)
  wait(15s)
}

test "a reply is removed where it now is, from a screen that still shows the duplicate"
    with test_tabs {
  play(() => {
    forum = with_twin_replies()
    (tab, removal) = (lagging_tab(forum.bo), replies.removal(2, 1, "Try Wye."))
    tab.click("Remove reply 1")
    kept = forum.move_once_or_twice()
    expect forum.cy.send(removal) fails e and e.kind is :forbidden
    [own, _] = forum.replies(kept) else panic("there are two")

    click_and_reconnect(tab, "Remove")
    expect forum.replies(kept) == [own] and not tab.screen().contains("That reply")
    expect forum.cards() is [card] and card.latest_reply?.sent_at == own.sent_at
    expect forum.bo.send(removal) fails e and e.message == "That reply has been removed."
    expect forum.replies(kept) == [own]
  })
}

test "a reply is edited where it now is, from a screen that still shows the duplicate"
    with test_tabs {
  play(() => {
    forum = with_twin_replies()
    tab = lagging_tab(forum.bo)
    tab.click("Edit reply 1")
    tab.type("Edited reply", "Try Chilham.")
    kept = forum.move_once_or_twice()
    click_and_reconnect(tab, "Save")
    expect forum.replies(kept).map(it => (Text(it.body), it.is_edited))
      == [("Try Wye.", false), ("Try Chilham.", true)]
    expect not tab.screen().contains("That reply") and not tab.screen().contains("saved")

    stale = Server.replies.change(2, 1, Edit.of("Try Wye.", "Try Dover."))
    expect forum.bo.send(stale) fails e and e.code == "changed_elsewhere"
    expect forum.mo.send(stale) fails e and e.kind is :forbidden
    expect forum.mo.send(replies.removal(2, 1, "Try Wye.")) fails e
      and e.code == "changed_elsewhere"
  })
}

test "a moved reply still stands for its author, when all their posts are removed" {
  play(() => {
    forum = with_twin_replies()
    forum.disable("bo")
    planning = Server.bulk_removal.plan(Post { thread: 2, reply: 1 })
    told = forum.mo.send(planning)
    kept = forum.move_once_or_twice()
    expect forum.mo.send(planning) == told and told.replies_to_go == 2
    forum.mo.send(Server.bulk_removal.remove(Seen.of(told)))
    expect forum.replies(kept).is_empty()
  })
}

type Query = Int where 1 <= it <= 4
type Event = reply(Query) | remove_reply(Query) | remove_query(Query) | move(Query, Query)
type Events = List<Event> where it.size <= 10

// The key of each reply that can be read, by its words.
fn Forum.readable(self) -> Map<Text, (Int, Int)> {
  Map.of(
    @listed().flat_map(thread => @replies(thread).map(it => (Text(it.body), (thread, it.number)))),
    pair => copy pair,
  )
}

fn Forum.let_happen(self, event: Event, words: Body) {
  open = @listed()
  match event {
    :reply(thread) if open.has(thread) => @bo.send(Server.replies.add(thread, words))
    :remove_reply(thread) if open.has(thread) and @replies(thread).first() is some(oldest) =>
      @bo.send(replies.removal(thread, oldest.number, oldest.body))
    :remove_query(thread) if open.has(thread) =>
      @mo.send(Server.threads.remove(threads.as_seen(@mo, thread)))
    :move(duplicate, kept) if duplicate != kept and open.has(duplicate) and open.has(kept) =>
      @move(duplicate, kept)
    else => {}
  }
}

test "whichever screen showed a reply, it's called removed exactly when it can't be read" (
  events: Events,
) {
  set_time_limit(5m)
  play(() => {
    forum = Forum()
    for _ in 0..4 { ask(forum.ann, smith(), "A miller") }

    // Generated events seldom move a reply, so each history begins with that.
    opening: List<Event> = [:reply(1), :reply(2), :reply(3), :move(2, 1)]
    var shown = Map<(Int, Int), Text>()
    for step, event in opening + events {
      forum.let_happen(event, Body("Reply {step}"))
      for words, key in forum.readable() { shown[key] = words }
    }

    // This also tries numbers that no screen had, which mustn't reach some other reply.
    var left = forum.readable()
    for thread in reverse 1..=4 {
      for number in [Int.min_value(), -1, 0, 1, 2, 3, 4, 5, 6, Int.max_value()] {
        words = shown.get((thread, number)) else "Never shown"
        answer = forum.bo.post_call(replies.removal(thread, number, Body(words)))
        if left.swap_remove(words) is none {
          expect answer.contains("That reply has been removed.")
        } else {
          expect answer.status() == 200 and forum.readable() == left
        }
      }
    }

    expect forum.readable() == left
  })
}

// ## Races and faults

test "of replies that race a move, each that's accepted is kept once" {
  play(() => {
    forum = asked_twice()
    forum.bo.send(Server.replies.add(2, "Early"))
    calls = [
      (copy forum.mo, moving(forum.mo, 2, 1)),
      (copy forum.bo, Server.replies.add(2, "To the duplicate")),
      (copy forum.cy, Server.replies.add(1, "To the kept")),
    ]
    simulate(only: [], () => {
      answers = tasks.map_index(3, i => calls[i].0.post_call(calls[i].1).status())
      if answers[0] == 200 {
        expect answers == [200, 404, 200] and forum.listed() == [1]
        expect forum.words(1) == ["Early", "To the kept"]
      } else {
        expect answers == [400, 200, 200] and forum.words(1) == ["To the kept"]
        expect forum.words(2) == ["Early", "To the duplicate"]
      }
    })
  })
}

test "an edit and a removal that race a move both take effect" {
  play(() => {
    forum = with_split_replies()
    editing = Server.replies.change(2, 1, Edit.of("Baptized at Wye.", "Baptized in 1821."))
    (removing, confirming) = (replies.removal(2, 2, "Buried there too."), moving(forum.mo, 2, 1))
    simulate(only: [], () => {
      answers = tasks.map_index(3, i => match i {
        0 => forum.mo.post_call(confirming).status()
        1 => forum.cy.post_call(editing).status()
        else => forum.bo.post_call(removing).status()
      })

      expect answers == [200, 200, 200]
      expect forum.words(1) == ["Try Wye.", "Baptized in 1821.", "I will."]
    })
  })
}

test "if two moderators each remove the query that the other keeps, one has all the replies" {
  play(() => {
    (forum, admin) = (with_split_replies(), signed_in("admin"))
    calls = [(copy forum.mo, moving(forum.mo, 2, 1)), (copy admin, moving(admin, 1, 2))]
    simulate(only: [], () => {
      answers = tasks.map_index(2, i => calls[i].0.post_call(calls[i].1).status())
      expect answers.sorted() == [200, 400]
      expect forum.listed() is [kept]
        and forum.words(kept) == ["Try Wye.", "Baptized at Wye.", "I will.", "Buried there too."]
    })
  })
}

test "a move is whole or not made at all, even if the server crashes or its disk fails" {
  play(() => {
    forum = with_split_replies()
    confirming = moving(forum.mo, 2, 1)
    answer = simulate(() => forum.mo.post_call(confirming))
    if forum.listed() == [1] {
      expect forum.words(1) == ["Try Wye.", "Baptized at Wye.", "I will.", "Buried there too."]
      expect stored_rows("replies").size == 4
    } else {
      expect answer.end != :status(200) and forum.words(1) == ["Try Wye.", "I will."]
      expect forum.words(2) == ["Baptized at Wye.", "Buried there too."]
    }
  })
}

// ## Front pages

test "a move doesn't bring a dismissed query back, and the next reply does" {
  play(() => {
    (forum, di) = (asked_twice(), researcher("di", [smith()]))
    is_dismissed_first = each(true, false)
    if is_dismissed_first { di.send(dismissal(1, 0)) }
    for _ in 0..3 { forum.bo.send(Server.replies.add(2, "Try Wye.")) }
    if not is_dismissed_first { di.send(dismissal(1, 0)) }
    forum.move(2, 1)
    expect counts(di) == (0, 0, 1)
    forum.cy.send(Server.replies.add(1, "Or Chilham."))
    expect waiting_for(di) == [1]
  })
}

test "a query that a reply has brought back stays back" {
  play(() => {
    (forum, di) = (asked_twice(), researcher("di", [smith()]))
    di.send(dismissal(1, 0))
    for thread in [1, 2] { forum.bo.send(Server.replies.add(thread, "Try Wye.")) }
    forum.move(2, 1)
    expect waiting_for(di) == [1]
  })
}

test "having dismissed the duplicate, or written in it, says nothing of the kept query" {
  play(() => {
    (forum, di) = (asked_twice(), researcher("di", [smith()]))
    di.send(Server.replies.add(2, "Try Wye."))
    di.send(dismissal(2, 1))
    forum.move(2, 1)
    expect counts(di) == (1, 1, 0) and new_for(di) == [1]
  })
}

test "a screen from before a move can't dismiss or remove the replies that it didn't have" {
  play(() => {
    forum = asked_twice()
    ask(forum.ann, smith(), "And again")
    forum.bo.send(Server.replies.add(2, "Try Wye."))
    stale = [
      dismissal(1, 0),
      Server.threads.remove(threads.as_seen(forum.mo, 1)),
      moving(forum.mo, 1, 3),
    ]
    forum.move(2, 1)
    for call in stale {
      expect forum.mo.send(call) fails e and e.code == "changed_elsewhere"
    }

    expect forum.words(1) == ["Try Wye."]
  })
}

// ## The page

const number_field = "Number of the query to keep"

// Returns the tab of a moderator who has given a number, on the duplicate's page.
fn asking(moderator: TestClient, duplicate: Int, kept: Str) -> BrowserTab {
  tab = moderator.open_tab("/queries/{duplicate}")
  tab.click("Remove as a duplicate")
  tab.type(number_field, kept)
  tab.click("Continue")
  tab
}

test "staff who remove a duplicate are told what stays, confirm, and are then on it"
    with test_tabs {
  play(() => {
    forum = with_split_replies()
    tab = asking(signed_in(each("mo", "admin")), 2, "1")
    expect tab.is_visible("Remove this query as a duplicate of no. 1?")
      and tab.is_visible(
        "The query that stays is “A miller”, about Smith of Kent, England, 1820–1830. 2 replies will move to it. This can't be undone."
      )
    tab.click("Cancel")
    expect forum.listed() == [2, 1]

    tab.click("Continue")
    tab.set_network(each(:ok, :lost_reply(1)))
    tab.click("Remove duplicate")
    expect becomes_true(45s, () => tab.address() == "/queries/1")
    expect tab.texts(css("h1")) == ["A miller"] and not tab.is_visible(number_field)
    expect tab.texts(css(".reply strong")) == ["bo", "cy", "ann", "bo"]
    expect tab.texts(css(".reply .byline .muted")).map(it => it.ends_with("edited"))
      == [false, true, false, false]
    tab.visit("/queries")
    expect tab.has_text(css(".thread-card"), "4 replies, the latest from bo")
    tab.visit("/queries/2")
    expect tab.is_visible("That query has been removed, or never existed.")
  })
}

test "a move's dialog says nothing of replies if there are none to move" with test_tabs {
  play(() => {
    tab = asking(asked_twice().mo, 2, "1")
    expect tab.has_text(css("dialog"), "A miller") and not tab.has_text(css("dialog"), "repl")
    tab.click("Remove duplicate")
    expect tab.address() == "/queries/1"
  })
}

test "removing a duplicate isn't offered to a member, not even the asker" with test_tabs {
  play(() => {
    forum = asked_twice()
    for member in [forum.ann, forum.bo] {
      tab = member.open_tab("/queries/2")
      expect tab.is_visible("The miller again") and not tab.is_visible("Remove as a duplicate")
    }
  })
}

test "a moderator is shown why a move is refused, and can start again" with test_tabs {
  play(() => {
    forum = asked_twice()
    forum.bo.send(Server.replies.add(2, "Try Wye."))
    (tab, error) = (asking(forum.mo, 2, "2"), css(".form-error"))
    expect tab.texts(error)
      == ["That's this query's own number. Give the number of the one to keep."]
    tab.type(number_field, "99")
    tab.click("Continue")
    expect tab.texts(error) == ["Query no. 99 has been removed, or never existed."]

    tab.type(number_field, "1")
    tab.click("Continue")
    expect tab.has_text(css("dialog"), "1 reply will move")
    forum.cy.send(Server.replies.add(2, "Or Chilham."))
    expect becomes_true(15s, () => tab.has_text(css("main"), "2 replies"))
    tab.click("Remove duplicate")
    expect tab.texts(error)
      == ["This query has just been edited or replied to, so it wasn't removed."]

    tab.click("Continue")
    expect tab.has_text(css("dialog"), "2 replies will move")
    forum.ann.send(Server.threads.remove(threads.as_seen(forum.ann, 1)))
    tab.click("Remove duplicate")
    expect tab.texts(error) == ["Query no. 1 has been removed, or never existed."]
    expect tab.address() == "/queries/2" and forum.words(2) == ["Try Wye.", "Or Chilham."]
  })
}

test "a moderator is told if the duplicate goes while they're being asked" with test_tabs {
  play(() => {
    forum = asked_twice()
    tab = asking(forum.mo, 2, "1")
    forum.ann.send(Server.threads.remove(threads.as_seen(forum.ann, 2)))
    wait(each(0s, 15s))
    if tab.is_visible("Remove duplicate") { tab.click("Remove duplicate") }
    expect tab.has_text(css("body"), "That query has been removed")
      and tab.address() == "/queries/2"
  })
}
