import calls { Edit }
import error
import tasks
import test_tabs
import server/saved_state
import server/scenarios {
  PeerResponse, TestClient, checkpoint, kill, last_as_reply, listen_at, set_peer, start, wait,
}
import ../share/post { Body }
import ./account { joined, signed_in }
import ./cast { Forum }
import ./duplicates { moving }
import ./mailboxes { mailed_replies, receive_mail }
import ./main { play, scene_settings }
import ./people { invited }
import ./replies
import ./samples { kent }
import ./scenes { ask, researcher, restart }

with scenarios

// Posts a reply to query 1, and returns who is mailed, once for each mail.
fn mailed_after_reply(author: TestClient) -> List<Text> {
  since = checkpoint()
  author.send(Server.replies.add(1, "Try Wye."))
  wait(1m)
  names: List<Text> = ["ann", "bo", "cy"]
  names.flat_map(name => since.outgoing_calls("MAIL {name}@example.com").map(_ => copy name))
}

test "an asker who has been away for years is mailed the reply, with a link" {
  play(() => {
    ask(joined("ann"), kent("Smith"), "A miller")
    wait(24h * 365 * 3)
    (bo, since) = (joined("bo"), checkpoint())
    expect mailed_after_reply(bo) == ["ann"]
    expect last_as_reply(since.outgoing_calls("MAIL ann@example.com")).body.lines() == [
      "bo has replied to \"A miller\":",
      "",
      "Try Wye.",
      "",
      "To read the thread or to answer, open https://app.example/queries/1",
      "To stop these emails, open https://app.example/account",
    ]
  })
}

test "those who have written in a thread are mailed, but not for each of a run of replies" {
  play(() => {
    (ann, bo, cy) = (joined("ann"), joined("bo"), researcher("cy", [kent("Smith")]))
    ask(ann, kent("Smith"), "A miller")
    expect mailed_after_reply(bo) == ["ann"]
    expect mailed_after_reply(bo).is_empty()
    wait(24h)
    expect mailed_after_reply(bo) == ["ann"]
    expect mailed_after_reply(ann) == ["bo"]
    expect mailed_after_reply(cy) == ["ann", "bo"]
  })
}

test "a member can't flood a mailbox by removing each reply once it's mailed" {
  play(() => {
    (ann, bo, cy) = (joined("ann"), joined("bo"), joined("cy"))
    ask(ann, kent("Smith"), "A miller")
    for number in 1..=30 {
      expect mailed_after_reply(bo).size == if number <= 10 { 1 } else { 0 }
      bo.send(replies.removal(1, number, "Try Wye."))
    }

    expect mailed_after_reply(cy) == ["ann"]
    wait(25h)
    expect mailed_after_reply(bo) == ["ann", "cy"]
  })
}

test "a long conversation is mailed up to the limit, which is each thread's own" {
  play(() => {
    (ann, bo) = (joined("ann"), joined("bo"))
    for _ in 0..2 { ask(ann, kent("Smith"), "A miller") }
    for _ in 0..10 {
      expect mailed_after_reply(bo) == ["ann"] and mailed_after_reply(ann) == ["bo"]
    }

    since = checkpoint()
    bo.send(Server.replies.add(2, "Try Wye."))
    wait(1m)
    expect since.outgoing_calls("MAIL ann@example.com").size == 1
  })
}

test "a reply is still mailed if the one before it is removed while mail is down" {
  play(() => {
    (ann, bo) = (joined("ann"), joined("bo"))
    ask(ann, kent("Smith"), "A miller")
    set_peer("smtp", :down)
    bo.send(Server.replies.add(1, "Try Wey."))
    bo.send(Server.replies.add(1, "Try Wye."))
    wait(1m)
    bo.send(replies.removal(1, 1, "Try Wey."))

    since = checkpoint()
    set_peer("smtp", :ok)
    wait(1h)
    expect mailed_replies(since, "ann", author: "bo") == ["Try Wye."]
  })
}

test "mail that's owed follows its reply from one duplicate to the next" {
  play(() => {
    (admin, ann, bo, cy) = (signed_in("admin"), joined("ann"), joined("bo"), joined("cy"))
    ask(ann, kent("Smith"), "A miller")
    for title in ["A baker", "A brewer"] { ask(cy, kent("Jones"), title) }
    for thread in [2, 2, 3] { cy.send(Server.replies.add(thread, "Any news?")) }
    set_peer("smtp", :down)
    bo.send(Server.replies.add(1, "Try Wye."))
    wait(1m)
    admin.send(moving(admin, 1, 2))
    admin.send(moving(admin, 2, 3))

    since = checkpoint()
    set_peer("smtp", :ok)
    wait(1h)
    expect since.outgoing_calls("MAIL").size == 1
    mail = last_as_reply(since.outgoing_calls("MAIL ann@example.com"))
    expect mail.body.lines()[..5] == [
      "bo has replied to \"A brewer\":",
      "",
      "Try Wye.",
      "",
      "To read the thread or to answer, open https://app.example/queries/3",
    ]
  })
}

test "a removed reply's place is taken by the next of its run, and never by another thread's" {
  play(() => {
    (admin, ann, bo, cy) = (signed_in("admin"), joined("ann"), joined("bo"), joined("cy"))
    ask(ann, kent("Smith"), "A miller")
    ask(cy, kent("Smith"), "The miller again")
    bo.send(Server.replies.add(2, "Old news"))
    wait(1m)
    set_peer("smtp", :down)
    bo.send(Server.replies.add(1, "Try Wey."))

    ((duplicate, kept), next_comes) = (each((1, 2), (2, 1)), each("before", "after", "never"))
    if next_comes == "before" { bo.send(Server.replies.add(1, "Try Wye.")) }
    admin.send(moving(admin, duplicate, kept))
    if next_comes == "after" { bo.send(Server.replies.add(kept, "Try Wye.")) }
    slip = copy bo.send(Server.replies.list(kept, 1)).replies[1]
    bo.send(replies.removal(kept, slip.number, "Try Wey."))

    since = checkpoint()
    set_peer("smtp", :ok)
    wait(1h)

    // A reply that comes after the move begins a run of its own, which is the kept asker's to hear.
    for (name, asked) in [("ann", 1), ("cy", 2)] {
      is_owed = (next_comes == "before" and asked == 1) or (next_comes == "after" and asked == kept)
      expect mailed_replies(since, name) == if is_owed { ["Try Wye."] } else { [] }
    }
  })
}

test "a member turns the mail off and on, and one who is disabled gets none" with test_tabs {
  play(() => {
    ((ann, ann_id), bo, (cy, _)) = (invited("ann"), joined("bo"), invited("cy", :moderator))
    ask(ann, kent("Smith"), "A miller")
    tab = ann.open_tab("/account")
    tab.click("Email me replies to threads that I've written in")
    expect mailed_after_reply(bo).is_empty()
    tab.click("Email me replies to threads that I've written in")
    expect mailed_after_reply(cy) == ["ann", "bo"]

    cy.send(Server.people.set_disabled(ann_id, true))
    expect mailed_after_reply(bo) == ["cy"]
  })
}

// ## Outages and refusals

// Ann has asked query 1, and Cy query 2.
fn with_two_queries() -> Forum {
  forum = Forum()
  ask(forum.ann, kent("Smith"), "A miller")
  ask(forum.cy, kent("Smith"), "The miller again")
  forum
}

fn reply(author: TestClient, thread: Int, words: Str) {
  author.send(Server.replies.add(thread, Body(words)))
  wait(1s)
}

test "an outage of any length only delays a reply's mail" {
  play(() => {
    (forum, (length, restarts)) = (with_two_queries(), each((74h, false), (240h, true)))
    set_peer("smtp", :down)
    reply(forum.bo, 1, "Try Wye.")
    wait(length / 2)
    if restarts { restart() }
    wait(length / 2)
    set_peer("smtp", :ok)
    for time in [15m, 48h] {
      wait(time)
      expect forum.mailed_replies("ann") == ["Try Wye."]
    }
  })
}

type Ending = removed | turned_off | disabled | left

test "a mail that's held up isn't sent once its reply has gone, or its reader doesn't want it" {
  play(() => {
    forum = with_two_queries()
    set_peer("smtp", each(:down, :status(552)))
    reply(forum.bo, 1, "Try Wye.")
    reply(forum.bo, 2, "Try Chilham.")
    wait(73h, jumps: 10)
    match each(Ending.all) {
      :removed => forum.bo.send(replies.removal(1, 1, "Try Wye."))
      :turned_off => forum.ann.send(Server.account.set_wants_mail(false))
      :disabled => forum.disable("ann")
      :left => forum.ann.send(Server.account.leave())
    }

    wait(1h, jumps: 10)
    set_peer("smtp", :ok)
    wait(25h, jumps: 10)
    expect forum.mailed_replies("ann").is_empty() and forum.mailed_replies("cy") == ["Try Chilham."]
  })
}

test "a mail that's refused for an hour goes on the next day, even after a restart" {
  play(() => {
    forum = with_two_queries()
    set_peer("smtp", :status(552))
    reply(forum.bo, 1, "Try Wye.")
    wait(1h)
    set_peer("smtp", :ok)
    wait(7h)
    if each(false, true) { restart() }
    for time in [17h, 48h] {
      wait(time)
      expect forum.mailed_replies("ann") == ["Try Wye."]
    }
  })
}

test "a mail that's refused is tried again once a day for a week, and then dropped" {
  play(() => {
    (forum, code, days) = (with_two_queries(), each(552, 554), each(5, 7, 9))
    set_peer("smtp", :status(code))
    reply(forum.bo, 1, "Try Wye.")
    for day in 1..=days {
      wait(23h, jumps: 10)
      offers = forum.opened.log_lines().count(it => it.contains("({code} at recipients)"))
      expect offers == min(day, 8)
      restart()
      if day == days { set_peer("smtp", :ok) }
      wait(1h, jumps: 10)
    }

    wait(1h)
    expect forum.mailed_replies("ann") == if days <= 7 { ["Try Wye."] } else { [] }
    wait(72h)
    expect forum.mailed_replies("ann").size == if days <= 7 { 1 } else { 0 }
  })
}

test "the limit is on replies as they're written, however long their mail waits for its turn" {
  play(() => {
    (forum, admin) = (with_two_queries(), signed_in("admin"))

    // A relay that wants a login is offered only a few mails a minute.
    set_peer("smtp", :status(530))
    for number in 3..=20 {
      ask(forum.ann, kent("Smith"), "A baker")
      for _ in 0..3 {
        for author in [copy admin, copy forum.mo] { author.send(Server.replies.add(number, "No.")) }
      }
    }

    for _ in 0..2 {
      for _ in 0..10 {
        reply(forum.bo, 1, "Try Wye.")
        reply(forum.cy, 1, "Try Chilham.")
      }

      wait(24h + 1m)
    }

    set_peer("smtp", :ok)
    wait(24h)
    expect forum.mailed_replies("ann").count(it => it == "Try Wye.") == 20
  })
}

test "a reply that's edited while the relay is slow to answer is sent as it now is" {
  play(() => {
    forum = with_two_queries()
    listen_at("relay", 2525)
    start(["SMTP=127.0.0.1:2525"])
    reply(forum.bo, 1, "Try Wey.")
    _ = forum.bo.send(Server.replies.change(1, 1, Edit.of("Try Wey.", "Try Wye.")))
    expect receive_mail("relay") is none
    listen_at("relay", 2525)
    wait(5s)
    expect receive_mail("relay") is some(sent) and sent.contains("Try Wye.")
  })
}

test "whatever fails as a reply is posted, it's mailed if it was saved" {
  set_time_limit(5m)
  play(() => {
    forum = with_two_queries()
    simulate(() => {
      _ = forum.bo.post_call(Server.replies.add(1, "Try Wye."))
      wait(5s)
    })

    wait(25h, jumps: 10)
    saved = forum.ann.send(Server.replies.list(1, 1)).replies.size

    // Each crash or failed try may repeat that one mail, and nothing else may.
    setbacks = forum.opened.log_lines()
      .count(it => it.contains("listening on") or it.contains("will be retried"))
    expect saved <= forum.mailed_replies("ann").size <= saved * (1 + setbacks)
  })
}

// With BUILD=old, this gives up every mail that's waiting, as earlier releases did after three
// days.
fn either_build() -> u8 {
  if Env.get("BUILD") != "old" { return main.main() }
  give_up_all() catch e { panic("the store wasn't opened: {e}") }
  0
}

fn give_up_all() {
  with saved_state.Store = database.open(state.store_options) {
    _ = tasks.within(5s, () => {
      Notices {}.run_calls(database, :exact, _ => fail jobs.give_up(error.other("it's too late")))
    })

    database.close()
  }
}

test "a mail that an earlier release gave up is sent after all" {
  scenarios.run(either_build, settings: scene_settings(), () => {
    forum = with_two_queries()
    set_peer("smtp", :down)
    reply(forum.bo, 1, "Try Wye.")
    kill()
    start(["BUILD=old"])
    wait(1h)
    expect forum.opened.was_logged("gave up on")
    set_peer("smtp", :ok)
    for _ in 0..2 {
      start(["BUILD=new"])
      wait(1m)
      expect forum.mailed_replies("ann") == ["Try Wye."]
    }
  })
}

// ## The end of a run

test "a run ends when its replies are moved" {
  play(() => {
    forum = with_two_queries()
    reply(forum.bo, 2, "At 12:00")
    wait(1h)
    forum.move(2, 1)
    for words in ["At 14:00", "At 15:00"] {
      wait(1h)
      reply(forum.bo, 1, words)
    }

    expect forum.mailed_replies("ann") == ["At 14:00"]
      and forum.mailed_replies("cy") == ["At 12:00"]
  })
}

test "a run ends when replies are moved to its query, even if they're then removed" {
  play(() => {
    (forum, removal) = (with_two_queries(), each("never", "after the move", "before the move"))
    reply(forum.cy, 2, "At 11:00")
    wait(1h)
    reply(forum.bo, 1, "At 12:00")
    wait(1h)
    if removal == "before the move" { forum.cy.send(replies.removal(2, 1, "At 11:00")) }
    forum.move(2, 1)
    if removal == "after the move" { forum.cy.send(replies.removal(1, 2, "At 11:00")) }
    wait(1h)
    reply(forum.bo, 1, "At 14:00")
    expect forum.mailed_replies("ann")
      == if removal == "before the move" { ["At 12:00"] } else { ["At 12:00", "At 14:00"] }
    expect forum.mailed_replies("cy") == if removal == "never" { ["At 14:00"] } else { [] }
  })
}

test "a run ends 24 hours after its first reply" {
  play(() => {
    (forum, restarts) = (with_two_queries(), each(false, true))
    for number in 1..=8 {
      reply(forum.bo, 1, "Reply {number}")
      if restarts { restart() }
      wait(23h, jumps: 2)
    }

    expect forum.mailed_replies("ann") == ["Reply 1", "Reply 3", "Reply 5", "Reply 7"]
  })
}

test "in an earlier release's run, too, the next reply takes a removed one's place" {
  (author_id, first_thread) = (each("bo", "cy"), each(none, some(2)))
  next = Reply { author_id, body: "Try Wye.", sent_at: Moment.epoch(), first_thread }
  var db = State {}
  db.replies.put((1, 2), next)
  notice = Notice { member_id: "ann", thread: 1, reply: 1, author_id: "bo" }
  expect (owed_reply(db, notice) is not none) == (author_id == "bo" and first_thread is none)
}

// ## Generated histories
// Ann asks a query and stays away, while Bo and Cy reply and Mo removes replies.

type Author = bo | cy
type Step = reply(Author) | remove(is_newest: Bool)
type Steps = List<Step> where it.size <= 5

fn Forum.client(self, author: Author) -> TestClient {
  if author is :bo { copy @bo } else { copy @cy }
}

fn Forum.take_step(self, step: Step, words: Body) {
  match step {
    :reply(author) => @client(author).send(Server.replies.add(1, words))
    :remove(is_newest) => {
      shown = @mo.send(Server.replies.list(1, if is_newest { Int.max_value() } else { 1 })).replies
      reply = (if is_newest { shown.last() } else { shown.first() }) else return
      @mo.send(replies.removal(1, reply.number, reply.body))
    }
  }

  wait(1s)
}

test "whatever is repeated in a thread, nobody is sent over ten mails a day by one member" (
  steps: Steps,
) {
  set_time_limit(5m)
  play(() => {
    forum = Forum()
    ask(forum.ann, kent("Smith"), "A miller")
    for round in 0..11 {
      for number, step in steps { forum.take_step(step, Body("Reply {round}.{number}")) }
    }

    for author in Author.all {
      mail_count = mailed_replies(forum.opened, "ann", author: author.name).size
      expect mail_count <= 10 and (mail_count > 0) == steps.has(:reply(author))
    }
  })
}

test "after an outage, an asker hears from everyone whose reply is left, and of nothing removed" (
  steps: Steps,
) {
  set_time_limit(5m)
  play(() => {
    forum = Forum()
    ask(forum.ann, kent("Smith"), "A miller")
    set_peer("smtp", :down)

    // Generated steps seldom make a run of replies, so each history begins with one.
    opening: List<Step> = [:reply(:bo), :reply(:bo)]
    for number, step in opening + steps { forum.take_step(step, Body("Reply {number}")) }

    since = checkpoint()
    set_peer("smtp", :ok)
    wait(1h)
    left = forum.mo.send(Server.replies.list(1, 1)).replies
    for author in Author.all {
      mailed = mailed_replies(since, "ann", author: author.name)
      written = left.filter(it => it.author == author.name)
      expect mailed.is_empty() == written.is_empty()
      expect mailed.all(words => written.any(it => it.body == words))
    }
  })
}

// Bo replies as each spell begins.
type Trouble = down | busy | wants_login | mailbox_full | refusing | none_at_all | server_down
type Days = Int where 1 <= it <= 12
type Spell { trouble: Trouble, days: Days, ends_in_crash: Bool }
type Spells = List<Spell> where it.size <= 4

table response_in(trouble: Trouble) -> PeerResponse {
  :down or :server_down => :down
  :busy                 => :status(421)
  :wants_login          => :status(530)
  :mailbox_full         => :status(552)
  :refusing             => :status(554)
  :none_at_all          => :ok
}

test "through any outages, and up to six days of refusals, each reply is mailed once" (
  spells: Spells,
) {
  set_time_limit(5m)
  play(() => {
    _ = joined("bo")
    ask(joined("ann"), kent("Smith"), "A miller")
    since = checkpoint()
    var written = List<Text>(), refusing_days_left = 6
    for spell in spells {
      var days: Int = spell.days
      if spell.trouble is :mailbox_full | :refusing {
        days = min(days, refusing_days_left)
        refusing_days_left -= days
        if days == 0 { continue }
      }

      set_peer("smtp", response_in(spell.trouble))
      written.push("Reply {written.size}")
      reply(signed_in("bo"), 1, written[written.size - 1])
      if spell.trouble is :server_down { kill() }
      wait(24h * days, jumps: 4 * days)
      if spell.trouble is :server_down { start([]) }
      if spell.ends_in_crash { restart() }
    }

    set_peer("smtp", :ok)
    wait(25h)
    expect mailed_replies(since, "ann", author: "bo").sorted() == written
  })
}

// ## A model of runs
// Ann has asked three queries. Bo and Cy reply to them, and Mo removes and moves replies.

type Query = Int where 1 <= it <= 3
type Pause = an_hour | half_a_day | nearly_a_day | a_day

table hours_in(pause: Pause) -> Int {
  :an_hour      => 1
  :half_a_day   => 12
  :nearly_a_day => 23
  :a_day        => 24
}

type Event =
  | write(Author, Query)
  | pause(Pause)
  | remove_one(Query, is_newest: Bool)
  | merge(duplicate: Query, kept: Query)
  | crash

// That's too few to reach the limit of ten mails.
type Events = List<(Event, Bool)> where it.size <= 9

data ModelRun { author: Author, began: Int, readers: List<Text>, first: Int, was_cut: Bool = false }

// `query` is none once the reply has been removed.
data ModelReply { query: Int?, run: Int }

data Model {
  hour: Int = 0,
  queries: List<Int> = [1, 2, 3],
  replies: List<ModelReply> = [],
  runs: List<ModelRun> = [],
}

fn Model.replies_in(self, query: Int) -> List<Int> {
  List.filled_by(@replies.size, i => i).filter(i => @replies[i].query == query)
}

fn Model.write(edit self, author: Author, query: Int) {
  earlier = @replies_in(query).map(i => @replies[i].run)
  if earlier.last() is some(run)
      and @runs[run].author == author
      and not @runs[run].was_cut
      and @hour < @runs[run].began + 24 {
    return @replies.push(ModelReply { query, run })
  }

  others = Author.all.filter(it => it != author and earlier.any(run => @runs[run].author == it))
  readers = others.map(it => Text(it.name)) + [Text("ann")]
  @runs.push(ModelRun { author, began: @hour, readers, first: @replies.size })
  @replies.push(ModelReply { query, run: @runs.size - 1 })
}

fn Model.merge(edit self, duplicate: Int, kept: Int) {
  @queries.retain(it => it != duplicate)
  if @replies_in(duplicate).is_empty() { return }
  for i in @replies_in(duplicate) { @replies[i].query = kept }
  for i in @replies_in(kept) { @runs[@replies[i].run].was_cut = true }
}

// Each run is mailed once. If that's held up, it's sent as the first of its replies that's left.
fn Model.mailed(self, name: Str, was_held: Bool) -> List<Text> {
  var mailed = List<Text>()
  for number, run in @runs {
    sent = if was_held {
      @replies.find_where(it => it.run == number and it.query is not none)
    } else {
      run.first
    }

    if run.readers.has(name) and sent is some(i) { mailed.push("Reply {i}") }
  }

  mailed
}

fn Forum.let_happen(self, edit model: Model, event: Event) {
  match event {
    :write(author, query) if model.queries.has(query) => {
      reply(@client(author), query, "Reply {model.replies.size}")
      model.write(author, query)
    }
    :pause(pause) => {
      wait(1h * hours_in(pause), jumps: 2)
      model.hour += hours_in(pause)
    }
    :remove_one(query, is_newest) if not model.replies_in(query).is_empty() => {
      (shown, modeled) = (@mo.send(Server.replies.list(query, 1)).replies, model.replies_in(query))
      at = if is_newest { shown.size - 1 } else { 0 }
      @mo.send(replies.removal(query, shown[at].number, shown[at].body))
      model.replies[modeled[at]].query = none
    }
    :merge(duplicate, kept)
        if duplicate != kept and model.queries.has(duplicate) and model.queries.has(kept) => {
      @move(duplicate, kept)
      model.merge(duplicate, kept)
    }
    :crash => restart()
    else => {}
  }
}

test "after any history, each member has been mailed one reply of each run, as the model has" (
  events: Events,
  is_held: Bool,
) {
  set_time_limit(5m)
  play(() => {
    forum = Forum()
    for _ in 0..3 { ask(forum.ann, kent("Smith"), "A miller") }
    if is_held { set_peer("smtp", :down) }
    var model = Model {}
    opening: List<Event> = [:write(:cy, 2), :write(:bo, 1)]
    for event in opening { forum.let_happen(edit model, event) }

    // Generated events seldom make a run, so Bo may write in the oldest query after each.
    for (event, bo_writes) in events {
      forum.let_happen(edit model, event)
      if bo_writes { forum.let_happen(edit model, :write(:bo, model.queries[0])) }
    }

    set_peer("smtp", :ok)
    wait(1h)
    for name in ["ann", "bo", "cy"] {
      expect forum.mailed_replies(name).sorted() == model.mailed(name, is_held).sorted()
    }
  })
}
