import server/scenarios { checkpoint, set_peer, wait }
import ./account { joined, signed_in }
import ./cast { Author, Forum, with_two_queries }
import ./duplicates { moving }
import ./mailboxes { mailed_replies }
import ./main { play }
import ./replies
import ./reply_mail { mailed_after_reply }
import ./samples { kent }
import ./scenes { ask, reply, researcher, restart }
import ./state { Reply, State }

with scenarios

pub fn at(hour: Int) -> Moment { Moment.epoch() + 1h * hour }

// Query 1 has Bo's replies at these hours, as an earlier release saved them.
pub fn with_old_replies(hours: [Int]) -> State {
  var db = State {}
  for i, hour in hours {
    db.replies.put((1, i + 1), Reply { author_id: "bo", body: "Try Wye.", sent_at: at(hour) })
  }

  db
}

pub fn is_mailed(db: State, now: Moment) -> Bool {
  run_for(db.replies, db.moves, (1, 99), "bo", now).first == (1, 99)
}

test "a run lasts for exactly 24 hours, even if its first reply has been removed" {
  var db = with_old_replies([0])
  run = run_for(db.replies, db.moves, (1, 2), "bo", at(1))
  db.replies.put((1, 2), Reply { author_id: "bo", body: "Or Chilham.", sent_at: at(1), run })
  if each(true, false) { db.replies.remove((1, 1)) }
  expect not is_mailed(db, at(24) - 1ms) and is_mailed(db, at(24))
}

test "those who have written in a thread are mailed, but not for each of a run of replies" {
  play(() => {
    (ann, bo, cy) = (joined("ann"), joined("bo"), researcher("cy", [kent("Smith")]))
    ask(ann, kent("Smith"), "A miller")
    expect mailed_after_reply(bo) == ["ann"]
    expect mailed_after_reply(bo).is_empty()
    wait(24h)
    expect mailed_after_reply(bo) == ["ann"]
    expect mailed_after_reply(ann) == ["bo"]
    expect mailed_after_reply(cy) == ["ann", "bo"]
  })
}

test "a run ends 24 hours after its first reply" {
  play(() => {
    (forum, restarts) = (with_two_queries(), each(false, true))
    for number in 1..=8 {
      reply(forum.bo, 1, "Reply {number}")
      if restarts { restart() }
      wait(23h, jumps: 2)
    }

    expect forum.mailed_replies("ann") == ["Reply 1", "Reply 3", "Reply 5", "Reply 7"]
  })
}

test "a run ends when its replies are moved" {
  play(() => {
    forum = with_two_queries()
    reply(forum.bo, 2, "At 12:00")
    wait(1h)
    forum.move(2, 1)
    for words in ["At 14:00", "At 15:00"] {
      wait(1h)
      reply(forum.bo, 1, words)
    }

    expect forum.mailed_replies("ann") == ["At 14:00"]
      and forum.mailed_replies("cy") == ["At 12:00"]
  })
}

test "a run ends when replies are moved to its query, even if they're then removed" {
  play(() => {
    (forum, removal) = (with_two_queries(), each("never", "after the move", "before the move"))
    reply(forum.cy, 2, "At 11:00")
    wait(1h)
    reply(forum.bo, 1, "At 12:00")
    wait(1h)
    if removal == "before the move" { forum.cy.send(replies.removal(2, 1, "At 11:00")) }
    forum.move(2, 1)
    if removal == "after the move" { forum.cy.send(replies.removal(1, 2, "At 11:00")) }
    wait(1h)
    reply(forum.bo, 1, "At 14:00")
    expect forum.mailed_replies("ann")
      == if removal == "before the move" { ["At 12:00"] } else { ["At 12:00", "At 14:00"] }
    expect forum.mailed_replies("cy") == if removal == "never" { ["At 14:00"] } else { [] }
  })
}

test "a reply is still mailed if the one before it is removed while mail is down" {
  play(() => {
    (ann, bo) = (joined("ann"), joined("bo"))
    ask(ann, kent("Smith"), "A miller")
    set_peer("smtp", :down)
    bo.send(Server.replies.add(1, "Try Wey."))
    bo.send(Server.replies.add(1, "Try Wye."))
    wait(1m)
    bo.send(replies.removal(1, 1, "Try Wey."))

    since = checkpoint()
    set_peer("smtp", :ok)
    wait(1h)
    expect mailed_replies(since, "ann", author: "bo") == ["Try Wye."]
  })
}

test "a removed reply's place is taken by the next of its run, and never by another thread's" {
  play(() => {
    (admin, ann, bo, cy) = (signed_in("admin"), joined("ann"), joined("bo"), joined("cy"))
    ask(ann, kent("Smith"), "A miller")
    ask(cy, kent("Smith"), "The miller again")
    bo.send(Server.replies.add(2, "Old news"))
    wait(1m)
    set_peer("smtp", :down)
    bo.send(Server.replies.add(1, "Try Wey."))

    ((duplicate, kept), next_comes) = (each((1, 2), (2, 1)), each("before", "after", "never"))
    if next_comes == "before" { bo.send(Server.replies.add(1, "Try Wye.")) }
    admin.send(moving(admin, duplicate, kept))
    if next_comes == "after" { bo.send(Server.replies.add(kept, "Try Wye.")) }
    slip = copy bo.send(Server.replies.list(kept, 1)).replies[1]
    bo.send(replies.removal(kept, slip.number, "Try Wey."))

    since = checkpoint()
    set_peer("smtp", :ok)
    wait(1h)

    // A reply that comes after the move begins a run of its own, which is the kept asker's to hear.
    for (name, asked) in [("ann", 1), ("cy", 2)] {
      is_owed = (next_comes == "before" and asked == 1) or (next_comes == "after" and asked == kept)
      expect mailed_replies(since, name) == if is_owed { ["Try Wye."] } else { [] }
    }
  })
}

// ## A model of runs
// Ann has asked three queries. Bo and Cy reply to them, and Mo removes and moves replies.

type Query = Int where 1 <= it <= 3
type Pause = an_hour | half_a_day | nearly_a_day | a_day

table hours_in(pause: Pause) -> Int {
  :an_hour      => 1
  :half_a_day   => 12
  :nearly_a_day => 23
  :a_day        => 24
}

type Event =
  | write(Author, Query)
  | pause(Pause)
  | remove_one(Query, is_newest: Bool)
  | merge(duplicate: Query, kept: Query)
  | crash

// That's too few to reach the limit of ten mails.
type Events = List<(Event, Bool)> where it.size <= 9

data ModelRun { author: Author, began: Int, readers: List<Text>, first: Int, was_cut: Bool = false }

// `query` is none once the reply has been removed.
data ModelReply { query: Int?, run: Int }

data Model {
  hour: Int = 0,
  queries: List<Int> = [1, 2, 3],
  replies: List<ModelReply> = [],
  runs: List<ModelRun> = [],
}

fn Model.replies_in(self, query: Int) -> List<Int> {
  List.filled_by(@replies.size, i => i).filter(i => @replies[i].query == query)
}

fn Model.write(edit self, author: Author, query: Int) {
  earlier = @replies_in(query).map(i => @replies[i].run)
  if earlier.last() is some(run)
      and @runs[run].author == author
      and not @runs[run].was_cut
      and @hour < @runs[run].began + 24 {
    return @replies.push(ModelReply { query, run })
  }

  others = Author.all.filter(it => it != author and earlier.any(run => @runs[run].author == it))
  readers = others.map(it => Text(it.name)) + [Text("ann")]
  @runs.push(ModelRun { author, began: @hour, readers, first: @replies.size })
  @replies.push(ModelReply { query, run: @runs.size - 1 })
}

fn Model.merge(edit self, duplicate: Int, kept: Int) {
  @queries.retain(it => it != duplicate)
  if @replies_in(duplicate).is_empty() { return }
  for i in @replies_in(duplicate) { @replies[i].query = kept }
  for i in @replies_in(kept) { @runs[@replies[i].run].was_cut = true }
}

// Each run is mailed once. If that's held up, it's sent as the first of its replies that's left.
fn Model.mailed(self, name: Str, was_held: Bool) -> List<Text> {
  var mailed = List<Text>()
  for number, run in @runs {
    sent = if was_held {
      @replies.find_where(it => it.run == number and it.query is not none)
    } else {
      run.first
    }

    if run.readers.has(name) and sent is some(i) { mailed.push("Reply {i}") }
  }

  mailed
}

fn Forum.let_happen(self, edit model: Model, event: Event) {
  match event {
    :write(author, query) if model.queries.has(query) => {
      reply(@client(author), query, "Reply {model.replies.size}")
      model.write(author, query)
    }
    :pause(pause) => {
      wait(1h * hours_in(pause), jumps: 2)
      model.hour += hours_in(pause)
    }
    :remove_one(query, is_newest) if not model.replies_in(query).is_empty() => {
      (shown, modeled) = (@mo.send(Server.replies.list(query, 1)).replies, model.replies_in(query))
      at = if is_newest { shown.size - 1 } else { 0 }
      @mo.send(replies.removal(query, shown[at].number, shown[at].body))
      model.replies[modeled[at]].query = none
    }
    :merge(duplicate, kept)
        if duplicate != kept and model.queries.has(duplicate) and model.queries.has(kept) => {
      @move(duplicate, kept)
      model.merge(duplicate, kept)
    }
    :crash => restart()
    else => {}
  }
}

test "after any history, each member has been mailed one reply of each run, as the model has" (
  events: Events,
  is_held: Bool,
) {
  set_time_limit(5m)
  play(() => {
    forum = Forum()
    for _ in 0..3 { ask(forum.ann, kent("Smith"), "A miller") }
    if is_held { set_peer("smtp", :down) }
    var model = Model {}
    opening: List<Event> = [:write(:cy, 2), :write(:bo, 1)]
    for event in opening { forum.let_happen(edit model, event) }

    // Generated events seldom make a run, so Bo may write in the oldest query after each.
    for (event, bo_writes) in events {
      forum.let_happen(edit model, event)
      if bo_writes { forum.let_happen(edit model, :write(:bo, model.queries[0])) }
    }

    set_peer("smtp", :ok)
    wait(1h)
    for name in ["ann", "bo", "cy"] {
      expect forum.mailed_replies(name).sorted() == model.mailed(name, is_held).sorted()
    }
  })
}
