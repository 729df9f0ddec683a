// Runs generated histories on the real server and on a slow model of the brief, and compares every
// member's front page, counts and mail after each step.
import calls { Edit, Seen }
import server/scenarios { Checkpoint, TestClient, checkpoint, kill, set_peer, start, wait }
import ../share/post { Body }
import ./account { signed_in }
import ./dismissals { dismissal }
import ./duplicates { moving }
import ./front_page { Shelf }
import ./mailboxes { mailed_matches }
import ./main { play }
import ./matching { Joined, Sketch, model_matches }
import ./people { invited }
import ./replies
import ./samples { about }
import ./scenes { restart }
import ./state { Frequency }
import ./threads

type Member = ann | bo | cy

type Days = Int where 1 <= it <= 8
type Outage = server | relay

// A step that needs a line, a thread or a reply takes the oldest or the newest that there is.
type Step =
  | add_line(Member, Sketch)
  | remove_line(Member)
  | ask(Member, Sketch)
  | relabel(is_newest: Bool, label: Sketch)
  | remove_thread(is_newest: Bool)
  | remove_duplicate(is_newest: Bool)  // and keep the thread at the other end
  | reply(Member?, is_newest: Bool)    // by the admin, if it's by no member
  | remove_reply(is_newest: Bool)
  | dismiss(Member, is_newest: Bool)
  | see(Member, is_newest: Bool)
  | link_or_unlink(Joined)
  | disable_or_enable(Member)
  | crash
  | choose(Member, Frequency)
  | let_pass(Days, Outage?)

type Steps = List<Step> where it.size <= 20

data ModelReply { sent: Int, is_moved: Bool = false }

// `dismissals` has the time of each member's latest.
data ModelThread {
  number: Int,
  asker: Member,
  label: Sketch,
  asked: Int,
  replies: List<ModelReply> = [],
  dismissals: Map<Member, Int> = Map(),
  seen_by: List<Member>,
  told_to: List<Member> = [],
}

data Model {
  now: Int = 0,
  lines: List<(Member, Sketch)> = [],
  threads: List<ModelThread> = [],
  links: List<Joined> = [],
  disabled: List<Member> = [],
  day: Int = 0,  // Day 0 is a Monday, and every step is taken after 07:00.
  choices: Map<Member, Frequency> = Map(),
  mails: List<(Member, List<Int>)> = [],
}

fn Model.matches(self, member: Member, thread: ModelThread) -> Bool {
  @lines.any(((owner, line)) => owner == member and model_matches(line, thread.label, @links))
}

fn Model.shelf(self, member: Member, shelf: Shelf) -> List<Int> {
  @threads
    .filter(thread => {
      is_dismissed = thread.dismissals.get(member) is some(time)
        and thread.replies.all(it => it.is_moved or it.sent < time)
      @matches(member, thread)
        and is_dismissed == (shelf is :dismissed)
        and (shelf is not :new or not thread.seen_by.has(member))
    })
    .map(thread => thread.number)
}

fn Model.count(self, member: Member, thread: ModelThread) -> Size? {
  if member != thread.asker { return none }
  Member.all.count(other => other != member and @matches(other, thread))
}

// Nobody does anything on these days, so a member gets one mail at most, whatever is down.
fn Model.let_pass(edit self, days: Int) {
  has_monday = (@day + days) / 7 > @day / 7
  @day += days
  for member in Member.all {
    choice = @choices.get(member) else :daily
    if @disabled.has(member) or choice is :off or (choice is :weekly and not has_monday) {
      continue
    }

    new = @shelf(member, :new)
    var told = List<Int>()
    for edit thread in @threads {
      if new.has(thread.number) and not thread.told_to.has(member) {
        thread.told_to.push(member)
        told.push(thread.number)
      }
    }

    if not told.is_empty() { @mails.push((member, told)) }
  }
}

fn Model.position(self, is_newest: Bool) -> Int? {
  if @threads.is_empty() { none } else if is_newest { @threads.size - 1 } else { 0 }
}

data RealForum { admin: TestClient, clients: List<TestClient>, ids: List<Text>, opened: Checkpoint }

// Returns none if the member can't sign in.
fn RealForum.client(self, model: Model, member: Member) -> TestClient? {
  if model.disabled.has(member) { none } else { copy @clients[Int(member)] }
}

fn RealForum.take_step(edit self, edit model: Model, step: Step) {
  model.now += 1
  match step {
    :add_line(member, line) => {
      client = @client(model, member) else return
      is_listed = model.lines.any(((owner, it)) => owner == member and it.is_same_as(line))
      expect client.post_call(Server.research.add(line.line())).status()
        == if is_listed { 400 } else { 200 }
      if not is_listed { model.lines.push((member, line)) }
    }
    :remove_line(member) => {
      client = @client(model, member) else return
      at = model.lines.find_where(((owner, _)) => owner == member) else return
      client.send(Server.research.remove(Seen.of(client.send(Server.research.list())[0])))
      model.lines.remove(at)
    }
    :ask(asker, label) => {
      client = @client(model, asker) else return
      number = client.send(Server.threads.ask(about(label.line())))
      model.threads.push(ModelThread { number, asker, label, asked: model.now, seen_by: [asker] })
    }
    :relabel(is_newest, label) => {
      at = model.position(is_newest) else return
      thread = copy model.threads[at]
      client = @client(model, thread.asker) else return
      change = Edit.of(about(thread.label.line()), about(label.line()))
      _ = client.send(Server.threads.change(thread.number, change))
      model.threads[at].label = label
    }
    :remove_thread(is_newest) => {
      at = model.position(is_newest) else return
      @admin.send(Server.threads.remove(threads.as_seen(@admin, model.threads[at].number)))
      model.threads.remove(at)
    }
    :remove_duplicate(is_newest) => {
      (some(at), some(kept)) =
        (model.position(is_newest), model.position(not is_newest)) else return
      if at == kept { return }
      @admin.send(moving(@admin, model.threads[at].number, model.threads[kept].number))
      moved = model.threads[at].replies.map(it => ModelReply { sent: it.sent, is_moved: true })
      model.threads[kept].replies = (model.threads[kept].replies + moved).sorted_by(it => it.sent)
      model.threads.remove(at)
    }
    :reply(author, is_newest) => {
      client =
        (if author is some(member) { @client(model, member) } else { copy @admin }) else return
      at = model.position(is_newest) else return
      client.send(Server.replies.add(model.threads[at].number, Body("Sent at {model.now}")))
      model.threads[at].replies.push(ModelReply { sent: model.now })
      if author is some(member) { model.threads[at].seen_by.push(member) }
    }
    :remove_reply(is_newest) => {
      at = model.position(is_newest) else return
      number = model.threads[at].number
      latest = copy @admin.send(Server.replies.list(number, 1)).replies.last() else return
      @admin.send(replies.removal(number, latest.number, latest.body))
      _ = model.threads[at].replies.pop()
    }
    :dismiss(member, is_newest) => {
      client = @client(model, member) else return
      at = model.position(is_newest) else return
      number = model.threads[at].number
      client.send(dismissal(number, client.send(Server.threads.one(number)).thread.last_reply))
      model.threads[at].dismissals[member] = model.now
      model.threads[at].seen_by.push(member)
    }
    :see(member, is_newest) => {
      client = @client(model, member) else return
      at = model.position(is_newest) else return
      client.send(Server.sightings.mark([model.threads[at].number]))
      model.threads[at].seen_by.push(member)
    }
    :link_or_unlink(link) => {
      if link.shares_code() { return }
      reversed = Joined { one: link.other, other: link.one }
      if model.links.has(link) or model.links.has(reversed) {
        @admin.send(Server.spellings.unlink(link.pair()))
        model.links.retain(it => it != link and it != reversed)
      } else {
        @admin.send(Server.spellings.link(link.pair()))
        model.links.push(link)
      }
    }
    :disable_or_enable(member) => {
      was_disabled = model.disabled.has(member)
      @admin.send(Server.people.set_disabled(@ids[Int(member)], not was_disabled))
      if was_disabled {
        model.disabled.retain(it => it != member)
        @clients[Int(member)] = signed_in(member.name)
      } else {
        model.disabled.push(member)
      }
    }
    :crash => restart()
    :choose(member, frequency) => {
      client = @client(model, member) else return
      client.send(Server.account.set_match_mail(frequency))
      model.choices[member] = frequency
    }
    :let_pass(days, outage) => {
      if outage == :server { kill() }
      if outage == :relay { set_peer("smtp", :down, optional: true) }
      wait(24h * days - 15m, jumps: 2 * days)
      if outage == :server { start([]) }
      set_peer("smtp", :ok)
      wait(15m, jumps: 15)
      model.let_pass(days)

      // A session lasts for 30 days.
      @admin = signed_in("admin")
      for member in Member.all {
        if not model.disabled.has(member) { @clients[Int(member)] = signed_in(member.name) }
      }
    }
  }
}

fn RealForum.compare(self, model: Model) {
  by_activity = model.threads.sorted_by(it => -max(it.asked, it.replies.last()?.sent else 0))
  everything = @admin.send(Server.browse.search(:everything, "", "", 1)).threads
  expect everything.map(it => it.summary.number) == by_activity.map(it => it.number)
  for thread in model.threads {
    expect @admin.send(Server.replies.list(thread.number, 1)).replies.map(it => Text(it.body))
      == thread.replies.map(it => Text("Sent at {it.sent}"))
  }

  for member in Member.all {
    expect mailed_matches(@opened, member.name).map(threads => threads.sorted())
      == model.mails.filter(it => it.0 == member).map(it => copy it.1)

    client = @client(model, member) else continue
    for shelf in Shelf.all {
      cards = client.send(Server.front_page.get(shelf, none, 1)).cards
      expect cards.map(card => card.summary.number).sorted() == model.shelf(member, shelf)
      expect cards.all(card => card.is_new == model.shelf(member, :new).has(card.summary.number))
    }

    listed = client.send(Server.browse.search(:everything, "", "", 1)).threads
    expect listed.sorted_by(it => it.summary.number).map(it => it.cousin_count)
      == model.threads.map(thread => model.count(member, thread))
  }
}

// Generated lines seldom match, so each history begins with a query that everyone's line does. It
// ends with a week in which all the mail that's owed goes out.
fn check_history(shared: Sketch, steps: List<Step>) {
  play(() => {
    people = Member.all.map(member => invited(member.name))
    var forum = RealForum {
      admin: signed_in("admin"),
      clients: people.map(it => copy it.0),
      ids: people.map(it => copy it.1),
      opened: checkpoint(),
    }

    var model = Model {}
    opening = Member.all.map(member => Step.add_line(member, shared)) + [Step.ask(:ann, shared)]
    for step in opening + steps + [Step.let_pass(7, none)] {
      forum.take_step(edit model, step)
      forum.compare(model)
    }
  })
}

test "after any history, each front page, count and mail is the model's" (
  shared: Sketch,
  steps: Steps,
) with scenarios {
  set_time_limit(5m)
  check_history(shared, steps)
}

// Those histories seldom move a reply, so in these a duplicate with replies is asked and removed.
type Round { before: FewSteps, removes_newest: Bool }
type FewSteps = List<Step> where it.size <= 4
type Rounds = List<Round> where it.size <= 3

test "after replies are moved again and again, each front page, count and mail is the model's" (
  shared: Sketch,
  rounds: Rounds,
) with scenarios {
  set_time_limit(5m)
  check_history(shared, rounds.flat_map(round => {
    opening: List<Step> = [
      :ask(:bo, shared),
      :reply(:cy, is_newest: true),
      :reply(:bo, is_newest: false),
      :dismiss(:ann, is_newest: not round.removes_newest),
    ]
    opening + round.before + [Step.remove_duplicate(round.removes_newest)]
  }))
}
