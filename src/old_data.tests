import error
import tasks
import test_tabs { css, role }
import server/backend
import server/jobs { Queue }
import server/members
import server/saved_state { Tx }
import server/scenarios { checkpoint, kill, set_peer, start, stored_rows, wait }
import server/store
import ./account { signed_in }
import ./cast { with_two_queries }
import ./mailboxes { mailed_matches }
import ./main { scene_settings }
import ./reply_mail { Notice }
import ./runs { at, is_mailed, with_old_replies }
import ./samples { about, kent, thread_by }
import ./scenes { reply, restart, wait_until }
import ./sightings { counts, new_for }
import ./state { Dismissal, Interest, InterestIndexes, Move, Replies, Reply, Thread, Threads }
import ./research
import ./threads

with scenarios

// The tables that these scenes use, as the release before saved them.
type OldState {
  names: store.Table<Text, Text> = store.Table(),
  former_members: store.Table<Text, Moment> = store.Table(),
  mail_refusals: store.Table<Text, Moment> = store.Table(),
  lines: store.Table<(Text, Int), Private<Interest>, store.InMemory, InterestIndexes> =
    store.Table(),
  dismissals: store.Table<(Text, Int), Private<Dismissal>> = store.Table(),
  threads: Threads = store.Table(),
  last_thread: Int = 0,
  replies: Replies = store.Table(),
}

OldState is store.Tables

OldState is saved_state.Stored {
  keeps_members = true
  keeps_jobs = true
  fn rules(_before: OldState, _after: OldState, edit _tx: Tx) {}
}

const old_database = saved_state.Database<OldState>.new()

// Ann has asked three queries. Bo has replied to the first. He dismissed the second, and Cy's reply
// brought it back. Cy has turned off mail about replies. Di, who is disabled, has turned it off
// too, and Ed has left. Both of them have replied to the first.
fn save_old_forum() {
  with saved_state.Store = old_database.open(state.store_options) {
    password = members.hash_password("a-password", old_database)
    old_database.change(rules.no_caller(), (db, tx) => {
      var ids = List<Text>()
      for name in ["ann", "bo", "cy", "di", "ed"] {
        id = copy members.add_account(edit tx, "{name}@example.com", password, old_database).id
        db.names.put(id, name)
        ids.push(id)
      }

      [ann, bo, cy, di, ed] = ids else panic("there are five")
      for id in [bo, cy, di] {
        db.lines.put((id, 1), Private(id, Interest { line: kent("Smith") }))
      }

      for number in 1..=3 {
        db.last_thread = number
        question = about(kent("Smith", 1820, 1830), "Query {number}")
        db.threads.put(number, Thread {
          ..thread_by(ann, question: question, asked_at: tx.now),
          last_reply: [3, 1, 0][number - 1],
        })
      }

      for (key, author_id) in [((1, 1), bo), ((1, 2), di), ((1, 3), ed), ((2, 1), cy)] {
        db.replies.put(key, Reply { author_id, body: "Try Wye.", sent_at: tx.now })
      }

      db.dismissals.put((bo, 2), Private(bo, Dismissal { last_reply: 0 }))
      for id in [cy, di] { db.mail_refusals.put(id, tx.now) }
      members.disable(edit tx, di, members.allowed_by_app(), old_database)
      members.remove_account(edit tx, ed, members.allowed_by_app(), old_database)
      for id in [di, ed] { db.former_members.put(id, tx.now) }
    })

    old_database.close()
  }
}

// Ann has just asked 20 queries.
fn save_busy_forum() {
  with saved_state.Store = old_database.open(state.store_options) {
    password = members.hash_password("a-password", old_database)
    old_database.change(rules.no_caller(), (db, tx) => {
      ann = copy members.add_account(edit tx, "ann@example.com", password, old_database).id
      db.names.put(ann, "ann")
      for number in 1..=20 { db.threads.put(number, thread_by(ann, asked_at: tx.now)) }
      db.last_thread = 20
    })

    old_database.close()
  }
}

// Gives up every mail that's waiting, as earlier releases did after three days.
fn give_up_all() {
  with saved_state.Store = database.open(state.store_options) {
    _ = tasks.within(5s, () => {
      Notices {}.run_calls(database, :exact, _ => fail jobs.give_up(error.other("it's too late")))
    })

    database.close()
  }
}

// BUILD says what a start runs: this release, or something that stands for an earlier one.
fn any_build() -> u8 {
  {
    match Env.get("BUILD") else "" {
      "new" => return main.main()
      "busy" => save_busy_forum()
      "giving_up" => give_up_all()
      else => save_old_forum()
    }
  } catch e {
    panic("the old data wasn't saved: {e}")
  }

  0
}

// Starts this release on the old forum, on Monday at noon.
fn play_upgraded(scene: fn()) {
  scenarios.run(any_build, settings: scene_settings(), () => {
    wait(3h)
    start(["BUILD=new"])
    scene()
  })
}

// ## From before mail about new matches

test "in an old forum, members have seen just what they wrote in or dismissed" {
  play_upgraded(() => {
    (ann, bo, cy) = (signed_in("ann"), signed_in("bo"), signed_in("cy"))
    expect counts(bo) == (3, 1, 0) and new_for(bo) == [3] and new_for(cy) == [3, 1]
    ann.send(Server.research.add(kent("Smith")))
    expect counts(ann) == (3, 0, 0)

    // Ann has three, and Bo, Cy and Di have one each. Ed has none.
    expect stored_rows("sightings").size == 6
  })
}

test "an old forum's first mail is at the next 07:00" {
  play_upgraded(() => {
    since = checkpoint()
    wait_until(:tuesday, 6, minute: 59)
    expect since.outgoing_calls("MAIL").is_empty()
    wait_until(:tuesday, 7, minute: 5)
    expect mailed_matches(since, "bo") == [[3]]
    wait_until(:next_tuesday, 12)
    expect since.outgoing_calls("MAIL").size == 1
  })
}

test "on a phone, the three tabs, the choice of a line and a card show at once" with test_tabs {
  play_upgraded(() => {
    bo = signed_in("bo")
    for surname in ["Smyth", "Smythe", "Smithe", "Schmidt"] {
      bo.send(Server.research.add(kent(surname)))
    }

    tab = bo.open_tab("/")
    tab.resize(390, 844)
    expect tab.count(css(".reason")) == 9
    expect tab.texts(css(".more-reasons"))
      == List.filled(3, Text("It matches 2 more of your lines."))
    tab.click(each("Waiting (3)", "New (1)"))
    boxes = tab.bounding_boxes(role(:tab)) + [
      tab.bounding_box(css(".line-select select")),
      tab.bounding_boxes(css(".thread-card h2"))[0],
    ]
    bar = tab.bounding_box(css(".shell > header nav"))
    expect boxes.size == 5 and bar.y < 844
    expect boxes.all(
      it => it.y > 0 and it.y + it.height < bar.y and it.x >= 0 and it.x + it.width <= 390
    )
  })
}

test "in an old forum, mail about matches starts at never for those who had turned mail off" {
  play_upgraded(() => {
    (bo, cy) = (signed_in("bo"), signed_in("cy"))
    expect cy.send(Server.account.me()).match_mail == :off
    expect stored_rows("match_mail_choices").size == 2  // Cy's and Di's
    bo.send(Server.account.set_wants_mail(false))
    cy.send(Server.account.set_match_mail(:weekly))
    restart()
    expect bo.send(Server.account.me()).match_mail == :daily
    expect cy.send(Server.account.me()).match_mail == :weekly
  })
}

// ## From before the allowance

test "posts that an earlier release saved are counted, once" {
  (ann, bo, now) = (backend.fake_user("ann"), backend.fake_user("bo"), Moment.epoch() + 100h)
  var db = State {}

  // Ann has asked on each of the last 30 hours, and Bo has replied 4 times to each query.
  for number in 1..=30 {
    at = now - 1h * (30 - number)
    db.threads.put(number, thread_by("ann", asked_at: at))

    for reply in 1..=4 {
      db.replies.put((31 - number, reply), Reply { author_id: "bo", body: "Try Wye.", sent_at: at })
    }
  }

  add_missing_times(edit db, now)
  db.threads.remove(30)
  add_missing_times(edit db, now)
  expect allowance.spend(edit db.query_times, :queries, ann, now) fails e
    and e.message.ends_with("{now + 5h}")
  for _ in 0..4 { allowance.spend(edit db.reply_times, :replies, bo, now) }
  expect allowance.spend(edit db.reply_times, :replies, bo, now) fails e
    and e.message.ends_with("{now + 1h}")
}

test "queries from before the allowance count against it, even after a restart" {
  scenarios.run(any_build, settings: scene_settings() + ["BUILD=busy"], () => {
    wait(1m)
    start(["BUILD=new"])
    for _ in 0..2 {
      expect signed_in("ann").send(Server.threads.ask(about(kent("Smith")))) fails e
        and e.code == "over_allowance"
      restart()
    }
  })
}

// ## From before a reply's mail outlasted an outage

test "a mail that an earlier release gave up is sent after all" {
  scenarios.run(any_build, settings: scene_settings() + ["BUILD=new"], () => {
    forum = with_two_queries()
    set_peer("smtp", :down)
    reply(forum.bo, 1, "Try Wye.")
    kill()
    start(["BUILD=giving_up"])
    wait(1h)
    expect forum.opened.was_logged("gave up on")
    set_peer("smtp", :ok)
    for _ in 0..2 {
      start(["BUILD=new"])
      wait(1m)
      expect forum.mailed_replies("ann") == ["Try Wye."]
    }
  })
}

// ## From before replies saved their runs

test "a run from an earlier release ends a day after the reply that it mailed" {
  expect is_mailed(with_old_replies([0, 23, 46]), at(47))
  expect not is_mailed(with_old_replies([0, 24, 46]), at(47))

  var db = with_old_replies([0, 23, 46])
  _ = db.replies.update((1, 2), reply => { reply.author_id = "cy" })
  expect not is_mailed(db, at(47))
}

test "a run from an earlier release has been ended by a move since it began" {
  var db = with_old_replies([0, 1])
  offset = each(0, 1, 2)
  db.moves.put(2, Move { kept: 1, offset })
  expect is_mailed(db, at(2)) == (offset > 0)
  _ = db.replies.update((1, 1), reply => { reply.first_thread = 2 })
  expect is_mailed(db, at(2))
}

test "in an earlier release's run, the next reply takes a removed one's place" {
  (author_id, first_thread) = (each("bo", "cy"), each(none, some(2)))
  next = Reply { author_id, body: "Try Wye.", sent_at: Moment.epoch(), first_thread }
  var db = State {}
  db.replies.put((1, 2), next)
  notice = Notice { member_id: "ann", thread: 1, reply: 1, author_id: "bo" }
  expect (reply_mail.owed_reply(db, notice) is not none)
    == (author_id == "bo" and first_thread is none)
}
