import test_tabs { css, role }
import server/members
import server/saved_state { Tx }
import server/scenarios { checkpoint, start, stored_rows, wait }
import server/store
import ./account { signed_in }
import ./mailboxes { mailed_matches }
import ./main { scene_settings }
import ./samples { about, kent, thread_by }
import ./scenes { restart, wait_until }
import ./sightings { counts, new_for }
import ./state { Dismissal, Interest, InterestIndexes, Replies, Reply, Thread, Threads }
import ./research
import ./threads

with scenarios

// The tables that these scenes use, as the release before saved them.
type OldState {
  names: store.Table<Text, Text> = store.Table(),
  former_members: store.Table<Text, Moment> = store.Table(),
  mail_refusals: store.Table<Text, Moment> = store.Table(),
  lines: store.Table<(Text, Int), Private<Interest>, store.InMemory, InterestIndexes> =
    store.Table(),
  dismissals: store.Table<(Text, Int), Private<Dismissal>> = store.Table(),
  threads: Threads = store.Table(),
  last_thread: Int = 0,
  replies: Replies = store.Table(),
}

OldState is store.Tables

OldState is saved_state.Stored {
  keeps_members = true
  keeps_jobs = true
  fn rules(_before: OldState, _after: OldState, edit _tx: Tx) {}
}

const old_database = saved_state.Database<OldState>.new()

// Ann has asked three queries. Bo has replied to the first. He dismissed the second, and Cy's reply
// brought it back. Cy has turned off mail about replies. Di, who is disabled, has turned it off
// too, and Ed has left. Both of them have replied to the first.
fn save_old_forum() {
  with saved_state.Store = old_database.open(state.store_options) {
    password = members.hash_password("a-password", old_database)
    old_database.change(rules.no_caller(), (db, tx) => {
      var ids = List<Text>()
      for name in ["ann", "bo", "cy", "di", "ed"] {
        id = copy members.add_account(edit tx, "{name}@example.com", password, old_database).id
        db.names.put(id, name)
        ids.push(id)
      }

      [ann, bo, cy, di, ed] = ids else panic("there are five")
      for id in [bo, cy, di] {
        db.lines.put((id, 1), Private(id, Interest { line: kent("Smith") }))
      }

      for number in 1..=3 {
        db.last_thread = number
        question = about(kent("Smith", 1820, 1830), "Query {number}")
        db.threads.put(number, Thread {
          ..thread_by(ann, question: question, asked_at: tx.now),
          last_reply: [3, 1, 0][number - 1],
        })
      }

      for (key, author_id) in [((1, 1), bo), ((1, 2), di), ((1, 3), ed), ((2, 1), cy)] {
        db.replies.put(key, Reply { author_id, body: "Try Wye.", sent_at: tx.now })
      }

      db.dismissals.put((bo, 2), Private(bo, Dismissal { last_reply: 0 }))
      for id in [cy, di] { db.mail_refusals.put(id, tx.now) }
      members.disable(edit tx, di, members.allowed_by_app(), old_database)
      members.remove_account(edit tx, ed, members.allowed_by_app(), old_database)
      for id in [di, ed] { db.former_members.put(id, tx.now) }
    })

    old_database.close()
  }
}

// Ann has just asked 20 queries.
fn save_busy_forum() {
  with saved_state.Store = old_database.open(state.store_options) {
    password = members.hash_password("a-password", old_database)
    old_database.change(rules.no_caller(), (db, tx) => {
      ann = copy members.add_account(edit tx, "ann@example.com", password, old_database).id
      db.names.put(ann, "ann")
      for number in 1..=20 { db.threads.put(number, thread_by(ann, asked_at: tx.now)) }
      db.last_thread = 20
    })

    old_database.close()
  }
}

// BUILD says which program a start runs: this release, or one that stands for an earlier one.
fn any_build() -> u8 {
  if Env.get("BUILD") == "new" { return main.main() }
  (if Env.get("BUILD") == "busy" { save_busy_forum() } else { save_old_forum() }) catch e {
    panic("the old forum wasn't saved: {e}")
  }

  0
}

// Starts this release on the old forum, on Monday at noon.
fn play_upgraded(scene: fn()) {
  scenarios.run(any_build, settings: scene_settings(), () => {
    wait(3h)
    start(["BUILD=new"])
    scene()
  })
}

test "in an old forum, members have seen just what they wrote in or dismissed" {
  play_upgraded(() => {
    (ann, bo, cy) = (signed_in("ann"), signed_in("bo"), signed_in("cy"))
    expect counts(bo) == (3, 1, 0) and new_for(bo) == [3] and new_for(cy) == [3, 1]
    ann.send(Server.research.add(kent("Smith")))
    expect counts(ann) == (3, 0, 0)

    // Ann has three, and Bo, Cy and Di have one each. Ed has none.
    expect stored_rows("sightings").size == 6
  })
}

test "an old forum's first mail is at the next 07:00" {
  play_upgraded(() => {
    since = checkpoint()
    wait_until(:tuesday, 6, minute: 59)
    expect since.outgoing_calls("MAIL").is_empty()
    wait_until(:tuesday, 7, minute: 5)
    expect mailed_matches(since, "bo") == [[3]]
    wait_until(:next_tuesday, 12)
    expect since.outgoing_calls("MAIL").size == 1
  })
}

test "on a phone, the three tabs, the choice of a line and a card show at once" with test_tabs {
  play_upgraded(() => {
    bo = signed_in("bo")
    for surname in ["Smyth", "Smythe", "Smithe", "Schmidt"] {
      bo.send(Server.research.add(kent(surname)))
    }

    tab = bo.open_tab("/")
    tab.resize(390, 844)
    expect tab.count(css(".reason")) == 9
    expect tab.texts(css(".more-reasons"))
      == List.filled(3, Text("It matches 2 more of your lines."))
    tab.click(each("Waiting (3)", "New (1)"))
    boxes = tab.bounding_boxes(role(:tab)) + [
      tab.bounding_box(css(".line-select select")),
      tab.bounding_boxes(css(".thread-card h2"))[0],
    ]
    bar = tab.bounding_box(css(".shell > header nav"))
    expect boxes.size == 5 and bar.y < 844
    expect boxes.all(
      it => it.y > 0 and it.y + it.height < bar.y and it.x >= 0 and it.x + it.width <= 390
    )
  })
}

test "only those who had already turned off mail about replies start at never" {
  play_upgraded(() => {
    (bo, cy) = (signed_in("bo"), signed_in("cy"))
    expect cy.send(Server.account.me()).match_mail == :off
    expect stored_rows("match_mail_choices").size == 2  // Cy's and Di's
    bo.send(Server.account.set_wants_mail(false))
    cy.send(Server.account.set_match_mail(:weekly))
    restart()
    expect bo.send(Server.account.me()).match_mail == :daily
    expect cy.send(Server.account.me()).match_mail == :weekly
  })
}

test "queries from before the allowance count against it, even after a restart" {
  scenarios.run(any_build, settings: scene_settings() + ["BUILD=busy"], () => {
    wait(1m)
    start(["BUILD=new"])
    for _ in 0..2 {
      expect signed_in("ann").send(Server.threads.ask(about(kent("Smith")))) fails e
        and e.code == "over_allowance"
      restart()
    }
  })
}
