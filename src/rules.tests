// These tests break each rule on purpose. The mutations never do, so nothing else would notice if
// a rule were weakened or left out of `State.rules`.
import server/private_rows { Private }
import server/saved_state
import ./roles { Role }
import ./samples { about, kent }
import ./state { Interest, Thread }

fn thread_by(asker_id: Str) -> Thread {
  Thread { asker_id, question: about(kent("Smith")), asked_at: Moment.epoch() }
}

// Ann has a line, and has asked query 1.
fn forum() -> State {
  var db = State {}
  db.lines.insert(("ann", 1), Private("ann", Interest { line: kent("Smith") }))
  db.threads.insert(1, thread_by("ann"))
  db
}

// Returns whether the rules let this person make this edit to the forum. Mo is a moderator.
fn is_allowed(user_id: Str, make_edit: fn(edit State)) -> Bool {
  before = forum()
  role = if user_id == "mo" { Role.moderator } else { Role.member }
  var after = copy before, tx = saved_state.fake_tx(user_id, Moment.epoch(), role.rank())
  make_edit(edit after)
  saved_state.run_rules(before, after, edit tx)
  tx.broken_rule is none
}

test "only a moderator sets someone else's name" {
  expect is_allowed(each("ann", "mo"), db => db.names.put("ann", "Ann"))
  expect not is_allowed("bo", db => db.names.put("ann", "Ann"))
}

test "only its owner changes a research list" {
  who = each("ann", "bo", "mo")
  expect is_allowed(who, db => db.lines.put(("ann", 2), Private("ann", Interest {
    line: kent("Smith"),
  }))) == (who == "ann")

  expect is_allowed(who, db => db.lines.remove(("ann", 1))) == (who == "ann")
  expect not is_allowed(who, db => db.lines.put(("ann", 1), Private("bo", Interest {
    line: kent("Smith"),
  })))
}

test "a research list stays within its limit" {
  size = each(200, 201)
  is_saved = is_allowed("bo", db => {
    for number in 1..=size {
      db.lines.put(("bo", number), Private("bo", Interest { line: kent("Smith") }))
    }
  })

  expect is_saved == (size == 200)
}

test "only its asker writes or edits a query" {
  who = each("ann", "bo", "mo")
  expect is_allowed(who, db => db.threads.put(2, thread_by("ann"))) == (who == "ann")
  expect is_allowed(who, db => _ = db.threads.update(1, it => { it.question.title = "Other" }))
    == (who == "ann")
  expect not is_allowed(who, db => db.threads.put(1, thread_by("bo")))
}
