import ./state { Move, Reply, State }

fn at(hour: Int) -> Moment { Moment.epoch() + 1h * hour }

// Query 1 has Bo's replies at these hours, as an earlier release saved them.
fn with_old_replies(hours: [Int]) -> State {
  var db = State {}
  for i, hour in hours {
    db.replies.put((1, i + 1), Reply { author_id: "bo", body: "Try Wye.", sent_at: at(hour) })
  }

  db
}

fn is_mailed(db: State, now: Moment) -> Bool {
  run_for(db.replies, db.moves, (1, 99), "bo", now).first == (1, 99)
}

test "a run lasts for exactly 24 hours, even if its first reply has been removed" {
  var db = with_old_replies([0])
  run = run_for(db.replies, db.moves, (1, 2), "bo", at(1))
  db.replies.put((1, 2), Reply { author_id: "bo", body: "Or Chilham.", sent_at: at(1), run })
  if each(true, false) { db.replies.remove((1, 1)) }
  expect not is_mailed(db, at(24) - 1ms) and is_mailed(db, at(24))
}

test "a run from an earlier release ends a day after the reply that it mailed" {
  expect is_mailed(with_old_replies([0, 23, 46]), at(47))
  expect not is_mailed(with_old_replies([0, 24, 46]), at(47))

  var db = with_old_replies([0, 23, 46])
  _ = db.replies.update((1, 2), reply => { reply.author_id = "cy" })
  expect not is_mailed(db, at(47))
}

test "a run from an earlier release has been ended by a move since it began" {
  var db = with_old_replies([0, 1])
  offset = each(0, 1, 2)
  db.moves.put(2, Move { kept: 1, offset })
  expect is_mailed(db, at(2)) == (offset > 0)
  _ = db.replies.update((1, 1), reply => { reply.first_thread = 2 })
  expect is_mailed(db, at(2))
}
