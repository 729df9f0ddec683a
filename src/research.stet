// A member's own research list, which nobody else can see.
import calls { Edit, Seen }
import server/backend { User }
import server/private_rows { Private }
import ../share/line { Line }
import ./access { OwnLine }
import ./state { Interest, max_lines, State }

export query list(user: User, db: State) -> List<OwnLine> { access.own_lines(db, user) }

export mutation add(user: User, edit db: State, line: Line) {
  claim changes_only_lines(old db, db)
  claim if succeeds {
    any added: Int {
      access.line_at(old db, user, added) is none
        and sets_line(old db, db, user, added, line.tidied())
    }
  }

  if db.lines.count_under(user.id) >= max_lines {
    fail calls.invalid("Your list has room for {max_lines} lines. Remove one to add another.")
  }

  number = (access.own_lines(db, user).last()?.number else 0) + 1
  save(edit db, user, number, line.tidied())
}

export mutation change(user: User, edit db: State, number: Int, change: Edit<Line>) -> Line {
  claim changes_only_lines(old db, db)
  claim if succeeds { sets_line(old db, db, user, number, result) }

  line = change.over(access.own_line(db, user, number)).tidied()
  save(edit db, user, number, line)
  line
}

export mutation remove(user: User, edit db: State, seen: Seen<OwnLine>) {
  claim changes_only_lines(old db, db)
  claim if succeeds { sets_line(old db, db, user, seen.value.number, none) }

  number = seen.value.number
  seen.check_unchanged(OwnLine { number, line: access.own_line(db, user, number) })
  db.lines.remove((user.id, number))
}

fn save(edit db: State, user: User, number: Int, line: Line) {
  claim if succeeds { sets_line(old db, db, user, number, line) }

  access.check_is_active(db, user)
  if access.own_lines(db, user).any(own => own.number != number and own.line.is_same_as(line)) {
    fail calls.invalid("That line is already on your list.")
  }

  db.lines.put((user.id, number), Private(user.id, Interest { line }))
}

// The list has `line` at this number, and none of its other lines has been lost or changed.
spec fn sets_line(before: State, after: State, user: User, number: Int, line: Line?) -> Bool {
  access.line_at(after, user, number) == line and every other: Int {
    if other != number {
      access.line_at(after, user, other) == access.line_at(before, user, other)
    }
  }
}

// So nothing about a line is saved where others could read it.
spec fn changes_only_lines(before: State, after: State) -> Bool {
  identical(after, State { ..before, lines: after.lines })
}
