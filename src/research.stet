// A member's own research list, which nobody else can see.
import server/backend { User }
import server/private_rows { Private }
import ../share/line { Line }
import ./access { OwnLine }
import ./state { Interest, State }

export query list(user: User, db: State) -> List<OwnLine> { access.own_lines(db, user) }

export mutation add(user: User, edit db: State, line: Line) {
  last_number = access.own_lines(db, user).last()?.number else 0
  db.lines.insert((user.id, last_number + 1), Private(user.id, Interest { line }))
}
