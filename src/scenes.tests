// The steps that scenes of every kind take.
import time
import server/scenarios { TestClient, checkpoint, kill, start, wait }
import ../share/line { Line }
import ../share/post { Body, Title }
import ./account { joined }
import ./replies
import ./research
import ./samples { about }
import ./threads

pub fn ask(member: TestClient, line: Line, title: Title) {
  _ = member.send(Server.threads.ask(about(line, title)))
}

// This leaves time for the reply to be mailed.
pub fn reply(author: TestClient, thread: Int, words: Str) {
  author.send(Server.replies.add(thread, Body(words)))
  wait(1s)
}

// Returns a new member who is researching these lines.
pub fn researcher(name: Str, lines: [Line]) -> TestClient {
  member = joined(name)
  for line in lines { member.send(Server.research.add(line)) }
  member
}

// Starts the server again after a crash.
pub fn restart() {
  kill()
  start([])
}

// A scene begins on the first of these, just after 09:00.
pub type Day =
  | monday
  | tuesday
  | wednesday
  | thursday
  | friday
  | saturday
  | sunday
  | next_monday
  | next_tuesday

pub fn moment_of(day: Day, hour: Int, minute: Int) -> Moment {
  first_midnight = time.parse("2027-03-01T00:00:00Z") else panic("that's a time")
  first_midnight + 24h * Int(day) + 1h * hour + 1m * minute
}

pub fn wait_until(day: Day, hour: Int, minute: Int = 0) {
  wait(Duration.from_ms(moment_of(day, hour, minute).ms() - checkpoint().at))
}
