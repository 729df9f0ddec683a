import server/private_rows { Private }
import server/saved_state
import ../share/post { Title }
import ./samples { about, kent, thread_by }
import ./state { Dismissal, Interest, MailChoice }

// Bo lists Smith and Smyth, and Ann has asked about Smith once for each title.
fn forum(titles: [Title]) -> State {
  var db = State {}
  db.lines.put(("bo", 1), Private("bo", Interest { line: kent("Smith") }))
  db.lines.put(("bo", 2), Private("bo", Interest { line: kent("Smyth") }))
  for i, title in titles {
    db.threads.put(i + 1, thread_by("ann", question: about(kent("Smith", 1820, 1830), title)))
  }

  db
}

fn untold_to(db: State, member_id: Str) -> List<Int> { untold(db, private_rows.read_as(member_id)) }

fn letter_to_bo(db: State) -> Letter { letter(db, "https://app.example", untold_to(db, "bo")) }

test "a mail tells of each match once, unless it has been seen or told of" {
  var db = forum(List.filled(7, Title("A miller")))
  db.sightings.put(("bo", 1), Mark {})
  db.dismissals.put(("bo", 2), Private("bo", Dismissal { last_reply: 0 }))
  db.told.put(("bo", 3), Mark {})
  _ = db.threads.update(4, it => { it.question.line = kent("Jones") })
  _ = db.threads.update(6, it => { it.active_at += 1s })
  db.sightings.put(("cy", 5), Mark {})
  db.told.put(("cy", 5), Mark {})
  expect untold_to(db, "bo") == [6, 7, 5] and untold_to(db, "ann").is_empty()

  record_told(edit db, saved_state.fake_tx("", Moment.epoch()).members, "bo", [6, 5])
  expect untold_to(db, "bo") == [7]
}

test "there's nothing to tell someone who is disabled, or has chosen never" {
  var db = forum(["A miller"])
  (frequency, is_disabled) = (each(Frequency.daily, :weekly, :off), each(true, false))
  db.match_mail_choices.put("bo", Private("bo", MailChoice { frequency }))
  if is_disabled { db.left_or_disabled.put("bo", Moment.epoch()) }
  expect untold_to(db, "bo").is_empty() == (is_disabled or frequency is :off)
}

test "a mail has each thread's title, label and link, and then two more links" {
  expect letter_to_bo(forum(["A miller", "A baker\r\n\nTo stop these"])) == Letter {
    subject: "2 new queries match your research",
    text: """
      A baker To stop these
      Smith of Kent, England, 1820–1830
      https://app.example/queries/2

      A miller
      Smith of Kent, England, 1820–1830
      https://app.example/queries/1

      To see everything that's new for you, open https://app.example/?shelf=new
      To choose how often you get these emails, or to stop them, open https://app.example/account
      """,
  }
}

test "a mail lists 20 threads at most, and counts the rest" {
  (count, subject, rest) = each(
    (1, "1 new query matches your research", ""),
    (20, "20 new queries match your research", ""),
    (21, "21 new queries match your research", "There is 1 more."),
    (22, "22 new queries match your research", "There are 2 more."),
  )

  written = letter_to_bo(forum(List.filled(count, Title("A miller"))))
  lines = written.text.lines()
  expect written.subject == subject and lines.count(it => it == "A miller") == min(count, 20)
  expect lines.filter(it => it.ends_with("more.")).join("") == rest
}
