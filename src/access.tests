import calls { Edit, Seen }
import server/access_test { Customer }
import server/scenarios { TestClient, anonymous, wait }
import server/two_worlds
import ../share/pair { Pair }
import ./account { joined, signed_in }
import ./bulk_removal { Post }
import ./dismissals { dismissal }
import ./main { play }
import ./people { invited }
import ./browse { SearchText }
import ./samples { about, kent, knowles, line_in }
import ./scenes { ask, researcher }
import ./spellings
import ./threads
import ./replies
import ./research
import ./sightings
import ./duplicates

// This fails if a user can see or change what's another's, or use what's only for staff. It finds
// each export by itself. What the forum is meant to share is listed here.
test "each route keeps users apart" with scenarios {
  set_time_limit(5m)
  access_test.run(play, set_up_users, [
    :shared("/_calls/account/join"),
    :shared("/_calls/reset/*"),
    :shared("/_calls/browse/search"),
    :shared("/_calls/threads/one"),
    :shared("/_calls/replies/list"),
    :shared("/_calls/replies/add"),
    :shared("/_calls/dismissals/dismiss"),  // Anyone may dismiss any thread, for themselves.
    :shared("/_calls/sightings/mark"),      // The same goes for seeing one.
    :shared("/_calls/spellings/links"),
  ])
}

// The test above lets a `:shared` route send anything. Those below play a scene twice, changing
// only a secret, and fail if any route then sends an outsider something different.
test "only a moderator can tell what a member's email address is" with scenarios {
  set_time_limit(5m)
  two_worlds.run(play, worlds => {
    (admin, (bo, _)) = (signed_in("admin"), invited("bo"))
    take_part(bo)
    _ = worlds.secretly_either(
      owner: admin,
      outsiders: [bo, anonymous()],
      () => admin.post_call(Server.people.invite("Ann", "ann@example.com", :member)),
      () => admin.post_call(Server.people.invite("Ann", "amy@example.com", :member)),
    )
  })
}

// An asker's count is meant to tell them that somebody matches. Ann's new line lies within one that
// she already has, so it changes no count, and nothing at all may differ.
test "apart from an asker's count, nobody can tell that a member has a line" with scenarios {
  set_time_limit(5m)
  two_worlds.run(play, worlds => {
    (ann, bo, admin) = (joined("ann"), joined("bo"), signed_in("admin"))
    ann.send(Server.research.add(kent("Smith", 1000, 2100)))
    ask(bo, kent("Smith"), "A miller")
    _ = worlds.secretly(
      owner: ann,
      outsiders: [copy bo, copy admin, anonymous()],
      () => ann.post_call(Server.research.add(kent("Smith"))),
    )

    take_part(bo)
    take_part(admin)
  })
}

// In the next three scenes no query matches the secret line, and only Ann researches its code and
// its county. So they'd catch a reply that told what's being researched.
fn pugh() -> Line { line_in("Shropshire, England", "Pugh", 1700, 1750) }

fn walsh() -> Line { line_in("Cork, Ireland", "Walsh", 1900, 1920) }

// Ann begins with these lines, and then makes the call in one world only.
fn check_is_secret<T: Owned>(lines: [Line], call: calls.ExportCall<T>) {
  two_worlds.run(play, worlds => {
    (ann, bo, admin) = (researcher("ann", lines), joined("bo"), signed_in("admin"))
    ask(bo, kent("Smith"), "A miller")
    reply = worlds.secretly(
      owner: ann,
      outsiders: [copy bo, copy admin, anonymous()],
      () => ann.post_call(call),
    )
    expect reply.status() == 200
    for member in [bo, admin] {
      take_part(member)
      fish_for(member, pugh())
    }
  })
}

// Does all that a member can with a line, short of asking a query that would match it.
fn fish_for(member: TestClient, line: Line) {
  _ = member.send(
    Server.browse.search(:everything, SearchText(line.surname), SearchText(line.county), 1)
  )
  member.send(Server.spellings.suggest(Pair { first: line.surname, second: "Hugh" }))
  ask(member, Line { ..line, first_year: 2000, last_year: 2000 }, "Too late")
  ask(member, Line { ..line, county: "Devon, England" }, "Elsewhere")
  ask(member, Line { ..line, surname: "Brown" }, "Another name")
  member.send(Server.research.add(line))
  member.send(Server.research.remove(Seen.of(OwnLine { number: 2, line })))
}

test "nobody can tell that a member has begun a list, if no query matches it" with scenarios {
  set_time_limit(5m)
  check_is_secret([], Server.research.add(pugh()))
}

test "nobody can tell that a member has changed a line to another family" with scenarios {
  set_time_limit(5m)
  check_is_secret([pugh()], Server.research.change(1, Edit.of(pugh(), walsh())))
}

test "nobody can tell that a member has removed a line" with scenarios {
  set_time_limit(5m)
  check_is_secret([pugh()], Server.research.remove(Seen.of(OwnLine { number: 1, line: pugh() })))
}

test "an asker learns that one member matches, but not which, or by what line" with scenarios {
  set_time_limit(5m)
  two_worlds.run(play, worlds => {
    (ann, bo, admin) = (joined("ann"), joined("bo"), signed_in("admin"))
    ask(admin, kent("Smith"), "A miller")
    _ = worlds.secretly_either(
      owner: ann,
      outsiders: [copy admin, anonymous()],
      () => ann.post_call(Server.research.add(kent("Smith"))),
      () => bo.post_call(Server.research.add(kent("Smyth", 1700, 1800))),
    )

    take_part(admin)
  })
}

test "nobody can tell what a member has dismissed" with scenarios {
  set_time_limit(5m)
  two_worlds.run(play, worlds => {
    (ann, bo, admin) = (researcher("ann", [kent("Brown")]), joined("bo"), signed_in("admin"))
    ask(bo, kent("Brown"), "A miller")
    _ = worlds.secretly(
      owner: ann,
      outsiders: [copy bo, copy admin, anonymous()],
      () => ann.post_call(dismissal(1, 0)),
    )

    take_part(bo)
    take_part(admin)
  })
}

test "nobody can tell what a member has seen" with scenarios {
  set_time_limit(5m)
  check_is_secret([kent("Smith")], Server.sightings.mark([1]))
}

test "nobody can tell how often a member has chosen to be mailed" with scenarios {
  set_time_limit(5m)
  check_is_secret([kent("Smith")], Server.account.set_match_mail(:off))
}

test "neither the asker nor staff can tell whether a member has been mailed" with scenarios {
  set_time_limit(5m)
  two_worlds.run(play, worlds => {
    (ann, bo) = (joined("ann"), researcher("bo", [kent("Smith")]))
    ((mo, _), admin) = (invited("mo", :moderator), signed_in("admin"))
    ask(ann, kent("Smith"), "A miller")
    _ = worlds.secretly(
      owner: bo,
      outsiders: [copy ann, copy mo, copy admin],
      () => bo.post_call(Server.account.set_match_mail(:off)),
    )

    wait(24h, jumps: 2)
    for member in [ann, mo, admin] { take_part(member) }
  })
}

test "a visitor can't tell what members have written" with scenarios {
  set_time_limit(5m)
  two_worlds.run(play, worlds => {
    (ann, admin) = (joined("ann"), signed_in("admin"))
    _ = worlds.secretly(owner: ann, outsiders: [anonymous()], () => {
      ask(ann, kent("Smith"), "A miller")
      admin.send(Server.spellings.link(knowles()))
      ann.post_call(Server.replies.add(1, "Any news?"))
    })
  })
}

test "a moderator can't tell who made a suggestion, and a member sees nobody else's"
    with scenarios {
  set_time_limit(5m)
  two_worlds.run(play, worlds => {
    (ann, bo, cy, admin) = (joined("ann"), joined("bo"), joined("cy"), signed_in("admin"))
    bo.send(Server.spellings.suggest(Pair { first: "Price", second: "Rice" }))
    _ = worlds.secretly_either(
      owner: ann,
      outsiders: [copy admin],
      () => ann.post_call(Server.spellings.suggest(knowles())),
      () => cy.post_call(Server.spellings.suggest(knowles())),
    )

    expect bo.send(Server.spellings.suggestions()).size == 1
    take_part(admin)
  })
}

// Makes the calls whose arguments `two_worlds` can't make up, so that their replies are compared.
fn take_part(member: TestClient) {
  member.send(Server.research.add(kent("Smith")))
  _ = member.send(Server.research.change(1, Edit.of(kent("Smith"), kent("Smyth"))))
  member.send(Server.research.add(kent("Jones")))
  member.send(Server.research.remove(Seen.of(OwnLine { number: 2, line: kent("Jones") })))
  number = member.send(Server.threads.ask(about(kent("Brown"))))
  member.send(dismissal(number, 0))

  // This is refused unless they're staff.
  again = member.send(Server.threads.ask(about(kent("Brown"))))
  member.send(Server.replies.add(again, "Try Wye."))
  _ = member.post_call(Server.duplicates.remove(threads.as_seen(member, again), number))
  member.send(Server.threads.remove(threads.as_seen(member, number)))
}

// List what a lower role may use after `except`, so that a route that's added later is refused too.
const only_for_admins = """
  /_calls/people/* except /_calls/people/list /_calls/people/invite /_calls/people/withdraw
  /_calls/people/set_disabled
  """

// This is called for each of two users, on one server. If the test can't make an export work, it
// prints a line to add here, and a release waits for that.
fn set_up_users(name: Str) -> Customer {
  (user, signed_out, admin) = (joined(name), joined("old-{name}"), signed_in("admin"))
  expect signed_out.post("/_calls/sign_out", "").status() == 204
  ((moderator, _), (leaver, leaver_id)) =
    (invited("moderator-{name}", :moderator), invited("left-{name}", :moderator))
  for member in [copy user, copy leaver] { member.send(Server.research.add(kent(name))) }
  _ = user.send(Server.research.change(1, Edit.of(kent(name), kent(name, 1700))))
  question = about(kent("Brown"), "Asked by {name}")
  thread = user.send(Server.threads.ask(question))
  _ = user.send(
    Server.threads.change(thread, Edit.of(question, about(kent("Browne"), question.title)))
  )
  user.send(Server.replies.add(thread, "From {name}"))
  _ = user.send(Server.replies.change(thread, 1, Edit.of("From {name}", "Love from {name}")))

  // This has no replies, so it can be removed.
  _ = threads.as_seen(user, user.send(Server.threads.ask(question)))

  // Someone who has left has a query, so that all their posts can be removed.
  flooder = joined("flooder-{name}")
  flood = flooder.send(Server.threads.ask(about(kent("Brown"))))
  flooder.send(Server.account.leave())
  _ = admin.send(Server.bulk_removal.plan(Post { thread: flood }))
  Customer {
    people: [user],
    staff: [copy admin, copy moderator],  // They may see every user's data.
    staff_only: [
      "/_calls/people/*", "/_calls/spellings/link", "/_calls/spellings/unlink",
      "/_calls/spellings/decline", "/_calls/bulk_removal/*", "/_calls/duplicates/*",
    ],
    refused: [(signed_out, "/_calls/account/me"), (moderator, only_for_admins)],
    leavers: [(leaver, admin.new_call(Server.people.set_disabled(leaver_id, true)))],
  }
}
