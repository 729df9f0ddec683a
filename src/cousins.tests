import calls { Edit, Seen }
import test_tabs { BrowserTab, css }
import server/scenarios { TestClient, anonymous, becomes_true }
import ./access { OwnLine }
import ./account { joined, signed_in }
import ./browse
import ./dismissals { dismissal }
import ./main { play }
import ./matching { Joined, Sketch, model_matches }
import ./people { invited }
import ./research
import ./samples { about, add_link, kent, knowles, line_in, thread_by }
import ./scenes { ask, researcher, restart }
import ./spellings
import ./threads

fn count_for(member: TestClient) -> Size? { member.send(Server.threads.one(1)).cousin_count }

fn listed_counts(member: TestClient) -> List<Size?> {
  member.send(Server.browse.search(:everything, "", "", 1)).threads.map(it => it.cousin_count)
}

fn figure(tab: BrowserTab) -> List<Text> { tab.texts(css(".figure")) }

test "an asker sees each matching member counted once, and not themselves"
    with scenarios, test_tabs {
  play(() => {
    ann = researcher("ann", [kent("Knowles")])
    ask(ann, kent("Knowles"), "A miller")
    tab = ann.open_tab("/queries/1")
    expect figure(tab) == ["0 members match your query"]

    bo = researcher("bo", [kent("Knowles"), kent("Knolls")])
    _ = researcher("cy", [kent("Noles")])
    _ = researcher("di", [
      kent("Knowles", 1851, 1900),
      line_in("Essex, England", "Knowles", 1800, 1850),
    ])
    bo.send(dismissal(1, 0))
    expect becomes_true(15s, () => figure(tab) == ["1 member matches your query"])

    invited("mo", :moderator).0.send(Server.spellings.link(knowles()))
    expect becomes_true(15s, () => figure(tab) == ["2 members match your query"])
  })
}

test "nobody but the asker is given the count, and a disabled member is still in it"
    with scenarios {
  play(() => {
    (ann, (bo, bo_id), (mo, _)) = (joined("ann"), invited("bo"), invited("mo", :moderator))
    ask(ann, kent("Smith"), "A miller")
    bo.send(Server.research.add(kent("Smyth")))
    expect count_for(ann) == 1 and count_for(bo) is none and count_for(mo) is none

    mo.send(Server.people.set_disabled(bo_id, true))
    expect count_for(ann) == 1
    mo.send(Server.people.set_disabled(bo_id, false))
    expect count_for(ann) == 1
  })
}

test "a moderator can't find a member's years by disabling them" with scenarios {
  play(() => {
    ((bo, bo_id), (mo, _)) = (invited("bo"), invited("mo", :moderator))
    bo.send(Server.research.add(kent("Smith", 1812, 1847)))
    for year in [1811, 1812, 1847, 1848] { ask(mo, kent("Smith", year, year), "In {year}") }
    expect listed_counts(mo) == [0, 1, 1, 0]

    mo.send(Server.people.set_disabled(bo_id, true))
    expect listed_counts(mo) == [0, 1, 1, 0]
    restart()
    expect listed_counts(mo) == [0, 1, 1, 0]
    expect anonymous().send(Server.account.sign_in("bo@example.com", "a-password")) fails _
    mo.send(Server.people.set_disabled(bo_id, false))
    expect listed_counts(mo) == [0, 1, 1, 0]

    signed_in("bo").send(Server.account.leave())
    expect listed_counts(mo) == [0, 0, 0, 0]
  })
}

test "a count follows the lines and the label, and is the same in a search" with scenarios {
  play(() => {
    (ann, bo) = (joined("ann"), researcher("bo", [kent("Smith"), kent("Jones")]))
    _ = researcher("cy", [kent("Jones")])
    ask(ann, kent("Smith"), "Who were they?")
    ask(bo, kent("Jones"), "A baker")
    expect listed_counts(ann) == [none, 1] and listed_counts(bo) == [1, none]

    _ = bo.send(Server.research.change(1, Edit.of(kent("Smith"), kent("Smith", 1851, 1900))))
    expect count_for(ann) == 0 and listed_counts(ann) == [none, 0]
    _ = ann.send(Server.threads.change(1, Edit.of(about(kent("Smith")), about(kent("Jones")))))
    expect count_for(ann) == 2 and listed_counts(ann) == [none, 2]
    bo.send(Server.research.remove(Seen.of(OwnLine { number: 2, line: kent("Jones") })))
    expect count_for(ann) == 1 and listed_counts(ann) == [none, 1]
  })
}

test "a reader takes up a query's line, and can then dismiss it from its page"
    with scenarios, test_tabs {
  play(() => {
    ann = joined("ann")
    ask(ann, kent("Smith"), "A miller")
    tab = joined("bo").open_tab("/queries/1")
    expect tab.count(css(".cousins")) == 0
    tab.click("Add this line to my research")
    expect tab.is_visible("Matches your Smith line. You share the years 1800–1850.")
    expect count_for(ann) == 1

    tab.click(css("aside button"))
    expect tab.is_visible("You've dismissed this query. It will come back if it gets a new reply.")
  })
}

type Member = asker | disabled | bo | cy | di

test "the members who match a query are just those that the model finds" (
  label: Sketch,
  lines: List<(Member, Sketch)>,
  links: List<Joined>,
) {
  var db = State {}, expected = Set<Text>()
  db.left_or_disabled.put("disabled", Moment.epoch())
  for link in links { add_link(edit db, link.pair()) }
  for number, (member, line) in lines {
    db.lines.put((member.name, number), Private(member.name, Interest { line: line.line() }))
    if member is not :asker and model_matches(line, label, links) { expected.add(member.name) }
  }

  thread = thread_by("asker", question: about(label.line()))
  expect matching_members(db, thread) == expected
}
