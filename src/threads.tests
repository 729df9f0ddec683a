import test_tabs { BrowserTab, css }
import server/scenarios { TestClient, anonymous, wait }
import ./account { joined, signed_in }
import ./duplicates { moving }
import ./main { play }
import ./people { invited }
import ./replies
import ./research { fill_line }
import ./samples { about, kent }

with scenarios

test "a query is posted once, whatever the network does" with test_tabs {
  play(() => {
    ann = joined("ann")
    tab = ann.open_tab("/ask")
    fill_line(tab, "Smith", "Kent, England", 1800, 1850)
    tab.type("Title", "Who was Hannah?")
    tab.type("What you know, and what you're looking for", "Baptized at Wye.")
    tab.set_network(each(:ok, :lost_request(1), :lost_reply(1)))
    tab.click("Post query")
    wait(45s)
    expect tab.address() == "/queries/1"
    expect ann.send(Server.threads.one(2)) fails e and e.kind is :not_found
  })
}

test "every member can read a thread, and no visitor can" with test_tabs {
  play(() => {
    number = joined("ann").send(Server.threads.ask(about(kent("Smith"), "Who was <Hannah>?")))
    tab = joined("bo").open_tab("/queries/{number}")
    expect tab.texts(css("h1")) == ["Who was <Hannah>?"]
    expect tab.texts(css(".line-label > span")) == ["Smith S530", "Kent, England", "1800–1850"]
    expect tab.texts(css(".byline > :not(.avatar)")) == ["ann", "March 1, 2027"]
    expect anonymous().send(Server.threads.one(number)) fails e and e.kind is :signed_out

    tab.visit("/queries/99")
    expect tab.is_visible("That query has been removed, or never existed.")
  })
}

pub fn as_seen(member: TestClient, number: Int) -> Seen<SeenThread> {
  Seen.of(member.send(Server.threads.one(number)).thread)
}

test "an asker edits their query, marks it as solved, and removes it" with test_tabs {
  play(() => {
    ann = joined("ann")
    _ = ann.send(Server.threads.ask(about(kent("Smith"))))
    tab = ann.open_tab("/queries/1")
    tab.click("Edit query")
    tab.type("Title", "Who was Hannah?")
    tab.click("Save")
    expect tab.texts(css("h1")) == ["Who was Hannah?"] and tab.has_text(css(".byline"), "edited")

    tab.click("Mark as solved")
    expect tab.is_visible("Solved")
    tab.click("Mark as unsolved")
    expect not tab.is_visible("Solved")
    tab.click("Remove query")
    tab.click("Remove")
    expect tab.address() == "/" and tab.is_visible("The query has been removed.")
    expect ann.send(Server.threads.ask(about(kent("Jones")))) == 2
  })
}

test "nobody else changes a query, not even a moderator" with test_tabs {
  play(() => {
    question = about(kent("Smith"))
    _ = joined("ann").send(Server.threads.ask(question))
    (other, _) = invited("bo", each(:member, :moderator))
    changing = Server.threads.change(1, Edit.of(question, about(kent("Jones"))))
    expect other.send(changing) fails e and e.kind is :forbidden
    expect other.send(Server.threads.set_solved(1, true)) fails e and e.kind is :forbidden

    tab = other.open_tab("/queries/1")
    expect not tab.is_visible("Edit query") and not tab.is_visible("Mark as solved")
    tab.visit("/queries/1/edit")
    expect tab.is_visible("Only its asker can change a query.")
  })
}

test "once a query has a reply, only a moderator can remove it" {
  play(() => {
    (ann, bo, (mo, _)) = (joined("ann"), joined("bo"), invited("mo", :moderator))
    _ = ann.send(Server.threads.ask(about(kent("Smith"))))
    before_reply = as_seen(ann, 1)
    expect bo.send(Server.threads.remove(before_reply)) fails e and e.kind is :forbidden

    bo.send(Server.replies.add(1, "Try Wye."))
    expect not ann.send(Server.threads.one(1)).may_remove
    expect ann.send(Server.threads.remove(before_reply)) fails e
      and e.message == "This query has replies, so only a moderator can remove it."
    expect mo.send(Server.threads.remove(before_reply)) fails e and e.code == "changed_elsewhere"

    mo.send(Server.threads.remove(as_seen(mo, 1)))
    expect bo.send(Server.replies.add(1, "Or Chilham.")) fails e
      and e.message == "That query has been removed, or never existed."
  })
}

// Whether the screen's message, and the first line of what was typed, are in the window and clear
// of its bars.
fn shows_message_and_draft(tab: BrowserTab, height: Int) -> Bool {
  (header, nav) =
    (tab.bounding_box(css(".shell > header")), tab.bounding_box(css(".shell > header nav")))
  top = max(0.0, header.y + header.height)
  bottom = if nav.y > top { nav.y } else { F64(height) }
  (message, words) = (tab.bounding_box(css("h1")), tab.bounding_boxes(css(".draft dd"))[0])
  [(message.y, message.height), (words.y, 24.0)].all(((y, size)) => top <= y and y + size <= bottom)
}

test "a reply that's being typed stays in sight when its query is removed" with test_tabs {
  play(() => {
    (cy, admin) = (joined("cy"), signed_in("admin"))
    for _ in 0..2 { _ = cy.send(Server.threads.ask(about(kent("Smith")))) }
    (tab, (width, height)) = (cy.open_tab("/queries/2"), each((390, 844), (1280, 800)))
    tab.resize(width, height)
    tab.type("Your reply", "Try Wye.")
    admin.send(
      if each(true, false) { moving(admin, 2, 1) } else { Server.threads.remove(as_seen(admin, 2)) }
    )
    wait(15s)
    expect tab.texts(css("h1, .draft dd"))
      == ["That query has been removed, or never existed.", "Try Wye."]
    expect shows_message_and_draft(tab, height)
  })
}

test "an unsent reply stays in sight, whatever its length, window or scrolling" with test_tabs {
  set_time_limit(5m)
  play(() => {
    (width, height) = each((360, 640), (390, 844), (768, 1024), (1280, 800), (1920, 1080))
    (reply_count, paragraphs) = (each(0, 20), each(0, 2, 20))
    (cy, admin) = (joined("cy"), signed_in("admin"))
    _ = cy.send(Server.threads.ask(about(kent("Smith"))))
    for _ in 0..reply_count { admin.send(Server.replies.add(1, "Any news?")) }
    tab = cy.open_tab("/queries/1")
    tab.resize(width, height)
    tab.paste("Your reply", "Try Wye." + "\n\n{"Baptized there. ".repeat(30)}".repeat(paragraphs))
    tab.scroll_by("Post reply", 0.0, 10_000.0)
    admin.send(Server.threads.remove(as_seen(admin, 1)))
    wait(15s)
    expect shows_message_and_draft(tab, height) and not tab.overflows_horizontally(css("html"))
    tab.reload()
    expect shows_message_and_draft(tab, height)
  })
}
