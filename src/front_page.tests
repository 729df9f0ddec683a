import test_tabs { BrowserTab, css, role }
import server/scenarios { TestClient, becomes_true, wait }
import ./account { joined, signed_in }
import ./dismissals { dismissal }
import ./main { play }
import ./people { invited }
import ./replies
import ./research { fill_line }
import ./samples { kent, knowles, line_in }
import ./scenes { ask, researcher }
import ./spellings
import ./threads

with scenarios

pub fn titles(tab: BrowserTab) -> List<Text> { tab.texts(css(".thread-card h2")) }

test "a query from years ago greets a newcomer as soon as they list the line" with test_tabs {
  play(() => {
    ask(joined("ann"), kent("Smyth", 1825, 1899), "Who was Hannah?")
    wait(24h * 365 * 3)
    tab = joined("bo").open_tab("/")
    expect tab.is_visible("Who are you looking for?") and tab.count(css(".reason")) == 0
    fill_line(tab, "Smith", "Kent, England", 1800, 1849)
    tab.click("Add line")
    expect titles(tab) == ["Who was Hannah?"]
    expect tab.texts(css(".history > span"))
      == ["Asked by ann 3 years ago", "Waiting for a first reply"]
    expect tab.is_visible(
      "Smyth sounds like your Smith, since both are S530. You share the years 1825–1849."
    )

    // The scale is the hundred years from 1800.
    expect tab.attribute(css(".track:nth-child(2) .bar"), "style")
      == "margin-inline-start: 25%; width: 75%;"
    expect tab.attribute(css(".track:nth-child(5) .bar"), "style")
      == "margin-inline-start: 0%; width: 50%;"
  })
}

test "only matches are shown, each once, and each line has its count" with test_tabs {
  play(() => {
    ann = joined("ann")
    ask(ann, kent("Smith", 1840, 1860), "Both Smith lines")
    ask(ann, kent("Smythe", 1880, 1890), "The later Smiths")
    ask(ann, kent("Smith", 1700, 1799), "Too early")
    ask(ann, line_in("Kent, Michigan", "Smith", 1800, 1850), "Another Kent")
    ask(ann, kent("Brown"), "Another name")
    lines = [kent("Smith", 1800, 1850), kent("Smyth", 1855, 1900), kent("Jones")]
    tab = researcher("bo", lines).open_tab("/")
    expect titles(tab) == ["The later Smiths", "Both Smith lines"]
    expect tab.texts(css(".line-filter strong")) == ["All lines", "Jones", "Smith", "Smyth"]
    expect tab.texts(css(".line-filter .badge")) == ["2", "0", "1", "2"]

    tab.click("Smith of Kent, England, 1800–1850")
    expect titles(tab) == ["Both Smith lines"] and tab.count(css(".reason")) == 2
    tab.click("Jones of Kent, England, 1800–1850")
    expect titles(tab).is_empty() and tab.has_text(css("main"), "Nothing is waiting just now.")
  })
}

test "a query finds a cousin who writes the Saint in its county another way" {
  play(() => {
    ask(joined("ann"), line_in("Saint-Maurice, Quebec", "Roy", 1800, 1850), "A miller")
    bo = researcher("bo", [line_in("St-Maurice, Quebec", "Roy", 1800, 1850)])
    expect pages_of(bo, :waiting, none) == [[1]]
  })
}

test "a line with Þ is shown as it was written, and matches Th" with test_tabs {
  play(() => {
    (ann, tab) = (joined("ann"), joined("bo").open_tab("/research"))
    fill_line(tab, "Þórsson", "Þingeyjarsýsla, Iceland", 1800, 1850)
    tab.click("Add line")
    expect tab.texts(css("tbody td:nth-child(-n + 3)"))
      == ["Þórsson", "T625", "Þingeyjarsýsla, Iceland"]

    ask(ann, line_in("Thingeyjarsysla, Iceland", "Thorsson", 1840, 1860), "A farmer")
    expect ann.send(Server.threads.one(1)).cousin_count == 1
    tab.visit("/")
    expect titles(tab) == ["A farmer"]

    tab.visit("/research")
    tab.type(role(:field, "Surname"), "Hafþórsson")
    expect tab.is_visible("Soundex H136")
  })
}

test "a reply lifts its thread to the top, until it's removed" with test_tabs {
  play(() => {
    ann = joined("ann")
    ask(ann, kent("Smith"), "Older")
    wait(1h)
    ask(ann, kent("Smith"), "Newer")
    wait(1h)
    ann.send(Server.replies.add(1, "Any news?"))
    wait(2h)
    tab = researcher("bo", [kent("Smith")]).open_tab("/")
    expect titles(tab) == ["Older", "Newer"] and tab.is_visible("1 reply, from ann 2 hours ago")

    ann.send(replies.removal(1, 1, "Any news?"))
    expect becomes_true(15s, () => titles(tab) == ["Newer", "Older"])
  })
}

test "a link brings a thread to an open front page, and unlinking takes it off" with test_tabs {
  play(() => {
    (mo, _) = invited("mo", :moderator)
    ask(mo, kent("Noles", 1850, 1850), "A miller")
    tab = researcher("bo", [kent("Knowles")]).open_tab("/")
    expect titles(tab).is_empty()

    mo.send(Server.spellings.link(knowles()))
    expect becomes_true(15s, () => titles(tab) == ["A miller"])
    expect tab.is_visible("A moderator linked Noles with your Knowles. You share the year 1850.")
    mo.send(Server.spellings.unlink(knowles()))
    expect becomes_true(15s, () => titles(tab).is_empty())
  })
}

test "the oldest matches are on the next page" with test_tabs {
  play(() => {
    ann = researcher("ann", [kent("Smith")])
    admin = signed_in("admin")
    for number in 1..=22 { ask(admin, kent("Smith"), "Query {number}") }
    tab = ann.open_tab("/")
    expect titles(tab).size == 20 and titles(tab)[19] == "Query 3"
    tab.click("Next page")
    expect titles(tab) == ["Query 2", "Query 1"]
  })
}

// The numbers of the cards on each page that the first one offers.
fn pages_of(member: TestClient, shelf: Shelf, line: Int?) -> List<List<Int>> {
  page_count = member.send(Server.front_page.get(shelf, line, 1)).paging.page_count
  List.filled_by(page_count, i => {
    member.send(Server.front_page.get(shelf, line, i + 1)).cards.map(card => card.summary.number)
  })
}

test "each shelf and each line has pages of its own, which reach the oldest match" {
  play(() => {
    ann = researcher("ann", [kent("Smith"), kent("Jones")])
    admin = signed_in("admin")
    for number in 1..=63 {
      ask(admin, kent(if number % 3 == 0 { "Jones" } else { "Smith" }), "Query {number}")
    }

    newest_first = List.filled_by(63, i => 63 - i)
    (joneses, smiths) = (newest_first.filter(n => n % 3 == 0), newest_first.filter(n => n % 3 != 0))
    expect pages_of(ann, :waiting, none).map(page => page.size) == [20, 20, 20, 3]
    expect pages_of(ann, :waiting, none).flat_map(page => copy page) == newest_first
    expect pages_of(ann, :waiting, 2) == [joneses[..20], [3]]
    expect pages_of(ann, :waiting, 99) == [[]]

    for number in joneses { ann.send(dismissal(number, 0)) }
    expect pages_of(ann, :waiting, none) == [smiths[..20], smiths[20..40], [2, 1]]
    expect pages_of(ann, :dismissed, none) == [joneses[..20], [3]]
    expect pages_of(ann, :dismissed, 1) == [[]]
  })
}

test "the tabs count the chosen line's matches, and the side counts them all" with test_tabs {
  play(() => {
    ann = joined("ann")
    for number in 1..=7 {
      ask(ann, kent(if number <= 3 { "Smith" } else { "Jones" }), "Query {number}")
    }

    bo = researcher("bo", [kent("Smith"), kent("Jones")])
    for number in [1, 4] { bo.send(dismissal(number, 0)) }
    tab = bo.open_tab("/")
    expect tab.texts(role(:tab)) == ["Waiting (5)", "New (5)", "Dismissed (2)"]
    tab.click("Smith of Kent, England, 1800–1850")
    expect tab.texts(role(:tab)) == ["Waiting (2)", "New (2)", "Dismissed (1)"]
    expect tab.texts(css(".line-filter .badge")) == ["5", "3", "2"]

    asker = ann.open_tab("/")
    expect asker.texts(css(".own-queries li a")) == ["Query 7", "Query 6", "Query 5"]
    asker.click("See all 7")
    expect titles(asker).size == 7
  })
}

test "on a phone, the choice of a line and the first card show without scrolling" with test_tabs {
  play(() => {
    ann = joined("ann")
    for number in 1..=20 {
      ask(ann, kent("Smith", 1800 + number, 1800 + number), "Query {number}")
    }

    tab = researcher("bo", List.filled_by(30, i => kent("Smith", 1801 + i, 1801 + i))).open_tab("/")
    tab.resize(390, 844)
    choice = css(".line-select select")
    (select, title) = (tab.bounding_box(choice), tab.bounding_boxes(css(".thread-card h2"))[0])
    expect 0 < select.y and select.height < 60 and select.y + select.height < title.y
    expect title.y + title.height < tab.bounding_box(css(".shell > header nav")).y < 844
    expect not tab.is_visible(css(".line-filter")) and not tab.overflows_horizontally(css("html"))

    tab.type(choice, "Smith of Kent, England, 1807 (1)")
    expect titles(tab) == ["Query 7"] and tab.address() == "/?line=7"
    tab.reload()
    expect tab.value(choice) == "7"
    tab.type(choice, "All lines (20)")
    expect titles(tab).size == 20 and tab.address() == "/"

    tab.resize(1280, 800)
    expect tab.is_visible(css(".line-filter")) and not tab.is_visible(choice)
  })
}

test "a card leaves out a reply that was removed, and can still be dismissed" with test_tabs {
  play(() => {
    (ann, bo, cy) = (joined("ann"), researcher("bo", [kent("Smith")]), joined("cy"))
    ask(ann, kent("Smith"), "A miller")
    wait(48h)
    bo.send(Server.replies.add(1, "Try Wye."))
    cy.send(Server.replies.add(1, "Or Chilham."))
    wait(2h)
    ann.send(Server.replies.add(1, "Oops"))
    ann.send(replies.removal(1, 3, "Oops"))
    tab = bo.open_tab("/")
    expect tab.texts(css(".history > span"))
      == ["Asked by ann 2 days ago", "2 replies, the latest from cy 2 hours ago"]
    tab.click("Dismiss A miller")
    expect titles(tab).is_empty()
  })
}

test "a card shows three reasons at most, and its thread's page shows them all" with test_tabs {
  play(() => {
    ask(joined("ann"), kent("Smith", 1820, 1830), "A miller")
    lines = [kent("Smith"), kent("Smyth"), kent("Smythe"), kent("Smithe"), kent("Schmidt")]
    count = each(3, 4, 5)
    tab = researcher("bo", lines[..count]).open_tab("/")
    expect tab.count(css(".reason")) == 3
    expect tab.texts(css(".more-reasons"))
      == if count == 3 { [] } else { ["It matches {count - 3} more of your lines."] }
    tab.click("A miller")
    expect tab.count(css(".reason")) == count
  })
}

test "a match is new until it's opened, and is waiting all the while" with test_tabs {
  play(() => {
    (ann, bo) = (researcher("ann", [kent("Smith")]), researcher("bo", [kent("Smith")]))
    for title in ["A miller", "A baker"] { ask(ann, kent("Smyth"), title) }
    expect ann.open_tab("/").texts(role(:tab)) == ["Waiting (2)", "New (0)", "Dismissed (0)"]

    tab = bo.open_tab("/")
    expect tab.texts(role(:tab)) == ["Waiting (2)", "New (2)", "Dismissed (0)"]
    expect tab.texts(css("[role=tab][aria-selected=true]")) == ["Waiting (2)"]
    expect tab.texts(css(".thread-card .badge")) == ["New", "New"]
    tab.click("A baker")
    tab.back()
    expect tab.texts(role(:tab)) == ["Waiting (2)", "New (1)", "Dismissed (0)"]
    expect titles(tab) == ["A baker", "A miller"]
    expect tab.texts(css(".thread-card:last-child .badge")) == ["New"]
    expect tab.count(css(".thread-card .badge")) == 1

    tab.click("New (1)")
    expect titles(tab) == ["A miller"]
    tab.click("Dismiss A miller")
    expect titles(tab).is_empty() and tab.has_text(css("main"), "Nothing is new.")
  })
}

test "the New tab has its own pages, and its own figure for each line" with test_tabs {
  play(() => {
    (admin, bo) = (signed_in("admin"), researcher("bo", [kent("Smith"), kent("Jones")]))
    for number in 1..=26 {
      ask(admin, kent(if number <= 3 { "Jones" } else { "Smith" }), "Query {number}")
    }

    bo.send(Server.sightings.mark([2, 26]))
    tab = bo.open_tab("/?shelf=new")
    expect tab.texts(css(".line-filter .badge")) == ["24", "2", "22"]
    expect titles(tab) == List.filled_by(20, i => "Query {25 - i}")
    tab.click("Next page")
    expect titles(tab) == ["Query 5", "Query 4", "Query 3", "Query 1"]

    tab.click("Smith of Kent, England, 1800–1850")
    expect tab.texts(role(:tab)) == ["Waiting (23)", "New (22)", "Dismissed (0)"]
    expect titles(tab)[0] == "Query 25"
    tab.resize(390, 844)
    tab.type(css(".line-select select"), "Jones of Kent, England, 1800–1850 (2)")
    expect titles(tab) == ["Query 3", "Query 1"]
    tab.type(css(".line-select select"), "All lines (24)")
    expect tab.address() == "/?shelf=new"
  })
}
