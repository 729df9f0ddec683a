import test_tabs { BrowserTab, css, role }
import server/scenarios { anonymous }
import ./account { joined }
import ./front_page { titles }
import ./main { play }
import ./samples { kent }
import ./scenes { ask, researcher, restart }

pub fn fill_line(tab: BrowserTab, surname: Str, county: Str, first_year: Int, last_year: Int) {
  tab.type(role(:field, "Surname"), surname)
  tab.type(role(:field, "County"), county)
  tab.type("From year", "{first_year}")
  tab.type("To year", "{last_year}")
}

fn column(tab: BrowserTab, number: Int) -> List<Text> {
  tab.texts(css("tbody td:nth-child({number})"))
}

test "a member's lines are listed for them alone, and outlast a restart" with scenarios, test_tabs {
  play(() => {
    ann = joined("ann")
    tab = ann.open_tab("/research")
    fill_line(tab, "Smith", "Kent, England", 1800, 1850)
    expect tab.is_visible("Soundex S530")
    tab.click("Add line")
    expect [1, 2, 3, 4].flat_map(number => column(tab, number))
      == ["Smith", "S530", "Kent, England", "1800–1850"]
    expect tab.value(role(:field, "Surname")) == ""

    restart()
    expect ann.send(Server.research.list()).size == 1
    expect joined("bo").send(Server.research.list()).is_empty()
    expect anonymous().send(Server.research.list()) fails e and e.kind is :signed_out
  })
}

test "years that are backward or out of range are explained" with scenarios, test_tabs {
  play(() => {
    tab = joined("ann").open_tab("/research")
    fill_line(tab, "Smith", "Kent, England", 1850, 1800)
    tab.click("Add line")
    expect tab.is_visible("The first year can't be after the last.")
    tab.type("To year", "18500")
    tab.click("Add line")
    expect tab.is_visible("Enter a year from 1000 to 2100.")
      and tab.value(role(:field, "Surname")) == "Smith"
  })
}

test "a county is completed as it's typed, and an unknown one is refused"
    with scenarios, test_tabs {
  play(() => {
    tab = joined("ann").open_tab("/research")
    fill_line(tab, "Smith", "Atlantis", 1800, 1850)
    tab.click("Add line")
    expect tab.is_visible("Choose a county from the list.")

    tab.type(role(:field, "County"), "ross, oh")
    tab.click("Ross, Ohio")
    tab.click("Add line")
    fill_line(tab, "Pugh", "salop", 1700, 1750)
    tab.click("Add line")
    expect column(tab, 3) == ["Shropshire, England", "Ross, Ohio"]
  })
}

test "a county isn't completed with a country that the member didn't name"
    with scenarios, test_tabs {
  play(() => {
    tab = joined("ann").open_tab("/research")
    fill_line(tab, "Smith", "Kent, UK", 1800, 1850)
    tab.click("Add line")
    expect column(tab, 3) == ["Kent, England"]

    fill_line(tab, "Jones", "Cumberland, Aus", 1800, 1850)
    tab.click("Add line")
    expect tab.is_visible("Choose a county from the list.") and column(tab, 1) == ["Smith"]
  })
}

test "a member edits a line, and then removes it" with scenarios, test_tabs {
  play(() => {
    ann = joined("ann")
    ann.send(Server.research.add(kent("Smith")))
    ann.send(Server.research.add(kent("Jones")))
    tab = ann.open_tab("/research")
    tab.click("Actions for Smith of Kent, England, 1800–1850")
    tab.click("Edit")
    tab.type(css("dialog .line-fields > :last-child input"), "1900")
    tab.click("Save")
    expect column(tab, 4) == ["1800–1850", "1800–1900"]

    tab.click("Actions for Smith of Kent, England, 1800–1900")
    tab.click("Remove")
    tab.click(role(:button, "Remove"))
    expect column(tab, 1) == ["Jones"]
  })
}

test "a line isn't listed twice, and a list has a limit" with scenarios {
  play(() => {
    ann = joined("ann")
    ann.send(Server.research.add(kent("O'Brien")))
    expect ann.send(Server.research.add(kent("obrien"))) fails e
      and e.message == "That line is already on your list."

    for year in 1801..=1999 { ann.send(Server.research.add(kent("O'Brien", year, year))) }
    expect ann.send(Server.research.add(kent("Jones"))) fails e and e.message.contains("200 lines")
  })
}

test "a screen that's out of date doesn't overwrite or remove a line" with scenarios {
  play(() => {
    ann = joined("ann")
    ann.send(Server.research.add(kent("Smith")))
    _ = ann.send(Server.research.change(1, Edit.of(kent("Smith"), kent("Smyth"))))
    expect ann.send(Server.research.change(1, Edit.of(kent("Smith"), kent("Jones")))) fails _
    stale = OwnLine { number: 1, line: kent("Smith") }
    expect ann.send(Server.research.remove(Seen.of(stale))) fails e
      and e.code == "changed_elsewhere"
    expect ann.send(Server.research.list()) == [OwnLine { number: 1, line: kent("Smyth") }]
  })
}

test "a line leads to its matches, and to a new query that it labels" with scenarios, test_tabs {
  play(() => {
    ann = researcher("ann", [kent("Smith"), kent("Jones", 1700, 1750)])
    ask(joined("bo"), kent("Smyth"), "A miller")
    tab = ann.open_tab("/research")
    expect column(tab, 5) == ["None", "1 query"]
    tab.click("1 query")
    expect tab.address() == "/?line=1" and titles(tab) == ["A miller"]

    tab.back()
    tab.click("Actions for Jones of Kent, England, 1700–1750")
    tab.click("Ask about this line")
    expect ["Surname", "County", "From year", "To year"].map(label => tab.value(label))
      == ["Jones", "Kent, England", "1700", "1750"]
  })
}

test "spaces around a surname aren't saved" with scenarios {
  play(() => {
    ann = researcher("ann", [kent("Smith ")])
    ask(ann, kent(" Smyth"), "A miller")
    card = copy ann.send(Server.front_page.get(:waiting, none, 1)).cards[0]
    expect card.summary.line == kent("Smyth") and card.reasons[0].line == kent("Smith")
  })
}
