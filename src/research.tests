import test_tabs { BrowserTab, css }
import server/scenarios { anonymous, kill, start }
import ./account { joined }
import ./main { play }

pub fn fill_line(tab: BrowserTab, surname: Str, county: Str, first_year: Int, last_year: Int) {
  tab.type("Surname", surname)
  tab.type("County", county)
  tab.type("From year", "{first_year}")
  tab.type("To year", "{last_year}")
}

test "a member's lines are listed for them alone, and outlast a restart" with scenarios, test_tabs {
  play(() => {
    ann = joined("ann")
    tab = ann.open_tab("/")
    fill_line(tab, "Smith", "Kent, England", 1800, 1850)
    expect tab.is_visible("Soundex S530")
    tab.click("Add line")
    expect tab.texts(css("main li")) == ["Smith of Kent, England, 1800–1850"]
    expect tab.value("Surname") == ""

    kill()
    start([])
    expect ann.send(Server.research.list()).size == 1
    expect joined("bo").send(Server.research.list()).is_empty()
    expect anonymous().send(Server.research.list()) fails e and e.kind is :signed_out
  })
}

test "years that are backward or out of range are explained" with scenarios, test_tabs {
  play(() => {
    tab = joined("ann").open_tab("/")
    fill_line(tab, "Smith", "Kent, England", 1850, 1800)
    tab.click("Add line")
    expect tab.is_visible("The first year can't be after the last.")
    tab.type("To year", "18500")
    tab.click("Add line")
    expect tab.is_visible("Enter a year from 1000 to 2100.") and tab.value("Surname") == "Smith"
  })
}

test "a county is completed as it's typed, and an unknown one is refused"
    with scenarios, test_tabs {
  play(() => {
    tab = joined("ann").open_tab("/")
    fill_line(tab, "Smith", "Atlantis", 1800, 1850)
    tab.click("Add line")
    expect tab.is_visible("Choose a county from the list.")

    tab.type("County", "ross, oh")
    tab.click("Ross, Ohio")
    tab.click("Add line")
    fill_line(tab, "Pugh", "salop", 1700, 1750)
    tab.click("Add line")
    expect tab.texts(css("main li"))
      == ["Smith of Ross, Ohio, 1800–1850", "Pugh of Shropshire, England, 1700–1750"]
  })
}
