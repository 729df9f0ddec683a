import test_tabs { css }
import server/scenarios { anonymous, wait }
import ./account { joined }
import ./main { play }
import ./research { fill_line }
import ./samples { about, kent }

with scenarios

test "a query is posted once, whatever the network does" with test_tabs {
  play(() => {
    ann = joined("ann")
    tab = ann.open_tab("/ask")
    fill_line(tab, "Smith", "Kent, England", 1800, 1850)
    tab.type("Title", "Who was Hannah?")
    tab.type("What you know, and what you're looking for", "Baptized at Wye.")
    tab.set_network(each(:ok, :lost_request(1), :lost_reply(1)))
    tab.click("Post query")
    wait(45s)
    expect tab.address() == "/queries/1"
    expect ann.send(Server.threads.one(2)) fails e and e.kind is :not_found
  })
}

test "every member can read a thread, and no visitor can" with test_tabs {
  play(() => {
    number = joined("ann").send(Server.threads.ask(about(kent("Smith"), "Who was <Hannah>?")))
    tab = joined("bo").open_tab("/queries/{number}")
    expect tab.texts(css("h1")) == ["Who was <Hannah>?"]
    expect tab.texts(css(".line-label > span")) == ["Smith S530", "Kent, England", "1800–1850"]
    expect tab.texts(css(".byline > :not(.avatar)")) == ["ann", "March 1, 2027"]
    expect anonymous().send(Server.threads.one(number)) fails e and e.kind is :signed_out

    tab.visit("/queries/99")
    expect tab.is_visible("That query has been removed, or never existed.")
  })
}
