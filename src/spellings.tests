import test_tabs { BrowserTab, css }
import server/scenarios
import ../share/line { Surname }
import ./account { joined }
import ./main { play }
import ./people { invited }
import ./samples { knowles }

with scenarios

pub fn compare(tab: BrowserTab, one: Str, other: Str) {
  tab.type("One spelling", one)
  tab.type("Another spelling", other)
}

test "a moderator links two spellings that the code misses, and unlinks them" with test_tabs {
  play(() => {
    tab = invited("mo", :moderator).0.open_tab("/spellings")
    compare(tab, "Smith", "Smyth")
    expect tab.is_visible("These match, since both are S530.") and not tab.is_visible("Link them")

    compare(tab, "Knowles", "Noles")
    expect tab.is_visible("These have different codes, so they don't match.")
    tab.type("Why they're one name (optional)", "A silent K")
    tab.click("Link them")
    expect tab.texts(css("tbody td"))
      == ["Knowles K542", "Noles N420", "A silent K", "mo", "Mar 1, 2027", "Unlink"]

    compare(tab, "noles", "KNOWLES")
    expect tab.is_visible("These match, since a moderator has linked them.")
    tab.click("Unlink Knowles and Noles")
    tab.click("Unlink")
    expect tab.is_visible("These have different codes, so they don't match.")
  })
}

test "a search of the links takes Þ and th for each other" with test_tabs {
  play(() => {
    (mo, _) = invited("mo", :moderator)
    mo.send(Server.spellings.link(Pair { first: "Þórsson", second: "Dorson" }))
    mo.send(Server.spellings.link(Pair { first: "Forson", second: "Thorsson" }))
    mo.send(Server.spellings.link(knowles()))
    tab = mo.open_tab("/spellings")
    for typed in ["Þórs", "thors"] {
      tab.type(css("input[type=search]"), typed)
      expect tab.texts(css("tbody strong")) == ["Forson", "Thorsson", "Þórsson", "Dorson"]
    }
  })
}

test "a member reads the links, but can't make or remove one" with test_tabs {
  play(() => {
    (ann, (mo, _)) = (joined("ann"), invited("mo", :moderator))
    expect ann.send(Server.spellings.link(knowles())) fails e and e.kind is :forbidden
    mo.send(Server.spellings.link(knowles()))
    expect ann.send(Server.spellings.unlink(knowles())) fails e and e.kind is :forbidden

    tab = ann.open_tab("/spellings")
    compare(tab, "Thompson", "Thomson")
    expect tab.is_visible("Knowles")
      and not tab.is_visible("Unlink")
      and not tab.is_visible("Link them")
  })
}

test "a link that would add nothing is refused" {
  play(() => {
    (mo, _) = invited("mo", :moderator)
    mo.send(Server.spellings.link(knowles()))
    expect mo.send(Server.spellings.link(Pair { first: "noles", second: "Knowles" })) fails e
      and e.message == "noles and Knowles are already linked."
    expect mo.send(Server.spellings.link(Pair { first: "Smith", second: "Smyth" })) fails e
      and e.message == "Smith and Smyth already match, since both are S530."
  })
}

test "members suggest links, and a moderator makes one and declines another" with test_tabs {
  play(() => {
    (ann, bo, (mo, _)) = (joined("ann"), joined("bo"), invited("mo", :moderator))
    bo.send(Server.spellings.suggest(Pair { first: "Price", second: "Rice" }))
    bo.send(Server.spellings.suggest(Pair { first: "Noles", second: "Knowles" }))
    tab = ann.open_tab("/spellings")
    compare(tab, "Knowles", "Noles")
    tab.click("Suggest a link")
    expect tab.texts(css(".suggestions strong")) == ["Knowles and Noles"]
    expect tab.count(css(".suggestions button, nav .badge")) == 0
    expect ann.send(Server.spellings.links()).is_empty()
    expect ann.send(Server.spellings.decline(knowles())) fails e and e.kind is :forbidden

    desk = mo.open_tab("/spellings")
    expect desk.texts(css("nav .badge")) == ["3"]
    desk.click("Link Knowles and Noles")
    expect desk.texts(css(".suggestions strong")) == ["Price and Rice"]
    desk.click("Decline Price and Rice")
    expect bo.send(Server.spellings.suggestions()).is_empty()
    expect ann.send(Server.spellings.links()).map(link => copy link.pair) == [knowles()]
  })
}

test "a member may have twenty suggestions waiting" {
  play(() => {
    ann = joined("ann")
    for size in 1..=21 {
      pair = Pair { first: "Smith", second: Surname("a".repeat(size)) }
      expect ann.post_call(Server.spellings.suggest(pair)).status()
        == if size <= 20 { 200 } else { 400 }
    }

    expect ann.send(Server.spellings.suggestions()).size == 20
  })
}
