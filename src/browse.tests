import test_tabs { css }
import server/scenarios { TestClient, wait }
import ../share/line { County }
import ./account { joined }
import ./front_page { titles }
import ./main { play }
import ./people { invited }
import ./replies
import ./samples { kent, knowles, line_in }
import ./scenes { ask, researcher }
import ./spellings
import ./threads
import ./research

with scenarios

// Returns Ann, who has asked the first two of four queries. Bo is researching one of her lines.
fn ann_in_a_forum() -> TestClient {
  (ann, bo) = (joined("ann"), researcher("bo", [kent("Knolls")]))
  ask(ann, kent("Knowles"), "A miller")
  ask(ann, line_in("Cork, Ireland", "Noles", 1700, 1750), "A café owner")
  ask(bo, kent("Knolls"), "A miller's wife")
  ask(bo, kent("Smith"), "A sailor")
  bo.send(Server.threads.set_solved(4, true))
  wait(1m)
  bo.send(Server.replies.add(1, "Try Wye."))
  ann
}

test "queries are listed by their latest activity, and can be narrowed" with test_tabs {
  play(() => {
    tab = ann_in_a_forum().open_tab("/queries")
    expect titles(tab) == ["A miller", "A sailor", "A miller's wife", "A café owner"]
    expect tab.is_visible("4 queries")
    tab.click("Unanswered")
    expect titles(tab) == ["A miller's wife", "A café owner"]
    tab.click("Asked by me")
    expect titles(tab) == ["A miller", "A café owner"]
    expect tab.texts(css(".thread-card .badge")) == ["1 member matches", "No members match yet"]
  })
}

test "a search follows sounds and links, and needs every word" with test_tabs {
  play(() => {
    tab = ann_in_a_forum().open_tab("/queries")
    invited("mo", :moderator).0.send(Server.spellings.link(knowles()))
    tab.type("A surname, however it's spelled", "kno")
    wait(1s)
    expect titles(tab) == ["A miller", "A miller's wife"]
    tab.type("A surname, however it's spelled", "knowles")
    wait(1s)
    expect titles(tab) == ["A miller", "A miller's wife", "A café owner"]
    tab.type("A county, a parish or any words", "CAFE cork registers")
    wait(1s)
    expect titles(tab) == ["A café owner"] and tab.is_visible("1 query")
    tab.type("A county, a parish or any words", "cafe kent")
    wait(1s)
    expect titles(tab).is_empty() and tab.has_text(css("main"), "No queries were found.")
  })
}

test "a search takes Þ and th for each other, in a surname and in a county" {
  play(() => {
    ann = joined("ann")
    ask(ann, line_in("Þingeyjarsýsla, Iceland", "Þórsson", 1800, 1850), "A farmer")
    ask(ann, line_in("Thingeyjarsysla, Iceland", "Thorsson", 1800, 1850), "A priest")
    ask(ann, line_in("Ingeyjarsysla, Iceland", "Orsson", 1800, 1850), "A stranger")
    for (surname, words) in [("þór", ""), ("Thor", ""), ("", "Þingey"), ("", "thingey")] {
      found = ann.send(Server.browse.search(:everything, SearchText(surname), SearchText(words), 1))
      expect found.threads.map(it => it.summary.number) == [2, 1]
    }
  })
}

test "an asker's own queries are beside their front page, with their counts" with test_tabs {
  play(() => {
    ann = ann_in_a_forum()
    ann.send(Server.research.add(kent("Jones")))
    expect ann.open_tab("/").texts(css(".own-queries li"))
      == ["A miller 1 member matches · 1 reply", "A café owner No members match yet · 0 replies"]
  })
}

test "a search finds a county by any name that matching would accept" with test_tabs {
  play(() => {
    (ann, cy) = (joined("ann"), joined("cy"))
    for asker in [copy ann, cy] { ask(asker, kent("Smith"), "Who were they?") }
    ask(ann, line_in("Cork, Ireland", "Smith", 1800, 1850), "A miller")
    ask(ann, line_in("St. Louis, Missouri", "Smith", 1800, 1850), "A pilot")
    ask(ann, line_in("Ross, Ohio", "Smith", 1800, 1850), "A farmer")
    ask(ann, kent("Smith"), "A cork cutter")
    searches: List<(SearchText, List<Int>)> = [
      ("County Cork", [3]),
      ("Co. Cork", [3]),
      ("County Cork, Ireland", [3]),
      ("miller County Cork", [3]),
      ("Cork", [6, 3]),
      ("Saint Louis", [4]),
      ("Ross County", [5]),
      ("County Cork baker", []),
      ("County", []),
      ("County miller Cork", []),
      ("County Cork 1799", []),
      ("Ross County, Iowa", []),
    ]
    for (words, numbers) in searches {
      found = ann.send(Server.browse.search(:everything, "", words, 1)).threads
      expect found.map(it => it.summary.number) == numbers
    }

    tab = ann.open_tab("/queries")
    tab.type("A county, a parish or any words", "Co. Cork")
    wait(1s)
    expect titles(tab) == ["A miller"] and tab.is_visible("1 query")
  })
}

const labels: List<County> = [
  "Cork, Ireland", "St. Louis, Missouri", "Ross, Ohio", "Ross County, New York", "De Kalb, Georgia",
  "Sainte-Thérèse, Quebec", "Inverness-shire, Scotland",
]

const phrases: List<Text> = [
  "County", "Co.", "parish", "Cork", "CORK,", "Cork,Ireland", "Ireland", "Saint", "St-Louis",
  "Louis", "Ross", "Ross Co,", "NewYork", "Ohio", "DeKalb", "Ste Therese", "Inverness shire",
  "miller", "baker", "1799", "Ross7", "Корк", "-",
]

// Whether matching would take these words for this county, with its country or state or without.
fn names_county(words: [Str], county: County) -> Bool {
  typed = words.join(" ")
  whole = if typed.cut(',').1 is some(region) and not region.is_blank() {
    typed
  } else {
    "{typed.cut(',').0},{county.cut(',').1 else ""}"
  }

  not words.any(word => word is "1799" | "Ross7" | "Корк")
    and counties.key(whole) == counties.key(county)
}

fn model_finds(search: Str, county: County) -> Bool {
  text = soundex.fold("Smith of {county}, 1800–1850 A miller I've tried the parish registers.")
  words = search.words().list()
  var is_found = words.map(word => text.contains(soundex.fold(word)))
  for start in 0..words.size {
    for end in start + 1..=words.size {
      if names_county(words[start..end], county) { is_found[start..end].fill(true) }
    }
  }

  is_found.all(it => it)
}

test "a query is found exactly when each word is in it, or among words that name its county" {
  set_time_limit(5m)
  play(() => {
    (ann, opening) = (joined("ann"), each("", "County", "Saint", "Ross", "miller", "1799"))
    for county in labels { ask(ann, line_in(county, "Smith", 1800, 1850), "A miller") }
    for one in phrases {
      for other in phrases {
        words = SearchText("{opening} {one} {other}")
        found = ann.send(Server.browse.search(:everything, "", words, 1)).threads
        expect (words, found.map(it => copy it.summary.line.county).reversed())
          == (words, labels.filter(county => model_finds(words, county)))
      }
    }
  })
}
