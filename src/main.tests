// Scenes run the real main on a simulated network, disk and clock.
import calls { Edit }
import test_tabs { css, open_tab }
import server/scenarios
import ../share/line { County, Surname }
import ../share/pair { Note, Pair }
import ../share/post { Body, Question, Title }
import ./account { UserName, join_by_form, joined, signed_in }
import ./front_page { titles }
import ./replies
import ./research { fill_line }
import ./samples { line_in }
import ./spellings
import ./threads

// Starts the server and runs a scene.
pub fn play(scene: fn()) { scenarios.run(main, settings: scene_settings(), scene) }

pub fn scene_settings() -> List<Text> {
  [
    "ADMIN_EMAIL=admin@example.com",
    "ADMIN_PASSWORD=a-password",
    "SMTP={scenarios.mail_relay_address("smtp")}",
    "MAIL_FROM=app@example.com",
    "SITE_URL=https://app.example",
  ]
}

test "README.md's example leads Bo from his Smith line to Ann's older Smyth query"
    with scenarios, test_tabs {
  play(() => {
    tab = open_tab("/")
    join_by_form(tab, "Ann")
    tab.click("Queries")
    tab.click("Ask a query")
    fill_line(tab, "Smyth", "Kent, England", 1820, 1860)
    tab.type("Title", "Who was Hannah?")
    tab.type("What you know, and what you're looking for", "She was baptized at Wye.")
    tab.click("Post query")
    expect tab.texts(css(".figure")) == ["0 members match your query"]
    tab.click("Sign out")

    join_by_form(tab, "Bo")
    fill_line(tab, "Smith", "Kent, England", 1800, 1850)
    tab.click("Add line")
    expect titles(tab) == ["Who was Hannah?"] and tab.texts(css(".thread-card .badge")) == ["New"]
    expect tab.is_visible(
      "Smyth sounds like your Smith, since both are S530. You share the years 1820–1850."
    )
  })
}

test "every screen fits, with the longest word that each field allows" with scenarios, test_tabs {
  set_time_limit(5m)
  play(() => {
    (ann, admin) = (joined("ann"), signed_in("admin"))
    (surname, body) = (Surname("W".repeat(40)), Body("W".repeat(10_000)))
    label = line_in(County("{"W".repeat(50)}, Ohio"), surname, 1800, 1850)
    _ = ann.send(Server.account.rename(Edit.of("ann", UserName("W".repeat(100)))))
    for member in [copy ann, copy admin] {
      member.send(Server.research.add(label))
      _ = member.send(Server.threads.ask(Question {
        line: label,
        title: Title("W".repeat(140)),
        body,
      }))
    }

    ann.send(Server.replies.add(1, body))
    pair = Pair { first: surname, second: Surname("M".repeat(40)), note: Note("W".repeat(200)) }
    ann.send(Server.spellings.suggest(pair))
    admin.send(Server.spellings.link(Pair { ..pair, second: Surname("O".repeat(40)) }))

    tab = admin.open_tab("/")
    var too_wide = List<Text>()
    for width in [390, 1280] {
      tab.resize(width, 800)
      for address in ["/", "/queries", "/queries/1", "/research", "/spellings", "/people"] {
        tab.visit(address)
        if tab.overflows_horizontally(css("html")) { too_wide.push("{address} at {width}") }
      }

      tab.visit("/queries/2")
      tab.click("Remove as a duplicate")
      tab.type("Number of the query to keep", "1")
      tab.click("Continue")
      if tab.overflows_horizontally(css("dialog")) { too_wide.push("the dialog at {width}") }
      tab.click("Cancel")
    }

    expect too_wide == []
  })
}
