// Scenes run the real main on a simulated network, disk and clock.
import calls { Edit }
import test_tabs { css }
import server/scenarios
import ../share/line { County, Surname }
import ../share/pair { Note, Pair }
import ../share/post { Body, Question, Title }
import ./account { UserName, joined, signed_in }
import ./replies
import ./research
import ./samples { line_in }
import ./spellings
import ./threads

// Starts the server and runs a scene.
pub fn play(scene: fn()) { scenarios.run(main, settings: scene_settings(), scene) }

pub fn scene_settings() -> List<Text> {
  [
    "ADMIN_EMAIL=admin@example.com",
    "ADMIN_PASSWORD=a-password",
    "SMTP={scenarios.mail_relay_address("smtp")}",
    "MAIL_FROM=app@example.com",
    "SITE_URL=https://app.example",
  ]
}

test "every screen fits, with the longest word that each field allows" with scenarios, test_tabs {
  set_time_limit(5m)
  play(() => {
    (ann, admin) = (joined("ann"), signed_in("admin"))
    (surname, body) = (Surname("W".repeat(40)), Body("W".repeat(10_000)))
    label = line_in(County("{"W".repeat(50)}, Ohio"), surname, 1800, 1850)
    _ = ann.send(Server.account.rename(Edit.of("ann", UserName("W".repeat(100)))))
    for member in [copy ann, copy admin] {
      member.send(Server.research.add(label))
      _ = member.send(Server.threads.ask(Question {
        line: label,
        title: Title("W".repeat(140)),
        body,
      }))
    }

    ann.send(Server.replies.add(1, body))
    pair = Pair { first: surname, second: Surname("M".repeat(40)), note: Note("W".repeat(200)) }
    ann.send(Server.spellings.suggest(pair))
    admin.send(Server.spellings.link(Pair { ..pair, second: Surname("O".repeat(40)) }))

    tab = admin.open_tab("/")
    var too_wide = List<Text>()
    for width in [390, 1280] {
      tab.resize(width, 800)
      for address in ["/", "/queries", "/queries/1", "/research", "/spellings", "/people"] {
        tab.visit(address)
        if tab.overflows_horizontally(css("html")) { too_wide.push("{address} at {width}") }
      }

      tab.visit("/queries/2")
      tab.click("Remove as a duplicate")
      tab.type("Number of the query to keep", "1")
      tab.click("Continue")
      if tab.overflows_horizontally(css("dialog")) { too_wide.push("the dialog at {width}") }
      tab.click("Cancel")
    }

    expect too_wide == []
  })
}
