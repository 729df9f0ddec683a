// Scenes get their users from `joined`, `signed_in` and `join_by_form`, and from people.tests.
import tasks
import test_tabs { BrowserTab, css, open_tab }
import server/scenarios {
  Checkpoint, Reply, TestClient, anonymous, as_user, becomes_true, checkpoint, last_as_reply,
  stored_rows, wait,
}
import ./dismissals { dismissal }
import ./main { play }
import ./people { invited }
import ./replies
import ./samples { kent, knowles }
import ./scenes { ask, researcher }
import ./spellings
import ./threads
import ./research

// `Server.FILE.NAME(…)` makes the call that the page would. A client's `send` sends it and returns
// the result, or fails as it would on the page. `post_call` returns the whole reply.
pub fn joined(name: Str) -> TestClient {
  since = checkpoint()
  _ = post_join(name, none)
  as_user(name).with_login(post_join(name, mailed_code(name, since)))
}

fn post_join(name: Str, code: Text?) -> Reply {
  anonymous().post_call(Server.account.join(name, "{name}@example.com", "a-password", code))
}

// Returns the code in the newest mail to them, which starts with that or with a link that ends in
// it.
pub fn mailed_code(name: Str, since: Checkpoint) -> Text {
  to_them: Text = "MAIL {name.lower_ascii()}@example.com"
  expect becomes_true(20s, () => not since.outgoing_calls(to_them).is_empty())
  line = copy last_as_reply(since.outgoing_calls(to_them)).body.lines()[0]
  Text(line.cut('#').1 else line)
}

// The settings in `play` add an admin, who is `signed_in("admin")`.
pub fn signed_in(name: Str) -> TestClient {
  signing_in = Server.account.sign_in("{name}@example.com", "a-password")
  as_user(name).with_login(anonymous().post_call(signing_in))
}

pub fn join_by_form(tab: BrowserTab, name: Str) {
  tab.click("Create an account")
  tab.type("Email", "{name}@example.com")
  tab.type("Name", name)
  tab.type("Password", "a-password")
  since = checkpoint()
  tab.click("Join")
  tab.type("Code", mailed_code(name, since))
  tab.click("Join")
}

pub fn sign_in_by_form(tab: BrowserTab, name: Str, password: Str) {
  tab.type("Email", "{name}@example.com")
  tab.type("Password", password)
  tab.click("Sign in")
}

test "signing in takes the right password, which its owner can change" with scenarios, test_tabs {
  play(() => {
    (_, tab) = (joined("ann"), open_tab("/"))
    sign_in_by_form(tab, "ann", "a-wrong-one")
    expect tab.is_visible("Those details don't match an account.")
    sign_in_by_form(tab, "ann", "a-password")
    tab.visit("/account")
    tab.type("Current password", "a-password")
    tab.type("New password", "another-password")
    tab.click("Change password")
    expect tab.is_visible("Your password has been changed.")
  })
}

test "nobody joins without the code that was mailed to their address" with scenarios {
  play(() => {
    since = checkpoint()
    _ = post_join("ann", none)
    expect post_join("bo", mailed_code("ann", since)).contains("That code is wrong")
    expect anonymous().send(Server.account.sign_in("bo@example.com", "a-password")) fails _
  })
}

test "a member's new name is on their earlier posts" with scenarios, test_tabs {
  play(() => {
    ann = joined("ann")
    ask(ann, kent("Smith"), "A miller")
    tab = ann.open_tab("/account")
    tab.type("The name on your posts", "Ann Smith")
    tab.click("Change name")
    expect joined("bo").send(Server.threads.one(1)).asker == "Ann Smith"
  })
}

test "mail about new matches starts as daily, and is chosen apart from mail about replies"
    with scenarios, test_tabs {
  play(() => {
    ann = joined("ann")
    (tab, choice) = (ann.open_tab("/account"), css("select"))
    tab.click("Email me replies to threads that I've written in")
    tab.reload()
    expect tab.value(choice) == "daily"
    tab.click("Email me replies to threads that I've written in")
    for (label, frequency) in [("Never", Frequency.off), ("Weekly", :weekly), ("Daily", :daily)] {
      tab.type(choice, label)
      tab.reload()
      me = ann.send(Server.account.me())
      expect tab.value(choice) == frequency.name and me.match_mail == frequency and me.wants_mail
    }
  })
}

test "a long name doesn't push another member's front page sideways" with scenarios, test_tabs {
  play(() => {
    ann = joined("ann")
    _ = ann.send(Server.account.rename(Edit.of("ann", UserName("W".repeat(100)))))
    ask(ann, kent("Smith"), "A miller")
    expect not researcher("bo", [kent("Smith")]).open_tab("/").overflows_horizontally(css("html"))
  })
}

test "a member who leaves is no longer counted, and their posts stay" with scenarios, test_tabs {
  play(() => {
    (ann, bo) = (joined("ann"), researcher("bo", [kent("Smith")]))
    ask(ann, kent("Smith"), "A miller")
    bo.send(Server.replies.add(1, "Try Wye."))
    bo.send(dismissal(1, 1))
    bo.send(Server.spellings.suggest(knowles()))
    bo.send(Server.account.set_match_mail(:weekly))
    private_tables = ["lines", "dismissals", "suggestions", "match_mail_choices"]
    expect private_tables.all(name => stored_rows(name).size == 1)
    expect stored_rows("sightings").size == 2
    tab = bo.open_tab("/account")
    tab.click("Leave the forum")
    tab.click("Leave")
    expect becomes_true(10s, () => tab.address() == "/" and tab.is_visible("Create an account"))

    expect bo.send(Server.research.list()) fails e and e.kind is :signed_out
    expect ann.send(Server.threads.one(1)).cousin_count == 0
    expect ann.send(Server.replies.list(1, 1)).replies[0].author == "bo"
    expect private_tables.all(name => stored_rows(name).is_empty())
    expect stored_rows("sightings").size == 1  // Ann's

    wait(1h)
    _ = researcher("bo", [kent("Smith")])  // He comes back, with the same address.
    expect ann.send(Server.threads.one(1)).cousin_count == 1
  })
}

test "a member's choice of mail about replies is erased when they leave" with scenarios {
  play(() => {
    bo = joined("bo")
    bo.send(Server.account.set_wants_mail(false))
    expect stored_rows("mail_refusals").size == 1
    bo.send(Server.account.leave())
    expect stored_rows("mail_refusals").is_empty()

    wait(1h)
    expect joined("bo").send(Server.account.me()).wants_mail
  })
}

test "a line or a dismissal that races its member's leaving isn't left behind" with scenarios {
  play(() => {
    simulate(only: [], () => {
      bo = joined("bo")
      ask(bo, kent("Smith"), "A miller")
      replies = tasks.map_index(3, i => match i {
        0 => bo.post_call(Server.research.add(kent("Smith")))
        1 => bo.post_call(Server.account.leave())
        else => bo.post_call(dismissal(1, 0))
      })

      expect replies[1].status() == 200 and replies.all(reply => reply.status() is 200 | 401)
      expect stored_rows("lines").is_empty() and stored_rows("dismissals").is_empty()
    })
  })
}

test "an admin or a moderator can't leave while they have the role" with scenarios {
  play(() => {
    for member in [signed_in("admin"), invited("mo", :moderator).0] {
      expect member.send(Server.account.leave()) fails e and e.kind is :forbidden
    }
  })
}
