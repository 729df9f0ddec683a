import test_tabs { open_tab }
import server/scenarios { Reply, anonymous, checkpoint, set_peer, wait }
import ./account { joined }
import ./main { play }
import ./people { invited }

with scenarios

fn ask_to_join(email: Str) -> Reply {
  anonymous().post_call(Server.account.join("Someone", email, "a-password", none))
}

fn screen_after_joining(email: Str, browser: Str) -> Text {
  tab = open_tab("/", browser: browser)
  tab.click("Create an account")
  tab.type("Email", email)
  tab.type("Name", "Someone")
  tab.type("Password", "a-password")
  tab.click("Join")
  tab.screen().replace(email, "the address")
}

test "a disabled member isn't mailed a code to join, and the visitor can't tell" with test_tabs {
  play(() => {
    ((_, bo_id), (mo, _)) = (invited("bo"), invited("mo", :moderator))
    mo.send(Server.people.set_disabled(bo_id, true))
    (since, email) = (checkpoint(), each("bo@example.com", "BO@EXAMPLE.COM"))
    expect screen_after_joining(email, "one") == screen_after_joining("new@example.com", "other")
    for _ in 0..7 {
      (his, unused) = (ask_to_join(email), ask_to_join("new@example.com"))
      expect (his.status(), his.body) == (unused.status(), unused.body)
    }

    expect joined("di").send(Server.account.me()).name == "di"
    wait(1h)
    expect since.outgoing_calls("MAIL bo@").is_empty()
  })
}

test "a code that waits for the relay isn't sent if its member is disabled meanwhile" {
  play(() => {
    ((_, bo_id), (mo, _)) = (invited("bo"), invited("mo", :moderator))
    since = checkpoint()
    set_peer("smtp", :down)
    for email in ["bo@example.com", "new@example.com"] { _ = ask_to_join(email) }
    wait(1m)
    mo.send(Server.people.set_disabled(bo_id, true))
    set_peer("smtp", :ok)
    wait(1h)
    expect since.outgoing_calls("MAIL").size == 1 and since.outgoing_calls("MAIL new@").size == 1
  })
}
