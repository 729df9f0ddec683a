import test_tabs { open_tab }
import server/scenarios { Reply, anonymous, checkpoint, listen_at, set_peer, start, wait }
import ./account { joined, signed_in }
import ./mailboxes { receive_mail }
import ./main { play }
import ./people { invited }
import ./replies
import ./reset
import ./samples { kent }
import ./scenes { ask, researcher, wait_until }

with scenarios

fn ask_to_join(email: Str) -> Reply {
  anonymous().post_call(Server.account.join("Someone", email, "a-password", none))
}

fn screen_after_joining(email: Str, browser: Str) -> Text {
  tab = open_tab("/", browser: browser)
  tab.click("Create an account")
  tab.type("Email", email)
  tab.type("Name", "Someone")
  tab.type("Password", "a-password")
  tab.click("Join")
  tab.screen().replace(email, "the address")
}

test "a disabled member isn't mailed a code to join, and the visitor can't tell" with test_tabs {
  play(() => {
    ((_, bo_id), (mo, _)) = (invited("bo"), invited("mo", :moderator))
    mo.send(Server.people.set_disabled(bo_id, true))
    (since, email) = (checkpoint(), each("bo@example.com", "BO@EXAMPLE.COM"))
    expect screen_after_joining(email, "one") == screen_after_joining("new@example.com", "other")
    for _ in 0..7 {
      (his, unused) = (ask_to_join(email), ask_to_join("new@example.com"))
      expect (his.status(), his.body) == (unused.status(), unused.body)
    }

    expect joined("di").send(Server.account.me()).name == "di"
    wait(1h)
    expect since.outgoing_calls("MAIL bo@").is_empty()
  })
}

test "a code that waits for the relay isn't sent if its member is disabled meanwhile" {
  play(() => {
    ((_, bo_id), (mo, _)) = (invited("bo"), invited("mo", :moderator))
    since = checkpoint()
    set_peer("smtp", :down)
    for email in ["bo@example.com", "new@example.com"] { _ = ask_to_join(email) }
    wait(1m)
    mo.send(Server.people.set_disabled(bo_id, true))
    set_peer("smtp", :ok)
    wait(1h)
    expect since.outgoing_calls("MAIL").size == 1 and since.outgoing_calls("MAIL new@").size == 1
  })
}

// Every kind of mail that the forum sends.
type Kind = code | password_link | invitation | reply | new_matches

// Gets Bo ready for this kind of mail. It's then just before 07:00.
fn prepare(kind: Kind) {
  if kind is :invitation {
    signed_in("admin").send(Server.people.invite("bo", "bo@example.com", :member))
  } else {
    ask(researcher("bo", [kent("Smith")]), kent("Jones"), "A baker")
  }

  if kind is :new_matches { ask(signed_in("admin"), kent("Smith"), "A miller") }
  wait_until(:tuesday, 6, minute: 59)
}

fn cause(kind: Kind) {
  match kind {
    :code => _ = ask_to_join("bo@example.com")
    :password_link => anonymous().send(Server.reset.send_link("bo@example.com"))
    :invitation =>
      _ = signed_in("admin").post_call(Server.people.invite("bo", "bo@example.com", :member))
    :reply => signed_in("admin").send(Server.replies.add(1, "Try Wye."))
    :new_matches => wait(1m)
  }

  wait(5s)
}

fn disable_bo() {
  admin = signed_in("admin")
  for person in admin.send(Server.people.list()) {
    if person.name == "bo" { admin.send(Server.people.set_disabled(person.id, true)) }
  }
}

test "no kind of mail goes to a member who is disabled before it does" {
  set_time_limit(5m)
  play(() => {
    (kind, when) = (each(Kind.all), each("never", "first", "in an outage"))
    prepare(kind)
    since = checkpoint()
    if when == "first" { disable_bo() }
    set_peer("smtp", :down, optional: true)
    cause(kind)
    if when == "in an outage" { disable_bo() }
    set_peer("smtp", :ok)
    wait(48h, jumps: 200)
    expect since.outgoing_calls("MAIL").size == if when == "never" { 1 } else { 0 }
  })
}

test "no kind of mail goes to a member who is disabled while the relay is slow to answer" {
  set_time_limit(5m)
  play(() => {
    (kind, is_disabled) = (each(Kind.all), each(false, true))
    prepare(kind)
    listen_at("relay", 2525)
    start(["SMTP=127.0.0.1:2525"])
    cause(kind)
    if is_disabled { disable_bo() }
    expect (receive_mail("relay") is none) == is_disabled
  })
}

test "a code to join isn't mailed to another spelling of a disabled member's address" {
  play(() => {
    (own, typed) = each(
      ("Bo@Example.com", "bo@example.COM"),
      ("bo@bücher.example", "bo@xn--bcher-kva.example"),
      ("bo@xn--bcher-kva.example", "BO@BÜCHER.example"),
      ("zoë@example.com", "ZOË@example.com"),
    )
    signed_in("admin").send(Server.people.invite("bo", own, :member))
    wait(1m)
    since = checkpoint()
    for _ in 0..2 {
      expect ask_to_join(typed).status() == 200
      wait(1m)
      expect since.outgoing_calls("MAIL").size == 1
      disable_bo()
    }
  })
}
