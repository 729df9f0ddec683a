import test_tabs { css }
import server/scenarios { TestClient, anonymous, checkpoint, stored_rows }
import ./account { joined, mailed_code, signed_in }
import ./main { play }
import ./people
import ./reset
import ./roles { Role }
import ./samples { kent }
import ./scenes { ask }
import ./threads

// Returns someone whom the admin has invited, and their account's id.
pub fn invited(name: Str, role: Role = :member) -> (TestClient, Text) {
  (admin, since) = (signed_in("admin"), checkpoint())
  admin.send(Server.people.invite(name, "{name}@example.com", role))
  anonymous().send(Server.reset.set_password(mailed_code(name, since), "a-password"))
  (signed_in(name), id_of(admin, name))
}

pub fn id_of(staff: TestClient, name: Str) -> Text {
  everyone = staff.send(Server.people.list())
  copy (everyone.first_where(it => it.email == "{name}@example.com") else panic("not listed")).id
}

test "an admin invites someone as a moderator, demotes them, and disables them"
    with scenarios, test_tabs {
  play(() => {
    (office, since) = (signed_in("admin").open_tab("/"), checkpoint())
    office.click("People")
    office.click("Invite someone")
    office.type("Their name", "ann")
    office.type("Their email", "ann@example.com")
    office.type("Their role", "moderator")
    office.click("Invite")
    anonymous().send(Server.reset.set_password(mailed_code("ann", since), "a-password"))

    ann = signed_in("ann")
    expect ann.send(Server.people.list()).size == 2
    office.click("Actions for ann@example.com")
    office.click("Make member")
    expect ann.send(Server.people.list()) fails e and e.kind is :forbidden
    office.click("Actions for ann@example.com")
    expect office.texts(css("tbody tr:last-child td"))[3] == "active"
    office.click("Disable")
    expect office.has_text(css("hgroup"), "They're still counted for queries")
    expect office.texts(css("tbody tr:last-child td"))
      == ["ann", "ann@example.com", "member", "disabled", ""]
    expect ann.send(Server.people.list()) fails e and e.kind is :signed_out
  })
}

test "a moderator can't give a role, or change their equals or an admin" with scenarios {
  play(() => {
    ((ann, _), _) = (invited("ann", :moderator), invited("bo", :moderator))
    inviting = Server.people.invite("cy", "cy@example.com", :moderator)
    expect ann.send(inviting) fails e and e.kind is :forbidden
    for person in ann.send(Server.people.list()) {
      expect ann.send(Server.people.set_disabled(person.id, true)) fails e and e.kind is :forbidden
    }
  })
}

test "an admin can disable another, even the first, but not themselves" with scenarios {
  play(() => {
    ((ann, ann_id), first) = (invited("ann", :admin), signed_in("admin"))
    ann.send(Server.people.set_disabled(id_of(ann, "admin"), true))
    expect first.send(Server.people.list()) fails e and e.kind is :signed_out
    expect ann.send(Server.people.set_disabled(ann_id, true)) fails e and e.kind is :forbidden
  })
}

test "a member who is disabled and enabled keeps their name" with scenarios {
  play(() => {
    ((bo, bo_id), (mo, _)) = (invited("bo"), invited("mo", :moderator))
    ask(bo, kent("Smith"), "A miller")
    for is_disabled in [true, false] {
      mo.send(Server.people.set_disabled(bo_id, is_disabled))
      expect mo.send(Server.threads.one(1)).asker == "bo"
      expect mo.send(Server.people.list()).first_where(it => it.id == bo_id)?.name == "bo"
    }
  })
}

test "inviting someone again renames them, but only until they've joined" with scenarios {
  play(() => {
    (admin, _) = (signed_in("admin"), invited("bo"))
    expect admin.send(Server.people.invite("Robert", "bo@example.com", :member)) fails _
    admin.send(Server.people.invite("An", "ann@example.com", :member))
    admin.send(Server.people.invite("Ann", "ann@example.com", :member))
    expect admin.send(Server.people.list()).map(it => copy it.name).sorted()
      == ["Admin", "Ann", "bo"]
  })
}

test "a withdrawn invitation's link is refused, and its address can join by a code" with scenarios {
  play(() => {
    ((mo, _), since) = (invited("mo", :moderator), checkpoint())
    mo.send(Server.people.invite("di", "di@example.com", :member))
    accepting = Server.reset.set_password(mailed_code("di", since), "a-password")
    mo.send(Server.people.withdraw(id_of(mo, "di")))
    expect anonymous().send(accepting) fails e
      and e.message == "This link has been used or has expired."
    expect mo.send(Server.people.list()).map(it => copy it.name).sorted() == ["Admin", "mo"]
    expect joined("di").send(Server.account.me()).name == "di"
  })
}

type Decision = invite | disable | enable | withdraw

test "whatever is done to an invitation, just the disabled are recorded as such" with scenarios {
  play(() => {
    admin = signed_in("admin")
    inviting = Server.people.invite("ann", "ann@example.com", :member)
    admin.send(inviting)
    id = id_of(admin, "ann")
    admin.send(Server.people.set_disabled(id, true))
    for _ in 0..2 {
      reply = match each(Decision.invite, :disable, :enable, :withdraw) {
        :invite => admin.post_call(inviting)
        :disable => admin.post_call(Server.people.set_disabled(id, true))
        :enable => admin.post_call(Server.people.set_disabled(id, false))
        :withdraw => admin.post_call(Server.people.withdraw(id))
      }

      expect reply.status() < 500
      disabled = admin.send(Server.people.list()).count(person => person.is_disabled)
      expect stored_rows("former_members").size == disabled
    }
  })
}

test "someone who has left can't be enabled, disabled or withdrawn" with scenarios {
  play(() => {
    ((ann, id), admin) = (invited("ann"), signed_in("admin"))
    ann.send(Server.account.leave())
    expect admin.send(Server.people.set_disabled(id, each(true, false))) fails e
      and e.kind is :not_found
    expect admin.send(Server.people.withdraw(id)) fails e and e.kind is :not_found
    expect stored_rows("former_members").size == 1 and stored_rows("names").size == 2
  })
}
