import test_tabs { open_tab }
import server/scenarios { TestClient, anonymous, checkpoint, wait }
import ./account { joined, mailed_code, signed_in }
import ./main { play }
import ./people
import ./reset
import ./roles { Role }

// Returns someone whom the admin has invited, and their account's id.
pub fn invited(name: Str, role: Role = :member) -> (TestClient, Text) {
  (admin, since) = (signed_in("admin"), checkpoint())
  admin.send(Server.people.invite(name, "{name}@example.com", role))
  anonymous().send(Server.reset.set_password(mailed_code(name, since), "a-password"))
  (signed_in(name), id_of(admin, name))
}

pub fn id_of(staff: TestClient, name: Str) -> Text {
  everyone = staff.send(Server.people.list())
  copy (everyone.first_where(it => it.email == "{name}@example.com") else panic("not listed")).id
}

test "an admin invites someone as an admin, demotes them, and disables them"
    with scenarios, test_tabs {
  play(() => {
    (office, since) = (signed_in("admin").open_tab("/account"), checkpoint())
    office.click("People")
    office.click("Invite someone")
    office.type("Their name", "ann")
    office.type("Their email", "ann@example.com")
    office.type("Their role", "admin")
    office.click("Invite")
    anonymous().send(Server.reset.set_password(mailed_code("ann", since), "a-password"))

    ann = signed_in("ann")
    expect ann.send(Server.people.list()).size == 2
    office.click("Change ann@example.com")
    office.click("Make curator")
    expect ann.send(Server.account.me()).is_curator
    expect ann.send(Server.people.list()) fails e and e.kind is :forbidden
    office.click("Change ann@example.com")
    office.click("Disable")
    expect ann.send(Server.people.list()) fails e and e.kind is :signed_out
  })
}

test "a curator can't invite anyone, give a role or disable an account" with scenarios {
  play(() => {
    ((ann, _), _, _) = (invited("ann", :curator), invited("bo", :curator), invited("cy"))
    inviting = Server.people.invite("di", "di@example.com", :member)
    expect ann.send(inviting) fails e and e.kind is :forbidden
    for person in signed_in("admin").send(Server.people.list()) {
      expect ann.send(Server.people.set_role(person.id, :curator)) fails e and e.kind is :forbidden
      expect ann.send(Server.people.set_disabled(person.id, true)) fails e and e.kind is :forbidden
    }
  })
}

test "an admin can disable another, even the first, but not themselves" with scenarios {
  play(() => {
    ((ann, ann_id), first) = (invited("ann", :admin), signed_in("admin"))
    ann.send(Server.people.set_disabled(id_of(ann, "admin"), true))
    expect first.send(Server.people.list()) fails e and e.kind is :signed_out
    expect ann.send(Server.people.set_disabled(ann_id, true)) fails e and e.kind is :forbidden
  })
}

// ## Invitations whose sender has left

// Returns the code in the link that's mailed.
fn invites(sender: TestClient, name: Str, role: Role = :member) -> Text {
  since = checkpoint()
  sender.send(Server.people.invite(name, "{name}@example.com", role))
  mailed_code(name, since)
}

// Tries to accept an invitation.
fn link_works(code: Str) -> Bool {
  anonymous().send(Server.reset.set_password(code, "a-password")) catch refusal {
    expect refusal.code == "bad-link"
    return false
  }

  true
}

test "an admin's unaccepted invitations are withdrawn when they're disabled or demoted"
    with scenarios, test_tabs {
  play(() => {
    (admin, bo, cy) = (signed_in("admin"), joined("bo"), joined("cy"))
    for name in ["bo", "cy"] {
      admin.send(Server.people.set_role(id_of(admin, name), :admin))
    }

    (wes, xia) = (invites(bo, "wes", :admin), invites(bo, "xia"))
    expect link_works(invites(bo, "yan"))
    _ = invites(bo, "zoe")
    zoe = invites(cy, "zoe")

    office = admin.open_tab("/people")
    (leave, come_back) = each(("Disable", "Enable"), ("Make curator", "Make admin"))
    for choice in [leave, come_back] {
      office.click("Change bo@example.com")
      office.click(choice)
      expect not link_works(wes) and not link_works(xia)
      expect ["wes", "xia", "yan", "zoe"].filter(name => office.is_visible("{name}@example.com"))
        == ["yan", "zoe"]

      wait(11m)  // No second link would be sent any sooner.
      since = checkpoint()
      for name in ["wes", "xia", "cy"] {
        anonymous().send(Server.reset.send_link("{name}@example.com"))
      }

      wait(20s)
      expect since.outgoing_calls("MAIL").size == 1 and since.outgoing_calls("MAIL cy@").size == 1
    }

    expect signed_in("yan").send(Server.account.me()).name == "yan"
    expect link_works(zoe)
  })
}
