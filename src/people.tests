import sim
import tasks
import test_tabs
import server/scenarios { TestClient, anonymous, checkpoint, kill, move_clock, start, wait }
import ./account { joined, mailed_code, signed_in }
import ./main { play }
import ./people
import ./reset
import ./roles { Role }

// Returns someone whom the admin has invited, and their account's id.
pub fn invited(name: Str, role: Role = :member) -> (TestClient, Text) {
  (admin, since) = (signed_in("admin"), checkpoint())
  admin.send(Server.people.invite(name, "{name}@example.com", role))
  anonymous().send(Server.reset.set_password(mailed_code(name, since), "a-password"))
  (signed_in(name), id_of(admin, name))
}

pub fn id_of(staff: TestClient, name: Str) -> Text {
  everyone = staff.send(Server.people.list())
  copy (everyone.first_where(it => it.email == "{name}@example.com") else panic("not listed")).id
}

pub fn disables(admin: TestClient, name: Str) {
  admin.send(Server.people.set_disabled(id_of(admin, name), true))
}

pub fn enables(admin: TestClient, name: Str) {
  admin.send(Server.people.set_disabled(id_of(admin, name), false))
}

test "an admin invites someone as an admin, demotes them, and disables them"
    with scenarios, test_tabs {
  play(() => {
    (office, since) = (signed_in("admin").open_tab("/account"), checkpoint())
    office.click("People")
    office.click("Invite someone")
    office.type("Their name", "ann")
    office.type("Their email", "ann@example.com")
    office.type("Their role", "admin")
    office.click("Invite")
    anonymous().send(Server.reset.set_password(mailed_code("ann", since), "a-password"))

    ann = signed_in("ann")
    expect ann.send(Server.people.list()).size == 2
    office.click("Change ann@example.com")
    office.click("Make curator")
    expect ann.send(Server.account.me()).is_curator
    expect ann.send(Server.people.list()) fails e and e.kind is :forbidden
    office.click("Change ann@example.com")
    office.click("Disable")
    expect ann.send(Server.people.list()) fails e and e.kind is :signed_out
  })
}

test "a curator can't invite anyone, give a role or disable an account" with scenarios {
  play(() => {
    ((ann, _), _, _) = (invited("ann", :curator), invited("bo", :curator), invited("cy"))
    inviting = Server.people.invite("di", "di@example.com", :member)
    expect ann.send(inviting) fails e and e.kind is :forbidden
    for person in signed_in("admin").send(Server.people.list()) {
      expect ann.send(Server.people.set_role(person.id, :curator)) fails e and e.kind is :forbidden
      expect ann.send(Server.people.set_disabled(person.id, true)) fails e and e.kind is :forbidden
    }
  })
}

test "an admin can disable another, even the first, but not themselves" with scenarios {
  play(() => {
    ((ann, _), first) = (invited("ann", :admin), signed_in("admin"))
    disables(ann, "admin")
    expect first.send(Server.people.list()) fails e and e.kind is :signed_out
    expect disables(ann, "ann") fails e and e.kind is :forbidden
  })
}

// ## Invitations whose sender has left

// Returns the code in the link that's mailed.
fn invites(sender: TestClient, name: Str, role: Role = :member) -> Text {
  since = checkpoint()
  sender.send(Server.people.invite(name, "{name}@example.com", role))
  mailed_code(name, since)
}

// Tries to accept an invitation.
pub fn link_works(code: Str) -> Bool {
  anonymous().send(Server.reset.set_password(code, "a-password")) catch refusal {
    expect refusal.code == "bad-link"
    return false
  }

  true
}

test "an admin's unaccepted invitations are withdrawn when they're disabled or demoted"
    with scenarios, test_tabs {
  play(() => {
    (admin, bo, cy) = (signed_in("admin"), joined("bo"), joined("cy"))
    for name in ["bo", "cy"] {
      admin.send(Server.people.set_role(id_of(admin, name), :admin))
    }

    (wes, xia) = (invites(bo, "wes", :admin), invites(bo, "xia"))
    expect link_works(invites(bo, "yan"))
    _ = invites(bo, "zoe")
    zoe = invites(cy, "zoe")

    office = admin.open_tab("/people")
    (leave, come_back) = each(("Disable", "Enable"), ("Make curator", "Make admin"))
    for choice in [leave, come_back] {
      office.click("Change bo@example.com")
      office.click(choice)
      expect not link_works(wes) and not link_works(xia)
      expect ["wes", "xia", "yan", "zoe"].filter(name => office.is_visible("{name}@example.com"))
        == ["yan", "zoe"]

      move_clock(11m)  // No second link would be sent any sooner.
      since = checkpoint()
      for name in ["wes", "xia", "cy"] {
        anonymous().send(Server.reset.send_link("{name}@example.com"))
      }

      wait(20s)
      expect since.outgoing_calls("MAIL").size == 1 and since.outgoing_calls("MAIL cy@").size == 1
    }

    expect signed_in("yan").send(Server.account.me()).name == "yan"
    expect link_works(zoe)
  })
}

test "nobody is left invited by an admin who is disabled just as they invite" (_: sim.Seed)
    with scenarios {
  play(() => {
    (admin, (bo, bo_id)) = (signed_in("admin"), invited("bo", :admin))
    requests = [
      admin.new_call(Server.people.set_disabled(bo_id, true)),
      bo.new_call(Server.people.invite("wes", "wes@example.com", :admin)),
    ]

    replies = simulate(only: [], () => tasks.map_index(requests.size, i => requests[i].send()))
    expect replies[0].status() == 200
    expect admin.send(Server.people.list()).map(it => it.name) == ["Admin", "bo"]
  })
}

// Ann and Bo begin as admins, and the rest may be invited. The first admin changes their accounts.
const cast: [Str] = ["ann", "bo", "cy", "di", "ed"]

// Each u8 picks one of the accounts that there are by then.
type Step = use_link(u8) | withdraw(u8) | set_role(u8, Role) | set_disabled(u8, Bool) | restart

// `sender` is there until they accept.
data Account { role: Role, is_disabled: Bool = false, sender: Text? = none }

// The accounts that there should be, and the last link that each address was sent.
data Roster { accounts: Map<Text, Account> = Map(), links: Map<Text, Text> = Map() }

fn pick(names: [Text], choice: u8) -> Text { names[choice % names.size] }

fn Roster.enabled_admins(self) -> List<Text> {
  @accounts.keys().filter(name => @accounts.get(name) == Account { role: :admin }) + ["admin"]
}

fn Roster.invite(edit self, sender: Str, name: Str, role: Role) {
  if @accounts.get(name) is some(account) and (account.sender is none or account.is_disabled) {
    return
  }

  @links[name] = invites(signed_in(sender), name, role)
  @accounts[name] = Account { role, sender }
}

fn Roster.use_link(edit self, name: Str) {
  code = @links.swap_remove(name) else return
  expect link_works(code) == @accounts.has(name)
  if edit @accounts.get(name) is some(account) { account.sender = none }
}

fn Roster.step(edit self, admin: TestClient, step: Step) {
  names = @accounts.keys()
  match step {
    :use_link(who) => @use_link(pick(names, who))
    :withdraw(who) => {
      name = pick(names, who)
      if @accounts[name].sender is none { return }
      admin.send(Server.people.withdraw(id_of(admin, name)))
      _ = @accounts.swap_remove(name)
    }
    :set_role(who, role) => {
      name = pick(names, who)
      admin.send(Server.people.set_role(id_of(admin, name), role))
      @accounts[name].role = role
    }
    :set_disabled(who, is_disabled) => {
      name = pick(names, who)
      if is_disabled { disables(admin, name) } else { enables(admin, name) }
      @accounts[name].is_disabled = is_disabled
      if is_disabled { _ = @links.swap_remove(name) }  // That ends their own link.
    }
    :restart => {
      kill()
      start([])
    }
  }

  admins = @enabled_admins()
  @accounts.retain((_, account) => account.sender is not some(sender) or admins.has(sender))
}

// Each round begins with an invitation, so that there are some to lose.
data Round { sender: u8, invitee: u8, role: Role, steps: [Step; 3] }

test "an invitation lasts for just as long as its last sender stays an enabled admin" (
  rounds: [Round; 8],
) with scenarios {
  set_time_limit(5m)
  play(() => {
    var roster = Roster {}
    admin = signed_in("admin")
    for name in cast[..2] {
      _ = invited(name, :admin)
      roster.accounts[name] = Account { role: :admin }
    }

    for Round { sender, invitee, role, steps } in rounds {
      roster.invite(pick(roster.enabled_admins(), sender), cast[2 + invitee % 3], role)
      for step in steps {
        roster.step(admin, step)
        listed = admin.send(Server.people.list()).filter(it => it.may_change)
        expect listed.map(it => (it.name, it.is_invited)).sorted()
          == roster.accounts.map((name, it) => (name, it.sender is not none)).sorted()
      }
    }

    for name in cast { roster.use_link(name) }
  })
}
