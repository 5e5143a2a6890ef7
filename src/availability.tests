// Where questions go as people join, or are disabled or enabled. away.tests has being away.
import sim
import tasks
import server/scenarios { anonymous, checkpoint }
import ./account { joined, mailed_code, signed_in }
import ./company { Company, everyone, experts_on }
import ./inbox
import ./main { play }
import ./people { disables, enables, id_of }
import ./preferences
import ./reset

test "a waiting question goes to someone who joins, or switches its topic on" with scenarios {
  play(() => {
    firm = Company("ann bo")
    firm.of("bo").send(Server.preferences.set_muted(firm.travel, true))
    id = firm.ask("ann")
    firm.of("bo").send(Server.preferences.set_muted(firm.travel, false))
    expect firm.holders(id) == "bo"
    firm.pass("bo", id)
    expect joined("cy").send(Server.inbox.mine()).questions.size == 1
  })
}

test "someone who has been invited is handed nothing until they accept" with scenarios {
  play(() => {
    (firm, since) = (Company("ann bo"), checkpoint())
    signed_in("admin").send(Server.people.invite("cy", "cy@example.com", :member))
    firm.set_limit("bo", 1)
    _ = [firm.ask("ann", "With Bo?"), firm.ask("ann", "Waiting?")]

    anonymous().send(Server.reset.set_password(mailed_code("cy", since), "a-password"))
    held = signed_in("cy").send(Server.inbox.mine()).questions
    expect held.map(it => it.summary.title) == ["Waiting?"]
  })
}

test "a disabled helper's questions move on, and they get more once they're enabled"
    with scenarios {
  play(() => {
    (firm, admin) = (Company("ann bo cy"), signed_in("admin"))
    firm.set_limit("cy", 0)
    first = firm.ask("ann")
    firm.set_limit("cy", 1)
    disables(admin, "bo")
    expect firm.inbox("cy") == [first]

    second = firm.ask("ann")
    enables(admin, "bo")
    expect signed_in("bo").send(Server.inbox.mine()).questions.map(it => it.summary.id) == [second]
  })
}

test "a disabled asker's question still moves on, and a disabled expert is still listed"
    with scenarios {
  play(() => {
    (firm, admin) = (Company(everyone), signed_in("admin"))
    _ = firm.solved_by("bo", asker: "ann")
    id = firm.ask("ann")
    expect firm.holders(id) == "bo ed flo"
    for name in ["ann", "bo"] { disables(admin, name) }
    firm.pass("ed flo", id)
    expect ["cy", "di", "ed", "flo", "gus"].filter(name => firm.inbox(name).has(id))
      == ["cy", "di", "gus"]
    expect experts_on(firm.travel) == "bo 1"
  })
}

test "a question isn't left with someone who is disabled just as it's asked" (_: sim.Seed)
    with scenarios {
  play(() => {
    (firm, admin) = (Company("ann bo"), signed_in("admin"))
    disabling = Server.people.set_disabled(id_of(admin, "bo"), true)
    (id, _) =
      simulate(only: [], () => tasks.all(() => firm.ask("ann"), () => admin.send(disabling)))
    shown = firm.spread_of("ann", id)
    expect shown.pace is :waiting
    expect shown.circles.all(circle => circle.people.all(it => it.outcome is :released))
  })
}
