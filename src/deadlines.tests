// Time running out. Each scene starts on a Monday, a moment after 09:00 UTC.
import test_tabs { css }
import server/scenarios { kill, start, wait }
import ./company {
  Company, everyone, go_to, monday, tuesday, wednesday, thursday, friday, saturday, sunday,
}
import ./main { play }

test "a question leaves each circle after 96 hours, and moves on from the last"
    with scenarios, test_tabs {
  play(() => {
    firm = Company("{everyone} hal ivy jo kit lea max")
    id = firm.ask("ann")
    go_to(friday + 8h + 59m)
    expect firm.holders(id) == "bo cy di ed flo gus hal ivy jo"
    go_to(friday + 9h)
    expect firm.holders(id) == "ed flo gus hal ivy jo"
    expect firm.of("ann").open_tab("/questions/{id}").texts(css(".circle li"))[..4]
      == ["bo No reply", "cy No reply", "di No reply", "ed Has it"]

    go_to(sunday + 8h + 59m)
    expect firm.holders(id) == "hal ivy jo"
    go_to(sunday + 9h)
    expect firm.holders(id) == "kit lea max"
    firm.answer("bo", id)
    expect firm.outcomes("ann", id).starts_with("bo answered, cy no_reply")
  })
}

test "a question that has been answered runs out, and goes to nobody" with scenarios {
  play(() => {
    firm = Company(everyone)
    id = firm.ask("ann")
    firm.answer("bo", id)
    go_to(friday + 9h)
    expect firm.outcomes("ann", id) == "bo answered, cy no_reply, di no_reply"
  })
}

test "running out makes room, and the question never returns" with scenarios {
  play(() => {
    firm = Company("ann bo")
    firm.set_limit("bo", 1)
    (first, second) = (firm.ask("ann"), firm.ask("ann"))
    go_to(friday + 9h)
    firm.set_limit("bo", 3)
    expect firm.inbox("bo") == [second] and firm.spread_of("ann", first).pace is :waiting
  })
}

test "of those that ran out while the server was off, the earliest handed goes first"
    with scenarios {
  play(() => {
    firm = Company("ann bo cy di ed")
    firm.set_limits("cy di ed", 0)
    firm.set_limit("bo", 1)
    older = firm.ask("ann")
    firm.set_limit("cy", 1)
    newer = firm.ask("ann")
    firm.set_limit("di", 1)
    firm.pass("bo", older)
    firm.set_limit("bo", 0)
    expect firm.holders(newer) == "cy" and firm.holders(older) == "di"

    // That leaves one place for the two of them.
    firm.set_limits("cy di", 0)
    firm.set_limit("ed", 1)
    kill()
    go_to(saturday)
    start([])
    wait(5s)
    expect firm.holders(newer) == "ed" and firm.spread_of("ann", older).pace is :waiting
  })
}
