// What happens by the clock. Each scene starts on a Monday, a moment after 09:00 UTC.
import calls { Seen }
import sim
import test_tabs { css }
import server/backend { fake_user }
import server/scenarios { checkpoint, day, kill, move_clock, start, wait }
import ./access
import ./account { joined }
import ./company {
  Company, everyone, go_to, monday, thursday, friday, saturday, sunday, mailed, reminder,
  tab_in_zone,
}
import ./inbox
import ./main { play }
import ./preferences
import ./rows/handoff { Handoff }
import ./rows/question { Pace }
import ./samples { anns_question }
import ./spread

test "a question leaves each circle after 96 hours, and moves on from the last"
    with scenarios, test_tabs {
  play(() => {
    firm = Company("{everyone} hal ivy jo kit lea max")
    id = firm.ask("ann")
    go_to(friday + 8h + 59m)
    expect firm.holders(id) == "bo cy di ed flo gus hal ivy jo"
    go_to(friday + 9h)
    expect firm.holders(id) == "ed flo gus hal ivy jo"
    expect firm.of("ann").open_tab("/questions/{id}").texts(css(".circle li"))[..4]
      == ["bo No reply", "cy No reply", "di No reply", "ed Has it"]

    go_to(sunday + 8h + 59m)
    expect firm.holders(id) == "hal ivy jo"
    go_to(sunday + 9h)
    expect firm.holders(id) == "kit lea max"
    firm.answer("bo", id)
    expect firm.outcomes("ann", id).starts_with("bo answered, cy no_reply")
  })
}

test "a holder is told when it leaves, and how many answers it has" with scenarios, test_tabs {
  play(() => {
    firm = Company(everyone)
    id = firm.ask("ann")
    (zone, when) = each(("UTC", "Friday at 9:00 AM"), ("Pacific/Honolulu", "Thursday at 11:00 PM"))
    tab = tab_in_zone("cy", zone)
    expect tab.texts(css(".standing")) == ["0 answers · Leaves your inbox on {when}"]
    firm.answer("bo", id)
    tab.reload()
    expect tab.texts(css(".standing")) == ["1 answer · Leaves your inbox on {when}"]
    tab.visit("/questions/{id}")
    expect tab.texts(css(".deadline")) == ["It leaves on {when}."]
  })
}

test "an answered question runs out and goes to nobody, and a page left open can only answer it"
    with scenarios, test_tabs {
  play(() => {
    firm = Company(everyone)
    id = firm.ask("ann", "Trains?")
    firm.answer("bo", id)
    (cys, dis) = (firm.of("cy").open_tab("/"), firm.of("di").open_tab("/questions/{id}"))
    dis.type("Your answer", "Ask Sam.")
    cys.set_network(:offline)
    go_to(friday + 9h)
    expect firm.outcomes("ann", id) == "bo answered, cy no_reply, di no_reply"

    cys.click("Pass on Trains?")
    cys.set_network(:ok)
    wait(20s)
    expect cys.has_text(css("body"), "This question isn't in your inbox.")
    dis.click("Post answer")
    expect firm.outcomes("ann", id) == "bo answered, cy no_reply, di answered"
  })
}

test "a question is gone for its holder as its time is up, even before it's taken out" {
  var db = State {}
  (bo, leaves_at) = (fake_user("bo"), Moment.epoch() + 96h)
  db.questions.insert("q", anns_question)
  db.handoffs.insert(("q", "bo"), Handoff { circle: 1, handed_at: Moment.epoch(), leaves_at })
  expect access.held_questions(db, bo, leaves_at - 1ms).size == 1
  expect access.held_questions(db, bo, leaves_at).is_empty()
  expect access.held_question(db, bo, "q", leaves_at) fails e and e.kind is :forbidden
}

test "running out makes room, and the question never returns" with scenarios {
  play(() => {
    firm = Company("ann bo")
    firm.set_limit("bo", 1)
    (first, second) = (firm.ask("ann"), firm.ask("ann"))
    go_to(friday + 9h)
    firm.set_limit("bo", 3)
    expect firm.inbox("bo") == [second] and firm.spread_of("ann", first).pace is :waiting
  })
}

test "of those that ran out while the server was off, the earliest handed goes first"
    with scenarios {
  play(() => {
    firm = Company("ann bo cy di ed")
    firm.set_limits("cy di ed", 0)
    firm.set_limit("bo", 1)
    older = firm.ask("ann")
    firm.set_limit("cy", 1)
    newer = firm.ask("ann")
    firm.set_limit("di", 1)
    firm.pass("bo", older)
    firm.set_limit("bo", 0)
    expect firm.holders(newer) == "cy" and firm.holders(older) == "di"

    // That leaves one place for the two of them.
    firm.set_limits("cy di", 0)
    firm.set_limit("ed", 1)
    kill()
    go_to(saturday)
    start([])
    wait(5s)
    expect firm.holders(newer) == "ed" and firm.spread_of("ann", older).pace is :waiting
  })
}

test "a pass that comes just as time is up either counts or is refused" (seed: sim.Seed)
    with scenarios {
  play(() => {
    firm = Company("ann bo cy")
    firm.set_limit("cy", 0)
    id = firm.ask("ann")
    leaves_at =
      firm.of("bo").send(Server.inbox.mine()).questions[0].leaves_at else panic("it's new")
    move_clock(96h - 10s)
    wait(Duration.from_ms(leaves_at.ms() - checkpoint().at - 20))
    reply = simulate(only: [], () => {
      wait(1ms * Int(seed % 40))
      firm.of("bo").post_call(Server.inbox.pass(id, ""))
    })

    wait(5s)
    firm.set_limit("cy", 1)
    expect reply.status() == 200 or reply.contains("This question isn't in your inbox.")
    expect firm.outcomes("ann", id)
      == if reply.status() == 200 { "bo passed, cy holding" } else { "bo no_reply, cy holding" }
  })
}

test "when many run out together they all move on in order, even through a crash" (seed: sim.Seed)
    with scenarios {
  set_time_limit(5m)
  play(() => {
    (holders, next) = (List.filled_by(12, n => "p{n}"), List.filled_by(9, n => "q{n}"))
    firm = Company("ann {holders.join(" ")} {next.join(" ")}")
    firm.set_limits("ann {holders.join(" ")} {next.join(" ")}", 0)
    ids = List.filled_by(4, number => {
      circle = holders[number * 3..number * 3 + 3].join(" ")
      firm.set_limits(circle, 1)
      id = firm.ask("ann")
      firm.set_limits(circle, 0)
      id
    })

    firm.set_limits(next.join(" "), 1)
    kill()
    move_clock(100h)
    start([])
    wait(1ms * Int(seed % 20))
    kill()
    start([])
    wait(1m)
    expect ids.map(id => firm.holders(id)) == ["q0 q1 q2", "q3 q4 q5", "q6 q7 q8", ""]
  })
}

// ## Widening after a day

test "an unanswered question widens once a day, as far as its third circle" with scenarios {
  play(() => {
    firm = Company("ann bo cy di ed fay gus hal ida jo kit")
    id = firm.ask("ann")
    wait(23h + 59m)
    expect firm.holders(id) == "bo cy di"
    wait(2m)
    expect firm.holders(id) == "bo cy di ed fay gus"
    wait(71h)  // The first circle's time is nearly up.
    expect firm.holders(id) == "bo cy di ed fay gus hal ida jo"
  })
}

test "a question that's answered or withdrawn doesn't widen with time" with scenarios {
  play(() => {
    firm = Company("ann bo cy di ed")
    (answered, withdrawn) = (firm.ask("ann"), firm.ask("ann"))
    firm.answer("bo", answered)
    firm.withdraw("ann", withdrawn)
    wait(25h)
    expect firm.holders(answered) == "cy di" and firm.holders(withdrawn) == ""
  })
}

test "after the server has been down for days, a question widens by just one circle"
    with scenarios {
  play(() => {
    firm = Company("ann bo cy di ed fay gus hal")
    id = firm.ask("ann")
    kill()
    wait(80h)
    start([])
    wait(1m)
    expect firm.holders(id) == "bo cy di ed fay gus"
  })
}

test "a question widens once if it's sent on just as its day runs out" (seed: sim.Seed)
    with scenarios {
  play(() => {
    firm = Company("ann bo cy di ed fay gus hal")
    id = firm.ask("ann")
    :spreading(some(due)) = firm.spread_of("ann", id).pace else panic("it has only just gone out")
    move_clock(24h - 5s)
    wait(Duration.from_ms(due.ms() - checkpoint().at - 20))
    reply = simulate(only: [], () => {
      wait(1ms * Int(seed % 40))
      firm.of("ann").post_call(Server.spread.widen(id, Seen.of(1)))
    })

    wait(5s)
    expect reply.status() == 200 or reply.contains("This has just gone to more people.")
    expect firm.circles("ann", id) == ["bo cy di", "ed fay gus"]
  })
}

// ## Reminders

test "each holder gets one reminder, with 24 hours left" with scenarios {
  play(() => {
    (firm, since) = (Company(everyone), checkpoint())
    id = firm.ask("ann", "Trains?")
    go_to(thursday + 8h + 59m)
    expect mailed(since, reminder) == ""
    go_to(thursday + 9h)
    expect mailed(since, "{reminder}: Trains?") == "bo cy di"
    expect since.outgoing_calls("MAIL bo@").last()?.contains("/questions/{id}") == true
    start([])
    go_to(friday + 8h + 59m)
    expect mailed(since, reminder) == "bo cy di"
    go_to(sunday)
    expect mailed(since, reminder) == "bo cy di ed flo gus"
  })
}

test "nobody is reminded who has answered, or has turned emails off" with scenarios {
  play(() => {
    (firm, since) = (Company(everyone), checkpoint())
    firm.answer("bo", firm.ask("ann"))
    firm.of("cy").send(Server.preferences.set_wants_mail(false))
    go_to(saturday)
    expect mailed(since, reminder) == "di"
  })
}

// ## Stopping

const stopped: Str = "Nobody has your question"

// The seven, and then this many more.
fn larger_company(more: Size) -> Company {
  Company("{everyone} {List.filled_by(more, number => "p{number + 1}").join(" ")}")
}

test "a forgotten question stops after six circles, until its asker sends it on"
    with scenarios, test_tabs {
  play(() => {
    (firm, since) = (larger_company(15), checkpoint())
    id = firm.ask("ann")
    go_to(monday + day * 18 + 8h + 59m)
    expect firm.spread_of("ann", id).circles.map(it => (it.sent_at - monday).ms() / day.ms())
      == [0, 1, 2, 6, 10, 14]
    expect firm.holders(id) == "p10 p11 p12" and mailed(since, stopped) == ""

    go_to(monday + day * 18 + 9h)
    _ = joined("zed")
    expect firm.holders(id) == "" and firm.circles("ann", id).size == 6
    expect mailed(since, stopped) == "ann"
    tab = firm.of("ann").open_tab("/")
    expect tab.texts(css(".asked small")) == ["Nobody has it. Open it to send it on."]
    tab.visit("/questions/{id}")
    expect tab.has_text(css(".pace"), "Nobody has it.")

    tab.click("Send to the next few")
    expect firm.holders(id) == "p13 p14 p15"
    tab.close()
    go_to(monday + day * 22 + 9h + 1m)
    expect firm.spread_of("ann", id).pace is :stopped and firm.circles("ann", id).size == 7
    expect mailed(since, stopped) == "ann ann"
  })
}

// Returns a question of Ann's that P10, P11 and P12 hold, as its sixth circle.
fn at_its_sixth_circle(firm: Company) -> Text {
  id = firm.ask("ann")
  for _ in 0..5 { firm.pass(firm.holders(id), id) }
  id
}

test "a pass still sends a question to a seventh circle" with scenarios {
  play(() => {
    firm = larger_company(13)
    id = at_its_sixth_circle(firm)
    firm.pass("p10 p11 p12", id)
    expect firm.holders(id) == "p13"
  })
}

test "at its sixth circle, a question stops even with nobody available, unless it's waiting or answered"
    with scenarios {
  play(() => {
    (firm, since) = (larger_company(12), checkpoint())
    id = at_its_sixth_circle(firm)
    pace: Pace = each(:stopped, :waiting, :resting)
    if pace is :waiting { firm.send_on("ann", id) }
    if pace is :resting { firm.answer("bo", id) }
    go_to(friday + 9h)
    expect firm.holders(id) == "" and firm.spread_of("ann", id).pace == pace
    expect mailed(since, stopped) == if pace is :stopped { "ann" } else { "" }

    _ = joined("zed")
    expect firm.circles("ann", id).size == if pace is :waiting { 7 } else { 6 }
  })
}

test "a question that moves on by running out takes none of its asker's uses" with scenarios {
  play(() => {
    firm = larger_company(4)
    id = firm.ask("ann")
    go_to(sunday + 8h)
    other = firm.ask("ann")
    for _ in 0..18 { firm.send_on("ann", other) }
    go_to(sunday + 9h)
    expect firm.circles("ann", id).last() == "p4"
    _ = firm.ask("ann")
  })
}
