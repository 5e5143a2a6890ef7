// Being away. Each scene starts on Monday 2027-03-01, a moment after 09:00 UTC.
import sim
import tasks
import test_tabs { css }
import server/scenarios { checkpoint, day, kill, last_as_reply, start, wait }
import ./account { signed_in }
import ./company {
  Company, everyone, friday, go_to, mailed, monday, saturday, tab_in_zone, thursday, tuesday,
  wednesday,
}
import ./inbox
import ./main { play }
import ./preferences

fn date(text: Str) -> time.Date { time.Date.parse(text) else panic("not a date") }

test "a question moves on from someone who goes away, and one that waits reaches them on their day"
    with scenarios {
  play(() => {
    firm = Company(everyone)
    first = firm.ask("ann")
    firm.pass("bo cy", first)
    firm.go_away("di", thursday)
    expect firm.outcomes("ann", first)
      == "bo passed, cy passed, di away, ed holding, flo holding, gus holding"

    second = firm.ask("ann")
    go_to(thursday - 1m)
    expect firm.circles("ann", second) == ["bo cy ed", "flo gus"]
    expect firm.spread_of("ann", second).pace is :waiting and firm.inbox("di").is_empty()
    go_to(thursday)
    expect firm.inbox("di") == [second]
  })
}

test "someone in Kolkata is away until their own day starts, whatever they do meanwhile"
    with scenarios {
  play(() => {
    firm = Company(everyone)
    for refused in ["2027-03-01", "2027-02-28", "2028-03-01"] {
      expect firm.of("bo").send(Server.away.until("Asia/Kolkata", date(refused))) fails e
        and e.message == "Choose a day from tomorrow to 365 days ahead."
    }

    firm.of("bo").send(Server.away.until("Asia/Kolkata", date("2027-03-03")))
    id = firm.ask("ann")
    expect firm.holders(id) == "cy di ed"
    firm.answer("bo", id)
    firm.comment("bo", id, "bo", "Or Sam.")
    _ = firm.ask("bo")
    for other in [firm.of("ann"), signed_in("admin")] { other.send(Server.away.come_back()) }

    kill()
    start([])
    go_to(tuesday + 18h + 29m)
    expect firm.is_away("bo")
    go_to(tuesday + 18h + 30m)
    expect not firm.is_away("bo") and firm.of("bo").send(Server.inbox.mine()).limit == 3
  })
}

test "the days that can be chosen, and when each starts, go by the person's own zone" {
  now = monday + 20h  // It's already Tuesday in Kolkata.
  expect back_at(date("2027-03-02"), "Asia/Kolkata", now) fails _
  expect back_at(date("2027-03-02"), "America/New_York", now) == tuesday + 5h
  expect back_at(date("2028-03-01"), "Asia/Kolkata", now) == monday + day * 365 + 18h + 30m
  expect back_at(date("2028-03-01"), "UTC", now) fails _
  expect back_at(date(each("0001-01-01", "9999-12-31")), "UTC", now) fails _
  expect back_at(date("2027-03-03"), each("", "Mars/Olympus"), now) fails e and e.kind is :invalid

  // By then New York's clocks have gone forward, and Santiago's skip that day's midnight.
  expect back_at(date("2027-03-15"), "America/New_York", now) == monday + day * 14 + 4h
  expect back_at(date("2027-09-05"), "America/Santiago", now) == monday + day * 188 + 4h
}

test "the oldest of their questions moves on first, even if it was handed to them last"
    with scenarios {
  play(() => {
    firm = Company("ann bo cy")
    firm.set_limits("bo cy", 0)
    firm.set_limit("cy", 1)
    older = firm.ask("ann")
    firm.set_limit("bo", 2)
    newer = firm.ask("ann")
    firm.set_limit("cy", 0)
    firm.pass("cy", older)
    admin = signed_in("admin")
    admin.send(Server.preferences.set_limit(1))
    firm.go_away("bo", friday)
    expect firm.circles("ann", older) == ["cy", "bo", "Admin"]
      and firm.circles("ann", newer) == ["bo"]
  })
}

test "someone who comes back has kept their place in line and their accepted answers"
    with scenarios {
  play(() => {
    firm = Company(everyone)
    _ = firm.solved_by("di", asker: "ann")
    for name in ["di", "ed"] { firm.go_away(name, friday) }
    expect firm.holders(firm.ask("ann")) == "bo flo gus"
    for name in ["di", "ed"] { firm.come_back(name) }
    expect firm.holders(firm.ask("ann")) == "cy di ed"
  })
}

test "those who are due back together share a waiting question, even if the server was off"
    with scenarios {
  play(() => {
    firm = Company("ann bo cy di ed")
    _ = firm.solved_by("ed", asker: "ann")
    for name in ["bo", "cy", "di", "ed"] { firm.go_away(name, wednesday) }
    id = firm.ask("ann")
    is_off = each(false, true)
    if is_off { kill() }
    go_to(wednesday)
    if is_off { start([]) }
    wait(1s)
    expect firm.circles("ann", id) == ["bo cy ed"]
  })
}

test "someone who goes away just as a question is asked isn't left holding it" (_: sim.Seed)
    with scenarios {
  play(() => {
    firm = Company(everyone)
    (id, _) =
      simulate(only: [], () => tasks.all(() => firm.ask("ann"), () => firm.go_away("bo", friday)))
    expect firm.inbox("bo").is_empty()
    expect firm.outcomes("ann", id) is "cy holding, di holding, ed holding"
      | "bo away, cy holding, di holding"
  })
}

// ## Two misses

const marked_away: Str = "You've been marked as away"

// Only Bo takes questions. Ann asks at 09:00, 10:00, 11:00 and 12:00, and the fourth waits.
fn four_for_bo() -> (Company, List<Text>) {
  firm = Company(everyone)
  firm.set_limits("ann cy di ed flo gus", 0)
  ids = List.filled_by(4, number => {
    go_to(monday + 9h + 1h * Int(number))
    firm.ask("ann")
  })

  (firm, ids)
}

test "a second miss marks someone as away, until they say that they're back"
    with scenarios, test_tabs {
  play(() => {
    (firm, ids) = four_for_bo()
    since = checkpoint()
    go_to(friday + 9h + 1m)
    expect firm.inbox("bo") == ids[1..] and not firm.is_away("bo")
    fifth = firm.ask("ann")
    go_to(friday + 10h + 1m)
    expect ids.map(id => firm.outcomes("ann", id))
      == ["bo no_reply", "bo no_reply", "bo away", "bo away"]
    expect mailed(since, marked_away) == "bo"
    mail = last_as_reply(since.outgoing_calls("MAIL bo@"))
    expect mail.body.starts_with("https://app.example") and mail.contains("Two questions ran out")

    go_to(friday + day * 20)
    expect firm.outcomes("ann", fifth) == "" and mailed(since, marked_away) == "bo"
    tab = firm.of("bo").open_tab("/")
    expect tab.has_text(css(".away-banner"), "You're away until you say that you're back")
    tab.click("I'm back")
    expect firm.inbox("bo") == [fifth]
  })
}

test "a pass or a new answer between two misses keeps someone from being marked" with scenarios {
  play(() => {
    (firm, ids) = four_for_bo()
    go_to(friday + 9h + 30m)
    if each(true, false) { firm.pass("bo", ids[2]) } else { firm.answer("bo", ids[each(0, 2)]) }
    go_to(friday + 10h + 1m)
    expect not firm.is_away("bo") and firm.inbox("bo").has(ids[3])
  })
}

test "coming back clears a miss, but only for someone who was away" with scenarios {
  play(() => {
    (firm, _) = four_for_bo()
    go_to(friday + 9h + 30m)
    was_away = each(true, false)
    if was_away { firm.go_away("bo", saturday) }
    firm.come_back("bo")
    id = firm.ask("ann")
    go_to(friday + day * 4 + 10h)
    expect firm.is_away("bo") != was_away
    expect firm.outcomes("ann", id) == if was_away { "bo no_reply" } else { "" }
  })
}

test "someone who was marked as away can choose a day, and is back when it comes" with scenarios {
  play(() => {
    (firm, _) = four_for_bo()
    go_to(friday + 9h + 30m)
    go_to(friday + 10h + 1m)
    fifth = firm.ask("ann")
    firm.go_away("bo", saturday)
    expect firm.is_away("bo")
    go_to(saturday)
    expect firm.inbox("bo") == [fifth]
  })
}

test "someone whose second miss came while the server was off is handed nothing at the start"
    with scenarios {
  play(() => {
    (firm, ids) = four_for_bo()
    kill()
    go_to(saturday)
    start([])
    wait(5s)
    expect ids.map(id => firm.outcomes("ann", id)) == ["bo no_reply", "bo no_reply", "bo away", ""]
    firm.come_back("bo")
    expect firm.inbox("bo") == [ids[3]]
  })
}

// ## The page

test "someone goes away from their inbox, changes the day, and is back when it starts in their zone"
    with scenarios, test_tabs {
  play(() => {
    firm = Company("ann bo")
    _ = firm.ask("ann")
    tab = tab_in_zone("bo", "Asia/Kolkata")
    tab.click("I'm away")
    tab.type("Back on", "2027-03-01")
    tab.click("Mark me as away")
    expect tab.is_visible("Choose a day from tomorrow to 365 days ahead.")
    expect tab.count(css(".away-banner")) == 0 and tab.count(css(".held")) == 1

    tab.type("Back on", "2027-03-05")
    tab.click("Mark me as away")
    expect tab.is_visible("You're away until Friday, March 5, 2027.")
      and tab.count(css(".held")) == 0
    expect tab.texts(css(".load")) == ["No questions will come to you while you're away."]

    tab.click("Choose the day I'm back")
    tab.type("Back on", "2027-03-03")
    tab.click("Save")
    go_to(tuesday + 18h + 29m)
    expect tab.is_visible("You're away until Wednesday, March 3, 2027.")
    go_to(tuesday + 18h + 30m)
    expect tab.count(css(".away-banner")) == 0
  })
}

test "every screen says that they're away, and \"I'm back\" brings what's waiting"
    with scenarios, test_tabs {
  play(() => {
    firm = Company("ann bo")
    left = firm.ask("ann")
    firm.go_away("bo", friday)
    waiting = firm.ask("ann")
    expect firm.of("ann").open_tab("/questions/{left}").texts(css(".circle li, .away-banner"))
      == ["bo Away"]

    tab = firm.of("bo").open_tab("/")
    for path in [
      "/",
      "/ask",
      "/questions",
      "/questions/{left}",
      "/topics",
      "/topics/{firm.travel}",
      "/account",
      "/questions/gone",
      "/nowhere",
    ] {
      tab.visit(path)
      expect tab.is_visible("You're away until Friday, March 5, 2027.")
        and tab.is_visible("I'm back")
    }

    tab.click("I'm back")
    expect tab.count(css(".away-banner")) == 0 and firm.inbox("bo") == [waiting]
  })
}
