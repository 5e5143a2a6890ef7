import calls { Seen }
import sim
import tasks
import test_tabs { css, open_blank_tab }
import server/scenarios { kill, move_clock, start }
import ./account { sign_in_by_form, signed_in }
import ./company { Company, asks, everyone }
import ./main { play }
import ./questions
import ./rows/question { Wording }
import ./spread

fn Company.ask_and_withdraw(self, name: Str, count: Int) {
  for _ in 0..count { @withdraw(name, @ask(name)) }
}

fn told(wait: Str) -> Text {
  "You've asked or sent on 20 times in the last 24 hours. You can go on {wait}"
}

test "the 21st question or sending on is refused until an earlier one is 24 hours old"
    with scenarios, test_tabs {
  play(() => {
    firm = Company(everyone)
    first = firm.ask("ann")
    firm.send_on("ann", first)
    move_clock(1h)
    firm.ask_and_withdraw("ann", 18)

    tab = firm.of("ann").open_tab("/questions/{first}")
    tab.click("Send to the next few")
    expect tab.is_visible(told("in 23 hours, at 09:00."))
    expect tab.has_text(css(".pace"), "it will go further by itself")
    tab.visit("/ask?topic={firm.travel}")
    tab.type("Your question", "Planes?")
    tab.type("Details", "For Friday.")
    tab.click("Send it out")
    expect tab.has_text(css("form"), told("in 23 hours, at 09:00."))
    expect (tab.value("Your question"), tab.value("Details")) == ("Planes?", "For Friday.")
    expect firm.of("ann").send(Server.spread.of_mine()).size == 1
    _ = firm.ask("bo")

    kill()
    start([])
    expect firm.ask("ann") fails e and e.message.starts_with(told("in 23 hours"))
    move_clock(22h + 59m)
    expect firm.ask("ann") fails e and e.message.starts_with(told("in 1 minute"))
    move_clock(1m)
    _ = [firm.ask("ann"), firm.ask("ann")]
    tab.click("Send it out")
    expect tab.has_text(css("form"), told("in 1 hour, at 10:00."))
    move_clock(1h)
    tab.click("Send it out")
    expect tab.texts(css("h1")) == ["Planes?"]
  })
}

test "an admin has no more uses, and questions that only wait count too" with scenarios {
  play(() => {
    (travel, admin) = (company.new_topic("Travel"), signed_in("admin"))
    for _ in 0..20 { _ = asks(admin, travel) }
    expect asks(admin, travel) fails e and e.message.starts_with(told("in 24 hours"))
  })
}

test "the time to go on is given in the reader's own zone" with scenarios, test_tabs {
  play(() => {
    firm = Company("ann")
    for _ in 0..20 { _ = firm.ask("ann") }
    tab = open_blank_tab()
    tab.set_time_zone("Asia/Kolkata")
    tab.visit("/ask?topic={firm.travel}")
    sign_in_by_form(tab, "ann", "a-password")
    tab.type("Your question", "Planes?")
    tab.click("Send it out")
    expect tab.is_visible(told("in 24 hours, at 14:30."))
  })
}

test "a use counts for exactly 24 hours, even if the clock has been set back" {
  var db = State {}
  start_time = Moment.epoch()
  for _ in 0..19 { take_use(edit db, "ann", start_time + 1h) }
  take_use(edit db, "ann", start_time)
  expect take_use(edit db, "ann", start_time + 24h - 1ms) fails e
    and e.message == told("in 1 minute, at {start_time + 24h}.")
  take_use(edit db, "ann", start_time + 24h)
  expect take_use(edit db, "ann", start_time + 24h) fails _
}

test "a try that's refused for another reason isn't counted, and nor is a repeat" with scenarios {
  play(() => {
    firm = Company("ann bo")
    same_call = firm.of("ann").with_header("idempotency-key", "k1")
    id = asks(same_call, firm.travel)
    expect asks(same_call, firm.travel) == id
    expect asks(firm.of("ann"), "no-such-topic") fails e and e.kind is :not_found
    expect firm.of("ann").send(Server.spread.widen(id, Seen.of(0))) fails e
      and e.message.starts_with("This has just gone to more people.")
    for _ in 0..19 { _ = firm.ask("ann") }
    expect firm.ask("ann") fails e and e.message.starts_with(told("in 24 hours"))
  })
}

test "just one of two tabs gets the last use" (_: sim.Seed) with scenarios {
  set_time_limit(5m)
  play(() => {
    firm = Company(everyone)
    (ann, id) = (firm.of("ann"), firm.ask("ann"))
    for _ in 0..18 { _ = firm.ask("ann") }
    requests = [
      ann.new_call(Server.questions.ask(firm.travel, Wording { title: "Why?", details: "" })),
      ann.new_call(Server.spread.widen(id, Seen.of(1))),
    ]

    replies = simulate(only: [], () => tasks.map_index(requests.size, i => requests[i].send()))
    expect replies.count(reply => reply.status() == 200) == 1
    expect replies.count(reply => reply.contains("You can go on in 24 hours")) == 1
  })
}

test "someone with no uses left can do everything else, and their question still goes on by itself"
    with scenarios {
  play(() => {
    firm = Company(everyone)
    id = firm.ask("ann")
    firm.ask_and_withdraw("ann", 19)
    firm.pass("bo cy di", id)
    expect firm.holders(id) == "ed flo gus"

    firm.answer("ed", id)
    firm.comment("ann", id, "ed", "Thanks.")
    firm.accept("ann", id, "ed")
    firm.answer("ann", firm.ask("bo"))
  })
}
