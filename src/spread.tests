import tasks
import test_tabs { css, wait }
import server/backend { fake_user }
import server/scenarios
import ./account { signed_in }
import ./company { Company }
import ./main { play }
import ./rows/question { Question, Wording }
import ./rows/topic { Label, Topic }

test "the asker follows their question from circle to circle" with scenarios, test_tabs {
  play(() => {
    firm = Company("ann bo cy di ed fay")
    id = firm.ask("ann")
    firm.pass("bo", id)
    firm.answer("di", id)
    tab = firm.of("ann").open_tab("/questions/{id}")
    expect tab.is_visible("Reached 3 colleagues")
    expect tab.has_text(css(".pace"), "only go further if you send it")

    tab.click("Send to the next few")
    expect tab.is_visible("Reached 5 colleagues") and firm.holders(id) == "cy ed fay"
    expect tab.attribute(css(".pace time"), "datetime")?.first_bytes(16) == "2027-03-02T09:00"
    expect tab.texts(css(".circle h3, .circle li")) == [
      "Circle 1", "bo Passed", "cy Has it", "di Answered", "Circle 2", "ed Has it", "fay Has it",
    ]

    tab.click("Send to the next few")
    expect tab.has_text(css(".pace"), "Nobody else is available now.")
    expect not tab.is_visible("Send to the next few")

    firm.accept("ann", id, "di")
    tab.reload()
    expect tab.texts(css(".circle li"))[..3] == ["bo Passed", "cy No longer has it", "di Answered"]
    expect tab.count(css(".pace, .next-ring")) == 0
  })
}

test "the drawing puts each person on their circle's ring" with scenarios, test_tabs {
  play(() => {
    firm = Company("ann bo cy di ed")
    id = firm.ask("ann")
    firm.pass("bo cy di", id)
    firm.answer("bo", id)
    tab = firm.of("ann").open_tab("/questions/{id}")
    expect tab.count(css(".ring")) == 2 and tab.count(css(".next-ring")) == 1
    expect tab.texts(css(".dot.passed")) == ["c", "d"]

    // Three rings share the space from 15 to 86.
    for (outcome, initial, radius) in [("answered", "b", "38.7"), ("holding", "e", "62.3")] {
      expect tab.texts(css(".dot.{outcome}")) == [initial]
      offsets = ["cx", "cy"].filter_map(
        name => tab.attribute(css(".dot.{outcome} circle"), name)?.to_float()
      )
      expect offsets[0].hypot(offsets[1]).to_fixed(1) == radius
    }
  })
}

test "one press sends one circle, even if its reply is lost or a stale tab presses too"
    with scenarios, test_tabs {
  play(() => {
    firm = Company("ann bo cy di ed fay gus hal")
    id = firm.ask("ann")
    tab = firm.of("ann").open_tab("/questions/{id}")
    tab.set_network(:lost_reply(1))
    tab.click("Send to the next few")
    wait(1m)
    expect tab.is_visible("Reached 6 colleagues")
    expect firm.of("ann").send(Server.spread.widen(id, Seen.of(1))) fails e
      and e.message == "This has just gone to more people. Have a look first."
    expect firm.holders(id) == "bo cy di ed fay gus"
  })
}

test "nobody but the asker sees the spread or widens it, not even an admin" with scenarios {
  play(() => {
    firm = Company("ann bo")
    id = firm.ask("ann")
    for other in [firm.of("bo"), signed_in("admin")] {
      expect other.send(Server.spread.of(id)) is none
      expect other.send(Server.spread.widen(id, Seen.of(1))) fails e and e.kind is :forbidden
    }
  })
}

test "a solved question can't be sent any further" with scenarios {
  play(() => {
    firm = Company("ann bo")
    widening = Server.spread.widen(firm.solved_by("bo", asker: "ann"), Seen.of(1))
    expect firm.of("ann").send(widening) fails e and e.message.contains("already been solved")
  })
}

// At 20 a day, that's a year's worth. They take 280 MB, and a request may use 256 MiB.
test "someone with 7,000 of the longest questions open can still list them" {
  set_time_limit(2m)
  var db = State {}
  db.topics.insert("travel", Topic { label: Label { name: "Travel", about: "" } })
  wording = Wording { title: "😀".repeat(160), details: "😀".repeat(10_000) }
  question = Question { asker_id: "eve", topic_id: "travel", wording, asked_at: Moment.epoch() }
  for number in 0..7_000 { db.questions.insert("{number}", question) }

  saved = Frozen.of(db)
  limits = tasks.Limits { memory: 256 << 20 }
  expect tasks.isolated(limits: limits, () => of_mine(fake_user("eve"), saved.value).size) == 7_000
}
