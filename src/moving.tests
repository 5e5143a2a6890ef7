// Moving a question to another topic. Each scene starts on a Monday, a moment after 09:00 UTC.
import calls { Edit }
import sim
import tasks
import test_tabs { BrowserTab, css }
import server/scenarios { checkpoint, day, kill, move_clock, start, wait }
import ./account { signed_in }
import ./answers
import ./board { Filter }
import ./company {
  Company, asks, experts_on, go_to, monday, tuesday, friday, mailed, new_topic, pick_topic,
  set_archived, tab_in_zone,
}
import ./main { play }
import ./people { invited }
import ./preferences
import ./questions
import ./rows/question { Wording }

const the_ten: Str = "ann bo cy di ed flo gus hal ivy jo"

// Returns a company and the id of Payroll, on which Hal, Ivy and Jo each have an accepted answer.
// Nobody has been handed a question yet.
fn with_payroll_experts() -> (Company, Text) {
  var firm = Company(the_ten)
  firm.people["admin"] = signed_in("admin")
  payroll = new_topic("Payroll")
  firm.set_limits(the_ten, 0)
  for name in ["hal", "ivy", "jo"] {
    id = asks(firm.of("admin"), payroll, "When is payday?")
    firm.answer(name, id)
    firm.accept("admin", id, name)
  }

  firm.set_limits(the_ten, 3)
  (firm, payroll)
}

fn topic_of(firm: Company, id: Str) -> Text {
  firm.of("admin").send(Server.questions.get(id)).summary.topic
}

fn is_listed_under(firm: Company, topic_id: Str, id: Str) -> Bool {
  firm.of("gus").send(Server.board.list(Filter { topic_id }, none)).questions.any(it => it.id == id)
}

// Finds out by spending them all.
fn uses_left(firm: Company, name: Str, topic_id: Str) -> Int {
  var count = 0
  loop {
    _ = asks(firm.of(name), topic_id) catch error {
      expect error.message.starts_with("You've asked or sent on 20 times")
      return count
    }

    count += 1
  }
}

test "a moved question goes to the new topic's experts, stays with its holders, and spreads on"
    with scenarios, test_tabs {
  play(() => {
    (firm, payroll) = with_payroll_experts()
    id = firm.ask("ann")
    go_to(monday + 10h)
    since = checkpoint()
    firm.move("ann", id, payroll)
    wait(10s)
    expect firm.circles("ann", id) == ["bo cy di", "hal ivy jo"]
    expect mailed(since, "A question for you") == "hal ivy jo"
    for (names, hour) in [("bo cy di", 9), ("hal ivy jo", 10)] {
      for name in names.words() {
        tab = firm.of(name).open_tab("/")
        expect tab.texts(css(".held .byline a")) == ["Payroll"]
        expect tab.has_text(css(".standing"), "Leaves your inbox on Friday at {hour}:00")
        tab.close()
      }
    }

    expect is_listed_under(firm, payroll, id) and not is_listed_under(firm, firm.travel, id)
    go_to(tuesday + 9h + 59m)
    expect firm.circles("ann", id).size == 2
    go_to(tuesday + 10h + 30s)
    expect firm.circles("ann", id) == ["bo cy di", "hal ivy jo", "ed flo gus"]
  })
}

test "an answer from before a move counts on the new topic once it's accepted" with scenarios {
  play(() => {
    (firm, payroll) = with_payroll_experts()
    (ann, id) = (firm.of("ann"), firm.ask("ann"))
    firm.answer("bo", id)
    firm.comment("ann", id, "bo", "Which Pat?")
    (was, answered) = (ann.send(Server.questions.get(id)), ann.send(Server.answers.list(id)))
    wait(1m)
    firm.move("ann", id, payroll)
    expect firm.holders(id) == "cy di hal ivy jo"
    now = ann.send(Server.questions.get(id))
    expect (now.wording, now.summary.asked_at) == (was.wording, was.summary.asked_at)
    expect ann.send(Server.answers.list(id)) == answered
    expect experts_on(payroll) == "hal 1, ivy 1, jo 1" and experts_on(firm.travel) == ""

    firm.accept("ann", id, "bo")
    expect firm.move("ann", id, firm.travel) fails e
      and e.message == "This question has already been solved."
    expect experts_on(payroll) == "bo 1, hal 1, ivy 1, jo 1"
    expect experts_on(firm.travel) == ""
  })
}

test "a move skips experts who have switched the topic off or are away" with scenarios {
  play(() => {
    (firm, payroll) = with_payroll_experts()
    firm.of("ivy").send(Server.preferences.set_muted(payroll, true))
    firm.go_away("jo", friday)
    id = firm.ask("ann")
    firm.move("ann", id, payroll)
    expect firm.circles("ann", id) == ["bo cy di", "ed flo hal"]
  })
}

test "a move skips experts who hold it, passed on it or answered it" with scenarios {
  play(() => {
    (firm, payroll) = with_payroll_experts()
    firm.set_limits("cy di ed flo gus", 0)
    id = firm.ask("ann")
    firm.set_limits("cy di ed flo gus", 3)
    firm.pass("hal", id)
    firm.answer("jo", id)
    firm.of("bo").send(Server.preferences.set_muted(payroll, true))
    firm.move("ann", id, payroll)
    expect firm.circles("ann", id) == ["bo hal ivy", "cy di ed"]
    expect firm.holders(id) == "bo cy di ed ivy"
  })
}

test "a question that was waiting gets its first circle when it's moved" with scenarios {
  play(() => {
    (firm, payroll) = with_payroll_experts()
    for name in the_ten.words() {
      firm.of(name).send(Server.preferences.set_muted(firm.travel, true))
    }

    id = firm.ask("ann")
    expect firm.spread_of("ann", id).pace is :waiting
    firm.move("ann", id, payroll)
    expect firm.circles("ann", id) == ["hal ivy jo"]
  })
}

test "a moved question waits if nobody is available" with scenarios {
  play(() => {
    (firm, payroll) = with_payroll_experts()
    firm.set_limits(the_ten, 0)
    firm.set_limits("bo cy di", 1)
    id = firm.ask("ann")
    firm.move("ann", id, payroll)
    expect firm.spread_of("ann", id).pace is :waiting and firm.holders(id) == "bo cy di"
    firm.set_limit("ivy", 1)
    expect firm.circles("ann", id) == ["bo cy di", "ivy"] and firm.holders(id) == "bo cy di ivy"
  })
}

test "a question that had stopped goes to a seventh circle when it's moved" with scenarios {
  play(() => {
    firm = Company("ann {List.filled_by(19, number => "p{number + 1}").join(" ")}")
    id = firm.ask("ann")
    for _ in 0..5 { firm.pass(firm.holders(id), id) }
    go_to(friday + 9h + 1m)
    expect firm.spread_of("ann", id).pace is :stopped
    firm.move("ann", id, new_topic("Payroll"))
    expect firm.holders(id) == "p19" and firm.circles("ann", id).size == 7
    expect firm.spread_of("ann", id).pace == :spreading(none)
  })
}

test "a refused move changes nothing and takes no use, and an archived topic can be left"
    with scenarios {
  play(() => {
    var (firm, payroll) = with_payroll_experts()
    firm.people["cara"] = invited("cara", :curator).0
    id = firm.ask("ann")
    spread = firm.spread_of("ann", id)
    set_archived(payroll, true)
    for (topic_id, why) in [
      (copy payroll, "That topic has been archived. Choose another."),
      (copy firm.travel, "It's already under that topic."),
      ("no-such-topic", "There's no such topic."),
    ] {
      expect firm.move("ann", id, topic_id) fails e and e.message == why
    }

    set_archived(payroll, false)
    set_archived(firm.travel, true)
    for name in ["bo", "cara", "admin"] {
      expect firm.move(name, id, payroll) fails e
        and e.message == "Only the person who asked can do that."
    }

    expect topic_of(firm, id) == "Travel" and firm.spread_of("ann", id) == spread
    firm.move("ann", id, payroll)
    expect topic_of(firm, id) == "Payroll"
    expect (uses_left(firm, "ann", payroll), uses_left(firm, "bo", payroll)) == (18, 20)
  })
}

test "rewording sends a question nowhere, and a withdrawn one can't be moved" with scenarios {
  play(() => {
    (firm, payroll) = with_payroll_experts()
    (ann, id) = (firm.of("ann"), firm.ask("ann"))
    wording = ann.send(Server.questions.get(id)).wording
    firm.move("ann", id, payroll)
    _ = ann.send(Server.questions.reword(id, Edit.of(wording, Wording {
      ..wording,
      title: "Pay?",
    })))

    expect topic_of(firm, id) == "Payroll" and firm.circles("ann", id).size == 2

    firm.withdraw("ann", id)
    expect firm.move("ann", id, firm.travel) fails e
      and e.message == "This question has been withdrawn."
  })
}

test "of two moves at once, one is refused, and the other outlasts a restart" (_: sim.Seed)
    with scenarios {
  set_time_limit(5m)
  play(() => {
    (firm, payroll) = with_payroll_experts()
    id = firm.ask("ann")
    requests = List.filled_by(2, _ => firm.of("ann").new_call(Server.questions.move(id, payroll)))
    replies = simulate(only: [], () => tasks.map_index(requests.size, i => requests[i].send()))
    expect replies.count(reply => reply.status() == 200) == 1
    expect replies.count(reply => reply.contains("It's already under that topic.")) == 1

    kill()
    start([])
    expect topic_of(firm, id) == "Payroll" and firm.circles("ann", id) == ["bo cy di", "hal ivy jo"]
    expect uses_left(firm, "ann", payroll) == 18
  })
}

test "a move that races an acceptance leaves the credit under the question's topic" (_: sim.Seed)
    with scenarios {
  set_time_limit(5m)
  play(() => {
    var firm = Company("ann bo gus")
    firm.people["admin"] = signed_in("admin")
    (ann, id, payroll) = (firm.of("ann"), firm.ask("ann"), new_topic("Payroll"))
    firm.answer("bo", id)
    requests = [
      ann.new_call(Server.questions.move(id, payroll)),
      ann.new_call(Server.answers.accept(id, firm.seen_answer(id, "bo"))),
    ]

    replies = simulate(only: [], () => tasks.map_index(requests.size, i => requests[i].send()))
    expect replies[1].status() == 200 and firm.holders(id) == ""
    outcome = [topic_of(firm, id), experts_on(firm.travel), experts_on(payroll)]
    if replies[0].status() == 200 {
      expect outcome == ["Payroll", "", "bo 1"]
    } else {
      expect replies[0].contains("already been solved") and outcome == ["Travel", "bo 1", ""]
    }
  })
}

// ## The page

const move_button: Str = "Move to another topic"

fn begin_move_to(tab: BrowserTab, name: Str) {
  tab.click(move_button)
  pick_topic(tab, name)
}

test "the asker is told that it will go to more people, and chooses among the other live topics"
    with scenarios, test_tabs {
  play(() => {
    (firm, _) = with_payroll_experts()
    _ = new_topic("Legal")
    set_archived(new_topic("Fax"), true)
    id = firm.ask("ann")
    tab = firm.of("ann").open_tab("/questions/{id}")
    tab.click(move_button)
    expect tab.has_text(css("dialog"), "it will go to more people")
    tab.click("Topic")
    expect tab.texts(css("[role=option]")) == ["Legal", "Payroll"]
    tab.click(css("[role=option]", text: "Legal"))
    tab.click("Cancel")
    expect topic_of(firm, id) == "Travel" and not tab.is_visible("Move it")

    begin_move_to(tab, "Payroll")
    tab.set_network(:lost_reply(1))
    tab.click("Move it")
    wait(1m)
    expect tab.texts(css(".byline a")) == ["Payroll"] and not tab.is_visible("Move it")
    expect tab.texts(css(".circle h3")) == ["Circle 1", "Circle 2"]

    tab.click("Send to the next few")
    expect firm.circles("ann", id) == ["bo cy di", "hal ivy jo", "ed flo gus"]
  })
}

test "only its asker is offered a move, even out of an archived topic" with scenarios, test_tabs {
  play(() => {
    (firm, payroll) = with_payroll_experts()
    id = firm.ask("ann")
    set_archived(payroll, true)
    tab = firm.of("ann").open_tab("/questions/{id}")
    tab.click(move_button)
    expect tab.is_visible("There's no other topic to move it to.") and tab.is_disabled("Move it")
    tab.click("Cancel")

    set_archived(payroll, false)
    set_archived(firm.travel, true)
    for name in ["bo", "admin"] {
      theirs = firm.of(name).open_tab("/questions/{id}")
      expect theirs.is_visible("Who books trains?") and not theirs.is_visible(move_button)
    }

    begin_move_to(tab, "Payroll")
    tab.click("Move it")
    expect tab.texts(css(".byline a")) == ["Payroll"]
  })
}

test "a page that was left open can't move a question that's since been solved"
    with scenarios, test_tabs {
  play(() => {
    (firm, payroll) = with_payroll_experts()
    id = firm.ask("ann")
    firm.answer("bo", id)
    firm.move("ann", id, payroll)
    tab = firm.of("ann").open_tab("/questions/{id}")
    begin_move_to(tab, "Travel")
    firm.accept("ann", id, "bo")
    wait(10s)
    tab.click("Move it")
    expect tab.has_text(css("dialog"), "This question has already been solved.")
    tab.click("Cancel")
    expect tab.texts(css(".byline a")) == ["Payroll"] and not tab.is_visible(move_button)
  })
}

test "a second tab that makes the same move is told why it's refused" with scenarios, test_tabs {
  play(() => {
    (firm, _) = with_payroll_experts()
    id = firm.ask("ann")
    (first, second) =
      (firm.of("ann").open_tab("/questions/{id}"), firm.of("ann").open_tab("/questions/{id}"))
    for tab in [copy first, copy second] { begin_move_to(tab, "Payroll") }
    second.set_network(:late_request(5s))
    second.click("Move it")
    first.click("Move it")
    second.set_network(:ok)
    wait(30s)
    expect second.has_text(css("dialog"), "It's already under that topic.")
    expect firm.circles("ann", id).size == 2
  })
}

test "a move takes a use, and the page says when there will be another" with scenarios, test_tabs {
  play(() => {
    (firm, payroll) = with_payroll_experts()
    firm.set_limits(the_ten, 0)
    ids = List.filled_by(19, _ => firm.ask("ann"))
    firm.move("ann", ids[0], payroll)
    tab = tab_in_zone("ann", "Asia/Kolkata")
    tab.visit("/questions/{ids[1]}")
    begin_move_to(tab, "Payroll")
    tab.click("Move it")
    expect tab.has_text(css("dialog"), "You can go on in 24 hours, at 14:30.")
    expect topic_of(firm, ids[1]) == "Travel"

    move_clock(day)
    tab.click("Move it")
    expect tab.texts(css(".byline a")) == ["Payroll"]
  })
}
