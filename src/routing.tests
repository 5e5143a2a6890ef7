// Where questions go. In these scenes, people who have never been asked come in the order in which
// they joined, which is that of the alphabet.
//
// A race takes a seed, so that it gets some 200 runs. Without one, a scene this long gets about 10.
import calls { Seen }
import sim
import tasks
import test_tabs { css }
import server/scenarios { checkpoint, kill, start, wait }
import ./account { joined, signed_in }
import ./answers
import ./company { Company, seen_question }
import ./inbox
import ./main { play }
import ./people { disables }
import ./preferences
import ./questions
import ./rows/question { Wording }
import ./spread

test "with no experts yet, questions go to three people at a time, in turn" with scenarios {
  play(() => {
    firm = Company("ann bo cy di ed fay")
    expect firm.holders(firm.ask("ann")) == "bo cy di"
    expect firm.holders(firm.ask("ann")) == "bo ed fay"
    expect firm.holders(firm.ask("cy")) == "ann di ed"
  })
}

test "a question skips those who are full, paused or not interested" with scenarios {
  play(() => {
    firm = Company("ann bo cy di ed")
    firm.set_limit("bo", 1)
    firm.set_limit("cy", 0)
    firm.of("di").send(Server.preferences.set_muted(firm.travel, true))
    expect firm.holders(firm.ask("ann")) == "bo ed"
    expect firm.holders(firm.ask("ann")) == "ed"
  })
}

test "someone who lowers their limit keeps what they hold, and gets no more" with scenarios {
  play(() => {
    firm = Company("ann bo cy")
    earlier = [firm.ask("ann"), firm.ask("ann")]
    firm.set_limit("bo", 1)
    expect firm.holders(firm.ask("ann")) == "cy"
    expect earlier.all(id => firm.holders(id) == "bo cy")
  })
}

test "a withdrawn question leaves every inbox" with scenarios {
  play(() => {
    firm = Company("ann bo cy")
    (id, other) = (firm.ask("ann"), firm.ask("ann"))
    firm.withdraw("ann", id)
    expect firm.holders(id) == "" and firm.holders(other) == "bo cy"
  })
}

test "nobody is handed more than their limit when several people ask at once" (_: sim.Seed)
    with scenarios {
  play(() => {
    (firm, askers) = (Company("ann bo cy di ed"), ["ann", "bo", "cy"])
    for name in askers { firm.set_limit(name, 0) }
    firm.set_limit("di", 1)
    firm.set_limit("ed", 2)

    asking = Server.questions.ask(firm.travel, Wording { title: "Trains?", details: "" })
    simulate(only: [], () => {
      replies = tasks.map_index(askers.size, i => firm.of(askers[i]).post_call(asking))
      expect replies.all(reply => reply.status() == 200)
    })

    expect firm.inbox("di").size == 1 and firm.inbox("ed").size == 2
  })
}

test "a question goes out once if it's sent again after a restart, and turns carry on"
    with scenarios {
  play(() => {
    firm = Company("ann bo cy di ed")
    same_call = firm.of("ann").with_header("idempotency-key", "k1")
    id = company.asks(same_call, firm.travel)
    kill()
    start([])
    expect company.asks(same_call, firm.travel) == id
    expect firm.holders(id) == "bo cy di" and firm.inbox("ed").is_empty()
    expect firm.holders(firm.ask("ann")) == "bo cy ed"
  })
}

// ## Passing

test "a question moves on when its last holder passes, and never comes back" with scenarios {
  play(() => {
    firm = Company("ann bo cy di ed")
    id = firm.ask("ann")
    firm.pass("bo cy", id)
    expect firm.holders(id) == "di"
    firm.pass("di", id)
    expect firm.holders(id) == "ed"
    firm.pass("ed", id)
    firm.set_limit("bo", 20)
    expect firm.holders(id) == ""
  })
}

test "only someone who holds a question can pass on it" with scenarios {
  play(() => {
    firm = Company("ann bo cy di ed")
    id = firm.ask("ann")
    firm.pass("bo", id)
    for name in ["bo", "ed"] {
      expect firm.pass(name, id) fails e and e.message == "This question isn't in your inbox."
    }

    expect firm.pass("ann", id) fails e and e.kind is :forbidden
  })
}

test "a question moves on just once when its whole circle passes at the same time" (_: sim.Seed)
    with scenarios {
  play(() => {
    (firm, circle) = (Company("ann bo cy di ed fay gus hal"), ["bo", "cy", "di"])
    id = firm.ask("ann")
    passing = Server.inbox.pass(id, "")
    simulate(only: [], () => {
      replies = tasks.map_index(circle.size, i => firm.of(circle[i]).post_call(passing))
      expect replies.all(reply => reply.status() == 200)
    })

    expect firm.holders(id) == "ed fay gus"
  })
}

// ## Waiting

test "questions wait while everyone is full, and go out oldest first as room is made"
    with scenarios {
  play(() => {
    firm = Company("ann bo")
    firm.set_limit("bo", 1)
    ids = List.filled_by(5, _ => firm.ask("ann"))
    expect firm.inbox("bo") == [ids[0]]
    firm.pass("bo", ids[0])
    expect firm.inbox("bo") == [ids[1]]
    firm.withdraw("ann", ids[1])
    expect firm.inbox("bo") == [ids[2]]
    firm.set_limit("bo", 2)
    expect firm.inbox("bo") == [ids[2], ids[3]]
  })
}

test "a place that's freed twice at once goes to the oldest question alone" (_: sim.Seed)
    with scenarios {
  play(() => {
    firm = Company("ann bo")
    firm.set_limit("bo", 1)
    (held, waiting) = (firm.ask("ann"), firm.ask("ann"))
    requests = [
      firm.of("bo").new_call(Server.inbox.pass(held, "")),
      firm.of("ann").new_call(Server.questions.withdraw(seen_question(held))),
      firm.of("ann")
        .new_call(Server.questions.ask(firm.travel, Wording { title: "Why?", details: "" })),
    ]

    replies = simulate(only: [], () => tasks.map_index(requests.size, i => requests[i].send()))
    expect replies[0].status() == 200 or replies[0].contains("This question has been withdrawn.")
    expect replies[1..].all(reply => reply.status() == 200)
    expect firm.inbox("bo") == [waiting]
  })
}

// ## People who have already answered

test "a question that's sent on skips someone who answered it, and they keep their turn"
    with scenarios, test_tabs {
  play(() => {
    (firm, since) = (Company("ann bo cy di ed flo gus hal"), checkpoint())
    id = firm.ask("ann")
    firm.answer("ed", id)
    tab = firm.of("ann").open_tab("/questions/{id}")
    tab.click("Send to the next few")
    expect tab.texts(css(".circle h3, .circle li")) == [
      "Circle 1", "bo Has it", "cy Has it", "di Has it",
      "Circle 2", "flo Has it", "gus Has it", "hal Has it",
    ]

    expect tab.is_visible("Reached 6 colleagues") and firm.inbox("ed").is_empty()
    wait(10s)
    expect since.outgoing_calls("MAIL ed@example.com").is_empty()
    expect since.outgoing_calls("MAIL hal@example.com").size == 1

    expect firm.holders(firm.ask("ann")) == "bo cy ed"
  })
}

test "a question waits if the only person left has answered it" with scenarios {
  play(() => {
    firm = Company("ann bo cy di ed")
    id = firm.ask("ann")
    firm.answer("ed", id)
    firm.send_on("ann", id)
    expect firm.circles("ann", id) == ["bo cy di"] and firm.spread_of("ann", id).pace is :waiting
    firm.set_limit("ed", 5)
    expect firm.circles("ann", id) == ["bo cy di"] and firm.spread_of("ann", id).pace is :waiting
    _ = joined("flo")
    expect firm.circles("ann", id) == ["bo cy di", "flo"]
  })
}

test "the only expert is skipped once they've answered, even when everyone else passes"
    with scenarios {
  play(() => {
    firm = Company("ann bo cy di ed flo gus hal")
    _ = firm.solved_by("ed", asker: "ann")
    firm.set_limit("ed", 0)
    id = firm.ask("ann")
    firm.answer("ed", id)
    firm.set_limit("ed", 3)
    firm.send_on("ann", id)
    expect firm.circles("ann", id) == ["flo gus hal", "bo cy di"]
    firm.pass("flo gus hal bo cy di", id)
    expect firm.spread_of("ann", id).pace is :waiting and firm.inbox("ed").is_empty()
  })
}

test "a question that widens after a day skips someone who answered it" with scenarios {
  play(() => {
    firm = Company("ann bo cy di ed flo gus hal ivy")
    id = firm.ask("ann")
    firm.answer("ed", id)
    firm.send_on("ann", id)
    wait(24h + 1m)
    expect firm.circles("ann", id) == ["bo cy di", "flo gus hal", "ivy"]
  })
}

test "a question whose last holder is disabled skips someone who answered it" with scenarios {
  play(() => {
    (firm, admin) = (Company("ann bo cy di ed flo gus hal ivy"), signed_in("admin"))
    id = firm.ask("ann")
    firm.answer("ed", id)
    firm.set_limit("ed", 0)
    firm.send_on("ann", id)
    firm.set_limit("ed", 3)
    firm.pass("bo cy di flo gus", id)
    disables(admin, "hal")
    expect firm.circles("ann", id) == ["bo cy di", "flo gus hal", "ivy"]
  })
}

test "someone who answers just as a question is sent on isn't left holding it" (_: sim.Seed)
    with scenarios {
  play(() => {
    firm = Company("ann bo cy di ed flo gus hal")
    id = firm.ask("ann")
    simulate(only: [], () => {
      replies = tasks.map_index(2, i => if i == 0 {
        firm.of("ed").post_call(Server.answers.add(id, "Ask Pat."))
      } else {
        firm.of("ann").post_call(Server.spread.widen(id, Seen.of(1)))
      })

      expect replies.all(reply => reply.status() == 200)
    })

    // The question only rests if the answer came second, and by then Ed had been handed it.
    was_sent_first = firm.spread_of("ann", id).pace is :resting
    expect firm.circles("ann", id)[1] == if was_sent_first { "ed flo gus" } else { "flo gus hal" }
    expect firm.inbox("ed").is_empty()
  })
}

test "someone who has only commented can still be handed the question" with scenarios {
  play(() => {
    firm = Company("ann bo cy di ed flo gus hal")
    id = firm.ask("ann")
    firm.answer("bo", id)
    firm.comment("ed", id, "bo", "Which Pat?")
    firm.send_on("ann", id)
    expect firm.circles("ann", id) == ["bo cy di", "ed flo gus"]
  })
}
