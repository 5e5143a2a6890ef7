// Where questions go. In these scenes, people who have never been asked come in the order in which
// they joined, which is that of the alphabet.
import tasks
import server/scenarios { kill, start }
import ./company { Company }
import ./main { play }
import ./preferences
import ./questions
import ./rows/question { Wording }

test "with no experts yet, questions go to three people at a time, in turn" with scenarios {
  play(() => {
    firm = Company("ann bo cy di ed fay")
    expect firm.holders(firm.ask("ann")) == "bo cy di"
    expect firm.holders(firm.ask("ann")) == "bo ed fay"
    expect firm.holders(firm.ask("cy")) == "ann di ed"
  })
}

test "a question skips those who are full, paused or not interested" with scenarios {
  play(() => {
    firm = Company("ann bo cy di ed")
    firm.set_limit("bo", 1)
    firm.set_limit("cy", 0)
    firm.of("di").send(Server.preferences.set_muted(firm.travel, true))
    expect firm.holders(firm.ask("ann")) == "bo ed"
    expect firm.holders(firm.ask("ann")) == "ed"
  })
}

test "someone who lowers their limit keeps what they hold, and gets no more" with scenarios {
  play(() => {
    firm = Company("ann bo cy")
    earlier = [firm.ask("ann"), firm.ask("ann")]
    firm.set_limit("bo", 1)
    expect firm.holders(firm.ask("ann")) == "cy"
    expect earlier.all(id => firm.holders(id) == "bo cy")
  })
}

test "a withdrawn question leaves every inbox" with scenarios {
  play(() => {
    firm = Company("ann bo cy")
    (id, other) = (firm.ask("ann"), firm.ask("ann"))
    firm.of("ann").send(Server.questions.withdraw(id))
    expect firm.holders(id) == "" and firm.holders(other) == "bo cy"
  })
}

test "nobody is handed more than their limit when several people ask at once" with scenarios {
  play(() => {
    (firm, askers) = (Company("ann bo cy di ed"), ["ann", "bo", "cy"])
    for name in askers { firm.set_limit(name, 0) }
    firm.set_limit("di", 1)
    firm.set_limit("ed", 2)

    asking = Server.questions.ask(firm.travel, Wording { title: "Trains?", details: "" })
    simulate(only: [], () => {
      replies = tasks.map_index(askers.size, i => firm.of(askers[i]).post_call(asking))
      expect replies.all(reply => reply.status() == 200)
    })

    expect firm.inbox("di").size == 1 and firm.inbox("ed").size == 2
  })
}

test "a question goes out once if it's sent again after a restart, and turns carry on"
    with scenarios {
  play(() => {
    firm = Company("ann bo cy di ed")
    same_call = firm.of("ann").with_header("idempotency-key", "k1")
    id = company.asks(same_call, firm.travel)
    kill()
    start([])
    expect company.asks(same_call, firm.travel) == id
    expect firm.holders(id) == "bo cy di" and firm.inbox("ed").is_empty()
    expect firm.holders(firm.ask("ann")) == "bo cy ed"
  })
}
