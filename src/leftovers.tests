// Closing a question that so many people hold that one change can't fill their places.
import calls { Seen }
import tasks
import server/saved_state
import server/scenarios { kill, move_clock, start, wait }
import ./company { Company }
import ./main { play }
import ./rows/handoff { Handoff }
import ./rows/helper { Choices, Helper }
import ./samples { anns_question }
import ./spread

test "every place that a widely held question frees is filled, oldest first, even after a crash"
    with scenarios {
  set_time_limit(5m)
  play(() => {
    helpers = List.filled_by(126, number => "p{number}")
    firm = Company("ann bo cy {helpers.join(" ")}")
    firm.set_limits("ann bo cy", 0)
    for name in helpers { firm.set_limit(name, 1) }
    wide = firm.ask("ann")
    for circles in 1..42 {
      move_clock(2h)  // This keeps her under 20 a day.
      firm.of("ann").send(Server.spread.widen(wide, Seen.of(circles)))
    }

    waiting = List.filled_by(43, number => {
      asker = if number < 3 { "ann" } else if number < 23 { "bo" } else { "cy" }
      (Text(asker), firm.ask(asker))
    })

    firm.withdraw("ann", wide)
    if each(false, true) {
      kill()
      start([])
    }

    wait(5s)
    expect waiting.map(((asker, id)) => firm.circles(asker, id).join(" / "))
      == helpers.chunks(3).map(circle => circle.join(" ")) + [""]
  })
}

// Everyone is full with the question "wide", and as many questions as people are waiting.
fn crowded_company(size: Int) -> State {
  var db = State {}
  for number in 0..size {
    db.helpers.insert("{number}", Helper { choices: Choices { limit: 1 } })
    db.handoffs.insert(("wide", "{number}"), Handoff { circle: 1, handed_at: Moment.epoch() })
    db.questions.insert("{number}", anns_question)
  }

  db
}

// A request may compute for ten seconds, and every other writer waits for it.
test "a question that 1,000 people hold closes within a second, however many are waiting" {
  holders = tasks.isolated(limits: tasks.Limits { cpu: :total(1s) }, () => {
    var db = crowded_company(1_000), tx = saved_state.fake_tx("ann", Moment.epoch())
    routing.close(edit db, edit tx, "wide", anns_question, :withdrawn)
    db.holder_count("wide")
  })

  expect holders == 0
}
