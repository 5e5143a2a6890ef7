import ./rows/handoff { Handoff }
import ./rows/helper { Choices, Helper }
import ./samples { anns_question, until_tomorrow }

// On travel, Ann has three accepted answers, Di two, and Bo and Cy one each. Cy was asked longer
// ago than Bo. Ed has never been asked, and knows only about payroll.
pub fn company() -> State {
  var db = State {}
  for (id, topic_id, accepted, turn) in [
    ("ann", "travel", 3, 1), ("bo", "travel", 1, 7), ("cy", "travel", 1, 4), ("di", "travel", 2, 9),
    ("ed", "payroll", 5, 0),
  ] {
    db.helpers.insert(id, Helper { last_turn: turn })
    for n in 0..accepted {
      db.questions.insert("{id}{n}", Question {
        ..anns_question,
        asker_id: "zoe",
        topic_id,
        status: :solved(id),
      })
    }
  }

  db
}

test "helpers come by accepted answers on the topic, and then by who was asked longest ago" {
  var db = company(), order = List<Text>()
  while best_helper(db, "q", anns_question) is some(id) {
    db.handoffs.insert(("q", id), Handoff {
      circle: 1,
      handed_at: Moment.epoch(),
      outcome: :passed,
    })

    order.push(id)
  }

  expect order == ["di", "cy", "bo", "ed"]
}

test "the best helper is skipped if they're disabled, away, full or not interested" {
  var db = company()
  db.handoffs.insert(("other", "di"), Handoff { circle: 1, handed_at: Moment.epoch() })
  expect best_helper(db, "q", anns_question) == "di"

  db.helpers.put(
    "di",
    each(
      Helper { is_disabled: true },
      Helper { away: until_tomorrow },
      Helper { choices: Choices { limit: 0 } },
      Helper { choices: Choices { limit: 1 } },
      Helper { choices: Choices { muted_topics: ["payroll", "travel"] } },
    ),
  )
  expect best_helper(db, "q", anns_question) == "cy"
}

expect best_helper(State {}, "q", anns_question) is none
