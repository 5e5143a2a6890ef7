import test_tabs
import server/scenarios { Checkpoint, checkpoint, last_as_reply, wait }
import ./choosing
import ./company { Company }
import ./main { play }
import ./rows/handoff { Handoff }
import ./rows/helper { Choices, Helper }
import ./rows/question { Question }
import ./samples { anns_question, until_tomorrow }

// Returns how many emails Ann, Bo and Cy have each been sent.
fn mail_counts(since: Checkpoint) -> List<Int> {
  wait(10s)
  ["ann", "bo", "cy"].map(name => Int(since.outgoing_calls("MAIL {name}@example.com").size))
}

test "helpers hear of a question, its asker of an answer, and both of a comment" with scenarios {
  play(() => {
    (firm, since) = (Company("ann bo cy"), checkpoint())
    id = firm.ask("ann", "Trains?\nOr planes?")
    expect mail_counts(since) == [0, 1, 1]
    expect last_as_reply(since.outgoing_calls("MAIL bo@")).body.lines()[0]
      == "https://app.example/questions/{id}"

    firm.answer("bo", id)
    expect mail_counts(since) == [1, 1, 1]

    firm.comment("ann", id, "bo", "Who?")
    expect mail_counts(since) == [1, 2, 1]
    firm.comment("cy", id, "bo", "Who?")
    expect mail_counts(since) == [2, 3, 1]
  })
}

test "someone who turns emails off still gets the question" with scenarios, test_tabs {
  play(() => {
    (firm, since) = (Company("ann bo cy"), checkpoint())
    firm.of("bo").open_tab("/account").click("Email me about questions, answers and comments")
    expect firm.holders(firm.ask("ann")) == "bo cy"
    expect mail_counts(since) == [0, 0, 1]
  })
}

test "a notice is dropped if its reader has passed, left or run out of time, or the question was withdrawn" {
  var db = State {}
  db.questions.insert("q", anns_question)
  leaves_at = Moment.epoch() + 96h
  var now = leaves_at - 1ms
  db.helpers.insert("bo", Helper {})
  db.handoffs.insert(("q", "bo"), Handoff { circle: 1, handed_at: Moment.epoch(), leaves_at })
  notice = Notice { news: each(:handed, :reminder), question_id: "q", reader_id: "bo" }
  expect title_if_wanted(db, notice, now) == "Who books trains?"

  _ = match each("passed", "left", "ran out", "withdrawn") {
    "passed" => db.handoffs.update(("q", "bo"), it => { it.outcome = :passed })
    "left" => db.helpers.update("bo", it => { it.is_disabled = true })
    "ran out" => {
      now = leaves_at
      true
    }
    else => db.questions.update("q", it => { it.status = :withdrawn })
  }

  expect title_if_wanted(db, notice, now) is none
}

test "the notice that a question has stopped is dropped once it's sent on, answered or closed" {
  var db = choosing.company()
  stopped = Question { ..anns_question, pace: :stopped }
  notice = Notice { news: :stopped, question_id: "q", reader_id: "ann" }
  db.questions.put("q", stopped)
  expect title_if_wanted(db, notice, Moment.epoch()) == "Who books trains?"

  db.questions.put(
    "q",
    each(
      Question { ..stopped, pace: :spreading(none) },
      Question { ..stopped, pace: :resting },
      Question { ..stopped, status: :withdrawn },
    ),
  )
  expect title_if_wanted(db, notice, Moment.epoch()) is none
}

test "the notice that someone was marked as away is dropped once they're back or have chosen a day" {
  var db = choosing.company()
  notice = Notice { news: :marked_away, question_id: "q", reader_id: "bo" }
  db.questions.put("q", Question { ..anns_question, status: each(:open, :withdrawn) })
  db.helpers.put("bo", Helper { away: :after_two_misses })
  expect title_if_wanted(db, notice, Moment.epoch()) is not none

  db.helpers.put(
    "bo",
    each(
      Helper {},
      Helper { away: until_tomorrow },
      Helper { away: :after_two_misses, choices: Choices { wants_mail: false } },
    ),
  )
  expect title_if_wanted(db, notice, Moment.epoch()) is none
}
