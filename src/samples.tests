// Rows for the tests that build a State by hand, and so need no scene.
import time
import ./rows/helper { Away }
import ./rows/question { Question, Wording }

pub const anns_question = Question {
  asker_id: "ann",
  topic_id: "travel",
  wording: Wording { title: "Who books trains?", details: "" },
  asked_at: Moment.epoch(),
}

pub const until_tomorrow: Away = :until(time.date(Moment.epoch() + 24h), Moment.epoch() + 24h)
