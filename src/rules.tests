// These tests break each rule on purpose. The mutations never do, so nothing else would notice if a
// rule were weakened or removed.
import time
import server/members
import server/private_rows { Private }
import server/saved_state
import ./rows/uses { Uses }
import ./rows/answer { Answer, Comment }
import ./rows/handoff { Handoff, Outcome }
import ./rows/helper { Away, Choices, Helper }
import ./rows/invitation { SentInvitation }
import ./rows/question { Question, Wording }
import ./rows/topic { Label, Topic }
import ./samples { anns_question, until_tomorrow }
import ./state { database }

const travel = Topic { label: Label { name: "Travel", about: "" } }

const ask_pat = Answer { text: "Ask Pat.", written_at: Moment.epoch() }
const thanks = Comment { author_id: "ann", text: "Thanks.", written_at: Moment.epoch() }
const held = Handoff { circle: 1, handed_at: Moment.epoch(), leaves_at: Moment.epoch() + 96h }
const passed = Handoff { ..held, outcome: :passed }
const answered = Handoff { ..held, outcome: :answered }
const released = Handoff { ..held, outcome: :released }

const a_day_ago = Moment.epoch() - 24h

// Di has one use left, and Ed has none.
// Everyone's limit is 1. Bo holds q2, which Cy has passed on. Nobody has had q1.
// Cy, Ed and Flo have answered q3. Cy was handed it first, and Flo still holds it.
fn starting_state() -> State {
  var db = State {}
  for id in ["ann", "bo", "cy", "di", "ed", "flo"] {
    db.helpers.insert(id, Helper { choices: Choices { limit: 1 } })
  }

  for (id, count) in [("di", 19), ("ed", 20)] {
    db.uses.insert(id, Uses { times: [a_day_ago] + List.filled(count, a_day_ago + 1ms) })
  }

  db.topics.insert("travel", travel)
  db.questions.insert("q1", anns_question)
  db.questions.insert("closed", Question { ..anns_question, status: :withdrawn })
  db.questions.insert("q2", anns_question)
  db.handoffs.insert(("q2", "bo"), held)
  db.handoffs.insert(("q2", "cy"), passed)
  db.comments.insert(("q2", "di", "1"), thanks)
  db.questions.insert("q3", anns_question)
  for id in ["cy", "ed", "flo"] { db.answers.insert(("q3", id), ask_pat) }
  db.handoffs.insert(("q3", "cy"), answered)
  db.handoffs.insert(("q3", "flo"), held)
  set_turn(edit db, "bo", 4)  // His was the latest of the four handoffs.
  db.helpers.insert("gone", Helper { is_disabled: true })
  db.helpers.insert("away", Helper { away: until_tomorrow })
  db.helpers.insert("muted", Helper { choices: Choices { muted_topics: ["travel"] } })
  db
}

// Returns the name of the first rule that `user_id` would break by making this edit.
fn broken_by(user_id: Str, role: Role = :member, make_edit: fn(edit State)) -> Text? {
  broken_from(starting_state(), user_id, role, make_edit)
}

fn broken_from(before: State, user_id: Str, role: Role, make_edit: fn(edit State)) -> Text? {
  var after = copy before, tx = saved_state.fake_tx(user_id, Moment.epoch(), role.rank())
  make_edit(edit after)
  saved_state.run_rules(before, after, edit tx)
  tx.broken_rule.map(rule => "{rule.text()}")
}

fn set_turn(edit db: State, id: Str, turn: Int) {
  _ = db.helpers.update(id, person => { person.last_turn = turn })
}

fn hand(edit db: State, key: (Text, Text)) {
  db.handoffs.put(key, held)
  set_turn(edit db, key.1, db.handoffs.size())
}

fn hand_to_newcomers(edit db: State, id: Str, count: Int) {
  for number in 0..count {
    db.helpers.insert("{number}", Helper {})
    hand(edit db, (id, "{number}"))
  }
}

fn add_comments(edit db: State, id: Str, count: Int) {
  for number in 0..count { db.comments.insert((id, "cy", "{number}"), thanks) }
}

fn set_disabled(edit db: State, id: Str, is_disabled: Bool) {
  _ = db.helpers.update(id, person => { person.is_disabled = is_disabled })
}

// ## People and topics

test "only a helper changes their own limit and topics" {
  expect broken_by("di", db => db.helpers.put("di", Helper {})) is none
  expect broken_by("ann", :admin, db => db.helpers.put("di", Helper {}))
    == "only a helper changes their own limit and topics"
}

test "only an admin disables or enables a helper, and none is removed" {
  rule = "only an admin disables or enables a helper, and none is removed"
  (id, is_disabled) = each(("di", true), ("gone", false))
  expect broken_by("ann", :admin, db => set_disabled(edit db, id, is_disabled)) is none
  expect broken_by(each("ann", id), :curator, db => set_disabled(edit db, id, is_disabled)) == rule
  expect broken_by(id, :admin, db => db.helpers.remove(id)) == rule
}

fn set_away(edit db: State, id: Str, away: Away?) {
  _ = db.helpers.update(id, person => { person.away = away })
}

const away_rule = "no other person sets or ends someone's time away"

test "no other person sets, changes or ends someone's time away" {
  another_day: Away = :until(time.date(Moment.epoch() + 48h), Moment.epoch() + 48h)
  (id, away) = each(("di", some(another_day)), ("away", some(another_day)), ("away", none))
  expect broken_by(id, db => set_away(edit db, id, away)) is none
  expect broken_by(each("ann", ""), :admin, db => set_away(edit db, id, away)) == away_rule
}

test "time away ends by itself once its day has come" {
  var before = starting_state()
  set_away(edit before, "away", :until(time.date(Moment.epoch()), Moment.epoch()))
  expect broken_from(before, "", :member, db => set_away(edit db, "away", none)) is none
}

test "only curators change topics, and none is removed" {
  rule = "only curators change topics, and none is removed"
  archived = Topic { ..travel, is_archived: true }
  expect broken_by("ann", :curator, db => db.topics.put("travel", archived)) is none
  expect broken_by("ann", db => db.topics.put("travel", archived)) == rule
  expect broken_by("ann", :admin, db => db.topics.remove("travel")) == rule
}

// ## Posts

test "a question is its asker's to word and to settle" {
  rule = "a question is its asker's to word and to settle"
  reworded = Question { ..anns_question, wording: Wording { title: "Why?", details: "" } }
  withdrawn = Question { ..anns_question, status: :withdrawn }
  expect broken_by("ann", db => db.questions.put("q1", each(reworded, withdrawn))) is none
  expect broken_by("bo", :curator, db => db.questions.put("q1", withdrawn)) is none

  expect broken_by("bo", db => db.questions.put("new", anns_question)) == rule
  expect broken_by("bo", db => db.questions.put("q1", withdrawn)) == rule
  expect broken_by("bo", :admin, db => db.questions.put("q1", reworded)) == rule
  expect broken_by("bo", :admin, db => db.questions.put("q1", Question {
    ..anns_question,
    status: :solved("cy"),
  })) == rule

  expect broken_by("bo", db => db.questions.put("q1", Question { ..anns_question, asker_id: "bo" }))
    == rule
  expect broken_by("ann", db => db.questions.remove("q1")) == rule
}

test "a closed question stays as it is" {
  expect broken_by("ann", db => db.questions.put("closed", anns_question))
    == "a closed question stays as it is"
}

test "an answer is its author's own, to someone else's open question" {
  expect broken_by("bo", db => db.answers.put(("q1", "bo"), ask_pat)) is none

  (user_id, id, author_id) = each(("cy", "q1", "bo"), ("ann", "q1", "ann"), ("bo", "closed", "bo"))
  expect broken_by(user_id, db => db.answers.put((id, author_id), ask_pat))
    == "an answer is its author's own, to someone else's open question"
}

test "a comment is its author's own, and never changes" {
  rule = "a comment is its author's own, and never changes"
  expect broken_by("ann", db => db.comments.put(("q2", "di", "2"), thanks)) is none
  expect broken_by("bo", db => db.comments.put(("q2", "di", "2"), thanks)) == rule
  expect broken_by("ann", db => db.comments.put(("q2", "di", "1"), Comment {
    ..thanks,
    text: "No.",
  })) == rule
}

test "nobody leaves more than their share of comments on a question" {
  // Ann already has one on q2, under another answer.
  (id, room) = each(("q2", 99), ("q3", 100))
  expect broken_by("ann", db => add_comments(edit db, id, room)) is none
  expect broken_by("ann", db => add_comments(edit db, id, room + 1))
    == "nobody leaves more than their share of comments on a question"
}

test "only someone who answered gets the credit" {
  expect broken_by("ann", db => db.questions.put("q1", Question {
    ..anns_question,
    status: :solved("ann"),
  })) == "only someone who answered gets the credit"
}

const down_rule = "only a curator takes words down, and they never come back"
const answer_down = Answer { ..ask_pat, text: "Taken down by a curator", is_taken_down: true }
const comment_down = Comment { ..thanks, text: "Taken down by a curator", is_taken_down: true }

const question_down = Question {
  ..anns_question,
  wording: Wording { title: "Taken down by a curator", details: "" },
  status: :withdrawn,
  is_taken_down: true,
}

test "only a curator takes down a question, and changes nothing else about it" {
  id = each("q1", "closed")
  expect broken_by("bo", :curator, db => db.questions.put(id, question_down)) is none
  expect broken_by("ann", db => db.questions.put(id, question_down)) == down_rule
  for forged in [
    Question { ..question_down, wording: anns_question.wording },
    Question { ..question_down, wording: Wording { ..question_down.wording, details: "Ha." } },
    Question { ..question_down, asker_id: "bo" },
    Question { ..question_down, topic_id: "payroll" },
  ] {
    expect broken_by("bo", :admin, db => db.questions.put(id, forged)) == down_rule
  }
}

test "a solved question that's taken down stays solved, and its words don't come back" {
  var before = starting_state()
  solved_down = Question { ..question_down, status: :solved("ed") }
  before.answers.put(("q1", "ed"), each(ask_pat, answer_down))
  before.questions.put("q1", Question { ..anns_question, status: :solved("ed") })
  expect broken_from(before, "bo", :curator, db => db.questions.put("q1", solved_down)) is none
  expect broken_from(before, "bo", :admin, db => db.questions.put("q1", question_down)) == down_rule

  before.questions.put("q1", solved_down)
  reworded = Question { ..solved_down, wording: anns_question.wording }
  expect broken_from(before, "ann", :admin, db => db.questions.put("q1", reworded)) == down_rule
  restored = Question { ..reworded, is_taken_down: false }
  expect broken_from(before, "ann", :admin, db => db.questions.put("q1", restored))
    == "a closed question stays as it is"
}

test "only a curator takes down an answer, and changes nothing else about it" {
  key = ("q3", "ed")
  expect broken_by("bo", :curator, db => db.answers.put(key, answer_down)) is none
  expect broken_by(each("ann", "ed"), db => db.answers.put(key, answer_down)) == down_rule
  expect broken_by("bo", :admin, db => db.answers.put(("q1", "ed"), answer_down)) == down_rule
  forged =
    each(Answer { ..answer_down, text: "Ask Sam." }, Answer { ..answer_down, is_edited: true })
  expect broken_by("bo", :admin, db => db.answers.put(key, forged)) == down_rule
}

test "only a curator takes down a comment, and changes nothing else about it" {
  key = ("q2", "di", "1")
  expect broken_by("bo", :curator, db => db.comments.put(key, comment_down)) is none
  expect broken_by("ann", db => db.comments.put(key, comment_down)) == down_rule
  expect broken_by("bo", :admin, db => db.comments.put(("q2", "di", "2"), comment_down))
    == down_rule
  forged =
    each(Comment { ..comment_down, text: "No." }, Comment { ..comment_down, author_id: "bo" })
  expect broken_by("bo", :admin, db => db.comments.put(key, forged)) == down_rule
}

test "an answer that's taken down doesn't come back, and isn't accepted" {
  var before = starting_state()
  key = ("q1", "ed")
  before.answers.put(key, answer_down)
  edited = each(ask_pat, Answer { ..answer_down, text: "Ask Pat." })
  expect broken_from(before, "ed", :admin, db => db.answers.put(key, edited)) == down_rule
  expect broken_from(before, "ed", :admin, db => db.answers.remove(key)) == down_rule

  solved = Question { ..anns_question, status: :solved("ed") }
  expect broken_from(before, "ann", :member, db => db.questions.put("q1", solved))
    == "only someone who answered gets the credit"
}

test "a comment can be taken down even if its author has over 100 saved" {
  var before = starting_state()
  add_comments(edit before, "q3", 101)
  expect broken_from(before, "bo", :curator, db => db.comments.put(("q3", "cy", "0"), comment_down))
    is none
}

// ## A question's course

fn use_after(edit db: State, id: Str, earlier_count: Size) {
  db.uses.put(id, Uses { times: List.filled(earlier_count, a_day_ago + 1ms) + [Moment.epoch()] })
}

test "each question takes one of its asker's 20 uses, which counts for 24 hours" {
  rule = "each question takes one of its asker's 20 uses, which counts for 24 hours"
  dis = Question { ..anns_question, asker_id: "di" }
  expect broken_by("di", db => {
    use_after(edit db, "di", 19)
    db.questions.put("new", dis)
  }) is none

  expect broken_by("di", db => db.questions.put("new", dis)) == rule
  expect broken_by("di", db => {
    use_after(edit db, "di", 19)
    for id in ["new", "newer"] { db.questions.put(id, dis) }
  }) == rule

  expect broken_by("ed", :admin, db => use_after(edit db, "ed", each(19, 20))) == rule
  expect broken_by("ed", :admin, db => db.uses.remove("ed")) == rule
  expect broken_by("ann", :admin, db => use_after(edit db, "di", 19)) == rule
}

test "only its asker moves an open question, to a topic that isn't archived, and that takes a use" {
  rule =
    "only its asker moves an open question, to a topic that isn't archived, and that takes a use"
  var before = starting_state()
  before.topics.insert("payroll", Topic { label: Label { name: "Payroll", about: "" } })
  before.topics.insert("fax", Topic { label: Label { name: "Fax", about: "" }, is_archived: true })
  before.answers.put(("q1", "ed"), ask_pat)
  moved = Question { ..anns_question, topic_id: "payroll" }
  expect broken_from(before, "ann", :member, db => db.questions.put("q1", moved)) == rule
  for (user_id, question, is_allowed) in [
    ("ann", copy moved, true),
    ("bo", copy moved, false),
    ("ann", Question { ..moved, topic_id: each("fax", "unknown") }, false),
    ("ann", Question { ..moved, status: each(:solved("ed"), :withdrawn) }, false),
  ] {
    broken = broken_from(before, user_id, :admin, db => {
      use_after(edit db, user_id, 0)
      db.questions.put("q1", question)
    })

    expect if is_allowed { broken is none } else { broken == rule }
  }

  // This would shift Ed's credit.
  before.questions.put("q1", Question { ..anns_question, status: :solved("ed") })
  var after = copy before
  use_after(edit after, "ann", 0)
  after.questions.put("q1", Question { ..moved, status: :solved("ed") })
  expect not moves_are_own(before, after, saved_state.fake_tx("ann", Moment.epoch(), 0))
}

test "a question keeps its place in the queue, and only a new answer puts it to rest" {
  rule = "a question keeps its place in the queue, and only a new answer puts it to rest"
  resting = Question { ..anns_question, pace: :resting }
  expect broken_by("di", db => {
    db.answers.put(("q1", "di"), ask_pat)
    db.questions.put("q1", resting)
  }) is none

  expect broken_by(each("ann", "ed", ""), db => db.questions.put("q3", resting)) == rule
  moved = Question { ..anns_question, asked_at: anns_question.asked_at + 1h }
  expect broken_by("ann", db => {
    use_after(edit db, "ann", 0)
    db.questions.put(each("q1", "new"), moved)
  }) == rule
}

test "a question only stops once nobody has it, after six circles" {
  far = Question { ..anns_question, circles: 6, pace: :spreading(none) }
  for (id, was, is_allowed) in [
    ("q1", far, true),
    ("q2", far, false),
    ("q1", Question { ..far, circles: 5 }, false),
    ("q1", Question { ..far, pace: each(:waiting, :resting) }, false),
  ] {
    var before = starting_state()
    before.questions.put(id, was)
    broken = broken_from(before, "", :member, db => db.questions.put(id, Question {
      ..was,
      pace: :stopped,
    }))

    expect if is_allowed {
      broken is none
    } else {
      broken == "a question only stops once nobody has it, after six circles"
    }
  }
}

// ## Handing out questions

test "a question only goes to a willing helper, and never to its asker" {
  expect broken_by("ann", db => db.handoffs.put(("q1", each("ann", "gone", "away", "muted")), held))
    == "a question only goes to a willing helper, and never to its asker"
}

test "a question is never handed to someone who has answered it" {
  rule = "a question is never handed to someone who has answered it"
  expect broken_by("ann", db => hand(edit db, each(("q3", "di"), ("q1", "ed")))) is none
  expect broken_by("ann", db => db.handoffs.put(("q3", "ed"), held)) == rule
  expect broken_by("di", db => {
    db.answers.put(("q3", "di"), ask_pat)
    db.handoffs.put(("q3", "di"), held)
  }) == rule
}

test "someone who already holds a question that they answered can edit, pass or be released" {
  edited = Answer { ..ask_pat, text: "Ask Sam.", is_edited: true }
  expect broken_by("flo", db => db.answers.put(("q3", "flo"), edited)) is none
  expect broken_by("flo", db => db.handoffs.put(("q3", "flo"), passed)) is none
  expect broken_by("ann", db => {
    db.questions.put("q3", Question { ..anns_question, status: :withdrawn })
    db.handoffs.put(("q3", "flo"), released)
  }) is none
}

test "a question never returns to an inbox that it has left" {
  rule = "a question never returns to an inbox that it has left"
  expect broken_by("bo", db => db.handoffs.put(("q2", "bo"), passed)) is none
  expect broken_by("cy", db => db.handoffs.put(("q2", "cy"), held)) == rule
  expect broken_by("cy", db => db.handoffs.remove(("q2", "cy"))) == rule
}

test "nobody is handed more than their limit" {
  expect broken_by("ann", db => hand(edit db, ("q1", each("cy", "di")))) is none
  expect broken_by("ann", db => db.handoffs.put(("q1", "bo"), held))
    == "nobody is handed more than their limit"
}

test "no change hands out so much that it holds everyone up" {
  expect broken_by("ann", db => hand_to_newcomers(edit db, "q1", 63)) is none
  expect broken_by("ann", db => hand_to_newcomers(edit db, "q1", 64))
    == "no change hands out so much that it holds everyone up"
}

// ## Holding a question

test "a pass is the helper's own, and its note is for the asker" {
  rule = "a pass is the helper's own, and its note is for the asker"
  expect broken_by("bo", db => db.pass_notes.put(("q2", "bo"), Private("ann", "Try Di."))) is none
  expect broken_by("bo", db => db.pass_notes.put(("q2", "bo"), Private("cy", "Try Di."))) == rule
  expect broken_by("cy", db => db.pass_notes.put(("q2", "bo"), Private("ann", "Try Di."))) == rule
  expect broken_by("ann", db => db.handoffs.put(("q2", "bo"), passed)) == rule
}

const holders_rule: Str = "a question only leaves an inbox for the reason that its asker is shown"

test "a question is only taken from its holder if it closes, or they're disabled" {
  expect broken_by("ann", db => {
    db.questions.put("q2", Question { ..anns_question, status: :withdrawn })
    db.handoffs.put(("q2", "bo"), released)
  }) is none

  expect broken_by("ann", :admin, db => {
    set_disabled(edit db, "bo", true)
    db.handoffs.put(("q2", "bo"), released)
  }) is none

  expect broken_by(each("ann", "bo", ""), :admin, db => db.handoffs.put(("q2", "bo"), released))
    == holders_rule
}

// Returns the rule that's broken if q2 leaves Bo's inbox with this much of his time left.
fn broken_by_leaving(time_left: Duration, user_id: Str, outcome: Outcome) -> Text? {
  var before = starting_state()
  handoff = Handoff { ..held, leaves_at: Moment.epoch() + time_left }
  before.handoffs.put(("q2", "bo"), handoff)
  broken_from(before, user_id, :member, db => {
    db.handoffs.put(("q2", "bo"), Handoff { ..handoff, outcome })
    if outcome is :no_reply { count_a_miss(edit db, "bo") }
  })
}

fn count_a_miss(edit db: State, id: Str) {
  _ = db.helpers.update(id, person => { person.has_missed_one = true })
}

test "a question doesn't run out early" {
  expect broken_by_leaving(0s, "", :no_reply) is none
  expect broken_by_leaving(1ms, each("", "bo", "ann"), :no_reply) == holders_rule
}

test "nobody passes once their time is up" {
  expect broken_by_leaving(1ms, "bo", :passed) is none
  expect broken_by_leaving(0s, "bo", :passed) == holders_rule
}

test "a handoff is only marked as answered along with its helper's answer" {
  helper_id = each("bo", "cy")
  expect broken_by(helper_id, db => {
    db.answers.put(("q2", helper_id), ask_pat)
    db.handoffs.put(("q2", helper_id), answered)
  }) is none

  expect broken_by(helper_id, db => db.handoffs.put(("q2", helper_id), answered)) == holders_rule
  expect broken_by("flo", db => db.handoffs.put(("q3", "flo"), answered)) == holders_rule
}

test "only someone who holds a question can pass on it or be released from it" {
  expect broken_by("di", db => db.handoffs.put(("q1", "di"), passed)) == holders_rule
  expect broken_by("cy", db => db.handoffs.put(("q3", "cy"), passed)) == holders_rule
  expect broken_by("ann", db => {
    db.questions.put("q2", Question { ..anns_question, status: :withdrawn })
    for id in ["bo", "cy"] { db.handoffs.put(("q2", id), released) }
  }) == holders_rule
}

test "a holder is given 96 hours, and that never changes" {
  (key, leaves_at) =
    (each(("q1", "di"), ("q2", "bo")), each(none, some(a_day_ago), some(a_day_ago + 121h)))
  expect broken_by("bo", db => db.handoffs.put(key, Handoff { ..held, leaves_at }))
    == "a holder is given 96 hours, and that never changes"
}

test "a question that an earlier release handed out is given 96 hours, and no other time" {
  var before = starting_state()
  before.handoffs.put(("q2", "bo"), Handoff { ..held, leaves_at: none })
  expect broken_from(before, "", :member, db => db.handoffs.put(("q2", "bo"), held)) is none
  hurried = Handoff { ..held, leaves_at: Moment.epoch() + 95h }
  expect broken_from(before, "", :member, db => db.handoffs.put(("q2", "bo"), hurried))
    == "a holder is given 96 hours, and that never changes"
}

test "a closed question is in nobody's inbox" {
  rule = "a closed question is in nobody's inbox"
  expect broken_by("ann", db => db.questions.put("q2", Question {
    ..anns_question,
    status: :withdrawn,
  })) == rule

  expect broken_by("ann", db => db.handoffs.put(("closed", "di"), held)) == rule
}

test "disabling someone empties their inbox" {
  expect broken_by("ann", :admin, db => set_disabled(edit db, "bo", true))
    == "disabling someone empties their inbox"
}

test "becoming away empties an inbox, and nothing else shows a holder as away" {
  left = Handoff { ..held, outcome: :away }
  expect broken_by("bo", db => {
    set_away(edit db, "bo", until_tomorrow)
    db.handoffs.put(("q2", "bo"), left)
  }) is none

  expect broken_by("bo", db => set_away(edit db, "bo", until_tomorrow))
    == "becoming away empties an inbox"
  expect broken_by("bo", db => db.handoffs.put(("q2", "bo"), left)) == holders_rule
}

// ## Taking turns

test "whoever is handed a question goes to the back of the line" {
  expect broken_by("ann", db => {
    db.handoffs.put(("q1", "di"), held)
    set_turn(edit db, "di", each(0, 4))
  }) == "whoever is handed a question goes to the back of the line"
}

test "only being handed a question moves someone in the line" {
  rule = "only being handed a question moves someone in the line"
  expect broken_by("bo", db => set_turn(edit db, "bo", 0)) == rule
  expect broken_by("new", db => db.helpers.put("new", Helper {})) is none
  expect broken_by("new", db => db.helpers.put("new", Helper { last_turn: each(-1, 4) })) == rule
  expect broken_by("ann", db => {
    hand(edit db, ("q1", "di"))
    set_turn(edit db, each("bo", "ed"), 5)
  }) == rule
}

// ## All the saved data

test "someone who is shown as having answered has an answer" {
  expect broken_by("cy", db => db.answers.remove(("q3", "cy")))
    == "someone who is shown as having answered has an answer"

  // A start tests the saved rows against an empty State.
  empty = State {}
  var saved = copy empty
  saved.handoffs.insert(("q1", "bo"), answered)
  expect not answered_has_an_answer(empty, saved)
  saved.answers.insert(("q1", "bo"), ask_pat)
  expect answered_has_an_answer(empty, saved)
}

test "nobody's turn is later than the latest handoff" {
  expect broken_by("ann", db => {
    db.handoffs.put(("q1", "di"), held)
    set_turn(edit db, "di", 6)
  }) == "nobody's turn is later than the latest handoff"
}

// ## Checked, but not proved

test "only an admin can set someone else's name" {
  expect broken_by("ann", db => db.names.put("ann", "Ann")) is none
  expect broken_by("bo", :admin, db => db.names.put("ann", "Ann")) is none
  expect broken_by("bo", each(:member, :curator), db => db.names.put("ann", "Ann"))
    == "only an admin can set someone else's name"
}

test "an invitation only lasts while its sender is an enabled admin" {
  rule = "an invitation only lasts while its sender is an enabled admin"
  from_di = SentInvitation { sender_id: "di" }
  expect broken_by("di", :admin, db => db.invitations.put("new", from_di)) is none
  expect broken_by("di", :curator, db => db.invitations.put("new", from_di)) == rule
  expect broken_by("ann", :admin, db => db.invitations.put("new", from_di)) == rule

  var before = starting_state(), tx = saved_state.fake_tx("ann", Moment.epoch(), Role.admin.rank())
  sender = members.add_account(edit tx, "bo@example.com", members.no_password(), database)
  invitee = members.add_account(edit tx, "wes@example.com", members.no_password(), database)
  before.helpers.insert(sender.id, Helper {})
  before.invitations.insert(invitee.id, SentInvitation { sender_id: sender.id })
  var after = copy before
  match each("disable", "demote", "forget") {
    "disable" => set_disabled(edit after, sender.id, true)
    "demote" => members.set_role(edit tx, sender.id, 1, members.allowed_by_app(), database)
    else => after.invitations.remove(invitee.id)
  }

  expect not invitations_have_senders(before, after, tx)
  members.remove_account(edit tx, invitee.id, members.allowed_by_app(), database)
  after.invitations.remove(invitee.id)
  expect invitations_have_senders(before, after, tx)
}

test "a second miss marks someone as away, and a first doesn't" {
  rule = "a second miss marks someone as away, and a first doesn't"
  (is_second, is_marked) = (each(false, true), each(false, true))
  var before = starting_state()
  overdue = Handoff { ..held, leaves_at: Moment.epoch() }
  missed = Handoff { ..overdue, outcome: :no_reply }
  before.handoffs.put(("q2", "bo"), overdue)
  if is_second { count_a_miss(edit before, "bo") }
  broken = broken_from(before, "", :member, db => {
    db.handoffs.put(("q2", "bo"), missed)
    count_a_miss(edit db, "bo")
    if is_marked { set_away(edit db, "bo", :after_two_misses) }
  })

  expect if is_marked == is_second { broken is none } else { broken == rule }
  expect broken_from(before, "", :member, db => db.handoffs.put(("q2", "bo"), missed)) == rule
  expect broken_by("ann", :admin, db => count_a_miss(edit db, "di")) == rule
  expect broken_by("ann", :admin, db => set_away(edit db, "di", :after_two_misses)) == away_rule
}
