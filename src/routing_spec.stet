// What routing may do to the saved data. Routing claims this, and the proofs of the rules rest on
// it.
import ./fairness
import ./rows/handoff { Handoff, Outcome }
import ./rows/helper { Helper }
import ./rows/question { Question }
import ./state { State }

// All that has happened is that open questions were handed to people who could take them.
pub spec fn only_hands_out(before: State, after: State, now: Moment) -> Bool {
  identical(after.topics, before.topics)
    and identical(after.uses, before.uses)
    and identical(after.answers, before.answers)
    and identical(after.comments, before.comments)
    and identical(after.pass_notes, before.pass_notes)
    and helpers_only_take_turns(before, after)
    and questions_only_spread(before, after)
    and handoffs_are_only_added(before, after, now)
    and turns_follow_handoffs(before, after)
}

// All that has happened is that some of these handoffs were taken out of inboxes.
pub spec fn only_releases(
  before: State,
  after: State,
  keys: [(Text, Text)],
  outcome: Outcome,
) -> Bool {
  if after.handoffs.count_in(:all) != before.handoffs.count_in(:all) { return false }
  identical(after, State { ..before, handoffs: after.handoffs }) and every key: (Text, Text) {
    after.handoffs.row(key) == before.handoffs.row(key)
      or (keys.has(key)
        and before.handoffs.row(key) is some(was)
        and after.handoffs.row(key) == Handoff { ..was, outcome })
  }
}

// All that has happened is that held questions which had no deadline were given one.
pub spec fn only_starts_clocks(before: State, after: State, now: Moment) -> Bool {
  if after.handoffs.count_in(:all) != before.handoffs.count_in(:all) { return false }
  identical(after, State { ..before, handoffs: after.handoffs }) and every key: (Text, Text) {
    after.handoffs.row(key) == before.handoffs.row(key)
      or (before.handoffs.row(key) is some(was)
        and was.outcome is :holding
        and was.leaves_at is none
        and after.handoffs.row(key) == Handoff { ..was, leaves_at: now + 96h })
  }
}

// All that has happened is that some of these helpers have come back.
pub spec fn only_brings_back(before: State, after: State, helper_ids: [Text]) -> Bool {
  identical(after, State { ..before, helpers: after.helpers }) and every id: Text {
    after.helpers.row(id) == before.helpers.row(id)
      or (helper_ids.has(id)
        and before.helpers.row(id) is some(was)
        and after.helpers.row(id) == Helper { ..was, away: none, has_missed_one: false })
  }
}

// The question is under this topic, and is otherwise as it was but for how far it has spread. So
// are the answers, the comments and every earlier handoff.
pub spec fn only_moves(before: State, after: State, id: Str, topic_id: Str) -> Bool {
  was = before.questions.row(id) else return false
  now = after.questions.row(id) else return false
  now == Question { ..was, topic_id, circles: now.circles, pace: now.pace }
    and identical(after.answers, before.answers)
    and identical(after.comments, before.comments)
    and every key: (Text, Text) {
      before.handoffs.row(key) is none or after.handoffs.row(key) == before.handoffs.row(key)
    }
}

// The question has gone to three more people, or else to everyone who could take it. A server that
// handed out nothing would keep all the other rules.
pub spec fn reaches_the_next_few(before: State, after: State, id: Str) -> Bool {
  added = after.handoffs.count_in(:under(id)) - before.handoffs.count_in(:under(id))
  added == 3
    or (added < 3 and every helper_id: Text { not fairness.could_take(after, id, helper_id) })
}

pub spec fn is_overdue(db: State, key: (Text, Text), now: Moment) -> Bool {
  handoff = db.handoffs.row(key) else return false
  handoff.outcome is :holding and handoff.leaves_at is some(deadline) and deadline <= now
}

// How many handoffs were added.
pub spec fn handed_out(before: State, after: State) -> Int {
  after.handoffs.count_in(:all) - before.handoffs.count_in(:all)
}

pub spec fn is_last_in_line(db: State, helper_id: Str) -> Bool {
  last = db.helpers.row(helper_id) else return false
  every id: Text {
    if id != helper_id and db.helpers.row(id) is some(other) { other.last_turn < last.last_turn }
  }
}

spec fn helpers_only_take_turns(before: State, after: State) -> Bool {
  every id: Text {
    after.helpers.row(id)?.choices == before.helpers.row(id)?.choices
      and after.helpers.row(id)?.is_disabled == before.helpers.row(id)?.is_disabled
      and after.helpers.row(id)?.away == before.helpers.row(id)?.away
      and after.helpers.row(id)?.has_missed_one == before.helpers.row(id)?.has_missed_one
      and (held_count(after, id) == held_count(before, id) or is_within_limit(after, id))
  }
}

spec fn questions_only_spread(before: State, after: State) -> Bool {
  after.questions.count_in(:all) == before.questions.count_in(:all) and every id: Text {
    if before.questions.row(id) is some(was) and was.status is :open {
      after.questions.row(id) is some(now)
        and now == Question { ..was, circles: now.circles, pace: now.pace }
        and (now.pace is :waiting | :spreading(_) or now.pace == was.pace)
    } else {
      after.questions.row(id) == before.questions.row(id)
        and holder_count(after, id) == holder_count(before, id)
    }
  }
}

spec fn handoffs_are_only_added(before: State, after: State, now: Moment) -> Bool {
  every key: (Text, Text) {
    after.handoffs.row(key) == before.handoffs.row(key)
      or (before.handoffs.row(key) is none
        and after.handoffs.row(key)?.outcome == :holding
        and after.handoffs.row(key)?.leaves_at == now + 96h
        and is_suitable(before, key.0, key.1)
        and is_within_limit(after, key.1))
  }
}

pub spec fn turns_follow_handoffs(before: State, after: State) -> Bool {
  (earlier, latest) = (before.handoffs.count_in(:all), after.handoffs.count_in(:all))
  earlier <= latest and every id: Text {
    if was_handed_something(before, after, id) {
      after.helpers.row(id) is some(person) and earlier < person.last_turn <= latest
    } else {
      after.helpers.row(id)?.last_turn == before.helpers.row(id)?.last_turn
    }
  }
}

// What the rules need to know of the new handoffs, in a change that edits several other tables too.
pub spec fn hands_out_by_the_rules(before: State, after: State) -> Bool {
  if not turns_follow_handoffs(before, after) { return false }
  is_fair = not before.turns_are_past()
    or (after.turns_are_past() and fairness.nobody_is_passed_over(before, after))
  is_fair and every key: (Text, Text) {
    if before.handoffs.row(key) is none and after.handoffs.row(key) is not none {
      is_new(before, after, key) and is_suitable(after, key.0, key.1)
    }
  }
}

pub spec fn was_handed_something(before: State, after: State, helper_id: Str) -> Bool {
  any question_id: Text { is_new(before, after, (question_id, helper_id)) }
}

pub spec fn missed_something(before: State, after: State, helper_id: Str) -> Bool {
  any id: Text {
    before.handoffs.row((id, helper_id))?.outcome == :holding
      and after.handoffs.row((id, helper_id))?.outcome == :no_reply
  }
}

spec fn is_new(before: State, after: State, key: (Text, Text)) -> Bool {
  before.handoffs.row(key) is none and after.handoffs.row(key)?.outcome == :holding
}

spec fn is_within_limit(db: State, helper_id: Str) -> Bool {
  db.helpers.row(helper_id) is some(person) and held_count(db, helper_id) <= person.choices.limit
}

spec fn is_suitable(db: State, question_id: Str, helper_id: Str) -> Bool {
  question = db.questions.row(question_id) else return false
  person = db.helpers.row(helper_id) else return false
  question.status is :open
    and helper_id != question.asker_id
    and db.answers.row((question_id, helper_id)) is none
    and not person.is_disabled
    and person.away is none
    and not person.choices.muted_topics.has(question.topic_id)
}

spec fn held_count(db: State, helper_id: Str) -> Int {
  db.handoffs.rows_with(it => it.holder, helper_id).size()
}

spec fn holder_count(db: State, question_id: Str) -> Int {
  db.handoffs.rows_with(it => it.held_question, question_id).size()
}

pub proof fn has_no_holders(db: State, question_id: Str) {
  require every helper_id: Text {
    db.handoffs.row((question_id, helper_id))?.outcome != :holding
  }

  claim holder_count(db, question_id) == 0

  rows = db.handoffs.rows_with(it => it.held_question, question_id)
  if rows.size() > 0 {
    key = rows.keys()[0]
    prove db.handoffs.row(key)?.outcome == :holding and key.0 == question_id
  }
}

pub proof fn holds_nothing(db: State, helper_id: Str) {
  require every question_id: Text {
    db.handoffs.row((question_id, helper_id))?.outcome != :holding
  }

  claim held_count(db, helper_id) == 0

  rows = db.handoffs.rows_with(it => it.holder, helper_id)
  if rows.size() > 0 {
    key = rows.keys()[0]
    prove db.handoffs.row(key)?.outcome == :holding and key.1 == helper_id
  }
}
