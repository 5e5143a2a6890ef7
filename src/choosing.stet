// Who should be asked next.
import ./rows/question { Question }
import ./state { State }

pub fn best_helper(db: State, question_id: Str, question: Question) -> Text? {
  claim if result is some(chosen) { is_a_fair_choice(db, question_id, question, chosen) }

  // A question is never left waiting while somebody could take it.
  claim if result is none {
    every id: Text { not could_take(db, question_id, question, id) }
  }

  available = db.helpers.all().keys().filter(id => is_available(db, question_id, question, id))
  available.min_by(id => (-db.accepted_count(question.topic_id, id), last_turn(db, id)))
}

pub fn is_available(db: State, question_id: Str, question: Question, id: Str) -> Bool {
  person = db.helpers.get(id) else return false
  id != question.asker_id
    and not person.is_disabled
    and person.away is none
    and not person.choices.muted_topics.has(question.topic_id)
    and not db.handoffs.has((question_id, id))
    and not db.answers.has((question_id, id))
    and db.held_count(id) < person.choices.limit
}

pub fn has_room(db: State, id: Str) -> Bool {
  // Routing stops looking when this is false, so it mustn't be for anyone who could be asked.
  claim every question_id: Text {
    every question: Question { result or not could_take(db, question_id, question, id) }
  }

  db.helpers.get(id) is some(person)
    and person.away is none
    and db.held_count(id) < person.choices.limit
}

fn last_turn(db: State, id: Str) -> Int { db.helpers.get(id)?.last_turn else 0 }

// ## What the claims mean. These share no code with the above.

// They could take the question, and nobody else who could has a better right to it.
pub spec fn is_a_fair_choice(db: State, question_id: Str, question: Question, chosen: Str) -> Bool {
  could_take(db, question_id, question, chosen) and every other: Text {
    if could_take(db, question_id, question, other) {
      not comes_before(db, question.topic_id, other, chosen)
    }
  }
}

pub spec fn could_take(db: State, question_id: Str, question: Question, id: Str) -> Bool {
  person = db.helpers.row(id) else return false
  is_full = db.handoffs.rows_with(it => it.holder, id).size() >= person.choices.limit
  has_had_it = db.handoffs.row((question_id, id)) is not none
  has_answered = db.answers.row((question_id, id)) is not none
  is_unwilling = person.is_disabled or person.choices.muted_topics.has(question.topic_id)
  is_away = person.away is not none
  not (id == question.asker_id or is_full or has_had_it or has_answered or is_unwilling or is_away)
}

spec fn comes_before(db: State, topic_id: Str, one: Str, other: Str) -> Bool {
  (ones, others) = (accepted_answers(db, topic_id, one), accepted_answers(db, topic_id, other))
  if ones != others { return ones > others }
  db.helpers.row(one) is some(a) and db.helpers.row(other) is some(b) and a.last_turn < b.last_turn
}

pub spec fn accepted_answers(db: State, topic_id: Str, id: Str) -> Int {
  solved = db.questions.rows_with(it => it.solver, (topic_id, id))
  min(solved.size(), 1 << 50)  // The store counts no higher.
}
