// What it means for a change to hand out questions fairly. `State.rules` requires it of every
// change. It's proved and never run, since checking it would rank the whole company all over again.
import ./choosing
import ./state { State }

// Nobody who could still take a question had a better right to it than someone who was handed it.
pub spec fn nobody_is_passed_over(before: State, after: State) -> Bool {
  every key: (Text, Text) {
    every other: Text { not is_passed_over(before, after, key.0, key.1, other) }
  }
}

// `chosen` is judged by the turn that they had before the change, since being asked has moved it.
spec fn is_passed_over(before: State, after: State, id: Str, chosen: Str, other: Str) -> Bool {
  if before.handoffs.row((id, chosen)) is not none { return false }
  if after.handoffs.row((id, chosen)) is none or not could_take(after, id, other) { return false }
  lead = expertise(after, id, other) - expertise(after, id, chosen)
  lead > 0 or (lead == 0 and turn(after, other) < turn(before, chosen))
}

// What routing claims. The rest of it is why a choice that was fair stays so as more are made.
pub spec fn hands_out_fairly(before: State, after: State) -> Bool {
  opaque

  if not before.turns_are_past() { return true }
  nobody_is_passed_over(before, after) and after.turns_are_past() and nobody_moves_up(before, after)
}

spec fn nobody_moves_up(before: State, after: State) -> Bool {
  every helper_id: Text {
    turn(before, helper_id) <= turn(after, helper_id) and every id: Text {
      expertise(after, id, helper_id) == expertise(before, id, helper_id)
        and (could_take(before, id, helper_id) or not could_take(after, id, helper_id))
    }
  }
}

pub spec fn could_take(db: State, id: Str, helper_id: Str) -> Bool {
  opaque

  db.questions.row(id) is some(question) and choosing.could_take(db, id, question, helper_id)
}

// How many accepted answers they have on the question's topic.
spec fn expertise(db: State, id: Str, helper_id: Str) -> Int {
  opaque

  question = db.questions.row(id) else return 0
  choosing.accepted_answers(db, question.topic_id, helper_id)
}

spec fn turn(db: State, helper_id: Str) -> Int { db.helpers.row(helper_id)?.last_turn else 0 }

// Recording how far a question has spread changes nobody's right to it.
pub proof fn stays_fair(before: State, handed: State, after: State) {
  require hands_out_fairly(before, handed)
  require identical(after, State { ..handed, questions: after.questions })
  require every id: Text {
    after.questions.row(id)?.asker_id == handed.questions.row(id)?.asker_id
      and after.questions.row(id)?.topic_id == handed.questions.row(id)?.topic_id
  }

  require every key: (Text, Text) {
    after.questions.rows_with(it => it.solver, key).size()
      == handed.questions.rows_with(it => it.solver, key).size()
  }

  claim hands_out_fairly(before, after)

  prove every id: Text {
    every helper_id: Text {
      could_take(after, id, helper_id) == could_take(handed, id, helper_id)
        and expertise(after, id, helper_id) == expertise(handed, id, helper_id)
    }
  }
}
