// How questions get into inboxes and out of them. Each of these runs inside one change to the
// store, and changes happen one at a time, so two askers can't both take a helper's last place.
import server/saved_state { Tx }
import ../share/limits { circle_size }
import ./choosing
import ./rows/handoff { Handoff }
import ./rows/question { Question, Status }
import ./state { State }

// Hands an open question to the best few who haven't had it.
pub fn send_to_next_circle(edit db: State, edit tx: Tx, id: Str) {
  var question = db.questions.get(id) else return
  if question.status is not :open { return }

  handoff = Handoff { circle: question.circles + 1, handed_at: tx.now }
  for _ in 0..circle_size {
    helper_id = choosing.best_helper(db, id, question) else break
    hand_over(edit db, id, question, helper_id, handoff)
    question.circles = handoff.circle
  }

  db.questions.put(id, question)
}

fn hand_over(edit db: State, id: Str, question: Question, helper_id: Str, handoff: Handoff) {
  proved require choosing.is_a_fair_choice(db, id, question, helper_id)

  db.handoffs.insert((id, helper_id), handoff)
  turn = db.handoffs.size()
  _ = db.helpers.update(helper_id, person => { person.last_turn = turn })
}

// Marks a question as solved or withdrawn, and takes it out of every inbox.
pub fn close(edit db: State, id: Str, question: Question, status: Status) {
  for key in db.handoffs.all_with_key(it => it.held_question, id).keys() {
    _ = db.handoffs.update(key, handoff => { handoff.outcome = :released })
  }

  db.questions.put(id, Question { ..question, status })
}
