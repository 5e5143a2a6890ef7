// People joining, being disabled or enabled, and going away or coming back. Whoever leaves has
// their inbox emptied, and whoever arrives is offered the questions that are waiting.
import server/saved_state { Tx }
import ../share/limits { highest_limit }
import ./routing
import ./routing_spec
import ./rows/handoff { Outcome }
import ./rows/helper { Away, Helper }
import ./state { State }

pub fn add_helper(edit db: State, edit tx: Tx, helper_id: Str) {
  if db.helpers.has(helper_id) { return }
  db.helpers.insert(helper_id, Helper {})
  routing.send_waiting_questions(edit db, edit tx, [helper_id])
}

pub fn set_disabled(edit db: State, edit tx: Tx, helper_id: Str, is_disabled: Bool) {
  _ = db.helpers.update(helper_id, person => { person.is_disabled = is_disabled })
  if not is_disabled {
    return routing.send_waiting_questions(edit db, edit tx, [helper_id])
  }

  empty_inbox(edit db, edit tx, helper_id, :released)
}

pub fn send_away(edit db: State, edit tx: Tx, helper_id: Str, away: Away) {
  if not db.helpers.update(helper_id, person => { person.away = away }) {
    panic("everyone who can sign in is a helper")
  }

  empty_inbox(edit db, edit tx, helper_id, :away)
}

// All of them are back before any question goes out, so that it goes to the best of them.
pub fn bring_back(edit db: State, edit tx: Tx, helper_ids: [Text]) {
  mark_as_back(edit db, helper_ids)
  routing.send_waiting_questions(edit db, edit tx, helper_ids)
}

fn mark_as_back(edit db: State, helper_ids: [Text]) {
  claim routing_spec.only_brings_back(old db, db, helper_ids)

  for helper_id in helper_ids {
    _ = db.helpers.update(helper_id, person => {
      (person.away, person.has_missed_one) = (none, false)
    })
  }
}

// Each question moves on as after a pass, oldest first.
fn empty_inbox(edit db: State, edit tx: Tx, helper_id: Str, outcome: Outcome) {
  proved require outcome is not :holding
  proved require if db.helpers.row(helper_id) is some(person) {
    person.is_disabled or person.away is not none
  }

  held = routing.held_keys(db, helper_id)
  if held.size > highest_limit { panic("nobody is handed more than the highest limit") }
  routing.release(edit db, held, outcome)
  routing.send_on_if_unheld(edit db, edit tx, held.map(key => key.0))
  proof if db.helpers.row(helper_id) is not none { routing_spec.holds_nothing(db, helper_id) }
}
