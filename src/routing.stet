// How questions get into inboxes and out of them. Each of these runs inside one change to the
// store, and changes happen one at a time, so two askers can't both take a helper's last place.
import server/saved_state { Tx }
import ../share/limits { circle_size, highest_limit }
import ./choosing
import ./daily_uses
import ./fairness { hands_out_fairly }
import ./leftovers
import ./notices
import ./routing_spec { handed_out, only_hands_out, only_releases, reaches_the_next_few }
import ./rows/handoff { Handoff, Outcome }
import ./rows/question { Question, Status }
import ./state { State }

// A question with no answer goes further after this long. That stops at the third circle, so that a
// forgotten question doesn't end up in everyone's inbox.
const patience = 24h
const last_timed_circle = 3

// How long a holder keeps a question.
pub const time_to_reply = 96h

// How many waiting questions one change sends out, which is enough to fill any one inbox.
const circles_at_once = highest_limit

// ## Handing out

// Sends a question out because its asker said to, which takes one of their uses.
pub fn send_on_request(edit db: State, edit tx: Tx, id: Str, asker_id: Str) {
  daily_uses.take_use(edit db, asker_id, tx.now)
  send_to_next_circle(edit db, edit tx, id)
}

// Hands an open question to the best few who are available. If there's nobody, it waits. No
// route may call this, since it takes no use, and package.stet sees to that.
pub fn send_to_next_circle(edit db: State, edit tx: Tx, id: Str) {
  claim only_hands_out(old db, db, tx.now) and hands_out_fairly(old db, db)
  claim handed_out(old db, db) <= circle_size
  claim if (old db).questions.row(id)?.status == :open { reaches_the_next_few(old db, db, id) }

  question = db.questions.get(id) else return
  if question.status is not :open { return }

  handoff = Handoff {
    circle: question.circles + 1,
    handed_at: tx.now,
    leaves_at: tx.now + time_to_reply,
  }

  widens_at = if handoff.circle < last_timed_circle { some(tx.now + patience) } else { none }
  var sent = Question { ..question, pace: :waiting }
  for added in 0..circle_size {
    invariant only_hands_out(old db, db, tx.now) and hands_out_fairly(old db, db)
    invariant identical(db.questions, old db.questions)
    invariant db.handoffs.count_in(:under(id)) == (old db).handoffs.count_in(:under(id)) + added
    invariant handed_out(old db, db) == added
    invariant sent == Question { ..question, circles: sent.circles, pace: sent.pace }
    invariant sent.pace is :waiting | :spreading(_)

    helper_id = choosing.best_helper(db, id, question) else break
    hand_over(edit db, id, question, helper_id, handoff)
    notices.add(edit tx, :handed, id, helper_id)
    sent = Question { ..question, circles: handoff.circle, pace: :spreading(widens_at) }
  }

  spec handed = db
  db.questions.put(id, sent)
  proof fairness.stays_fair(old db, handed, db)
}

fn hand_over(edit db: State, id: Str, question: Question, helper_id: Str, handoff: Handoff) {
  proved require choosing.is_a_fair_choice(db, id, question, helper_id)
  proved require db.questions.row(id) == question and question.status is :open
  proved require handoff.outcome is :holding
  proved require handoff.leaves_at == handoff.handed_at + time_to_reply
  claim only_hands_out(old db, db, handoff.handed_at) and hands_out_fairly(old db, db)
  claim identical(db.questions, old db.questions) and handed_out(old db, db) == 1

  // They go behind everyone, even those who were handed a question earlier in this change.
  claim if (old db).turns_are_past() { routing_spec.is_last_in_line(db, helper_id) }

  db.handoffs.insert((id, helper_id), handoff)
  turn = db.handoffs.size()  // No handoff is ever removed, so this only goes up.
  _ = db.helpers.update(helper_id, person => { person.last_turn = turn })
}

// Call this whenever these helpers may have become available. Nobody else can take a question that
// has been waiting, so the rest of the company is only ranked if one of them can.
pub fn send_waiting_questions(edit db: State, edit tx: Tx, helper_ids: [Text]) {
  claim only_hands_out(old db, db, tx.now) and hands_out_fairly(old db, db)
  claim handed_out(old db, db) <= circle_size * circles_at_once

  // There may be any number waiting, so this reads one at a time, and only while there's room.
  var with_room = helper_ids.filter(helper_id => choosing.has_room(db, helper_id)), sent = 0
  for id in db.questions.all_by(it => it.waiting_since).keys() {
    invariant only_hands_out(old db, db, tx.now) and hands_out_fairly(old db, db)
    invariant sent <= circles_at_once and handed_out(old db, db) <= circle_size * sent

    if with_room.is_empty() { break }
    has_taker = db.questions.read(id, question => {
      with_room.any(helper_id => choosing.is_available(db, id, question, helper_id))
    })

    if has_taker != true { continue }
    if sent == circles_at_once { return leftovers.add(edit tx, with_room) }
    send_to_next_circle(edit db, edit tx, id)
    sent += 1
    with_room.retain(helper_id => choosing.has_room(db, helper_id))
  }
}

pub fn send_on_if_unheld(edit db: State, edit tx: Tx, ids: [Text]) {
  claim only_hands_out(old db, db, tx.now) and hands_out_fairly(old db, db)
  claim handed_out(old db, db) <= circle_size * ids.size

  for done, id in ids {
    invariant only_hands_out(old db, db, tx.now) and hands_out_fairly(old db, db)
    invariant handed_out(old db, db) <= circle_size * done

    if is_stranded(db, id) { send_to_next_circle(edit db, edit tx, id) }
  }
}

// Nobody holds it, and it isn't already waiting for a helper or for its asker.
pub fn is_stranded(db: State, id: Str) -> Bool {
  db.holder_count(id) == 0 and db.questions.get(id)?.pace is some(:spreading(_))
}

// ## Taking out

// Returns the keys of the handoffs that are in a helper's inbox.
pub fn held_keys(db: State, helper_id: Str) -> List<(Text, Text)> {
  claim every key: (Text, Text) {
    result.has(key) == (key.1 == helper_id and db.handoffs.row(key)?.outcome == :holding)
  }

  db.handoffs.all_with_key(it => it.holder, helper_id).keys()
}

// Takes these out of inboxes, and leaves it to the caller to send them on and fill their places.
pub fn release(edit db: State, keys: [(Text, Text)], outcome: Outcome) {
  proved require outcome is not :holding
  claim only_releases(old db, db, keys, outcome)
  claim every key in keys { db.handoffs.row(key)?.outcome != :holding }

  for key in keys {
    _ = db.handoffs.update(key, handoff => { handoff.outcome = outcome })
  }
}

// Takes a question that they've answered or passed on out of their inbox, and sends it on if that
// leaves it with nobody.
pub fn let_go(edit db: State, edit tx: Tx, id: Str, helper_id: Str, outcome: Outcome) {
  proved require outcome is not :holding

  _ = db.handoffs.update((id, helper_id), handoff => { handoff.outcome = outcome })
  _ = db.helpers.update(helper_id, person => { person.has_missed_one = false })
  send_on_and_refill(edit db, edit tx, id, [helper_id])
}

// The question may now be with nobody, and the helpers have room for another.
pub fn send_on_and_refill(edit db: State, edit tx: Tx, id: Str, helper_ids: [Text]) {
  claim only_hands_out(old db, db, tx.now) and hands_out_fairly(old db, db)
  claim handed_out(old db, db) <= circle_size * (1 + circles_at_once)

  send_on_if_unheld(edit db, edit tx, [id])
  send_waiting_questions(edit db, edit tx, helper_ids)
}

pub fn note_answer(edit db: State, edit tx: Tx, id: Str, question: Question, author_id: Str) {
  db.questions.put(id, Question { ..question, pace: :resting })
  let_go(edit db, edit tx, id, author_id, :answered)
}

// Marks a question as solved or withdrawn, and takes it out of every inbox.
pub fn close(edit db: State, edit tx: Tx, id: Str, question: Question, status: Status) {
  proved require status is not :open
  claim routing_spec.turns_follow_handoffs(old db, db)

  held = db.handoffs.all_with_key(it => it.held_question, id).keys()
  release(edit db, held, :released)
  proof routing_spec.has_no_holders(db, id)
  db.questions.put(id, Question { ..question, status })
  send_waiting_questions(edit db, edit tx, held.map(key => key.1))
}
