// The questions that a helper is holding.
import server/backend { Now, Tx, User }
import server/private_rows { Private }
import ../share/limits { Limit }
import ./access
import ./routing
import ./rows/handoff { PassNote }
import ./rows/helper { Away }
import ./state { State }
import ./summaries { Summary }

// `accepted_count` is the helper's own on this topic, which tells them why they were asked.
pub data HeldQuestion { summary: Summary, details: Text, accepted_count: Int, leaves_at: Moment? }

pub data Inbox { limit: Limit, away: Away?, questions: List<HeldQuestion> }

// Gives the oldest question first.
export query mine(user: User, db: State, now: Now) -> Inbox {
  questions = access.held_questions(db, user, now).map(((id, question)) => HeldQuestion {
    summary: summaries.of(db, id, question),
    details: question.wording.details,
    accepted_count: db.accepted_count(question.topic_id, user.id),
    leaves_at: access.leaves_at(db, user, id),
  })

  me = access.own_helper(db, user)
  Inbox { limit: me.choices.limit, away: me.away, questions }
}

export mutation pass(user: User, edit db: State, edit tx: Tx, id: Text, note: PassNote) {
  claim succeeds == is_theirs_to_pass(old db, id, user.id, tx.now)
  claim if succeeds { db.handoffs.row((id, user.id))?.outcome == :passed }

  question = access.held_question(db, user, id, tx.now)
  if not note.is_blank() {
    db.pass_notes.put((id, user.id), Private(question.asker_id, note))
  }

  routing.let_go(edit db, edit tx, id, user.id, :passed)
}

// The rules keep closed questions, and a person's own, out of their inbox.
spec fn is_theirs_to_pass(db: State, id: Str, helper_id: Str, now: Moment) -> Bool {
  question = db.questions.row(id) else return false
  is_held = access.is_in_inbox(db, id, helper_id, now)
  is_held and question.status is :open and question.asker_id != helper_id
}
