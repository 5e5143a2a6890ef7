// How far a question has spread, which only its asker sees, and sending it further.
import calls { Seen }
import server/backend { Tx, User }
import ./access
import ./account
import ./routing
import ./routing_spec
import ./rows/handoff { Outcome }
import ./rows/question { Pace }
import ./rules
import ./state { State }
import ./summaries { Summary }

// Someone whom the question has reached.
pub data Reached { key id: Text, name: Text, outcome: Outcome, note: Text? }

pub data Circle { key number: Int, sent_at: Moment, people: List<Reached> = [] }
pub data Spread { circles: List<Circle>, pace: Pace }

export query of(user: User, db: State, id: Text) -> Spread? {
  claim if succeeds and result is some(shown) {
    every circle in shown.circles { is_as_saved(db, id, circle) }
  }

  question = access.question(db, user, id, :read)
  var circles = Map<Int, Circle>()
  for (helper_id, handoff) in try access.handoffs(db, user, id) {
    invariant every _, so_far in circles { is_as_saved(db, id, so_far) }

    number = handoff.circle
    edit circle = circles.get_or_insert(number, Circle { number, sent_at: handoff.handed_at })
    circle.people.push(Reached {
      id: helper_id,
      name: account.name_of(db, helper_id),
      outcome: handoff.outcome,
      note: note_from(db, user, id, helper_id),
    })
  }

  Spread { circles: circles.values().sorted_by(it => it.number), pace: question.pace }
}

spec fn is_as_saved(db: State, id: Str, circle: Circle) -> Bool {
  every person in circle.people { db.handoffs.row((id, person.id))?.outcome == person.outcome }
}

fn note_from(db: State, user: User, id: Str, helper_id: Str) -> Text? {
  access.pass_note(user, try db.pass_notes.get((id, helper_id)))
}

pub data Progress { summary: Summary, reached: Int, holders: Int, has_stopped: Bool }

// Gives the user's own open questions, from the newest.
export query of_mine(user: User, db: State) -> List<Progress> {
  access.own_open_questions(db, user).map(id => {
    question = access.question(db, user, id, :read)
    Progress {
      summary: summaries.of(db, id, question),
      reached: db.handoffs.count_under(id),
      holders: db.holder_count(id),
      has_stopped: question.pace is :stopped,
    }
  })
}

// `circles` is how many the asker saw. If another has gone out since, they may not want one more.
export mutation widen(user: User, edit db: State, edit tx: Tx, id: Text, circles: Seen<Int>) {
  claim if succeeds { routing_spec.reaches_the_next_few(old db, db, id) }
  claim if succeeds { rules.takes_a_use(old db, db, user.id, tx.now) }

  question = access.question(db, user, id, :widen)
  circles.check_unchanged(question.circles, "This has just gone to more people. Have a look first.")
  routing.send_on_request(edit db, edit tx, id, user.id)
}
