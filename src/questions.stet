// Asking a question, and what its asker does with it afterward.
import calls { Edit, Seen }
import server/backend { Now, Tx, User }
import ./access { Action }
import ./choosing
import ./routing
import ./routing_spec
import ./rows/question { Question, Wording }
import ./rules
import ./state { State }
import ./summaries { Summary }

// What someone has read when they withdraw a question or take it down. If it has been reworded or
// answered since, they're asked to look again.
pub data Gist { id: Text, wording: Wording, answer_count: Int }

pub fn gist(db: State, id: Str, question: Question) -> Gist {
  Gist { id, wording: question.wording, answer_count: db.answers.count_under(id) }
}

// `allowed` is what the user may do now, so that the page offers only that.
pub data ShownQuestion {
  summary: Summary,
  wording: Wording,
  is_taken_down: Bool,
  allowed: List<Action>,
  may_take_down: Bool,
  is_in_my_inbox: Bool,
  leaves_at: Moment?,
}

export query get(user: User, db: State, now: Now, id: Text) -> ShownQuestion {
  question = access.question(db, user, id, :read)
  ShownQuestion {
    summary: summaries.of(db, id, question),
    wording: question.wording,
    is_taken_down: question.is_taken_down,
    allowed: Action.all.filter(action => access.may(user, question, action)),
    may_take_down: access.may_take_down(user),
    is_in_my_inbox: access.holds(db, user, id, now),
    leaves_at: access.leaves_at(db, user, id),
  }
}

export mutation ask(
  user: User,
  edit db: State,
  edit tx: Tx,
  topic_id: Text,
  wording: Wording,
) -> Text {
  claim succeeds
    == ((old db).topics.row(topic_id)?.is_archived == false
      and rules.has_a_use_left(old db, user.id, tx.now))
  claim if succeeds { routing_spec.reaches_the_next_few(old db, db, result) }

  check_takes_questions(db, topic_id)
  id = tx.new_id()
  db.questions.insert(id, Question { asker_id: user.id, topic_id, wording, asked_at: tx.now })
  routing.send_on_request(edit db, edit tx, id, user.id)
  id
}

fn check_takes_questions(db: State, topic_id: Str) {
  if access.topic(db, topic_id).is_archived {
    fail calls.invalid("That topic has been archived. Choose another.", field: "topic_id")
  }
}

// Puts a question under another topic, and sends it on to that topic's experts.
export mutation move(user: User, edit db: State, edit tx: Tx, id: Text, topic_id: Text) {
  claim succeeds == is_theirs_to_move(old db, id, topic_id, user.id, tx.now)
  claim if succeeds { routing_spec.only_moves(old db, db, id, topic_id) }
  claim if succeeds { routing_spec.reaches_the_next_few(old db, db, id) }

  // Nobody gains or loses an accepted answer, on any topic.
  claim every key: (Text, Text) {
    choosing.accepted_answers(db, key.0, key.1) == choosing.accepted_answers(old db, key.0, key.1)
  }

  question = access.question(db, user, id, :move)
  if topic_id == question.topic_id {
    fail calls.invalid("It's already under that topic.", field: "topic_id")
  }

  check_takes_questions(db, topic_id)
  db.questions.put(id, Question { ..question, topic_id })
  routing.send_on_request(edit db, edit tx, id, user.id)
}

spec fn is_theirs_to_move(db: State, id: Str, topic_id: Str, user_id: Str, now: Moment) -> Bool {
  question = db.questions.row(id) else return false
  question.asker_id == user_id
    and question.status is :open
    and question.topic_id != topic_id
    and db.topics.row(topic_id)?.is_archived == false
    and rules.has_a_use_left(db, user_id, now)
}

export mutation reword(user: User, edit db: State, id: Text, change: Edit<Wording>) -> Wording {
  question = access.question(db, user, id, :reword)
  wording = change.over(question.wording)
  db.questions.put(id, Question { ..question, wording })
  wording
}

export mutation withdraw(user: User, edit db: State, edit tx: Tx, seen: Seen<Gist>) {
  id = seen.value.id
  question = access.question(db, user, id, :withdraw)
  seen.check_unchanged(gist(db, id, question))
  routing.close(edit db, edit tx, id, question, :withdrawn)
}
