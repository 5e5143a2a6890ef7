// Who may see and do what. Queries and mutations get their rows from these functions, and don't
// test the user themselves.
import calls
import server/backend { User }
import server/private_rows { Private }
import ./roles { Role }
import ./rows/handoff { Handoff, PassNote }
import ./rows/helper { Helper }
import ./rows/question { Question, Status }
import ./rows/topic { Topic }
import ./state { State }

pub fn is_curator(user: User) -> Bool { user.role >= Role.curator.rank() }
pub fn is_admin(user: User) -> Bool { user.role >= Role.admin.rank() }

pub fn own_helper(db: State, user: User) -> Helper {
  db.helpers.get(user.id) else panic("everyone who can sign in is a helper")
}

// ## Topics

// Everyone who has signed in may see every topic.
pub fn topic(db: State, id: Str) -> Topic {
  db.topics.get(id) else fail calls.not_found("There's no such topic.")
}

pub fn check_may_curate(user: User) {
  if not is_curator(user) {
    fail calls.forbidden("Only a curator can change the topics.")
  }
}

// ## Questions

pub type Action = read | comment | answer | reword | move | widen | accept | withdraw

// How a user stands to one question. A curator who asked it is its asker.
type Standing = asker | curator | colleague

// The first row that matches wins.
table refusal_for(action: Action, standing: Standing, status: Status) -> Str? {
  :read             | :asker or :curator | _          => none
  _                 | _                  | :withdrawn => "This question has been withdrawn."
  :read or :comment | _                  | _          => none
  _                 | _                  | :solved(_) => "This question has already been solved."
  :answer           | :asker             | :open      => "You can't answer your own question."
  :answer           | _                  | :open      => none
  _                 | :asker             | :open      => none
  :withdraw         | :curator           | :open      => none
  _                 | _                  | :open      => "Only the person who asked can do that."
}

pub fn is_asker(user: User, question: Question) -> Bool { question.asker_id == user.id }

// Returns why `user` may not do `action` to this question, or none if they may.
fn refusal(user: User, question: Question, action: Action) -> Str? {
  standing: Standing = if is_asker(user, question) {
    :asker
  } else if is_curator(user) {
    :curator
  } else {
    :colleague
  }

  refusal_for(action, standing, question.status)
}

pub fn may(user: User, question: Question, action: Action) -> Bool {
  // Only its asker and curators can see a withdrawn question.
  claim if result and question.status is :withdrawn {
    question.asker_id == user.id or user.role >= Role.curator.rank()
  }

  claim result == is_entitled(user, question, action)

  refusal(user, question, action) is none
}

// The table in NOTES.md, which `refusal_for` has to agree with.
spec fn is_entitled(user: User, question: Question, action: Action) -> Bool {
  is_theirs = question.asker_id == user.id
  may_moderate = is_theirs or user.role >= Role.curator.rank()
  match action {
    :read => question.status is not :withdrawn or may_moderate
    :comment => question.status is not :withdrawn
    :answer => question.status is :open and not is_theirs
    :reword | :move | :widen | :accept => question.status is :open and is_theirs
    :withdraw => question.status is :open and may_moderate
  }
}

// Returns the question if `user` may do `action` to it. Otherwise the page shows why they may not.
pub fn question(db: State, user: User, id: Str, action: Action) -> Question {
  claim succeeds == (db.questions.row(id) is some(asked) and is_entitled(user, asked, action))
  claim if succeeds { db.questions.row(id) == result }

  saved = db.questions.get(id) else fail calls.not_found("There's no such question.")
  if refusal(user, saved, action) is some(reason) { fail calls.forbidden(reason) }
  saved
}

// This goes for any question, answer or comment, and whoever wrote it.
pub fn may_take_down(user: User) -> Bool { is_curator(user) }

pub fn check_may_take_down(user: User) {
  claim succeeds == (user.role >= Role.curator.rank())

  if not may_take_down(user) {
    fail calls.forbidden("Only a curator can take something down.")
  }
}

// Returns the ids of the user's open questions, from the newest.
pub fn own_open_questions(db: State, user: User) -> List<Text> {
  claim every id in result { db.questions.row(id)?.asker_id == user.id }

  db.questions.all_with_key(it => it.open_by_asker, user.id).reversed().keys()
}

// ## Handoffs

// Returns everyone that a question has gone to, by their ids, or none unless the user asked it.
pub fn handoffs(db: State, user: User, id: Str) -> List<(Text, Handoff)>? {
  claim (result is not none) == (db.questions.row(id) is some(asked) and asked.asker_id == user.id)
  claim if result is some(rows) {
    every row in rows { db.handoffs.row((id, row.0)) == row.1 }
  }

  if db.questions.get(id)?.asker_id != user.id { return none }
  db.handoffs.all().under(id).map(row => (row.key().1, row.value()))
}

// Returns none if the note was left for someone else.
pub fn pass_note(user: User, stored: Private<PassNote>) -> Text? {
  claim if result is not none { stored.owner == user.id }

  Text(try stored.read(private_rows.read_as(user.id)))
}

// Returns the questions in the user's own inbox, with their ids.
pub fn held_questions(db: State, user: User, now: Moment) -> List<(Text, Question)> {
  claim every held in result { is_in_inbox(db, held.0, user.id, now) }
  claim every id: Text {
    if is_in_inbox(db, id, user.id, now) and db.questions.row(id) is not none {
      any held in result { held.0 == id }
    }
  }

  keys = db.handoffs.all_with_key(it => it.holder, user.id).keys()
  db.questions.get_all(keys.map(key => key.0)).filter(held => holds(db, user, held.0, now))
}

pub spec fn is_in_inbox(db: State, id: Str, helper_id: Str, now: Moment) -> Bool {
  handoff = db.handoffs.row((id, helper_id)) else return false
  handoff.outcome is :holding and not (handoff.leaves_at is some(deadline) and now >= deadline)
}

// This goes by the clock, since the change that takes an overdue question out may be a moment late.
pub fn holds(db: State, user: User, id: Str, now: Moment) -> Bool {
  db.handoffs.get((id, user.id))?.is_held_at(now) == true
}

// Returns when the user's own time for a question is up.
pub fn leaves_at(db: State, user: User, id: Str) -> Moment? {
  db.handoffs.get((id, user.id))?.leaves_at
}

pub fn held_question(db: State, user: User, id: Str, now: Moment) -> Question {
  saved = question(db, user, id, :answer)
  if not holds(db, user, id, now) { fail calls.forbidden("This question isn't in your inbox.") }
  saved
}
