// Proves that only the asker can tell who has had a question, and what came of it. Each function
// runs a query twice, the second time on any other handoffs, notes and helpers at all, and compares
// the replies or refusals. Nothing calls them. A new query isn't covered until it's added here.
import server/backend { Now, User }
import ./access
import ./account
import ./answers
import ./board { Filter }
import ./inbox
import ./preferences
import ./questions
import ./rows/question { Title }
import ./similar
import ./spread
import ./state { State }
import ./topics

// The queries that show nothing of anyone's handoffs.
pub type PlainQuery =
  | me
  | answers(id: Text)
  | board(filter: Filter, before: Text?)
  | preferences
  | similar(title: Title)
  | topics
  | topic_choices
  | topic(id: Text)

pub fn shows_no_handoffs(db: State, other: State, user: User, query: PlainQuery) -> ProofOnly<Bool>
    fails nothing {
  claim result

  match query {
    :me => agrees(db, other, user, it => account.me(user, it))
    :answers(id) => agrees(db, other, user, it => answers.list(user, it, id))
    :board(filter, before) => agrees(db, other, user, it => board.list(user, it, filter, before))
    :preferences => agrees(db, other, user, it => preferences.mine(user, it))
    :similar(title) => agrees(db, other, user, it => similar.solved(user, it, title))
    :topics => agrees(db, other, user, it => topics.list(user, it))
    :topic_choices => agrees(db, other, user, it => topics.choices(user, it))
    :topic(id) => agrees(db, other, user, it => topics.get(user, it, id))
  }
}

pub fn a_question_shows_only_my_handoff(
  db: State,
  other: State,
  user: User,
  now: Now,
  id: Text,
) -> ProofOnly<Bool> fails nothing {
  claim result

  if db.handoffs.get((id, user.id)) != other.handoffs.get((id, user.id)) { return proof_only(true) }
  agrees(db, other, user, it => questions.get(user, it, now, id))
}

// `held_questions` claims to give only what the user holds.
pub fn an_inbox_shows_only_what_i_hold(
  db: State,
  other: State,
  user: User,
  now: Now,
) -> ProofOnly<Bool> fails nothing {
  claim result

  mine = agrees(db, other, user, it => {
    held = access.held_questions(it, user, now)
    (held, held.map(((id, _)) => it.handoffs.get((id, user.id))?.leaves_at))
  })

  shown = agrees(db, other, user, it => inbox.mine(user, it, now))
  proof_only(if mine { shown })
}

// For the asker, `spread.of` claims to list only that question's handoffs.
pub fn a_spread_shows_only_what_i_asked(
  db: State,
  other: State,
  user: User,
  id: Text,
) -> ProofOnly<Bool> fails nothing {
  claim result

  if db.questions.get(id)?.asker_id == user.id { return proof_only(true) }
  agrees(db, other, user, it => spread.of(user, it, id))
}

// `own_open_questions` claims to give only what the user asked.
pub fn progress_counts_only_what_i_asked(db: State, other: State, user: User) -> ProofOnly<Bool>
    fails nothing {
  claim result

  asked = access.own_open_questions(db, user)
  mine = agrees(db, other, user, it => {
    asked.map(id => (it.handoffs.count_under(id), it.holder_count(id)))
  })

  shown = agrees(db, other, user, it => spread.of_mine(user, it))
  proof_only(if mine { shown })
}

// Whether `query` ends the same way when `db` is given the handoffs of `other`.
fn agrees<T, E>(
  db: State,
  other: State,
  user: User,
  query: fn(State) -> T fails E,
) -> ProofOnly<Bool> {
  // The helpers come with them, and a user may see their own choices, and whether they're away.
  (me, other_me) = (db.helpers.get(user.id), other.helpers.get(user.id))
  if me?.choices != other_me?.choices or me?.away != other_me?.away { return proof_only(true) }

  (first, second) = (ending(db, query), ending(with_handoffs_of(other, db), query))
  proof_only(identical(first, second))
}

// A note shows that its writer passed, and a gap that its helpers didn't reply. A helper's row
// shows that they were just asked, or are away.
fn with_handoffs_of(other: State, db: State) -> State {
  var changed = copy db
  changed.handoffs = copy other.handoffs
  changed.pass_notes = copy other.pass_notes
  changed.gaps = copy other.gaps
  changed.helpers = copy other.helpers
  changed
}

type Ending<T, E> = replied(T) | refused(E)

fn ending<T, E>(db: State, query: fn(State) -> T fails E) -> Ending<T, E> {
  :replied(query(db) catch refusal { return :refused(refusal) })
}
