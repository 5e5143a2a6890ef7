// Writing answers, commenting on them, and accepting one.
import calls { Edit, Seen }
import server/backend { Tx, User }
import ./access
import ./account
import ./notices
import ./routing
import ./routing_spec
import ./rows/answer { Answer, AnswerText, Comment, CommentText, comments_per_person }
import ./state { State }

// What the asker reads before accepting. If it has changed by then, they're asked to look again.
pub data Offer { author_id: Text, text: AnswerText }

pub data ShownComment {
  key id: Text,
  author: Text,
  text: Text,
  written_at: Moment,
  is_taken_down: Bool,
}

pub data ShownAnswer {
  offer: Offer,
  author: Text,
  accepted_count: Int,  // the author's, on this topic
  written_at: Moment,
  is_edited: Bool,
  is_taken_down: Bool,
  is_accepted: Bool,
  is_mine: Bool,
  comments: List<ShownComment>,
}

// Gives the accepted answer first, and then the rest from the oldest.
export query list(user: User, db: State, id: Text) -> List<ShownAnswer> {
  question = access.question(db, user, id, :read)
  shown = db.answers.all().under(id).to_list().map((((_, author_id), saved)) => ShownAnswer {
    offer: Offer { author_id, text: saved.text },
    author: account.name_of(db, author_id),
    accepted_count: db.accepted_count(question.topic_id, author_id),
    written_at: saved.written_at,
    is_edited: saved.is_edited,
    is_taken_down: saved.is_taken_down,
    is_accepted: question.status == :solved(author_id),
    is_mine: author_id == user.id,
    comments: comments_on(db, id, author_id),
  })

  shown.sorted_by(it => (not it.is_accepted, it.written_at))
}

fn comments_on(db: State, id: Str, author_id: Str) -> List<ShownComment> {
  db.comments.all().under((id, author_id)).to_list().map(((key, saved)) => ShownComment {
    id: key.2,
    author: account.name_of(db, saved.author_id),
    text: saved.text,
    written_at: saved.written_at,
    is_taken_down: saved.is_taken_down,
  })
}

export mutation add(user: User, edit db: State, edit tx: Tx, id: Text, text: AnswerText) {
  claim if succeeds {
    db.answers.row((id, user.id))?.text == text
      and db.handoffs.row((id, user.id))?.outcome != :holding
  }

  claim if succeeds { routing_spec.hands_out_by_the_rules(old db, db) }

  question = access.question(db, user, id, :answer)
  if db.answers.get((id, user.id)) is some(earlier) {
    check_is_up(earlier)
    fail calls.invalid("You've already answered this. You can edit that answer instead.")
  }

  db.answers.insert((id, user.id), Answer { text, written_at: tx.now })
  notices.add(edit tx, :answered, id, question.asker_id)
  routing.note_answer(edit db, edit tx, id, question, user.id)
}

export mutation revise(
  user: User,
  edit db: State,
  id: Text,
  change: Edit<AnswerText>,
) -> AnswerText {
  _ = access.question(db, user, id, :answer)
  saved = find(db, id, user.id)
  check_is_up(saved)
  text = change.over(saved.text)
  if text != saved.text {
    db.answers.put((id, user.id), Answer { ..saved, text, is_edited: true })
  }

  text
}

export mutation comment(
  user: User,
  edit db: State,
  edit tx: Tx,
  id: Text,
  answer_by: Text,
  text: CommentText,
) {
  question = access.question(db, user, id, :comment)
  _ = find(db, id, answer_by)
  if db.comments.count_by(it => it.author, (id, user.id)) >= comments_per_person {
    fail calls.invalid("You've left as many comments as one person can on this question.")
  }

  db.comments.insert((id, answer_by, tx.new_id()), Comment {
    author_id: user.id,
    text,
    written_at: tx.now,
  })

  for reader_id in [answer_by, question.asker_id] {
    if reader_id != user.id { notices.add(edit tx, :commented, id, reader_id) }
  }
}

export mutation accept(user: User, edit db: State, edit tx: Tx, id: Text, seen: Seen<Offer>) {
  // The credit goes to the one whom the asker chose, for the words that they read.
  claim if succeeds {
    db.questions.row(id)?.status == :solved(seen.value.author_id)
      and db.answers.row((id, seen.value.author_id))?.text == seen.value.text
  }

  question = access.question(db, user, id, :accept)
  author_id = seen.value.author_id
  saved = find(db, id, author_id)
  check_is_up(saved)
  seen.check_unchanged(Offer { author_id, text: saved.text })
  routing.close(edit db, edit tx, id, question, :solved(author_id))
}

pub fn find(db: State, id: Str, author_id: Str) -> Answer {
  db.answers.get((id, author_id)) else fail calls.not_found("There's no such answer.")
}

fn check_is_up(answer: Answer) {
  if answer.is_taken_down { fail calls.forbidden("This answer has been taken down.") }
}
