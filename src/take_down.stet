// Curators taking down words that shouldn't be on the board, such as a pasted password. The words
// are overwritten and not just hidden, so that no query or email has to remember to leave them out.
import calls { Seen }
import server/backend { Tx, User }
import ./access
import ./answers { Offer }
import ./questions { Gist }
import ./routing
import ./rows/answer { Answer, Comment }
import ./rows/question { Question, Status, Wording }
import ./state { State }

const stand_in = "Taken down by a curator"

export mutation question(user: User, edit db: State, edit tx: Tx, seen: Seen<Gist>) {
  claim if succeeds { db.questions.row(seen.value.id)?.is_taken_down == true }

  access.check_may_take_down(user)
  id = seen.value.id
  saved = access.question(db, user, id, :read)
  if saved.is_taken_down { return }
  seen.check_unchanged(questions.gist(db, id, saved))
  status: Status = if saved.status is :open { :withdrawn } else { saved.status }
  wording = Wording { title: stand_in, details: "" }
  taken_down = Question { ..saved, wording, status, is_taken_down: true }
  routing.close(edit db, edit tx, id, taken_down, status)
  withhold_saved_edits(edit tx, saved.asker_id)
}

export mutation answer(user: User, edit db: State, edit tx: Tx, id: Text, seen: Seen<Offer>) {
  claim if succeeds {
    db.answers.row((id, seen.value.author_id))?.is_taken_down == true
  }

  access.check_may_take_down(user)
  author_id = seen.value.author_id
  saved = answers.find(db, id, author_id)
  if saved.is_taken_down { return }
  seen.check_unchanged(Offer { author_id, text: saved.text })
  db.answers.put((id, author_id), Answer { ..saved, text: stand_in, is_taken_down: true })
  withhold_saved_edits(edit tx, author_id)
}

// A comment can't be edited, so its id is enough to say what the curator read.
export mutation comment(user: User, edit db: State, id: Text, answer_by: Text, comment_id: Text) {
  claim if succeeds {
    db.comments.row((id, answer_by, comment_id))?.is_taken_down == true
  }

  access.check_may_take_down(user)
  key = (id, answer_by, comment_id)
  saved = db.comments.get(key) else fail calls.not_found("There's no such comment.")
  if saved.is_taken_down { return }
  db.comments.put(key, Comment { ..saved, text: stand_in, is_taken_down: true })
}

// An edit's reply has the words, and for a day it would be sent again if that call were repeated.
fn withhold_saved_edits(edit tx: Tx, author_id: Str) { tx.withhold_stored_responses(author_id) }
