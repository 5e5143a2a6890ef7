// What every screen says about a question, whether in a list or at the top of its own page.
import ./access
import ./account
import ./rows/question { Question, Status }
import ./state { State }

pub type Stage = open | solved | withdrawn

pub data Summary {
  key id: Text,
  title: Text,
  topic_id: Text,
  topic: Text,
  asker: Text,
  asked_at: Moment,
  stage: Stage,
  answer_count: Int,
}

pub fn of(db: State, id: Str, question: Question) -> Summary {
  Summary {
    id,
    title: question.wording.title,
    topic_id: question.topic_id,
    topic: access.topic(db, question.topic_id).label.name,
    asker: account.name_of(db, question.asker_id),
    asked_at: question.asked_at,
    stage: stage_of(question.status),
    answer_count: db.answers.count_under(id),
  }
}

table stage_of(status: Status) -> Stage {
  :open      => :open
  :solved(_) => :solved
  :withdrawn => :withdrawn
}
