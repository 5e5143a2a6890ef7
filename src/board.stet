// Browsing and searching everyone's questions.
import text_search
import server/backend { User }
import ./access
import ./rows/question { Question, Wording }
import ./state { State }
import ./summaries { Summary }

pub type Shelf = every_question | open | solved | mine

// A blank `topic_id` or `search` matches every question.
pub data Filter { shelf: Shelf = :every_question, topic_id: Text = "", search: Text = "" }

// `next` is what to pass as `before` for the following page, if there is one.
pub data BoardPage { questions: List<Summary>, next: Text? }

const page_size = 25
const max_search_bytes = 200

// Gives the newest questions first.
export query list(user: User, db: State, filter: Filter, before: Text?) -> BoardPage {
  folded = text_search.fold(filter.search.first_bytes(max_search_bytes))
  words = folded.words().list()
  page = db.questions.all().reversed().page(before else "", page_size, (id, question) => {
    is_wanted = is_on_shelf(user, question, filter.shelf)
      and (filter.topic_id.is_empty() or question.topic_id == filter.topic_id)
      and has_words(db, id, question, words)
    if is_wanted { some(summaries.of(db, id, question)) } else { none }
  })

  BoardPage { questions: page.items, next: page.next }
}

fn is_on_shelf(user: User, question: Question, shelf: Shelf) -> Bool {
  claim if result { access.may(user, question, :read) }

  match shelf {
    :every_question => question.status is not :withdrawn
    :open => question.status is :open
    :solved => question.status is :solved(_)
    :mine => access.is_asker(user, question)
  }
}

// Each word has to be somewhere in the question or its answers, leaving out what's taken down.
fn has_words(db: State, id: Str, question: Question, words: [Str]) -> Bool {
  if words.is_empty() { return true }
  Wording { title, details } = question.wording
  var thread = if question.is_taken_down { "" } else { "{title}\n{details}" }
  for row in db.answers.all().under(id) {
    answer = row.value()
    if not answer.is_taken_down { thread.add("\n{answer.text}") }
  }

  folded = text_search.fold(thread)
  words.all(word => folded.contains(word))
}
