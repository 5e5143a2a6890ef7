// Lists everyone's questions, a page at a time.
import server/backend { User }
import ./access
import ./rows/question { Question }
import ./search
import ./state { State }
import ./summaries { Summary }

pub type Shelf = every_question | open | solved | mine

// A blank `topic_id` or `search` matches every question.
pub data Filter { shelf: Shelf = :every_question, topic_id: Text = "", search: Text = "" }

// `next` is what to pass as `before` for the following page, if there is one.
pub data BoardPage { questions: List<Summary>, next: Text? }

const page_size = 25

// Gives the newest questions first.
export query list(user: User, db: State, filter: Filter, before: Text?) -> BoardPage {
  words = search.words_in(filter.search)
  page = db.questions.all().reversed().page(before else "", page_size, (id, question) => {
    is_wanted = is_on_shelf(user, question, filter.shelf)
      and (filter.topic_id.is_empty() or question.topic_id == filter.topic_id)
      and search.has_words(db, id, question, words)
    if is_wanted { some(summaries.of(db, id, question)) } else { none }
  })

  BoardPage { questions: page.items, next: page.next }
}

fn is_on_shelf(user: User, question: Question, shelf: Shelf) -> Bool {
  claim if result { access.may(user, question, :read) }

  match shelf {
    :every_question => question.status is not :withdrawn
    :open => question.status is :open
    :solved => question.status is :solved(_)
    :mine => access.is_asker(user, question)
  }
}
