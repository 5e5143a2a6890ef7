// Browsing and searching everyone's questions.
import text_search
import unicode
import server/backend { User }
import ../share/marks
import ./access
import ./rows/question { Question, Wording }
import ./state { State }
import ./summaries { Summary }

pub type Shelf = every_question | open | solved | mine

// A blank `topic_id` or `search` matches every question.
pub data Filter { shelf: Shelf = :every_question, topic_id: Text = "", search: Text = "" }

// `next` is what to pass as `before` for the following page, if there is one.
pub data BoardPage { questions: List<Summary>, next: Text? }

const page_size = 25
const max_search_bytes = 200

// Gives the newest questions first.
export query list(user: User, db: State, filter: Filter, before: Text?) -> BoardPage {
  words = search_words(filter.search.first_bytes(max_search_bytes))
  page = db.questions.all().reversed().page(before else "", page_size, (id, question) => {
    is_wanted = is_on_shelf(user, question, filter.shelf)
      and (filter.topic_id.is_empty() or question.topic_id == filter.topic_id)
      and has_words(db, id, question, words)
    if is_wanted { some(summaries.of(db, id, question)) } else { none }
  })

  BoardPage { questions: page.items, next: page.next }
}

// Gives the words that were typed, folded, and without the punctuation of a sentence round them.
fn search_words(typed: Str) -> List<Text> {
  var found = List<Text>()
  for word in unicode.split_where(typed, separates_words) {
    folded = text_search.fold(word)
    (_, rest) = unicode.split_prefix_where(folded, marks.may_come_before_a_word)
    (bare, _) = unicode.split_suffix_where(rest, marks.may_come_after_a_word)
    if not bare.chars.all(marks.is_dash) { found.push(bare) }
  }

  found
}

// Chinese and Japanese put no space beside their wide marks. A wide point may be part of a number.
fn separates_words(letter: Char) -> Bool {
  is_wide = unicode.char_width(letter) == 2
  letter.is_space() or (is_wide and letter != '．' and marks.may_come_after_a_word(letter))
}

fn is_on_shelf(user: User, question: Question, shelf: Shelf) -> Bool {
  claim if result { access.may(user, question, :read) }

  match shelf {
    :every_question => question.status is not :withdrawn
    :open => question.status is :open
    :solved => question.status is :solved(_)
    :mine => access.is_asker(user, question)
  }
}

// Each word has to be somewhere in the question or its answers, leaving out what's taken down.
fn has_words(db: State, id: Str, question: Question, words: [Text]) -> Bool {
  if words.is_empty() { return true }
  Wording { title, details } = question.wording
  var thread = if question.is_taken_down { "" } else { "{title}\n{details}" }
  for row in db.answers.all().under(id) {
    answer = row.value()
    if not answer.is_taken_down { thread.add("\n{answer.text}") }
  }

  folded = text_search.fold(thread)
  words.all(word => folded.contains(word))
}
