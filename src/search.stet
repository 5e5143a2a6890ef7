// Which questions a search finds. Someone who searches knows what they want, so a word keeps marks
// of its own, as in C++ or 10.0.0.1, and may be part of a longer one. similar.stet splits words
// another way, on purpose.
import text_search
import unicode
import ../share/marks
import ./rows/question { Question, Wording }
import ./state { State }

const max_bytes = 200

// Gives the words that were typed, folded, and without the punctuation of a sentence round them.
pub fn words_in(typed: Str) -> List<Text> {
  var found = List<Text>()
  for word in unicode.split_where(typed.first_bytes(max_bytes), separates_words) {
    folded = text_search.fold(word)
    (_, rest) = unicode.split_prefix_where(folded, marks.may_come_before_a_word)
    (bare, _) = unicode.split_suffix_where(rest, marks.may_come_after_a_word)
    if not bare.chars.all(marks.is_dash) { found.push(bare) }
  }

  found
}

// Chinese and Japanese put no space beside their wide marks. A wide point may be part of a number.
fn separates_words(letter: Char) -> Bool {
  is_wide = unicode.char_width(letter) == 2
  letter.is_space() or (is_wide and letter != '．' and marks.may_come_after_a_word(letter))
}

// Each word has to be somewhere in the question or its answers, leaving out what's taken down.
pub fn has_words(db: State, id: Str, question: Question, words: [Text]) -> Bool {
  if words.is_empty() { return true }
  Wording { title, details } = question.wording
  var thread = if question.is_taken_down { "" } else { "{title}\n{details}" }
  for row in db.answers.all().under(id) {
    answer = row.value()
    if not answer.is_taken_down { thread.add("\n{answer.text}") }
  }

  folded = text_search.fold(thread)
  words.all(word => folded.contains(word))
}
