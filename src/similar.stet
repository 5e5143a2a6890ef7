// Finds solved questions like the one that's being typed, so that an expert needn't be asked again.
import text_search
import unicode
import server/backend { User }
import ./rows/question { Title }
import ./state { State }
import ./summaries { Summary }

const max_suggestions = 4

const common_words = """
  about after and any are but can could does for from get has have how into need not our out should
  that the there this was what when where which who why will with would you your
  """

// Gives the questions whose titles share the most words with this one. Ties go to the newest.
export query solved(_: User, db: State, title: Title) -> List<Summary> {
  var wanted = Set.of(words_in(title).filter(word => word.size > 2))
  for word in common_words.words() { _ = wanted.swap_remove(word) }

  var scored = List<(Int, Text)>()
  for row in db.questions.all_by(it => it.solver) {
    question = row.value()
    if question.is_taken_down { continue }
    shared = Set.of(words_in(question.wording.title).filter(word => wanted.has(word)))
    if shared.size > 0 { scored.push((shared.size, row.key())) }
  }

  var best = scored.sorted().reversed()
  best.truncate(max_suggestions)
  db.questions.get_all(best.map(it => it.1)).map(((id, question)) => summaries.of(db, id, question))
}

// This differs from search.stet on purpose. A suggestion only needs some whole word in common, so
// every mark ends one, and "VPN/proxy" brings up a question about the VPN.
fn words_in(title: Str) -> List<Text> {
  var spaced = ""
  for letter in text_search.fold(title).chars {
    spaced.push_char(if unicode.is_punctuation_or_symbol(letter) { ' ' } else { letter })
  }

  spaced.words().list().map(word => Text(word))
}

expect words_in("Zürich's Wi-Fi (5G)?") == ["zurich", "s", "wi", "fi", "5g"]
