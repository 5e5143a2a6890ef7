// Searches and suggestions, with a sentence's punctuation drawn round their words.
import server/scenarios
import ./board { Filter }
import ./company { Company }
import ./main { play }
import ./rows/question { Title }
import ./similar

// Some have marks of their own, which tell them from another.
table Word | text: Str {
  vpn      | "VPN"
  city     | "Zürich"
  c_plus   | "C++"
  c_sharp  | "C#"
  dot_net  | ".NET"
  internet | "internet"
  gateway  | "10.0.0.1"
  subnet   | "10.0.1.0"
  flag     | "-f"
  printer  | "打印机"
  password | "סיסמה"
}

table Pair  | open: Str | close: Str {
  bare      | ""        | ""
  straight  | "\""      | "\""
  single    | "'"       | "'"
  backticks | "`"       | "`"
  curly     | "“"       | "”"
  german    | "„"       | "“"
  french    | "«\u{a0}" | "\u{a0}»"
  swiss     | "»"       | "«"
  hebrew    | "\u{5f4}" | "\u{5f4}"
  corner    | "「"      | "」"
  round     | "("       | ")"
  square    | "["       | "]"
  braces    | "\{"      | "}"
  angle     | "<"       | ">"
  wide      | "（"      | "）"
  tibetan   | "\u{f3c}" | "\u{f3d}"
  spanish   | "¿"       | "?"
  shouted   | "¡"       | "!"
}

table Ending | text: Str {
  nothing    | ""
  full_stop  | "."
  comma      | ","
  semicolon  | ";"
  colon      | ":"
  surprised  | "?!"
  dots       | "..."
  ellipsis   | "…"
  french     | "\u{202f}?"
  wide       | "？"
  japanese   | "。"
  arabic     | "\u{61f}"
  hebrew     | "?\u{200f}"
  urdu       | "\u{6d4}"
  hindi      | "\u{964}"
  greek      | "\u{37e}"
  armenian   | "\u{55d}"
  amharic    | "\u{1362}"
}

// Chinese and Japanese put no space after a comma.
table Gap     | text: Str {
  space       | " "
  wide_space  | "\u{3000}"
  hyphen      | " - "
  two_hyphens | " -- "
  long_dash   | " — "
  wave_dash   | " 〜 "
  wide_comma  | "，"
  list_comma  | "、"
}

data Punctuated { word: Word, inner: Pair, inside: Ending, outer: Pair, after: Ending, gap: Gap }

fn Punctuated.text(self) -> Text {
  quoted = "{@inner.open}{@word.text}{@inner.close}{@inside.text}"
  "{@outer.open}{quoted}{@outer.close}{@after.text}{@gap.text}"
}

// Two of these always fit in the 200 bytes that a search uses.
data Sentence { first: Punctuated, second: Punctuated }

fn Sentence.text(self) -> Text { @first.text() + @second.text() }

test "a search finds just the questions that have its words, however they're punctuated" (
  asked: [(Word, Word, Word); 8],
  searches: [Sentence; 12],
) with scenarios {
  play(() => {
    firm = Company("ann")
    ids = asked.map(((a, b, c)) => firm.ask("ann", "{a.text} {b.text} {c.text}"))
    for search in searches {
      var expected = List<Text>()
      for i, (a, b, c) in reverse asked {
        has_both = [a, b, c].has(search.first.word) and [a, b, c].has(search.second.word)
        if has_both { expected.push(ids[i]) }
      }

      found = firm.of("ann").send(Server.board.list(Filter { search: search.text() }, none))
      expect found.questions.map(it => it.id) == expected
    }
  })
}

fn Company.suggested(self, typed: Str) -> List<Text> {
  title = Title.of(typed) else panic("it's too long for a title")
  @of("ann").send(Server.similar.solved(title)).map(it => it.id)
}

test "a title gets the same suggestions however it's punctuated" (titles: [Sentence; 12])
    with scenarios {
  play(() => {
    firm = Company("ann bo")
    for word in Word.all { _ = firm.solved_by("bo", asker: "ann", title: word.text) }
    for title in titles {
      expect firm.suggested(title.text())
        == firm.suggested("{title.first.word.text} {title.second.word.text}")
    }
  })
}
