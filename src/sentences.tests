// Words with a sentence's punctuation round them, which search.tests and similar.tests draw.

// Some have marks of their own, which tell them from another.
pub table Word | text: Str {
  vpn          | "VPN"
  city         | "Zürich"
  c_plus       | "C++"
  c_sharp      | "C#"
  dot_net      | ".NET"
  internet     | "internet"
  gateway      | "10.0.0.1"
  subnet       | "10.0.1.0"
  flag         | "-f"
  printer      | "打印机"
  password     | "סיסמה"
}

pub table Pair | open: Str | close: Str {
  bare         | ""        | ""
  straight     | "\""      | "\""
  single       | "'"       | "'"
  backticks    | "`"       | "`"
  curly        | "“"       | "”"
  german       | "„"       | "“"
  french       | "«\u{a0}" | "\u{a0}»"
  swiss        | "»"       | "«"
  hebrew       | "\u{5f4}" | "\u{5f4}"
  corner       | "「"      | "」"
  round        | "("       | ")"
  square       | "["       | "]"
  braces       | "\{"      | "}"
  angle        | "<"       | ">"
  wide         | "（"      | "）"
  tibetan      | "\u{f3c}" | "\u{f3d}"
  spanish      | "¿"       | "?"
  shouted      | "¡"       | "!"
}

pub table Ending | text: Str {
  nothing        | ""
  full_stop      | "."
  comma          | ","
  semicolon      | ";"
  colon          | ":"
  surprised      | "?!"
  dots           | "..."
  ellipsis       | "…"
  french         | "\u{202f}?"
  wide           | "？"
  japanese       | "。"
  arabic         | "\u{61f}"
  hebrew         | "?\u{200f}"
  urdu           | "\u{6d4}"
  hindi          | "\u{964}"
  greek          | "\u{37e}"
  armenian       | "\u{55d}"
  amharic        | "\u{1362}"
}

// Chinese and Japanese put no space after a comma.
pub table Gap | text: Str {
  space       | " "
  wide_space  | "\u{3000}"
  hyphen      | " - "
  two_hyphens | " -- "
  long_dash   | " — "
  wave_dash   | " 〜 "
  wide_comma  | "，"
  list_comma  | "、"
}

pub data Punctuated {
  word: Word,
  inner: Pair,
  inside: Ending,
  outer: Pair,
  after: Ending,
  gap: Gap,
}

fn Punctuated.text(self) -> Text {
  quoted = "{@inner.open}{@word.text}{@inner.close}{@inside.text}"
  "{@outer.open}{quoted}{@outer.close}{@after.text}{@gap.text}"
}

// Two of these always fit in the 200 bytes that a search uses.
pub data Sentence { first: Punctuated, second: Punctuated }

pub fn Sentence.text(self) -> Text { @first.text() + @second.text() }
