expect blocks(" \n").is_empty()

expect blocks("Run:\n```sh\n  make\n```\nThen wait.")
  == [:words("Run:"), :code("sh", "  make"), :words("Then wait.")]

expect blocks("```\nnever closed") == [:code("", "never closed")]
expect blocks("```make``` works") == [:words("```make``` works")]
expect blocks("```\nmake\n``` and wait") == [:code("", "make"), :words("and wait")]
expect blocks("```make it so\nnow\n```") == [:code("", "make it so\nnow")]

// The lines of a post, in which each W stands for a word that's nowhere else in it.
table Line       | text: Str {
  empty          | ""
  spaces         | " \t"
  words          | "W W"
  bare_fence     | "```"
  word_after     | "```W"
  spaced_word    | "  ``` W "
  words_after    | "```W W"
  tab_between    | "```W\tW"
  word_before    | "W```"
  inline_code    | "```W``` W"
  four_backticks | "````W"
}

fn written(lines: [Line], line_break: Str) -> Text {
  var text = ""
  for letter in lines.map(it => it.text).join(line_break).chars {
    text.add(if letter == 'W' { "w{text.size}" } else { "{letter}" })
  }

  text
}

fn words_in(text: Str) -> List<Text> { text.replace("`", " ").words().list().map(it => Text(it)) }

test "every word of a post is shown once, in order" (lines: List<Line>) {
  text = written(lines, each("\n", "\r\n"))
  shown = blocks(text).map(block => match block {
    :words(words) => words
    :code(label, source) => "{label} {source}"
  })

  expect words_in(shown.join(" ")) == words_in(text)
}

fn links(text: Str) -> List<Text> {
  pieces(text).filter_map(piece => if piece is :link(address) { some("{address}") } else { none })
}

expect links("See (https://a.example/é?q=1). Or http://b.example, then.")
  == ["https://a.example/é?q=1", "http://b.example"]

expect links("See https://en.wikipedia.org/wiki/Stet_(proofreading).")
  == ["https://en.wikipedia.org/wiki/Stet_(proofreading)"]

expect links("Try [https://a.example/x], “https://b.example/y” or https://c.example/z\u{a0}now")
  == ["https://a.example/x", "https://b.example/y", "https://c.example/z"]

expect pieces("https://a.example/\r").last() == :plain("\r")
expect links("httpd, javascript:alert(1) and https://").is_empty()

test "an address keeps its own brackets and asterisks, but not a full stop" {
  (typed, address) = each(
    ("https://a.example/a_(b)", "https://a.example/a_(b)"),
    ("https://a.example/s?q=a*b", "https://a.example/s?q=a*b"),
    ("https://a.example/x?ids[]=1", "https://a.example/x?ids[]=1"),
    ("https://a.example/Zürich.", "https://a.example/Zürich"),
  )

  mark = each("", "`", "**")
  expect links("{mark}{typed}{mark}") == [address]
}

test "finding links loses no text" (parts: List<Text>) {
  text = parts.join(each("http", " https://a.example/", "https://a.example. "))
  shown = pieces(text).map(piece => match piece {
    :plain(words) => words
    :link(address) => "{address}"
  })

  expect shown.join("") == text
}

// Any of these can end an address.
table Segment | text: Str {
  plain       | "/rail"
  accented    | "/Zürich"
  round       | "/Stet_(mark)"
  nested      | "/f(g(x))"
  square      | "?ids[]"
  query       | "?q=1.5,2"
  apostrophe  | "/it’s"
  starred     | "?q=a*b"
  braces      | "/\{id}"
  wide        | "/東京（駅）"
  corner      | "/「心」"
}

fn address_with(segments: [Segment]) -> Text {
  "https://a.example/x{segments.map(it => it.text).join("")}"
}

test "a link is just the address, whatever the sentence puts round it" (segments: List<Segment>) {
  address = address_with(segments)
  (open, close) = each(
    ("", ""),
    ("(", ")"),
    ("[", "]"),
    ("[a](", ")"),
    ("<", ">"),
    ("\"", "\""),
    ("'", "'"),
    ("“", "”"),
    ("‘", "’"),
    ("«", "»"),
    ("(“", "”)"),
    ("„", "“"),
    ("*", "*"),
    ("**", "**"),
    ("(**", ".**)"),
    ("", "？"),
    ("", "\u{61f}"),
  )

  after = each("", ".", "?!", "…", "。", ", and", "\nand", "\u{a0}and", "\u{202f}!", "\u{3000}次")
  expect links("See {open}{address}{close}{after}") == [address]
}

// Each word is an opening mark and its closing one.
const enclosures: Str =
  "`` () [] \{} <> （） ［］ ＜＞ 「」 『』 【】 〔〕 《》 〈〉 ｢｣ ⟨⟩ \u{f3c}\u{f3d}"

test "a link ends where the marks round it close, whatever follows" (
  segments: List<Segment>,
  following: List<Segment>,
) {
  address = address_with(segments)
  after = each("を見て", "s", "(") + following.map(it => it.text).join("")
  for enclosure in enclosures.words() {
    pair = enclosure.chars.list()
    expect links("{pair[0]}{address}{pair[1]}{after}") == [address]
  }
}

// One kind of bracket doesn't close another.
expect links("[https://a.example/x(]y") == ["https://a.example/x("]
