expect blocks(" \n").is_empty()

expect blocks("Run:\n```sh\n  make\n```\nThen wait.")
  == [:words("Run:"), :code("sh", "  make"), :words("Then wait.")]

expect blocks("```\nnever closed") == [:code("", "never closed")]
expect blocks("```make``` works") == [:words("```make``` works")]
expect blocks("```\nmake\n``` and wait") == [:code("", "make"), :words("and wait")]
expect blocks("```make it so\nnow\n```") == [:code("", "make it so\nnow")]

fn links(text: Str) -> List<Text> {
  pieces(text).filter_map(piece => if piece is :link(address) { some("{address}") } else { none })
}

expect links("See (https://a.example/é?q=1). Or http://b.example, then.")
  == ["https://a.example/é?q=1", "http://b.example"]

expect links("See https://en.wikipedia.org/wiki/Stet_(proofreading).")
  == ["https://en.wikipedia.org/wiki/Stet_(proofreading)"]

expect links("Try [https://a.example/x], “https://b.example/y” or https://c.example/z\u{a0}now")
  == ["https://a.example/x", "https://b.example/y", "https://c.example/z"]

expect pieces("https://a.example/\r").last() == :plain("\r")
expect links("httpd, javascript:alert(1) and https://").is_empty()

test "finding links loses no text" (parts: List<Text>) {
  text = parts.join(each("http", " https://a.example/", "https://a.example. "))
  shown = pieces(text).map(piece => match piece {
    :plain(words) => words
    :link(address) => "{address}"
  })

  expect shown.join("") == text
}

// Any of these can end an address.
table Segment | text: Str {
  plain       | "/rail"
  accented    | "/Zürich"
  round       | "/Stet_(mark)"
  nested      | "/f(g(x))"
  square      | "?ids[]"
  query       | "?q=1.5,2"
  apostrophe  | "/it’s"
}

test "a link is just the address, whatever the sentence puts round it" (segments: List<Segment>) {
  address = "https://a.example/x{segments.map(it => it.text).join("")}"
  (open, close) = each(
    ("", ""),
    ("(", ")"),
    ("[", "]"),
    ("[a](", ")"),
    ("<", ">"),
    ("\"", "\""),
    ("'", "'"),
    ("“", "”"),
    ("‘", "’"),
    ("«", "»"),
    ("(“", "”)"),
  )

  after = each("", ".", "?!", "…", "。", ", and", "\nand", "\u{a0}and", "\u{202f}!", "\u{3000}次")
  expect links("See {open}{address}{close}{after}") == [address]
}
