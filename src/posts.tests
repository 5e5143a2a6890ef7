// How a question's page shows what people wrote.
import test_tabs { BrowserTab, css }
import server/scenarios
import ./company { Company }
import ./main { play }
import ./questions
import ./rows/question { Wording }

test "an answer's links and code are drawn as such, and its HTML isn't" with scenarios, test_tabs {
  play(() => {
    firm = Company("ann bo")
    id = firm.ask("ann")
    firm.answer("bo", id, "<b>See</b> https://wiki.example/rail.\n```sh\nbook train\n```")
    tab = firm.of("ann").open_tab("/questions/{id}")
    expect tab.texts(css(".prose")) == ["<b>See</b> https://wiki.example/rail."]
    expect tab.attribute(css(".prose a"), "href") == "https://wiki.example/rail"
    expect tab.has_text(css(".answer"), "book train")
  })
}

test "a word right after three backticks is shown, as code or as its label"
    with scenarios, test_tabs {
  play(() => {
    firm = Company("ann bo cy di")
    details = "Connect to this:\n```vpn.example.com\n```"
    id = firm.of("ann").send(Server.questions.ask(firm.travel, Wording { title: "VPN?", details }))
    firm.answer("bo", id, details)
    firm.answer("cy", id, "Run this:\n```ipconfig")
    firm.answer("di", id, "```sh\nmake\n```")
    tab = firm.of("ann").open_tab("/questions/{id}")
    expect tab.texts(css("code")) == ["vpn.example.com", "vpn.example.com", "ipconfig", "make"]
    expect tab.texts(css(".viewer-title")).filter(label => not label.is_empty()) == ["sh"]
  })
}

test "a long label isn't cut off" with scenarios, test_tabs {
  play(() => {
    firm = Company("ann bo")
    id = firm.ask("ann")
    firm.answer("bo", id, [500, 1_000].map(size => "```{"x".repeat(size)}\nmake\n```").join("\n"))
    labels = firm.of("ann").open_tab("/questions/{id}").bounding_boxes(css(".viewer-title"))
    expect labels[1].height > labels[0].height * 1.5
  })
}

// Returns where the links inside an element lead.
fn links_in(tab: BrowserTab, selector: Str) -> List<Text> {
  List.filled_by(tab.count(css("{selector} a")), i => {
    tab.attribute(css("{selector} a:nth-of-type({i + 1})"), "href") else panic("it has no address")
  })
}

test "a link leaves out the marks round its address, which still show" with scenarios, test_tabs {
  play(() => {
    firm = Company("ann bo")
    lines: List<(Text, List<Text>)> = [
      ("`https://wiki.example.com/vpn`", ["https://wiki.example.com/vpn"]),
      ("**https://b.example/y**", ["https://b.example/y"]),
      (
        "[https://a.example/x](https://a.example/x)",
        ["https://a.example/x", "https://a.example/x"],
      ),
      ("（https://f.example/x）を見て", ["https://f.example/x"]),
    ]

    id = firm.ask("ann")
    firm.answer("bo", id, lines.map(it => it.0).join("\n"))
    for (line, _) in lines { firm.comment("ann", id, "bo", line) }

    tab = firm.of("ann").open_tab("/questions/{id}")
    expect links_in(tab, ".prose") == lines.flat_map(it => it.1)
    for i, (line, addresses) in lines {
      comment = ".comment:nth-of-type({i + 1})"
      expect links_in(tab, comment) == addresses
      expect tab.has_text(css(".prose"), line) and tab.has_text(css(comment), line)
    }
  })
}
