import test_tabs { BrowserTab }
import server/scenarios
import ./board { Filter }
import ./company { Company, everyone, listed_titles }
import ./main { play }
import ./questions
import ./rows/question { Wording }
import ./sentences { Sentence, Word }

fn search_for(tab: BrowserTab, typed: Str) -> List<Text> {
  tab.type("Search", typed)
  listed_titles(tab)
}

test "a search needs every word, in a question or its answers, in any case"
    with scenarios, test_tabs {
  play(() => {
    firm = Company("ann bo")
    firm.answer("bo", firm.ask("ann", "Hotels in Zürich?"), "The Adler.")
    _ = firm.ask("ann", "Hotels in Rome?")
    tab = firm.of("bo").open_tab("/questions")
    for (typed, count) in [("hotel", 2), ("ZURICH adler", 1), ("rome adler", 0), (" ", 2)] {
      expect search_for(tab, typed).size == count
    }
  })
}

test "a search matches part of a word, keeps a slash, and uses only its first 200 bytes"
    with scenarios, test_tabs {
  play(() => {
    firm = Company(everyone)
    id = firm.ask("ann", "Does the VPN work?")
    firm.answer("bo", id, "A")
    firm.accept("ann", id, "bo")
    tab = firm.of("cy").open_tab("/questions")
    expect search_for(tab, "wor") == ["Does the VPN work?"]
    expect search_for(tab, "VPN/proxy").is_empty()
    expect search_for(tab, "VPN{" ".repeat(197)}zebra") == ["Does the VPN work?"]
    expect search_for(tab, "VPN{" ".repeat(196)}zebra").is_empty()
  })
}

test "a search finds a question though its words have punctuation next to them"
    with scenarios, test_tabs {
  play(() => {
    firm = Company("ann bo")
    wording = Wording {
      title: "How do I reset my VPN token?",
      details: "It shows error 809 on login",
    }

    _ = firm.of("ann").send(Server.questions.ask(firm.travel, wording))
    tab = firm.of("bo").open_tab("/questions")
    for typed in [
      "How do I reset my VPN?",
      "error 809, login",
      "error 809.",
      "\"error 809\"",
      "“error 809”",
      "(VPN)",
      "VPN？",
      "VPN - token",
    ] {
      expect search_for(tab, typed) == [wording.title]
    }

    for typed in ["error 810.", "VPN, printer"] { expect search_for(tab, typed).is_empty() }
  })
}

test "other marks count in a search, and one with only punctuation lists everything"
    with scenarios, test_tabs {
  play(() => {
    firm = Company("ann")
    asked: List<Text> = [
      "Who knows C++?",
      "Who knows C#?",
      "Is the internet down at 10.0.0.1?",
      "Who wrote the .NET tool?",
      "Is 10.0.1.0 free?",
    ]

    for title in asked { _ = firm.ask("ann", title) }
    tab = firm.of("ann").open_tab("/questions")
    for i, typed in ["C++,", "\"C#\"", "10.0.0.1.", "(.NET)"] {
      expect search_for(tab, typed) == [asked[i]]
    }

    expect search_for(tab, "???") == asked.reversed()
  })
}

test "a search finds just the questions that have its words, however they're punctuated" (
  asked: [(Word, Word, Word); 8],
  searches: [Sentence; 12],
) with scenarios {
  play(() => {
    firm = Company("ann")
    ids = asked.map(((a, b, c)) => firm.ask("ann", "{a.text} {b.text} {c.text}"))
    for search in searches {
      var expected = List<Text>()
      for i, (a, b, c) in reverse asked {
        has_both = [a, b, c].has(search.first.word) and [a, b, c].has(search.second.word)
        if has_both { expected.push(ids[i]) }
      }

      found = firm.of("ann").send(Server.board.list(Filter { search: search.text() }, none))
      expect found.questions.map(it => it.id) == expected
    }
  })
}
