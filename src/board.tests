import test_tabs { BrowserTab, css }
import server/scenarios
import ./company { Company, asks, new_topic }
import ./main { play }
import ./questions
import ./rows/question { Wording }

fn titles(tab: BrowserTab) -> List<Text> { tab.texts(css(".question-link")) }

test "the board lists the newest first, by shelf and by topic" with scenarios, test_tabs {
  play(() => {
    firm = Company("ann bo cy")
    expect firm.of("ann").open_tab("/questions").is_visible("There are no questions here.")

    _ = firm.solved_by("bo", asker: "ann", title: "Trains?")
    payday = asks(firm.of("bo"), new_topic("Payroll"), "Payday?")
    for name in ["ann", "cy"] {
      firm.answer(name, payday)
      firm.withdraw(name, firm.ask(name, "Oops by {name}?"))
    }

    tab = firm.of("ann").open_tab("/questions")
    expect titles(tab) == ["Payday?", "Trains?"]
    expect tab.texts(css(".answer-count, li .badge")) == ["2 answers", "Open", "1 answer", "Solved"]
    for (shelf, expected) in [
      ("Open", "Payday?"),
      ("Solved", "Trains?"),
      ("Mine", "Oops by ann? Trains?"),
    ] {
      tab.click(css("[role=tab]", text: shelf))
      expect titles(tab).join(" ") == expected
    }

    tab.click("All")
    tab.type("Topic", "Travel")
    expect titles(tab) == ["Trains?"]
  })
}

test "a search needs every word, in a question or its answers, in any case"
    with scenarios, test_tabs {
  play(() => {
    firm = Company("ann bo")
    firm.answer("bo", firm.ask("ann", "Hotels in Zürich?"), "The Adler.")
    _ = firm.ask("ann", "Hotels in Rome?")
    tab = firm.of("bo").open_tab("/questions")
    for (typed, count) in [("hotel", 2), ("ZURICH adler", 1), ("rome adler", 0), (" ", 2)] {
      tab.type("Search", typed)
      expect titles(tab).size == count
    }
  })
}

fn search_for(tab: BrowserTab, typed: Str) -> List<Text> {
  tab.type("Search", typed)
  titles(tab)
}

test "a search finds a question though its words have punctuation next to them"
    with scenarios, test_tabs {
  play(() => {
    firm = Company("ann bo")
    wording = Wording {
      title: "How do I reset my VPN token?",
      details: "It shows error 809 on login",
    }

    _ = firm.of("ann").send(Server.questions.ask(firm.travel, wording))
    tab = firm.of("bo").open_tab("/questions")
    for typed in [
      "How do I reset my VPN?",
      "error 809, login",
      "error 809.",
      "\"error 809\"",
      "“error 809”",
      "(VPN)",
      "VPN？",
      "VPN - token",
    ] {
      expect search_for(tab, typed) == [wording.title]
    }

    for typed in ["error 810.", "VPN, printer"] { expect search_for(tab, typed).is_empty() }
  })
}

test "other marks count in a search, and one with only punctuation lists everything"
    with scenarios, test_tabs {
  play(() => {
    firm = Company("ann")
    asked: List<Text> = [
      "Who knows C++?",
      "Who knows C#?",
      "Is the internet down at 10.0.0.1?",
      "Who wrote the .NET tool?",
      "Is 10.0.1.0 free?",
    ]

    for title in asked { _ = firm.ask("ann", title) }
    tab = firm.of("ann").open_tab("/questions")
    for i, typed in ["C++,", "\"C#\"", "10.0.0.1.", "(.NET)"] {
      expect search_for(tab, typed) == [asked[i]]
    }

    expect search_for(tab, "???") == asked.reversed()
  })
}

test "the second page starts where the first ends, and a search starts over"
    with scenarios, test_tabs {
  play(() => {
    firm = Company("ann bo")
    for number in 1..=27 {
      _ = firm.ask(if number % 2 == 0 { "ann" } else { "bo" }, "Q{number}")
    }

    tab = firm.of("ann").open_tab("/questions")
    expect titles(tab).size == 25 and titles(tab)[24] == "Q3"
    tab.click("Older questions")
    expect titles(tab) == ["Q2", "Q1"] and not tab.is_visible("Older questions")
    tab.type("Search", "q27")
    expect titles(tab) == ["Q27"]
  })
}
