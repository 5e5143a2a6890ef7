import test_tabs { css }
import server/scenarios
import ./company { Company, asks, everyone, listed_titles, new_topic }
import ./main { play }

test "the board lists the newest first, by shelf and by topic" with scenarios, test_tabs {
  play(() => {
    firm = Company("ann bo cy")
    expect firm.of("ann").open_tab("/questions").is_visible("There are no questions here.")

    _ = firm.solved_by("bo", asker: "ann", title: "Trains?")
    payday = asks(firm.of("bo"), new_topic("Payroll"), "Payday?")
    for name in ["ann", "cy"] {
      firm.answer(name, payday)
      firm.withdraw(name, firm.ask(name, "Oops by {name}?"))
    }

    tab = firm.of("ann").open_tab("/questions")
    expect listed_titles(tab) == ["Payday?", "Trains?"]
    expect tab.texts(css(".answer-count, li .badge")) == ["2 answers", "Open", "1 answer", "Solved"]
    for (shelf, expected) in [
      ("Open", "Payday?"),
      ("Solved", "Trains?"),
      ("Mine", "Oops by ann? Trains?"),
    ] {
      tab.click(css("[role=tab]", text: shelf))
      expect listed_titles(tab).join(" ") == expected
    }

    tab.click("All")
    tab.type("Topic", "Travel")
    expect listed_titles(tab) == ["Trains?"]
  })
}

test "the second page starts where the first ends, and a search starts over"
    with scenarios, test_tabs {
  play(() => {
    firm = Company("ann bo")
    for number in 1..=27 {
      _ = firm.ask(if number % 2 == 0 { "ann" } else { "bo" }, "Q{number}")
    }

    tab = firm.of("ann").open_tab("/questions")
    expect listed_titles(tab).size == 25 and listed_titles(tab)[24] == "Q3"
    tab.click("Older questions")
    expect listed_titles(tab) == ["Q2", "Q1"] and not tab.is_visible("Older questions")
    tab.type("Search", "q27")
    expect listed_titles(tab) == ["Q27"]
  })
}

test "a topic's page lists its newest 25, and leads to its older ones alone"
    with scenarios, test_tabs {
  play(() => {
    firm = Company(everyone)
    _ = asks(firm.of("cy"), new_topic("Payroll"), "Payday?")
    for number in 1..=26 {
      _ = firm.ask(if number % 2 == 1 { "ann" } else { "bo" }, "Q{number}")
    }

    tab = firm.of("cy").open_tab("/topics/{firm.travel}")
    expect listed_titles(tab) == List.filled_by(25, place => "Q{26 - place}")
    tab.click("Older questions")
    expect listed_titles(tab) == ["Q1"]
  })
}
