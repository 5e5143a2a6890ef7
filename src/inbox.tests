import test_tabs { css, wait }
import server/scenarios
import ./company { Company, everyone }
import ./main { play }

test "an open inbox fills as colleagues ask, oldest first" with scenarios, test_tabs {
  play(() => {
    firm = Company("ann bo")
    tab = firm.of("bo").open_tab("/")
    expect tab.is_visible("Nobody is waiting on you.") and tab.count(css("nav .badge")) == 0

    _ = [firm.ask("ann", "Trains?"), firm.ask("bo", "My own?"), firm.ask("ann", "Hotels?")]
    wait(5s)
    expect tab.texts(css(".held h2")) == ["Trains?", "Hotels?"]
    expect tab.texts(css("nav .badge")) == ["2"]
    expect tab.texts(css(".load")) == ["You have room for 1 more question."]

    tab.click("Lower my limit")
    expect tab.texts(css(".load")) == ["You're full, so no more will come until you make room."]

    for _ in 0..2 { tab.click("Lower my limit") }
    expect tab.texts(css(".load")) == ["Your limit is 0, so no new questions will come to you."]
    expect tab.count(css(".held")) == 2
  })
}

test "helpers pass from the inbox or with a note, which the asker reads" with scenarios, test_tabs {
  play(() => {
    firm = Company("ann bo cy")
    id = firm.ask("ann", "Trains?")
    (bos, cys) = (firm.of("bo").open_tab("/"), firm.of("cy").open_tab("/questions/{id}"))
    bos.click("Pass on Trains?")
    cys.type("A note for ann", "Try Pat.")
    cys.click("Pass")
    for tab in [bos, cys] { expect tab.is_visible("Nobody is waiting on you.") }

    anns = firm.of("ann").open_tab("/questions/{id}")
    expect anns.texts(css(".circle .status")) == ["Passed", "Passed"]
    expect anns.texts(css(".circle q")) == ["Try Pat."] and not anns.is_visible("Pass")
  })
}

test "a pass's note may have 200 characters, and a blank one isn't shown"
    with scenarios, test_tabs {
  play(() => {
    firm = Company(everyone)
    id = firm.ask("ann")
    (bos, cys) =
      (firm.of("bo").open_tab("/questions/{id}"), firm.of("cy").open_tab("/questions/{id}"))
    bos.type("A note for ann", "é".repeat(201))
    bos.click("Pass")
    expect bos.is_visible("Keep the note to 200 characters.") and firm.holders(id) == "bo cy di"

    for (tab, note) in [(bos, "é".repeat(200)), (cys, " ".repeat(3))] {
      tab.type("A note for ann", note)
      tab.click("Pass")
    }

    anns = firm.of("ann").open_tab("/questions/{id}")
    expect anns.texts(css(".circle .status")) == ["Passed", "Passed", "Has it"]
    expect anns.texts(css(".circle li:first-child q")) == ["é".repeat(200)]
    expect anns.count(css(".circle q")) == 1
  })
}

test "a pass that arrives after the question was solved says so" with scenarios, test_tabs {
  play(() => {
    firm = Company("ann bo cy")
    id = firm.ask("ann", "Trains?")
    firm.answer("cy", id)
    tab = firm.of("bo").open_tab("/")
    tab.set_network(:late_request(5s))
    tab.click("Pass on Trains?")
    firm.accept("ann", id, "cy")
    wait(6s)
    expect tab.has_text(css("body"), "This question has already been solved.")
  })
}

test "beside the inbox are one's own open questions, and how each is doing"
    with scenarios, test_tabs {
  play(() => {
    firm = Company("ann bo cy di")
    _ = [firm.solved_by("bo", asker: "ann"), firm.ask("bo", "Not Ann's?")]
    trains = firm.ask("ann", "Trains?")
    firm.answer("bo", trains)
    for name in ["bo", "cy", "di"] { firm.set_limit(name, 0) }
    _ = firm.ask("ann", "Hotels?")

    expect firm.of("ann").open_tab("/").texts(css(".asked li a, .asked small, .asked .badge")) == [
      "Hotels?",
      "Waiting for someone to have room",
      "Trains?",
      "Reached 3 colleagues · in 2 inboxes",
      "1 answer",
    ]
  })
}
