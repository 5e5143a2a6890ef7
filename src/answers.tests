import sim
import tasks
import test_tabs { css, wait }
import server/scenarios
import ./account { signed_in }
import ./company { Company, asks, everyone, new_topic }
import ./main { play }

test "a helper answers from their inbox, and the asker accepts" with scenarios, test_tabs {
  play(() => {
    firm = Company("ann bo cy di")
    id = firm.ask("ann", "Trains?")
    (anns, bos) = (firm.of("ann").open_tab("/questions/{id}"), firm.of("bo").open_tab("/"))
    firm.answer("cy", id)
    bos.click("Answer Trains?")
    bos.type("Your answer", "Ask Pat.")
    bos.click("Post answer")
    bos.click("Edit answer")
    bos.type("Your answer", "Ask Sam.")
    bos.click("Save")
    expect firm.holders(id) == "di" and not bos.is_visible("Post answer")

    anns.reload()
    expect anns.texts(css(".author strong")) == ["cy", "bo"]
    anns.click("Accept bo's answer")
    anns.click("Accept it")
    expect anns.texts(css(".author strong")) == ["bo", "cy"] and anns.is_visible("Solved")
    for text in ["1 accepted answer on Travel", "edited", "Accepted", "Ask Sam."] {
      expect anns.has_text(css(".accepted"), text)
    }

    wait(5s)
    expect firm.holders(id) == "" and not bos.is_visible("Edit answer")
  })
}

test "an accepted answer puts its author first on that topic, and on no other"
    with scenarios, test_tabs {
  play(() => {
    firm = Company("ann bo cy di ed fay gus")
    first = firm.ask("ann")
    for name in ["cy", "di"] { firm.answer(name, first) }
    firm.accept("ann", first, "di")

    expect firm.holders(firm.ask("ann")) == "di ed fay"
    expect firm.holders(asks(firm.of("ann"), new_topic("Payroll"))) == "bo cy gus"
    expect firm.holders(firm.ask("di")) == "ann ed fay"
    expect firm.of("di").open_tab("/").texts(css(".reason"))
      == ["You have 1 accepted answer on this topic"]
    expect firm.of("cy").open_tab("/").texts(css(".reason")) == ["It was your turn"]
  })
}

test "anyone but the asker can answer once, even after passing" with scenarios {
  play(() => {
    firm = Company("ann bo cy di ed")
    id = firm.ask("ann")
    firm.pass("bo", id)
    for name in ["bo", "ed"] { firm.answer(name, id) }
    expect firm.holders(id) == "cy di"
    expect firm.answer("ed", id) fails e and e.message.starts_with("You've already answered")
    expect firm.answer("ann", id) fails e and e.message == "You can't answer your own question."
  })
}

test "an edit leaves an answer in its place, and only new words mark it as edited"
    with scenarios, test_tabs {
  play(() => {
    firm = Company(everyone)
    id = firm.ask("ann")
    for name in ["di", "bo", "cy"] { firm.answer(name, id) }
    for name in ["di", "bo"] {
      tab = firm.of(name).open_tab("/questions/{id}")
      tab.click("Edit answer")
      if name == "di" { tab.type("Your answer", "Ask Sam.") }
      tab.click("Save")
      expect tab.is_visible("Edit answer")
    }

    anns = firm.of("ann").open_tab("/questions/{id}")
    expect anns.texts(css(".author strong")) == ["di", "bo", "cy"]
    expect anns.texts(css(".author small")).map(it => it.contains("edited")) == [true, false, false]
  })
}

test "an answer may have 10,000 characters and a comment 1,000, however many bytes they take"
    with scenarios, test_tabs {
  play(() => {
    firm = Company(everyone)
    id = firm.ask("ann")
    dis = firm.of("di").open_tab("/questions/{id}")
    dis.paste("Your answer", "é".repeat(10_001))
    dis.click("Post answer")
    expect dis.is_visible("Write an answer of up to 10,000 characters.")
    expect firm.of("ann").send(Server.answers.list(id)).is_empty()
    dis.press_in("Your answer", "backspace")
    dis.click("Post answer")

    eds = firm.of("ed").open_tab("/questions/{id}")
    eds.click("Comment on di's answer")
    eds.paste("Your comment", "é".repeat(1_001))
    eds.click("Send")
    expect eds.is_visible("Write a comment of up to 1,000 characters.")
    eds.press_in("Your comment", "backspace")
    eds.click("Send")

    anns = firm.of("ann").open_tab("/questions/{id}")
    expect anns.texts(css(".answer .prose")) == ["é".repeat(10_000)]
    expect anns.texts(css(".comment > :not(small)")) == ["ed", "é".repeat(1_000)]
  })
}

test "an answer makes room, and stops its question from spreading" with scenarios {
  play(() => {
    firm = Company("ann bo cy")
    firm.set_limit("bo", 1)
    firm.set_limit("cy", 0)
    (first, second) = (firm.ask("ann"), firm.ask("ann"))
    firm.answer("bo", first)
    firm.set_limit("cy", 3)
    expect firm.holders(first) == "" and firm.holders(second) == "bo"
  })
}

test "only the asker accepts an answer, and only as they read it" with scenarios {
  play(() => {
    firm = Company("ann bo")
    id = firm.ask("ann")
    firm.answer("bo", id, "Ask Pat.")
    accepting = Server.answers.accept(id, firm.seen_answer(id, "bo"))
    for other in [firm.of("bo"), signed_in("admin")] {
      expect other.send(accepting) fails e and e.message == "Only the person who asked can do that."
    }

    _ = firm.of("bo").send(Server.answers.revise(id, Edit.of("Ask Pat.", "No idea.")))
    expect firm.of("ann").send(accepting) fails e and e.message.contains("changed since you saw it")
  })
}

test "a solved question takes no more answers or edits" with scenarios {
  play(() => {
    firm = Company("ann bo cy")
    id = firm.solved_by("bo", asker: "ann")
    refusal = "This question has already been solved."
    expect firm.answer("cy", id) fails e and e.message == refusal
    revising = Server.answers.revise(id, Edit.of("Ask Pat.", "No idea."))
    expect firm.of("bo").send(revising) fails e and e.message == refusal
  })
}

test "someone who is still writing when it's solved is told so, and keeps their text"
    with scenarios, test_tabs {
  play(() => {
    firm = Company("ann bo cy")
    id = firm.ask("ann")
    tab = firm.of("cy").open_tab("/questions/{id}")
    tab.type("Your answer", "Ask Sam.")
    firm.answer("bo", id)
    firm.accept("ann", id, "bo")
    wait(5s)
    expect tab.is_visible("Solved")
    tab.click("Post answer")
    expect tab.is_visible("This question has already been solved.")
    expect tab.value("Your answer") == "Ask Sam."
  })
}

test "just one answer counts if two are accepted at once" (_: sim.Seed) with scenarios {
  play(() => {
    (firm, names) = (Company("ann bo cy"), ["bo", "cy"])
    id = firm.ask("ann")
    for name in names { firm.answer(name, id) }
    accepting = names.map(name => Server.answers.accept(id, firm.seen_answer(id, name)))
    simulate(only: [], () => {
      replies = tasks.map_index(2, i => firm.of("ann").post_call(accepting[i]))
      expect replies.map(reply => Int(reply.status())).sorted() == [200, 403]
    })

    expect firm.of("ann").send(Server.answers.list(id)).map(it => it.accepted_count) == [1, 0]
  })
}

// ## Comments

test "comments stay under their own answer, in order, even once it's solved"
    with scenarios, test_tabs {
  play(() => {
    firm = Company("ann bo cy")
    id = firm.ask("ann")
    for name in ["cy", "bo"] { firm.answer(name, id) }
    firm.accept("ann", id, "bo")
    for (name, text) in [("ann", "Which Pat?"), ("bo", "In Finance.")] {
      tab = firm.of(name).open_tab("/questions/{id}")
      tab.click("Comment on bo's answer")
      tab.type("Your comment", text)
      tab.click("Send")
    }

    cys = firm.of("cy").open_tab("/questions/{id}")
    expect cys.count(css(".comment")) == 2
    expect cys.texts(css(".accepted .comment > :not(small)"))
      == ["ann", "Which Pat?", "bo", "In Finance."]
  })
}

test "a comment needs an answer, and a question that hasn't been withdrawn" with scenarios {
  play(() => {
    firm = Company("ann bo")
    (ann, id) = (firm.of("ann"), firm.ask("ann"))
    expect ann.send(Server.answers.comment(id, "nobody", "Hello?")) fails e
      and e.message == "There's no such answer."

    firm.answer("bo", id)
    commenting = Server.answers.comment(id, firm.seen_answer(id, "bo").value.author_id, "Hello?")
    firm.withdraw("ann", id)
    expect ann.send(commenting) fails e and e.message == "This question has been withdrawn."
  })
}

test "a person may leave 100 comments on a question, which holds nobody else back" with scenarios {
  play(() => {
    firm = Company("ann bo cy")
    (ann, id, other) = (firm.of("ann"), firm.ask("ann"), firm.solved_by("bo", asker: "ann"))
    for name in ["bo", "cy"] { firm.answer(name, id) }
    for number in 0..100 { firm.comment("ann", id, ["bo", "cy"][number % 2], "And?") }
    expect firm.comment("ann", id, "bo", "And?") fails e
      and e.message == "You've left as many comments as one person can on this question."

    firm.comment("bo", id, "bo", "That's all.")
    firm.comment("ann", other, "bo", "Thanks.")
    expect ann.send(Server.answers.list(id)).map(it => Int(it.comments.size)) == [51, 50]
  })
}
