import calls { Edit }
import sim
import tasks
import test_tabs { css }
import server/scenarios { TestClient, checkpoint, count_files_containing, set_peer, wait }
import ./account { signed_in }
import ./board { Filter }
import ./company { Company, everyone, seen_question }
import ./main { play }
import ./people { invited }
import ./questions
import ./rows/question { Title, Wording }
import ./similar

const notice = "Taken down by a curator"

fn found_by(reader: TestClient, search: Str) -> List<Text> {
  reader.send(Server.board.list(Filter { search }, none)).questions.map(it => it.id)
}

// Returns the call that takes down the first comment under someone's answer.
fn first_comment_under(firm: Company, id: Str, author: Str) -> calls.ExportCall<()> {
  shown = firm.of(author).send(Server.answers.list(id)).filter(it => it.is_mine)
  Server.take_down.comment(id, shown[0].offer.author_id, shown[0].comments[0].id)
}

test "an accepted answer is taken down, and its author keeps the credit" with scenarios, test_tabs {
  play(() => {
    (firm, admin) = (Company(everyone), signed_in("admin"))
    id = firm.ask("ann")
    firm.answer("bo", id, "The password is hunter2")
    firm.accept("ann", id, "bo")
    expect found_by(admin, "hunter2") == [id]
    for name in ["ann", "bo", "cy"] {
      expect not firm.of(name).open_tab("/questions/{id}").screen().contains("Take down")
      expect firm.of(name).send(Server.take_down.answer(id, firm.seen_answer(id, "bo"))) fails e
        and e.message == "Only a curator can take something down."
    }

    office = admin.open_tab("/questions/{id}")
    office.click("Take down bo's answer")
    office.click("Cancel")
    expect office.is_visible("The password is hunter2")
    office.click("Take down bo's answer")
    office.click("Take it down")
    expect not office.is_visible("Take down bo's answer")

    for reader in [firm.of("ann"), firm.of("bo"), firm.of("cy"), admin] {
      tab = reader.open_tab("/questions/{id}")
      expect tab.texts(css(".accepted .taken-down")) == [notice] and tab.is_visible("Solved")
      expect tab.has_text(css(".accepted"), "1 accepted answer on Travel")
      expect not tab.screen().contains("hunter2")
      expect ["hunter2", "curator"].all(word => found_by(reader, word).is_empty())
    }

    expect firm.holders(firm.ask("ann")) == "bo ed flo"
  })
}

test "an answer that's taken down can't be accepted, edited or replaced, and its comments stay"
    with scenarios, test_tabs {
  play(() => {
    firm = Company(everyone)
    id = firm.ask("ann")
    firm.answer("bo", id, "It's hunter2.")
    firm.comment("cy", id, "bo", "Not hunter3?")
    firm.comment("di", id, "bo", "Change it.")
    (anns, bos) =
      (firm.of("ann").open_tab("/questions/{id}"), firm.of("bo").open_tab("/questions/{id}"))
    anns.set_network(:offline)  // Her page doesn't hear of what follows.
    anns.click("Accept bo's answer")
    bos.click("Edit answer")
    seen_before = firm.seen_answer(id, "bo")

    office = signed_in("admin").open_tab("/questions/{id}")
    for what in ["bo's answer", "cy's comment"] {
      office.click("Take down {what}")
      office.click("Take it down")
    }

    wait(5s)
    anns.click("Accept it")
    anns.set_network(:ok)
    wait(5s)
    bos.type("Your answer", "It's hunter4.")
    bos.click("Save")
    refusal = "This answer has been taken down."
    expect anns.is_visible(refusal) and bos.is_visible(refusal)
    bos.click("Cancel")
    for tab in [anns, bos] {
      expect tab.is_visible("Open") and not tab.screen().contains("hunter")
      expect tab.texts(css(".comment > strong, .comment > span"))
        == ["cy", notice, "di", "Change it."]
      expect not ["Accept bo's answer", "Edit answer", "Post answer"].any(it => tab.is_visible(it))
    }

    for seen in [seen_before, firm.seen_answer(id, "bo")] {
      expect firm.of("ann").send(Server.answers.accept(id, seen)) fails e and e.message == refusal
    }

    expect firm.answer("bo", id) fails e and e.message == refusal
    expect firm.spread_of("ann", id).circles[0].people[0].outcome is :answered
    firm.send_on("ann", id)
    expect firm.circles("ann", id) == ["bo cy di", "ed flo gus"]
  })
}

test "a curator takes down answers and comments under a closed question too" with scenarios {
  play(() => {
    (firm, (cara, _)) = (Company("ann bo"), invited("cara", :curator))
    id = firm.ask("ann")
    firm.answer("bo", id)
    firm.comment("ann", id, "bo", "Thanks.")
    takings = [
      Server.take_down.answer(id, firm.seen_answer(id, "bo")),
      first_comment_under(firm, id, "bo"),
    ]
    match each("solved", "withdrawn") {
      "solved" => firm.accept("ann", id, "bo")
      else => firm.withdraw("ann", id)
    }

    for taking in takings {
      expect firm.of("ann").send(taking) fails e and e.kind is :forbidden
      for _ in 0..2 { cara.send(taking) }  // Another curator may press too.
    }

    shown = cara.send(Server.answers.list(id))
    expect shown[0].offer.text == notice and shown[0].comments.map(it => it.text) == [notice]
  })
}

test "a comment that's taken down still counts toward its author's 100" with scenarios {
  play(() => {
    firm = Company("ann bo")
    id = firm.solved_by("bo", asker: "ann")
    for _ in 0..100 { firm.comment("ann", id, "bo", "And?") }
    signed_in("admin").send(first_comment_under(firm, id, "bo"))
    expect firm.comment("ann", id, "bo", "And?") fails e and e.message.contains("as many comments")
  })
}

test "an answer isn't taken down if it has been edited since the curator read it" with scenarios {
  play(() => {
    firm = Company("ann bo")
    id = firm.ask("ann")
    firm.answer("bo", id, "It's hunter2.")
    taking = Server.take_down.answer(id, firm.seen_answer(id, "bo"))
    _ = firm.of("bo").send(Server.answers.revise(id, Edit.of("It's hunter2.", "Ask Pat.")))
    expect signed_in("admin").send(taking) fails e
      and e.message.contains("changed since you saw it")
  })
}

test "repeating an edit doesn't bring back an answer's words" with scenarios {
  play(() => {
    firm = Company("ann bo")
    id = firm.ask("ann")
    firm.answer("bo", id, "Ask Pat.")
    same_call = firm.of("bo").with_header("idempotency-key", "k1")
    revising = Server.answers.revise(id, Edit.of("Ask Pat.", "It's hunter2."))
    for _ in 0..2 { expect same_call.post_call(revising).contains("hunter2") }
    signed_in("admin").send(Server.take_down.answer(id, firm.seen_answer(id, "bo")))
    expect not same_call.post_call(revising).contains("hunter2")
  })
}

test "an answer that's taken down as it's accepted is only credited if that came first" (
  _: sim.Seed,
) with scenarios {
  play(() => {
    firm = Company("ann bo")
    id = firm.ask("ann")
    firm.answer("bo", id)
    seen = firm.seen_answer(id, "bo")
    requests = [
      signed_in("admin").new_call(Server.take_down.answer(id, seen)),
      firm.of("ann").new_call(Server.answers.accept(id, seen)),
    ]

    replies = simulate(only: [], () => tasks.map_index(requests.size, i => requests[i].send()))
    shown = firm.of("ann").send(Server.answers.list(id))
    expect replies[0].status() == 200 and shown[0].offer.text == notice
    expect replies[1].status() == if shown[0].is_accepted { 200 } else { 403 }
  })
}

// ## Questions

const pasted = Wording { title: "Is hunter2 still the password?", details: "I tried hunter2." }

test "an open question that's taken down is withdrawn, and no screen or later email has its words"
    with scenarios, test_tabs {
  play(() => {
    (firm, admin) = (Company(everyone), signed_in("admin"))
    set_peer("smtp", :down)  // Its emails are still waiting when it's taken down.
    id = firm.of("ann").send(Server.questions.ask(firm.travel, pasted))
    expect firm.holders(id) == "bo cy di"
    for name in ["ann", "bo"] {
      expect firm.of(name).send(Server.take_down.question(seen_question(id))) fails e
        and e.message == "Only a curator can take something down."
    }

    office = admin.open_tab("/questions/{id}")
    office.click("Take down this question")
    office.click("Take it down")
    expect office.texts(css("h1")) == [notice] and office.is_visible("Withdrawn")
    expect firm.holders(id) == "" and not office.is_visible("Take down this question")

    since = checkpoint()
    set_peer("smtp", :ok)
    for tab in [firm.of("ann").open_tab("/"), admin.open_tab("/", browser: "phone")] {
      for address in [
        "/questions/{id}",
        "/questions",
        "/questions?shelf=mine",
        "/topics/{firm.travel}",
      ] {
        tab.visit(address)
      }

      expect tab.received_text().contains(notice) and not tab.received_text().contains("hunter2")
      tab.close()
    }

    office.close()
    _ = firm.ask("ann", "Who books ferries?")
    wait(15m)
    expect since.outgoing_calls("MAIL").size == 3 and since.places_reached("hunter2").is_empty()
  })
}

test "a solved question that's taken down stays solved, and isn't suggested or mailed"
    with scenarios {
  play(() => {
    (firm, admin) = (Company("ann bo"), signed_in("admin"))
    set_peer("smtp", :down)
    id = firm.solved_by("bo", asker: "ann", title: pasted.title)
    expect admin.send(Server.similar.solved("hunter2")).size == 1
    admin.send(Server.take_down.question(seen_question(id)))

    expect firm.of("bo").send(Server.questions.get(id)).summary.stage is :solved
    expect admin.send(Server.answers.list(id)).map(it => (it.offer.text, it.accepted_count))
      == [("Ask Pat.", 1)]
    expect found_by(admin, "pat") == [id]
    for word in ["hunter2", "down"] {
      expect admin.send(Server.similar.solved(Title(word))).is_empty()
        and found_by(admin, word).is_empty()
    }

    // Ann is still to be told of the answer.
    since = checkpoint()
    set_peer("smtp", :ok)
    wait(15m)
    expect since.places_reached(notice) == [:mail("ann@example.com")]
    expect since.places_reached("hunter2").is_empty()
  })
}

test "a curator takes down a withdrawn question, even their own, as they last read it"
    with scenarios {
  play(() => {
    (travel, (cara, _)) = (company.new_topic("Travel"), invited("cara", :curator))
    id = company.asks(cara, travel)
    stale = seen_question(id)
    same_call = cara.with_header("idempotency-key", "k1")
    rewording = Server.questions.reword(id, Edit.of(stale.value.wording, pasted))
    for _ in 0..2 { expect same_call.post_call(rewording).contains("hunter2") }
    cara.send(Server.questions.withdraw(seen_question(id)))

    expect cara.send(Server.take_down.question(stale)) fails e
      and e.message.contains("changed since you saw it")
    cara.send(Server.take_down.question(seen_question(id)))
    shown = cara.send(Server.questions.get(id))
    expect shown.wording == Wording { title: notice, details: "" }
      and shown.summary.stage is :withdrawn
    expect not same_call.post_call(rewording).contains("hunter2")
  })
}

test "what's taken down leaves the server's files within two days, and never reaches its log"
    with scenarios {
  play(() => {
    (firm, admin, since) = (Company("ann bo"), signed_in("admin"), checkpoint())
    id = firm.ask("ann", "Why?")
    _ = firm.of("ann")
      .send(Server.questions.reword(id, Edit.of(seen_question(id).value.wording, pasted)))
    firm.answer("bo", id, "It's hunter2.")
    firm.comment("ann", id, "bo", "So hunter2 it is.")
    admin.send(first_comment_under(firm, id, "bo"))
    admin.send(Server.take_down.answer(id, firm.seen_answer(id, "bo")))
    admin.send(Server.take_down.question(seen_question(id)))
    expect count_files_containing("hunter2") > 0
    wait(48h)
    expect count_files_containing("hunter2") == 0 and not since.was_logged("hunter2")
  })
}
