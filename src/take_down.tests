import calls { Edit }
import sim
import tasks
import test_tabs { css, wait }
import server/scenarios { TestClient }
import ./account { signed_in }
import ./board { Filter }
import ./company { Company, seen_question }
import ./main { play }
import ./people { invited }
import ./questions

const everyone = "ann bo cy di ed flo gus"
const notice = "Taken down by a curator"

fn found_by(reader: TestClient, search: Str) -> List<Text> {
  reader.send(Server.board.list(Filter { search }, none)).questions.map(it => it.id)
}

// Returns the call that takes down the first comment under someone's answer.
fn first_comment_under(firm: Company, id: Str, author: Str) -> calls.ExportCall<()> {
  shown = firm.of(author).send(Server.answers.list(id)).filter(it => it.is_mine)
  Server.take_down.comment(id, shown[0].offer.author_id, shown[0].comments[0].id)
}

fn Company.comment(self, name: Str, id: Str, author: Str, text: Str) {
  @of(name).send(Server.answers.comment(id, @seen_answer(id, author).value.author_id, text))
}

test "an accepted answer is taken down, and its author keeps the credit" with scenarios, test_tabs {
  play(() => {
    (firm, admin) = (Company(everyone), signed_in("admin"))
    id = firm.ask("ann")
    firm.answer("bo", id, "The password is hunter2")
    firm.accept("ann", id, "bo")
    expect found_by(admin, "hunter2") == [id]
    for name in ["ann", "bo", "cy"] {
      expect not firm.of(name).open_tab("/questions/{id}").screen().contains("Take down")
      expect firm.of(name).send(Server.take_down.answer(id, firm.seen_answer(id, "bo"))) fails e
        and e.message == "Only a curator can take something down."
    }

    office = admin.open_tab("/questions/{id}")
    office.click("Take down bo's answer")
    office.click("Cancel")
    expect office.is_visible("The password is hunter2")
    office.click("Take down bo's answer")
    office.click("Take it down")
    expect not office.is_visible("Take down bo's answer")

    for reader in [firm.of("ann"), firm.of("bo"), firm.of("cy"), admin] {
      tab = reader.open_tab("/questions/{id}")
      expect tab.texts(css(".accepted .taken-down")) == [notice] and tab.is_visible("Solved")
      expect tab.has_text(css(".accepted"), "1 accepted answer on Travel")
      expect not tab.screen().contains("hunter2")
      expect ["hunter2", "curator"].all(word => found_by(reader, word).is_empty())
    }

    expect firm.holders(firm.ask("ann")) == "bo ed flo"
  })
}

test "an answer that's taken down can't be accepted, edited or replaced, and its comments stay"
    with scenarios, test_tabs {
  play(() => {
    firm = Company(everyone)
    id = firm.ask("ann")
    firm.answer("bo", id, "It's hunter2.")
    firm.comment("cy", id, "bo", "Not hunter3?")
    firm.comment("di", id, "bo", "Change it.")
    (anns, bos) =
      (firm.of("ann").open_tab("/questions/{id}"), firm.of("bo").open_tab("/questions/{id}"))
    anns.set_network(:offline)  // Her page doesn't hear of what follows.
    anns.click("Accept bo's answer")
    bos.click("Edit answer")
    seen_before = firm.seen_answer(id, "bo")

    office = signed_in("admin").open_tab("/questions/{id}")
    for what in ["bo's answer", "cy's comment"] {
      office.click("Take down {what}")
      office.click("Take it down")
    }

    wait(5s)
    anns.click("Accept it")
    anns.set_network(:ok)
    wait(5s)
    bos.type("Your answer", "It's hunter4.")
    bos.click("Save")
    refusal = "This answer has been taken down."
    expect anns.is_visible(refusal) and bos.is_visible(refusal)
    bos.click("Cancel")
    for tab in [anns, bos] {
      expect tab.is_visible("Open") and not tab.screen().contains("hunter")
      expect tab.texts(css(".comment > strong, .comment > span"))
        == ["cy", notice, "di", "Change it."]
      expect not ["Accept bo's answer", "Edit answer", "Post answer"].any(it => tab.is_visible(it))
    }

    for seen in [seen_before, firm.seen_answer(id, "bo")] {
      expect firm.of("ann").send(Server.answers.accept(id, seen)) fails e and e.message == refusal
    }

    expect firm.answer("bo", id) fails e and e.message == refusal
    expect firm.spread_of("ann", id).circles[0].people[0].outcome is :answered
    firm.send_on("ann", id)
    expect firm.circles("ann", id) == ["bo cy di", "ed flo gus"]
  })
}

test "a curator takes down answers and comments under a closed question too" with scenarios {
  play(() => {
    (firm, (cara, _)) = (Company("ann bo"), invited("cara", :curator))
    id = firm.ask("ann")
    firm.answer("bo", id)
    firm.comment("ann", id, "bo", "Thanks.")
    takings = [
      Server.take_down.answer(id, firm.seen_answer(id, "bo")),
      first_comment_under(firm, id, "bo"),
    ]
    match each("solved", "withdrawn") {
      "solved" => firm.accept("ann", id, "bo")
      else => firm.of("ann").send(Server.questions.withdraw(seen_question(id)))
    }

    for taking in takings {
      expect firm.of("ann").send(taking) fails e and e.kind is :forbidden
      cara.send(taking)
    }

    shown = cara.send(Server.answers.list(id))
    expect shown[0].offer.text == notice and shown[0].comments.map(it => it.text) == [notice]
  })
}

test "a comment that's taken down still counts toward its author's 100" with scenarios {
  play(() => {
    firm = Company("ann bo")
    id = firm.solved_by("bo", asker: "ann")
    for _ in 0..100 { firm.comment("ann", id, "bo", "And?") }
    signed_in("admin").send(first_comment_under(firm, id, "bo"))
    expect firm.comment("ann", id, "bo", "And?") fails e and e.message.contains("as many comments")
  })
}

test "an answer isn't taken down if it has been edited since the curator read it" with scenarios {
  play(() => {
    firm = Company("ann bo")
    id = firm.ask("ann")
    firm.answer("bo", id, "It's hunter2.")
    taking = Server.take_down.answer(id, firm.seen_answer(id, "bo"))
    _ = firm.of("bo").send(Server.answers.revise(id, Edit.of("It's hunter2.", "Ask Pat.")))
    expect signed_in("admin").send(taking) fails e
      and e.message.contains("changed since you saw it")
  })
}

test "repeating an edit doesn't bring back an answer's words" with scenarios {
  play(() => {
    firm = Company("ann bo")
    id = firm.ask("ann")
    firm.answer("bo", id, "Ask Pat.")
    same_call = firm.of("bo").with_header("idempotency-key", "k1")
    revising = Server.answers.revise(id, Edit.of("Ask Pat.", "It's hunter2."))
    for _ in 0..2 { expect same_call.post_call(revising).contains("hunter2") }
    signed_in("admin").send(Server.take_down.answer(id, firm.seen_answer(id, "bo")))
    expect not same_call.post_call(revising).contains("hunter2")
  })
}

test "an answer that's taken down as it's accepted is only credited if that came first" (
  _: sim.Seed,
) with scenarios {
  play(() => {
    firm = Company("ann bo")
    id = firm.ask("ann")
    firm.answer("bo", id)
    seen = firm.seen_answer(id, "bo")
    requests = [
      signed_in("admin").new_call(Server.take_down.answer(id, seen)),
      firm.of("ann").new_call(Server.answers.accept(id, seen)),
    ]

    replies = simulate(only: [], () => tasks.map_index(requests.size, i => requests[i].send()))
    shown = firm.of("ann").send(Server.answers.list(id))
    expect replies[0].status() == 200 and shown[0].offer.text == notice
    expect replies[1].status() == if shown[0].is_accepted { 200 } else { 403 }
  })
}
