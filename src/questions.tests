import test_tabs { css }
import server/scenarios { anonymous, wait }
import ./account { joined, signed_in }
import ./company { Company, asks, new_topic, seen_question, set_archived }
import ./main { play }
import ./people { invited }

test "a member asks a question, rewords it and withdraws it" with scenarios, test_tabs {
  play(() => {
    (_, _, tab) = (new_topic("Payroll"), new_topic("Travel"), joined("ann").open_tab("/ask"))
    tab.click("Topic")
    expect tab.texts(css("[role=option]")) == ["Payroll", "Travel"]
    tab.type("Topic", "tra")
    tab.click("Travel")
    tab.type("Your question", " ")
    tab.click("Send it out")
    expect tab.is_visible("Ask your question in up to 160 characters.")
    tab.type("Your question", "Who books trains?")
    tab.click("Send it out")
    expect tab.texts(css("h1")) == ["Who books trains?"] and tab.is_visible("Open")
    expect tab.has_text(css(".byline"), "Travel · ann · ")

    tab.click("Edit question")
    tab.type("Details", "I need one for Friday.")
    tab.click("Save")
    expect tab.is_visible("I need one for Friday.")

    tab.click("Withdraw")
    tab.click("Withdraw it")
    expect tab.is_visible("Withdrawn") and not tab.is_visible("Edit question")
  })
}

test "a topic that's archived while the form is open takes no question" with scenarios, test_tabs {
  play(() => {
    travel = new_topic("Travel")
    tab = joined("ann").open_tab("/ask?topic={travel}")
    tab.type("Your question", "Who books trains?")
    tab.set_network(:late_request(5s))
    tab.click("Send it out")
    set_archived(travel, true)
    tab.set_network(:ok)
    wait(30s)
    expect tab.is_visible("A curator has to add a topic before anyone can ask.")
    expect asks(signed_in("ann"), travel) fails e
      and e.message == "That topic has been archived. Choose another."
  })
}

test "a colleague can read a question but not change it, and a visitor can't read it"
    with scenarios {
  play(() => {
    (id, bo) = (asks(joined("ann"), new_topic("Travel")), joined("bo"))
    shown = bo.send(Server.questions.get(id))
    expect not shown.allowed.has(:reword) and not shown.allowed.has(:withdraw)

    change = Edit.of(shown.wording, Wording { title: "Mine now", details: "" })
    expect bo.send(Server.questions.reword(id, change)) fails e and e.kind is :forbidden
    expect bo.send(Server.questions.withdraw(seen_question(id))) fails e and e.kind is :forbidden
    expect anonymous().send(Server.questions.get(id)) fails e and e.kind is :signed_out
  })
}

test "a curator can withdraw a question, and then only curators and its asker see it"
    with scenarios {
  play(() => {
    (ann, bo, (cara, _)) = (joined("ann"), joined("bo"), invited("cara", :curator))
    id = asks(ann, new_topic("Travel"))
    cara.send(Server.questions.withdraw(seen_question(id)))
    for reader in [ann, cara] {
      expect reader.send(Server.questions.get(id)).summary.stage is :withdrawn
    }

    expect bo.send(Server.questions.get(id)) fails e
      and e.message == "This question has been withdrawn."
  })
}

test "a question isn't withdrawn if an answer has come since the asker looked" with scenarios {
  play(() => {
    firm = Company("ann bo")
    id = firm.ask("ann")
    withdrawing = Server.questions.withdraw(seen_question(id))
    firm.answer("bo", id)
    expect firm.of("ann").send(withdrawing) fails e
      and e.message.contains("changed since you saw it")
  })
}
