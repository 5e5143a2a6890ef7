// What the Ask form keeps of someone's typing, and for whom.
import calls { Edit }
import test_tabs { BrowserTab, TabStorageArea, css, role, wait }
import server/scenarios
import ./account { sign_in_by_form, signed_in }
import ./board { Filter }
import ./company { Company, new_topic, pick_topic, set_archived }
import ./main { play }
import ./questions
import ./rows/topic { Label }
import ./topics

// A question's topic, title and details.
type Fields = (Text, Text, Text)

const blank: Fields = ("", "", "")

fn fields(tab: BrowserTab) -> Fields {
  (tab.value("Topic"), tab.value("Your question"), tab.value("Details"))
}

// This leaves out the form's own line about what it has put back, which offers to discard it.
fn warnings(tab: BrowserTab) -> List<Text> {
  tab.texts(role(:alert))
    .filter(text => text is not "" | "You typed this earlier, and it hasn't been saved.")
}

// Gives the newest first.
fn Company.asked_by(self, name: Str) -> List<Fields> {
  @of(name).send(Server.board.list(Filter { shelf: :mine }, none)).questions.map(summary => {
    details = copy @of(name).send(Server.questions.get(summary.id)).wording.details
    (summary.topic, Text(summary.title), Text(details))
  })
}

test "the form is as it was left after reading a suggestion or a reload, and blank once it's sent"
    with scenarios, test_tabs {
  play(() => {
    firm = Company("ann bo cy")
    _ = firm.solved_by("cy", asker: "ann", title: "Night trains to Rome?")
    typed: Fields = ("Travel", "Trains to Rome", "I tried the portal.")
    tab = firm.of("bo").open_tab("/")
    tab.click("Ask")
    pick_topic(tab, "Travel")
    tab.type("Your question", typed.1)
    tab.type("Details", typed.2)
    wait(1s)
    tab.click("Night trains to Rome?")
    for come_back in ["Back", "reload"] {
      if come_back == "Back" { tab.back() } else { tab.reload() }
      wait(1s)
      expect fields(tab) == typed and warnings(tab).is_empty()
      expect tab.is_visible("Night trains to Rome?")
    }

    tab.click("Send it out")
    expect firm.asked_by("bo") == [typed]
    tab.click("Ask")
    expect fields(tab) == blank
  })
}

test "a topic that was changed from Ask about this outlasts a reload, but not a sign-out"
    with scenarios, test_tabs {
  play(() => {
    firm = Company("bo cy")
    tab = firm.of("bo").open_tab("/topics/{new_topic("Payroll")}")
    tab.click("Ask about this")
    expect fields(tab) == ("Payroll", "", "")
    pick_topic(tab, "Travel")
    tab.type("Your question", "Trains to Rome")
    tab.reload()
    expect fields(tab) == ("Travel", "Trains to Rome", "") and on_device(tab).contains("Rome")

    tab.click("Sign out")
    sign_in_by_form(tab, "cy", "a-password")
    tab.click("Ask")
    expect fields(tab) == blank and not (tab.screen() + on_device(tab)).contains("Rome")
  })
}

test "a question that was begun from Ask about this can be continued from Ask"
    with scenarios, test_tabs {
  play(() => {
    firm = Company("bo")
    tab = firm.of("bo").open_tab("/ask?topic={firm.travel}")
    tab.type("Your question", "Trains to Rome")
    tab.click("Inbox")
    tab.click("Ask")
    tab.click("Continue here")
    expect fields(tab) == ("Travel", "Trains to Rome", "")
    tab.click("Discard")
    tab.click("Discard them all")
    tab.reload()
    expect fields(tab) == blank
  })
}

test "the words outlast their topic being renamed or archived" with scenarios, test_tabs {
  play(() => {
    (firm, payroll, admin) = (Company("bo"), new_topic("Payroll"), signed_in("admin"))
    tab = firm.of("bo").open_tab("/ask?topic={payroll}")
    tab.type("Your question", "Payday?")
    renaming = Edit.of(Label { name: "Payroll", about: "" }, Label { name: "Wages", about: "" })
    _ = admin.send(Server.topics.relabel(payroll, renaming))
    tab.reload()
    expect fields(tab) == ("Wages", "Payday?", "")

    set_archived(payroll, true)
    wait(3s)
    tab.click("Send it out")
    expect tab.texts(css(".field-error")) == ["That topic has been archived. Choose another."]
    expect fields(tab) == ("Wages", "Payday?", "")

    // With no topic left the form goes, and the words can still be copied.
    set_archived(firm.travel, true)
    wait(3s)
    expect tab.count(css("form")) == 0 and tab.is_visible("Payday?")
  })
}

test "a question whose reply was lost isn't put back, to be asked twice" with scenarios, test_tabs {
  play(() => {
    firm = Company("bo")
    tab = firm.of("bo").open_tab("/ask?topic={firm.travel}")
    tab.type("Your question", "Trains to Rome")
    tab.set_network(:lost_reply(1))
    tab.click("Send it out")
    tab.reload()
    wait(1m)
    expect fields(tab) == ("Travel", "", "")
    expect firm.asked_by("bo") == [("Travel", "Trains to Rome", "")]
  })
}

table TopicName | text: Str {
  travel        | "Travel"
  payroll       | "Payroll"
}

table Writing | text: Str {
  nothing     | ""
  suggesting  | "Trains to Rome"
  unusual     | " «Zürich» & \"Rome\" 😀"
}

type Step =
  | pick(TopicName)
  | type_topic(TopicName)
  | type_title(Writing)
  | type_details(Writing)
  | leave_and_go_back
  | reload
  | send
  | let_someone_else_in

// `about` is the topic whose "Ask about this" they press, if they don't just press Ask.
fn open_form(tab: BrowserTab, about: TopicName?) -> Fields {
  topic = about else {
    tab.click("Ask")
    return blank
  }

  tab.click("Topics")
  tab.click(css("a", text: topic.text))
  tab.click("Ask about this")
  (topic.text, "", "")
}

fn on_device(tab: BrowserTab) -> Text {
  var found = ""
  for area in [TabStorageArea.local, :session, :device, :tab, :unsent] {
    for key in tab.stored_keys(area) { found.add(tab.stored(area, key) else "") }
  }

  found
}

test "the form has just what its user has entered since they last sent it" (
  about: TopicName?,
  steps: [Step; 12],
) with scenarios, test_tabs {
  set_time_limit(5m)
  play(() => {
    (firm, _) = (Company("ann bo cy"), new_topic("Payroll"))
    _ = firm.solved_by("cy", asker: "ann", title: "Night trains to Rome?")
    var name = "bo", has_left_unsent = Set<Text>()
    tab = firm.of(name).open_tab("/")
    var entered = open_form(tab, about)
    for step in steps {
      // A click that closes the list of topics would move this test to Chromium, which is slow.
      if step is not :reload { tab.focus("Details") }
      match step {
        :pick(topic) => {
          pick_topic(tab, topic.text)
          entered.0 = topic.text
        }
        :type_topic(topic) => {
          tab.type("Topic", topic.text)
          entered.0 = topic.text
        }
        :type_title(writing) => {
          tab.type("Your question", writing.text)
          entered.1 = writing.text
        }
        :type_details(writing) => {
          tab.type("Details", writing.text)
          entered.2 = writing.text
        }
        :leave_and_go_back => {
          wait(1s)
          tab.click(if entered.1.contains("Rome") { "Night trains to Rome?" } else { "Questions" })
          tab.back()
        }
        :reload => tab.reload()
        :send => {
          if entered.0.is_empty() or entered.1.is_empty() { continue }
          before = firm.asked_by(name)
          tab.click("Send it out")
          expect firm.asked_by(name) == [entered] + before
          entered = open_form(tab, about)
        }
        :let_someone_else_in => {
          if entered != (about?.text else "", "", "") { _ = has_left_unsent.add(name) }
          name = if name == "bo" { "cy" } else { "bo" }
          tab.click("Sign out")
          sign_in_by_form(tab, name, "a-password")
          if has_left_unsent.swap_remove(name) {
            expect tab.has_text(role(:alert), "Your last change may not have been saved")
            tab.click("Dismiss")
          }

          entered = open_form(tab, about)
          expect not on_device(tab).contains("Rome")
        }
      }

      expect fields(tab) == entered and warnings(tab).is_empty()
    }
  })
}
