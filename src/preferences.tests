import test_tabs { css, wait }
import server/scenarios
import ./account { joined, signed_in }
import ./company { new_topic }
import ./main { play }
import ./people { invited }

test "a limit starts at 3 however someone joins, and at 0 for the first admin" with scenarios {
  play(() => {
    people = [joined("ann"), invited("bo").0, signed_in("admin")]
    expect people.map(person => Int(person.send(Server.preferences.mine()).limit)) == [3, 3, 0]
  })
}

test "a helper sets their limit, from 0 to 20" with scenarios, test_tabs {
  play(() => {
    ann = joined("ann")
    tab = ann.open_tab("/")
    for _ in 0..3 { tab.click("Lower my limit") }
    expect tab.texts(css(".limit output")) == ["0"] and tab.is_disabled("Lower my limit")

    ann.send(Server.preferences.set_limit(19))
    tab.reload()
    tab.click("Raise my limit")
    expect tab.texts(css(".limit output")) == ["20"] and tab.is_disabled("Raise my limit")

    for limit in [-1, 21] {
      reply = ann.post("/_calls/preferences/set_limit", "\{\"limit\":{limit}}")
      expect reply.contains("Choose a limit from 0 to 20.")
    }
  })
}

test "a helper switches a topic off and on again" with scenarios, test_tabs {
  play(() => {
    (ann, payroll, _) = (joined("ann"), new_topic("Payroll"), new_topic("Travel"))
    tab = ann.open_tab("/topics")
    tab.click("Ask me about Payroll")
    expect not tab.is_checked("Ask me about Payroll") and tab.is_checked("Ask me about Travel")
    expect ann.send(Server.preferences.mine()).muted_topics == [payroll]
    tab.click("Ask me about Payroll")
    expect ann.send(Server.preferences.mine()).muted_topics.is_empty()
  })
}

test "a switch takes every press, however quick" with scenarios, test_tabs {
  play(() => {
    (ann, _) = (joined("ann"), new_topic("Travel"))
    tab = ann.open_tab("/")
    for (address, switch) in [
      ("/topics", "Ask me about Travel"),
      ("/account", "Email me about questions, answers and comments"),
    ] {
      tab.visit(address)
      tab.set_network(:late_reply(1s))
      tab.double_click(switch)
      wait(5s)
      choices = ann.send(Server.preferences.mine())
      expect tab.is_checked(switch) and choices.wants_mail and choices.muted_topics.is_empty()
    }
  })
}
