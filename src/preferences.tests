// The switches for topics and emails. limit.tests has the limit.
import test_tabs { wait }
import server/scenarios
import ./account { joined }
import ./company { new_topic }
import ./main { play }

test "a helper switches a topic off and on again" with scenarios, test_tabs {
  play(() => {
    (ann, payroll, _) = (joined("ann"), new_topic("Payroll"), new_topic("Travel"))
    tab = ann.open_tab("/topics")
    tab.click("Ask me about Payroll")
    expect not tab.is_checked("Ask me about Payroll") and tab.is_checked("Ask me about Travel")
    expect ann.send(Server.preferences.mine()).muted_topics == [payroll]
    tab.click("Ask me about Payroll")
    expect ann.send(Server.preferences.mine()).muted_topics.is_empty()
  })
}

test "a switch takes every press, however quick" with scenarios, test_tabs {
  play(() => {
    (ann, _) = (joined("ann"), new_topic("Travel"))
    tab = ann.open_tab("/")
    for (address, switch) in [
      ("/topics", "Ask me about Travel"),
      ("/account", "Email me about questions, answers and comments"),
    ] {
      tab.visit(address)
      tab.set_network(:late_reply(1s))
      tab.double_click(switch)
      wait(5s)
      choices = ann.send(Server.preferences.mine())
      expect tab.is_checked(switch) and choices.wants_mail and choices.muted_topics.is_empty()
    }
  })
}
