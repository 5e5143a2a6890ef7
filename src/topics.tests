import test_tabs { css, open_tab }
import server/scenarios
import ./account { join_by_form, joined, signed_in }
import ./company { Company, asks, everyone, new_topic }
import ./main { play }
import ./people { invited }

test "a new board has no topics, and a sign-out clears every tab" with scenarios, test_tabs {
  play(() => {
    tab = open_tab("/topics")
    join_by_form(tab, "ann")
    expect tab.is_visible("There are no topics yet.")
    open_tab("/").click("Sign out")
    expect tab.is_visible("Sign in") and not tab.is_visible("There are no topics yet.")
  })
}

test "a curator adds topics, renames one and archives it" with scenarios, test_tabs {
  play(() => {
    tab = invited("cara", :curator).0.open_tab("/topics")
    for name in ["Travel", "payroll"] {
      tab.click("New topic")
      tab.type("Name", name)
      tab.click("Save")
    }

    expect tab.texts(css(".topic h2")) == ["payroll", "Travel"]
    tab.click("Change Travel")
    tab.click("Edit")
    tab.type("Name", "PAYROLL")
    tab.click("Save")
    expect tab.is_visible("There's already a topic called payroll.")
    tab.type("Name", "Expenses")
    tab.click("Save")
    expect tab.texts(css(".topic h2")) == ["Expenses", "payroll"]

    tab.click("Change Expenses")
    tab.click("Archive")
    expect tab.texts(css(".topic h2")) == ["payroll", "Expenses"] and tab.is_visible("Archived")
  })
}

test "an archived topic takes questions again once it's restored" with scenarios, test_tabs {
  play(() => {
    (firm, payroll) = (Company(everyone), new_topic("Payroll"))
    tab = signed_in("admin").open_tab("/topics")
    tab.click("Change Payroll")
    tab.click("Archive")
    expect tab.is_visible("Archived")
    expect asks(firm.of("ann"), payroll) fails e
      and e.message == "That topic has been archived. Choose another."

    tab.click("Change Payroll")
    tab.click("Restore")
    expect not tab.is_visible("Archived")
    expect firm.holders(asks(firm.of("ann"), payroll)) == "bo cy di"
  })
}

test "a member isn't offered a curator's buttons, and the server refuses them too"
    with scenarios, test_tabs {
  play(() => {
    ((cara, _), ann) = (invited("cara", :curator), joined("ann"))
    (label, other) = (Label { name: "Travel", about: "" }, Label { name: "Trips", about: "" })
    id = cara.send(Server.topics.add(label))

    tab = ann.open_tab("/topics")
    expect tab.is_visible("Travel")
    expect not tab.is_visible("New topic") and not tab.is_visible("Change Travel")

    refusal = "Only a curator can change the topics."
    expect ann.send(Server.topics.add(other)) fails e and e.message == refusal
    expect ann.send(Server.topics.relabel(id, Edit.of(label, other))) fails e
      and e.message == refusal
    expect ann.send(Server.topics.set_archived(id, true)) fails e and e.message == refusal
  })
}
