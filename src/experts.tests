import test_tabs { css }
import server/scenarios
import ./company { Company, new_topic }
import ./main { play }

test "a topic's card shows its top three experts, and its page shows all"
    with scenarios, test_tabs {
  play(() => {
    (firm, _) = (Company("ann bo cy di ed"), new_topic("Payroll"))
    for name in "ed cy di ed bo cy ed".words() { _ = firm.solved_by(name, asker: "ann") }
    firm.answer("bo", firm.ask("ann", "Not accepted yet?"))

    tab = firm.of("bo").open_tab("/topics")
    expect tab.texts(css(".expert-name, .experts .number")) == ["ed", "3", "cy", "2", "bo", "1"]
    expect tab.is_visible("No accepted answers yet")
    expect tab.attribute(css(".experts li:nth-child(2) .bar"), "style") == "width: 66%;"

    tab.click("Travel")
    expect tab.texts(css("td .person > :last-child, td .number"))
      == ["ed", "3", "cy", "2", "bo", "1", "di", "1"]
    expect tab.count(css(".question-link")) == 8

    tab.back()
    tab.click("Payroll")
    expect tab.is_visible("Nobody has asked about this yet.")
    expect tab.is_visible("Nobody yet, so people are asked in turn.")
  })
}
