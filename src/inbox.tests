import test_tabs { css, wait }
import server/scenarios
import ./company { Company }
import ./main { play }

test "an open inbox fills as colleagues ask, oldest first" with scenarios, test_tabs {
  play(() => {
    firm = Company("ann bo")
    tab = firm.of("bo").open_tab("/")
    expect tab.is_visible("Nobody is waiting on you.") and tab.count(css("nav .badge")) == 0

    _ = [firm.ask("ann", "Trains?"), firm.ask("bo", "My own?"), firm.ask("ann", "Hotels?")]
    wait(5s)
    expect tab.texts(css(".held h2")) == ["Trains?", "Hotels?"]
    expect tab.texts(css("nav .badge")) == ["2"]
    expect tab.texts(css(".load")) == ["You have room for 1 more question."]

    tab.click("Lower my limit")
    expect tab.texts(css(".load")) == ["You're full, so no more will come until you make room."]
  })
}
