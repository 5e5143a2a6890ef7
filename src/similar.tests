import test_tabs { css, wait }
import server/scenarios
import ./company { Company }
import ./main { play }

test "typing a question brings up solved ones like it, the closest first"
    with scenarios, test_tabs {
  play(() => {
    firm = Company("ann bo")
    for title in ["Night trains to Rome?", "Hotels in Rome?", "How do I get paid?"] {
      _ = firm.solved_by("bo", asker: "ann", title)
    }

    _ = firm.ask("ann", "Unsolved trains to Rome?")
    tab = firm.of("bo").open_tab("/ask")
    tab.type("Your question", "How do I book TRAINS to rome")
    wait(1s)
    expect tab.texts(css(".question-link")) == ["Night trains to Rome?", "Hotels in Rome?"]

    tab.type("Your question", "")
    wait(1s)
    expect tab.count(css(".question-link")) == 0
  })
}
