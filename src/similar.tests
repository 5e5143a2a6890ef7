import test_tabs { wait }
import server/scenarios
import ./company { Company, listed_titles }
import ./main { play }
import ./sentences { Sentence, Word }

test "typing a question brings up solved ones like it, the closest first"
    with scenarios, test_tabs {
  play(() => {
    firm = Company("ann bo")
    for title in ["Night trains to Rome?", "Hotels in Rome?", "How do I get paid?"] {
      _ = firm.solved_by("bo", asker: "ann", title)
    }

    _ = firm.ask("ann", "Unsolved trains to Rome?")
    tab = firm.of("bo").open_tab("/ask")
    tab.type("Your question", "How do I book TRAINS to rome")
    wait(1s)
    expect listed_titles(tab) == ["Night trains to Rome?", "Hotels in Rome?"]

    tab.type("Your question", "")
    wait(1s)
    expect listed_titles(tab).is_empty()
  })
}

fn Company.suggested(self, typed: Str) -> List<Text> {
  title = Title.of(typed) else panic("it's too long for a title")
  @of("ann").send(Server.similar.solved(title)).map(it => it.id)
}

test "a title gets the same suggestions however it's punctuated" (titles: [Sentence; 12])
    with scenarios {
  play(() => {
    firm = Company("ann bo")
    for word in Word.all { _ = firm.solved_by("bo", asker: "ann", title: word.text) }
    for title in titles {
      expect firm.suggested(title.text())
        == firm.suggested("{title.first.word.text} {title.second.word.text}")
    }
  })
}
