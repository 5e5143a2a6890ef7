import test_tabs { BrowserTab, wait }
import server/scenarios
import ./company { Company, everyone, listed_titles }
import ./main { play }
import ./sentences { Sentence, Word }

fn suggestions_for(tab: BrowserTab, typed: Str) -> List<Text> {
  tab.type("Your question", typed)
  wait(1s)
  listed_titles(tab)
}

test "typing a question brings up solved ones like it, the closest first"
    with scenarios, test_tabs {
  play(() => {
    firm = Company("ann bo")
    for title in ["Night trains to Rome?", "Hotels in Rome?", "How do I get paid?"] {
      _ = firm.solved_by("bo", asker: "ann", title)
    }

    _ = firm.ask("ann", "Unsolved trains to Rome?")
    tab = firm.of("bo").open_tab("/ask")
    expect suggestions_for(tab, "How do I book TRAINS to rome")
      == ["Night trains to Rome?", "Hotels in Rome?"]
    expect suggestions_for(tab, "").is_empty()
  })
}

test "at most four are suggested, the newest of equals first, and common words bring none"
    with scenarios, test_tabs {
  play(() => {
    firm = Company(everyone)
    for city in ["Rome", "Oslo", "Bern", "Nice", "Graz"] {
      _ = firm.solved_by("bo", asker: "ann", title: "Trains to {city}?")
    }

    _ = firm.solved_by("bo", asker: "ann", title: "What is it for?")
    tab = firm.of("cy").open_tab("/ask")
    expect suggestions_for(tab, "What about trains to Rome")
      == ["Trains to Rome?", "Trains to Graz?", "Trains to Nice?", "Trains to Bern?"]
    expect suggestions_for(tab, "What is it for").is_empty()
  })
}

test "a suggestion needs a whole word, and any mark ends one" with scenarios, test_tabs {
  play(() => {
    firm = Company(everyone)
    _ = firm.solved_by("bo", asker: "ann", title: "Does the VPN work?")
    tab = firm.of("cy").open_tab("/ask")
    expect suggestions_for(tab, "VPN/proxy") == ["Does the VPN work?"]
    expect suggestions_for(tab, "wor").is_empty()
  })
}

fn Company.suggested(self, typed: Str) -> List<Text> {
  title = Title.of(typed) else panic("it's too long for a title")
  @of("ann").send(Server.similar.solved(title)).map(it => it.id)
}

test "a title gets the same suggestions however it's punctuated" (titles: [Sentence; 12])
    with scenarios {
  play(() => {
    firm = Company("ann bo")
    for word in Word.all { _ = firm.solved_by("bo", asker: "ann", title: word.text) }
    for title in titles {
      expect firm.suggested(title.text())
        == firm.suggested("{title.first.word.text} {title.second.word.text}")
    }
  })
}
