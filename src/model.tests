// Plays generated days at a small company, on the real server and on a plain model of the rules in
// NOTES.md, and compares everyone's inbox after each step.
import calls { Seen }
import server/scenarios
import ./company { Company, asks, new_topic, seen_question }
import ./main { play }
import ./questions
import ./spread

const names: [Str] = ["ann", "bo", "cy", "di", "ed", "fay"]

type Person = Int where 0 <= it < 6
type TopicNumber = Int where 0 <= it < 2
type SmallLimit = Int where 0 <= it <= 3

// A u8 picks one of the open questions.
type Step =
  | ask(Person, TopicNumber)
  | set_limit(Person, SmallLimit)
  | pass(u8)
  | answer(u8, Person)
  | solve(u8, Person)
  | widen(u8)
  | withdraw(u8)

data Asked {
  id: Text,
  asker: Int,
  topic: Int,
  circles: Int = 0,
  reached: List<Int> = [],
  holders: List<Int> = [],
  authors: List<Int> = [],
  solver: Int? = none,
  is_open: Bool = true,
  is_waiting: Bool = false,
  has_new_answer: Bool = false,
}

// `line` has everyone, from the one who was asked longest ago.
data Model { asked: List<Asked> = [], limits: List<Int>, line: List<Int> = [0, 1, 2, 3, 4, 5] }

fn Model.inbox(self, person: Int) -> List<Text> {
  @asked.filter(it => it.holders.has(person)).map(it => it.id)
}

fn Model.send(edit self, at: Int) {
  var question = copy @asked[at]
  var chosen = @line.filter(person => {
    person != question.asker
      and not question.reached.has(person)
      and not question.authors.has(person)
      and @inbox(person).size < @limits[person]
  })

  chosen.sort_by(person => -@asked.count(it => it.topic == question.topic and it.solver == person))
  chosen.truncate(3)
  @line = @line.filter(person => not chosen.has(person)) + chosen
  question.reached += chosen
  question.holders += chosen
  question.circles += min(1, chosen.size)
  (question.is_waiting, question.has_new_answer) = (chosen.is_empty(), false)
  @asked[at] = question
}

fn Model.pick(self, choice: u8) -> Int? {
  open = List.filled_by(@asked.size, at => Int(at)).filter(at => @asked[at].is_open)
  if open.is_empty() { none } else { open[choice % open.size] }
}

fn Model.close(edit self, at: Int) {
  @asked[at] = Asked { ..@asked[at], holders: [], is_open: false, is_waiting: false }
}

fn Model.answer(edit self, firm: Company, at: Int, person: Int) {
  edit question = @asked[at]
  if person == question.asker or question.authors.has(person) { return }
  firm.answer(names[person], question.id)
  question.authors.push(person)
  question.holders.retain(holder => holder != person)
  (question.is_waiting, question.has_new_answer) = (false, true)
  @send_waiting()
}

fn Model.send_waiting(edit self) {
  for at in 0..@asked.size {
    if @asked[at].is_waiting { @send(at) }
  }
}

// Takes a step on both the server and the model, unless it makes no sense just now.
fn Model.step(edit self, firm: Company, topic_ids: [Text], step: Step) {
  match step {
    :ask(asker, topic) => {
      @asked.push(Asked { id: asks(firm.of(names[asker]), topic_ids[topic]), asker, topic })
      @send(@asked.size - 1)
    }
    :set_limit(person, limit) => {
      firm.set_limit(names[person], limit)
      @limits[person] = limit
    }
    :pass(choice) => {
      at = @pick(choice) else return
      firm.pass(names[@asked[at].holders.pop() else return], @asked[at].id)
      if @asked[at].holders.is_empty() and not @asked[at].has_new_answer { @send(at) }
    }
    :answer(choice, person) => @answer(firm, @pick(choice) else return, person)
    :solve(choice, person) => {
      at = @pick(choice) else return
      if person == @asked[at].asker { return }
      @answer(firm, at, person)
      firm.accept(names[@asked[at].asker], @asked[at].id, names[person])
      @asked[at].solver = person
      @close(at)
    }
    :widen(choice) => {
      at = @pick(choice) else return
      Asked { id, asker, circles, .. } = @asked[at]
      firm.of(names[asker]).send(Server.spread.widen(id, Seen.of(circles)))
      @send(at)
    }
    :withdraw(choice) => {
      at = @pick(choice) else return
      firm.of(names[@asked[at].asker]).send(Server.questions.withdraw(seen_question(@asked[at].id)))
      @close(at)
    }
  }

  @send_waiting()
}

// Each round begins with a question, so that there are enough of them to fill the inboxes.
data Round { asker: Person, topic: TopicNumber, steps: [Step; 3] }

test "every inbox is what a plain model says it should be" (
  limits: [SmallLimit; 6],
  rounds: [Round; 8],
) with scenarios {
  set_time_limit(5m)
  play(() => {
    firm = Company(names.join(" "))
    topic_ids = [copy firm.travel, new_topic("Payroll")]
    var model = Model { limits: List.filled(6, 3) }
    for person in 0..6 {
      model.step(firm, topic_ids, :set_limit(person, limits[person]))
    }

    for step in rounds.flat_map(round => [Step.ask(round.asker, round.topic)] + round.steps[..]) {
      model.step(firm, topic_ids, step)
      for person, name in names { expect firm.inbox(name) == model.inbox(person) }
    }
  })
}
