// Plays generated days at a small company, on the real server and on a plain model of the rules in
// NOTES.md. After each step it compares everyone's inbox, and how far each question has spread.
import calls { Seen }
import server/scenarios { day, kill, move_clock, start, wait }
import ./account { joined, signed_in }
import ./answers
import ./company { Company, asks, new_topic, seen_question }
import ./main { play }
import ./people { id_of, invited }
import ./preferences
import ./questions
import ./rows/handoff { Outcome }
import ./spread { Spread }
import ./take_down

// The first five are there from the start, and the rest may join later.
const names: [Str] = ["ann", "bo", "cy", "di", "ed", "fay", "gus", "hal"]
const founder_count = 5

type TopicNumber = Int where 0 <= it < 2
type SmallLimit = Int where 0 <= it <= 3

// Each u8 picks one of the people or the open questions that there are by then.
type Step =
  | ask(person: u8, topic: TopicNumber)
  | set_limit(person: u8, limit: SmallLimit)
  | switch_topic(person: u8, topic: TopicNumber)
  | pass(question: u8)
  | answer(question: u8, person: u8)
  | solve(question: u8, person: u8)
  | widen(question: u8)
  | widen_until_refused(question: u8)
  | withdraw(question: u8)
  | take_down(question: u8)
  | take_down_answer(question: u8)
  | join(is_invited: Bool)
  | disable(person: u8)
  | enable(person: u8)
  | let_hours_pass(is_over_a_day: Bool)
  | restart

data Colleague {
  limit: Int = 3,
  is_muted: [Bool; 2] = [false; 2],
  is_disabled: Bool = false,
  uses: List<Duration> = [],  // every time that they've asked or sent on
}

data Asked {
  id: Text,
  asker: Int,
  topic: Int,
  circles: List<List<Int>> = [],
  holders: List<Int> = [],
  passers: List<Int> = [],
  authors: List<Int> = [],
  taken_down: List<Int> = [],  // those of the authors whose answers were
  solver: Int? = none,
  is_open: Bool = true,
  is_waiting: Bool = false,
  has_new_answer: Bool = false,
  widens_at: Duration? = none,
}

data Model {
  people: List<Colleague> = List.filled(founder_count, Colleague {}),
  line: List<Int> = numbers_below(founder_count),  // from the one who was asked longest ago
  asked: List<Asked> = [],
  now: Duration = 0s,
}

fn numbers_below(count: Size) -> List<Int> { List.filled_by(count, at => Int(at)) }

// ## The rules

fn Model.inbox(self, person: Int) -> List<Text> {
  @asked.filter(it => it.holders.has(person)).map(it => it.id)
}

fn Model.open_questions(self) -> List<Int> {
  numbers_below(@asked.size).filter(at => @asked[at].is_open)
}

fn Model.was_ever_asked(self, person: Int) -> Bool {
  @asked.any(question => question.circles.any(circle => circle.has(person)))
}

fn Model.has_uses_left(self, person: Int) -> Bool {
  @people[person].uses.count(time => @now - time < 24h) < 20
}

fn Model.send(edit self, at: Int) {
  var question = copy @asked[at]
  var chosen = @line.filter(person => {
    person != question.asker
      and not question.circles.any(circle => circle.has(person))
      and not question.authors.has(person)
      and not @people[person].is_muted[question.topic]
      and not @people[person].is_disabled
      and @inbox(person).size < @people[person].limit
  })

  chosen.sort_by(person => -@asked.count(it => it.topic == question.topic and it.solver == person))
  chosen.truncate(3)
  @line = @line.filter(person => not chosen.has(person)) + chosen
  question.holders += chosen
  (question.is_waiting, question.has_new_answer) = (chosen.is_empty(), false)
  question.widens_at = none
  if not chosen.is_empty() {
    question.circles.push(chosen.sorted())
    if question.circles.size < 3 { question.widens_at = @now + 24h }
  }

  @asked[at] = question
}

fn Model.send_waiting(edit self) {
  for at in @open_questions() {
    if @asked[at].is_waiting { @send(at) }
  }
}

fn Model.take_from(edit self, person: Int, at: Int) {
  @asked[at].holders.retain(holder => holder != person)
  if @asked[at].holders.is_empty() and not @asked[at].has_new_answer { @send(at) }
}

fn Model.close(edit self, at: Int) {
  @asked[at] = Asked { ..@asked[at], holders: [], is_open: false }
}

// Returns when the next question widens by itself, and which that is.
fn Model.next_due(self) -> (Duration, Int)? {
  @open_questions().filter_map(at => @asked[at].widens_at.map(time => (time, at))).min()
}

// ## Taking steps on both the server and the model

fn pick(choices: [Int], choice: u8) -> Int? {
  if choices.is_empty() { none } else { choices[choice % choices.size] }
}

fn Model.enabled(self) -> List<Int> {
  numbers_below(@people.size).filter(person => not @people[person].is_disabled)
}

// The open questions whose askers can still sign in.
fn Model.attended(self) -> List<Int> {
  @open_questions().filter(at => @enabled().has(@asked[at].asker))
}

fn Model.set_clock(edit self, time: Duration) {
  move_clock(time - @now)
  @now = time
}

// The server's clock also runs while it works. Steps are minutes apart so that those few seconds
// never decide which question is due first.
fn Model.pause(edit self) { @let_time_pass(2m) }

fn Model.let_time_pass(edit self, time: Duration) {
  until = @now + time
  while @next_due() is some((due, at)) and due <= until {
    @set_clock(due)
    wait(3s)  // for the server to notice
    @send(at)
  }

  @set_clock(until)
}

fn Model.answer(edit self, firm: Company, at: Int, person: Int) {
  edit question = @asked[at]
  if person == question.asker or question.authors.has(person) { return }
  firm.answer(names[person], question.id)
  question.authors.push(person)
  question.holders.retain(holder => holder != person)
  (question.is_waiting, question.has_new_answer, question.widens_at) = (false, true, none)
  @send_waiting()
}

const over_the_limit = "You've asked or sent on 20 times"

// Returns whether it was accepted.
fn Model.widen(edit self, firm: Company, at: Int) -> Bool {
  Asked { id, asker, circles, .. } = @asked[at]
  widening = Server.spread.widen(id, Seen.of(Int(circles.size)))
  if not @has_uses_left(asker) {
    expect firm.of(names[asker]).send(widening) fails e and e.message.starts_with(over_the_limit)
    return false
  }

  firm.of(names[asker]).send(widening)
  @people[asker].uses.push(@now)
  @send(at)
  true
}

// A step that makes no sense just now is skipped.
fn Model.step(edit self, edit firm: Company, topic_ids: [Text], step: Step) {
  @pause()
  match step {
    :ask(who, topic) => {
      asker = pick(@enabled(), who) else return
      if not @has_uses_left(asker) {
        expect asks(firm.of(names[asker]), topic_ids[topic]) fails e
          and e.message.starts_with(over_the_limit)
        return
      }

      @asked.push(Asked { id: asks(firm.of(names[asker]), topic_ids[topic]), asker, topic })
      @people[asker].uses.push(@now)
      @send(@asked.size - 1)
    }
    :set_limit(who, limit) => {
      person = pick(@enabled(), who) else return
      firm.set_limit(names[person], limit)
      @people[person].limit = limit
    }
    :switch_topic(who, topic) => {
      person = pick(@enabled(), who) else return
      is_muted = not @people[person].is_muted[topic]
      firm.of(names[person]).send(Server.preferences.set_muted(topic_ids[topic], is_muted))
      @people[person].is_muted[topic] = is_muted
    }
    :pass(which) => {
      at = pick(@open_questions(), which) else return
      person = @asked[at].holders.last() else return
      firm.pass(names[person], @asked[at].id)
      @asked[at].passers.push(person)
      @take_from(person, at)
    }
    :answer(which, who) => {
      at = pick(@open_questions(), which) else return
      @answer(firm, at, pick(@enabled(), who) else return)
    }
    :solve(which, who) => {
      at = pick(@attended(), which) else return
      person = pick(@enabled().filter(it => it != @asked[at].asker), who) else return
      @answer(firm, at, person)
      if @asked[at].taken_down.has(person) {
        expect firm.accept(names[@asked[at].asker], @asked[at].id, names[person]) fails e
          and e.message == "This answer has been taken down."
        return
      }

      @pause()
      firm.accept(names[@asked[at].asker], @asked[at].id, names[person])
      @asked[at].solver = person
      @close(at)
    }
    :widen(which) => _ = @widen(firm, pick(@attended(), which) else return)
    :widen_until_refused(which) => {
      at = pick(@attended(), which) else return
      while @widen(firm, at) {}
    }
    :withdraw(which) => {
      at = pick(@open_questions(), which) else return
      Asked { id, asker, .. } = @asked[at]
      withdrawer = if @people[asker].is_disabled { "admin" } else { names[asker] }
      firm.of(withdrawer).send(Server.questions.withdraw(seen_question(id)))
      @close(at)
    }
    :take_down(which) => {
      at = pick(numbers_below(@asked.size), which) else return
      firm.of("admin").send(Server.take_down.question(seen_question(@asked[at].id)))
      @close(at)
    }
    :take_down_answer(which) => {
      answered = numbers_below(@asked.size).filter(at => not @asked[at].authors.is_empty())
      edit question = @asked[pick(answered, which) else return]
      author = question.authors[0]
      listed = firm.of("admin").send(Server.answers.list(question.id))
      seen = Seen.of(listed.filter(it => it.author == names[author])[0].offer)
      firm.of("admin").send(Server.take_down.answer(question.id, seen))
      question.taken_down.push(author)
    }
    :join(is_invited) => {
      name = names.get(@people.size) else return
      firm.people[name] = if is_invited { invited(name).0 } else { joined(name) }
      @line.insert(@line.count(person => not @was_ever_asked(person)), @people.size)
      @people.push(Colleague {})
    }
    :disable(who) => {
      person = pick(@enabled(), who) else return
      @set_disabled(firm, person, true)
      for at in @open_questions() {
        if @asked[at].holders.has(person) { @take_from(person, at) }
      }
    }
    :enable(who) => {
      person = pick(@line.filter(it => @people[it].is_disabled), who) else return
      @set_disabled(firm, person, false)
      firm.people[names[person]] = signed_in(names[person])
    }
    :let_hours_pass(is_over_a_day) => {
      @let_time_pass(if is_over_a_day { 30h } else { 10h })
      if @now > day * 28 { @sign_in_again(edit firm) }  // A session lasts for 30 days.
    }
    :restart => {
      kill()
      start([])
    }
  }

  @send_waiting()
}

fn Model.set_disabled(edit self, firm: Company, person: Int, is_disabled: Bool) {
  admin = firm.of("admin")
  admin.send(Server.people.set_disabled(id_of(admin, names[person]), is_disabled))
  @people[person].is_disabled = is_disabled
}

fn Model.sign_in_again(self, edit firm: Company) {
  firm.people["admin"] = signed_in("admin")
  for person in @enabled() { firm.people[names[person]] = signed_in(names[person]) }
}

// ## Comparing them

fn Asked.outcome(self, person: Int) -> Outcome {
  if @holders.has(person) { return :holding }
  if @authors.has(person) { return :answered }
  if @passers.has(person) { :passed } else { :released }
}

fn Asked.compare(self, shown: Spread) {
  expect shown.circles.map(circle => circle.people.map(it => (it.name, it.outcome)))
    == @circles.map(circle => circle.map(person => (Text(names[person]), @outcome(person))))
  expect (shown.pace is :waiting) == @is_waiting
  expect (shown.pace is :resting) == @has_new_answer
  expect (shown.pace is :spreading(some(_))) == (@widens_at is not none)
}

fn Model.compare(self, firm: Company) {
  for person in @enabled() { expect firm.inbox(names[person]) == @inbox(person) }
  for at in @attended() {
    question = @asked[at]
    question.compare(firm.spread_of(names[question.asker], question.id))
  }
}

// Each round begins with a question, so that there are enough of them to fill the inboxes.
data Round { asker: u8, topic: TopicNumber, steps: [Step; 5] }

test "every inbox and spread is what a plain model says it should be" (
  limits: [SmallLimit; founder_count],
  rounds: [Round; 8],
) with scenarios {
  set_time_limit(15m)
  play(() => {
    var firm = Company(names[..founder_count].join(" ")), model = Model {}
    firm.people["admin"] = signed_in("admin")
    topic_ids = [copy firm.travel, new_topic("Payroll")]
    for person, limit in limits {
      model.step(edit firm, topic_ids, :set_limit(u8(person), limit))
    }

    for step in rounds.flat_map(round => [Step.ask(round.asker, round.topic)] + round.steps[..]) {
      model.step(edit firm, topic_ids, step)
      model.compare(firm)
    }
  })
}
