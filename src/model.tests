// Plays generated days at a small company, on the real server and on a plain model of the rules in
// README.md and NOTES.md. After each step it compares everyone's inbox, and each question's topic
// and spread.
import calls { Seen }
import server/scenarios { checkpoint, day, kill, move_clock, start, wait }
import ./account { joined, signed_in }
import ./answers
import ./board { Filter }
import ./company { Company, asks, monday, new_topic, seen_question }
import ./main { play }
import ./people { disables, enables, invited }
import ./preferences
import ./rows/handoff { Outcome }
import ./spread { Spread }
import ./take_down

// The first five are there from the start, and the rest may join later.
const names: [Str] = ["ann", "bo", "cy", "di", "ed", "fay", "gus", "hal"]
const founder_count = 5

type TopicNumber = Int where 0 <= it < 2
type DayCount = Int where 1 <= it <= 3
type SmallLimit = Int where 0 <= it <= 3

// Each u8 picks one of the people or the open questions that there are by then.
type Step =
  | ask(person: u8, topic: TopicNumber)
  | set_limit(person: u8, limit: SmallLimit)
  | step_limit(person: u8, is_up: Bool)
  | switch_topic(person: u8, topic: TopicNumber)
  | pass(question: u8)
  | answer(question: u8, person: u8)
  | solve(question: u8, person: u8)
  | widen(question: u8)
  | widen_until_refused(question: u8)
  | move(question: u8, topic: TopicNumber)
  | withdraw(question: u8)
  | take_down(question: u8)
  | take_down_answer(question: u8)
  | join(is_invited: Bool)
  | disable(person: u8)
  | enable(person: u8)
  | go_away(person: u8, days: DayCount)
  | come_back(person: u8)
  | let_hours_pass(length: Length)
  | be_off(length: Length)
  | restart

table Length | time: Duration {
  hours      | 10h
  over_a_day | 30h
  days       | 70h
}

// When something was handed out, and then how many changes had come before.
type Stamp = (Duration, Int)

data Colleague {
  limit: Int = 3,
  is_muted: [Bool; 2] = [false; 2],
  is_disabled: Bool = false,
  misses: Int = 0,
  is_away: Bool = false,
  back_at: Duration? = none,
  uses: List<Duration> = [],  // every time that they've asked, sent on or moved
}

data Asked {
  id: Text,
  asker: Int,
  topic: Int,
  circles: List<List<Int>> = [],
  holders: List<Int> = [],
  handed: Map<Int, Stamp> = Map(),
  passers: List<Int> = [],
  silent: List<Int> = [],   // those on whom it ran out
  leavers: List<Int> = [],  // those who held it when they became away
  authors: List<Int> = [],
  taken_down: List<Int> = [],  // those of the authors whose answers were
  solver: Int? = none,
  is_open: Bool = true,
  is_waiting: Bool = false,
  has_stopped: Bool = false,
  has_new_answer: Bool = false,
  widens_at: Stamp? = none,
}

data Model {
  people: List<Colleague> = List.filled(founder_count, Colleague {}),
  line: List<Int> = numbers_below(founder_count),  // from the one who was asked longest ago
  asked: List<Asked> = [],
  now: Duration = 0s,
  changes: Int = 0,
  began_at: Int,  // by the server's clock, in milliseconds
}

fn numbers_below(count: Size) -> List<Int> { List.filled_by(count, at => Int(at)) }

// ## The rules

fn Model.inbox(self, person: Int) -> List<Text> {
  @asked.filter(it => it.holders.has(person)).map(it => it.id)
}

fn Model.open_questions(self) -> List<Int> {
  numbers_below(@asked.size).filter(at => @asked[at].is_open)
}

fn Model.was_ever_asked(self, person: Int) -> Bool {
  @asked.any(question => question.circles.any(circle => circle.has(person)))
}

fn Model.has_uses_left(self, person: Int) -> Bool {
  @people[person].uses.count(time => @now - time < 24h) < 20
}

fn Model.can_take(self, person: Int, question: Asked) -> Bool {
  person != question.asker
    and not question.circles.any(circle => circle.has(person))
    and not question.authors.has(person)
    and not @people[person].is_muted[question.topic]
    and not @people[person].is_disabled
    and not @people[person].is_away
    and @inbox(person).size < @people[person].limit
}

fn Model.send(edit self, at: Int) {
  var question = copy @asked[at]
  var chosen = @line.filter(person => @can_take(person, question))
  chosen.sort_by(person => -@asked.count(it => it.topic == question.topic and it.solver == person))
  chosen.truncate(3)
  @line = @line.filter(person => not chosen.has(person)) + chosen
  question.holders += chosen
  for person in chosen { question.handed[person] = (@now, @changes) }
  (question.is_waiting, question.has_new_answer) = (chosen.is_empty(), false)
  (question.widens_at, question.has_stopped) = (none, false)
  if not chosen.is_empty() {
    question.circles.push(chosen.sorted())
    if question.circles.size < 3 { question.widens_at = (@now + 24h, @changes) }
  }

  @asked[at] = question
}

fn Model.send_waiting(edit self) {
  for at in @open_questions() {
    if @asked[at].is_waiting { @send(at) }
  }
}

fn Model.take_from(edit self, person: Int, at: Int) {
  @asked[at].holders.retain(holder => holder != person)
  if @asked[at].holders.is_empty() and not @asked[at].has_new_answer { @send(at) }
}

fn Model.come_back(edit self, person: Int) {
  @people[person] = Colleague { ..@people[person], misses: 0, is_away: false, back_at: none }
}

fn Model.close(edit self, at: Int) {
  @asked[at] = Asked { ..@asked[at], holders: [], is_open: false }
}

// Returns when the next question widens by itself, and which that is.
fn Model.next_widening(self) -> (Stamp, Int)? {
  @open_questions().filter_map(at => @asked[at].widens_at.map(time => (time, at))).min()
}

data Held { since: Stamp, at: Int, person: Int }

fn Model.earliest_held(self) -> Held? {
  held = @open_questions().flat_map(at => {
    @asked[at].handed
      .filter((person, _) => @asked[at].holders.has(person))
      .map((person, since) => Held { since, at, person })
  })

  held.min_by(it => (it.since, it.at))
}

// When each kind of thing next happens by itself.
fn Model.due_times(self) -> List<Duration> {
  widening = @next_widening().map(it => it.0.0)
  running_out = @earliest_held().map(it => it.since.0 + 96h)
  coming_back = @people.filter_map(it => it.back_at).min()
  [widening, running_out, coming_back].filter_map(it => it)
}

fn Model.do_what_is_due(edit self) {
  var left = List<Held>()
  while @earliest_held() is some(held) and held.since.0 + 96h <= @now {
    @asked[held.at].holders.retain(holder => holder != held.person)
    @asked[held.at].silent.push(held.person)
    left.push(held)
    @people[held.person].misses += 1
    if @people[held.person].misses < 2 { continue }
    @people[held.person].is_away = true
    for at in @open_questions() {
      if not @asked[at].holders.has(held.person) { continue }
      @asked[at].holders.retain(holder => holder != held.person)
      @asked[at].leavers.push(held.person)
      left.push(Held { ..held, at })
    }
  }

  returning =
    numbers_below(@people.size).filter(it => @people[it].back_at is some(due) and due <= @now)
  for person in returning { @come_back(person) }
  @fill_places_of(returning)

  left.sort_by(it => (it.since, it.at))
  for place, held in left {
    if left[place + 1..].any(later => later.at == held.at) { continue }
    @move_on(held.at, left.filter(it => it.at == held.at).map(it => it.person))
  }

  while @next_widening() is some(((due, _), at)) and due <= @now {
    @changes += 1
    @send(at)
  }
}

// The question has run out on these people, whose places then go to those that are waiting.
fn Model.move_on(edit self, at: Int, freed: [Int]) {
  @changes += 1
  Asked { holders, circles, is_waiting, has_new_answer, .. } = copy @asked[at]
  if holders.is_empty() and not is_waiting and not has_new_answer {
    if circles.size + 1 >= 7 { @asked[at].has_stopped = true } else { @send(at) }
  }

  @fill_places_of(freed)
}

fn Model.fill_places_of(edit self, freed: [Int]) {
  for other in @open_questions() {
    if @asked[other].is_waiting and freed.any(person => @can_take(person, @asked[other])) {
      @send(other)
    }
  }
}

// ## Taking steps on both the server and the model

fn pick(choices: [Int], choice: u8) -> Int? {
  if choices.is_empty() { none } else { choices[choice % choices.size] }
}

fn Model.enabled(self) -> List<Int> {
  numbers_below(@people.size).filter(person => not @people[person].is_disabled)
}

fn Model.disabled(self) -> List<Int> { @line.filter(person => @people[person].is_disabled) }

// Those who are away, and can still sign in.
fn Model.absent(self) -> List<Int> { @enabled().filter(person => @people[person].is_away) }

fn Model.answered(self) -> List<Int> {
  numbers_below(@asked.size).filter(at => not @asked[at].authors.is_empty())
}

// The open questions whose askers can still sign in.
fn Model.attended(self) -> List<Int> {
  @open_questions().filter(at => @enabled().has(@asked[at].asker))
}

fn Model.set_clock(edit self, time: Duration) {
  move_clock(time - @now)
  @now = time
  @changes += 1
  expect Duration.from_ms(checkpoint().at - @began_at) < time + 15m
}

// The server's clock also runs while it works. Steps are half an hour apart so that those few
// minutes in all never decide which question is due first.
fn Model.pause(edit self) { @let_time_pass(30m) }

fn Model.let_time_pass(edit self, time: Duration) {
  until = @now + time
  while @due_times().min() is some(due) and due <= until {
    // Different kinds of things that are due at one moment only have a set order at a start.
    @jump_to(due, is_off: @due_times().count(other => other == due) > 1)
  }

  @set_clock(until)
}

fn Model.jump_to(edit self, time: Duration, is_off: Bool = false) {
  if is_off { kill() }
  @set_clock(time)
  if is_off { start([]) }
  wait(3s)  // for the server to notice
  @do_what_is_due()
}

fn Model.sign_in_again(self, edit firm: Company) {
  firm.people["admin"] = signed_in("admin")
  for person in @enabled() { firm.people[names[person]] = signed_in(names[person]) }
}

// A step that makes no sense just now is skipped.
fn Model.step(edit self, edit firm: Company, topic_ids: [Text], step: Step) {
  if @now > day * 20 { @sign_in_again(edit firm) }  // A session lasts for 30 days.
  @pause()
  match step {
    :ask(who, topic) => @ask(firm, pick(@enabled(), who) else return, topic, topic_ids[topic])
    :set_limit(who, limit) => @set_limit(firm, pick(@enabled(), who) else return, limit)
    :step_limit(who, is_up) => @step_limit(firm, pick(@enabled(), who) else return, is_up)
    :switch_topic(who, topic) =>
      @switch_topic(firm, pick(@enabled(), who) else return, topic, topic_ids[topic])
    :pass(which) => @pass(firm, pick(@open_questions(), which) else return)
    :answer(which, who) =>
      @answer(firm, pick(@open_questions(), which) else return, pick(@enabled(), who) else return)
    :solve(which, who) => @solve(firm, pick(@attended(), which) else return, who)
    :widen(which) => _ = @widen(firm, pick(@attended(), which) else return)
    :widen_until_refused(which) => @widen_until_refused(firm, pick(@attended(), which) else return)
    :move(which, topic) =>
      @move(firm, pick(@attended(), which) else return, topic, topic_ids[topic])
    :withdraw(which) => @withdraw(firm, pick(@open_questions(), which) else return)
    :take_down(which) => @take_down(firm, pick(numbers_below(@asked.size), which) else return)
    :take_down_answer(which) => @take_down_answer(firm, pick(@answered(), which) else return)
    :join(is_invited) => @join(edit firm, is_invited)
    :disable(who) => @disable(firm, pick(@enabled(), who) else return)
    :enable(who) => @enable(edit firm, pick(@disabled(), who) else return)
    :go_away(who, days) => @go_away(firm, pick(@enabled(), who) else return, days)
    :come_back(who) => @press_im_back(firm, pick(@absent(), who) else return)
    :let_hours_pass(length) => @let_time_pass(length.time)
    :be_off(length) => @jump_to(@now + length.time * 2, is_off: true)
    :restart => {
      kill()
      start([])
    }
  }

  @send_waiting()
}

// ## Steps that act on a question

const out_of_uses = "You've asked or sent on 20 times"

fn Model.ask(edit self, firm: Company, asker: Int, topic: Int, topic_id: Str) {
  if not @has_uses_left(asker) {
    expect asks(firm.of(names[asker]), topic_id) fails e and e.message.starts_with(out_of_uses)
    return
  }

  @asked.push(Asked { id: asks(firm.of(names[asker]), topic_id), asker, topic })
  @people[asker].uses.push(@now)
  @send(@asked.size - 1)
}

fn Model.pass(edit self, firm: Company, at: Int) {
  person = @asked[at].holders.last() else return
  firm.pass(names[person], @asked[at].id)
  @asked[at].passers.push(person)
  @people[person].misses = 0
  @take_from(person, at)
}

fn Model.answer(edit self, firm: Company, at: Int, person: Int) {
  edit question = @asked[at]
  if person == question.asker or question.authors.has(person) { return }
  firm.answer(names[person], question.id)
  question.authors.push(person)
  @people[person].misses = 0
  question.holders.retain(holder => holder != person)
  (question.is_waiting, question.has_new_answer, question.widens_at) = (false, true, none)
  question.has_stopped = false
  @send_waiting()
}

// `who` picks the answer's author, from everyone but the asker.
fn Model.solve(edit self, firm: Company, at: Int, who: u8) {
  person = pick(@enabled().filter(it => it != @asked[at].asker), who) else return
  @answer(firm, at, person)
  if @asked[at].taken_down.has(person) {
    expect firm.accept(names[@asked[at].asker], @asked[at].id, names[person]) fails e
      and e.message == "This answer has been taken down."
    return
  }

  @pause()
  firm.accept(names[@asked[at].asker], @asked[at].id, names[person])
  @asked[at].solver = person
  @close(at)
}

// Returns whether it was accepted.
fn Model.widen(edit self, firm: Company, at: Int) -> Bool {
  Asked { id, asker, circles, .. } = @asked[at]
  widening = Server.spread.widen(id, Seen.of(Int(circles.size)))
  if not @has_uses_left(asker) {
    expect firm.of(names[asker]).send(widening) fails e and e.message.starts_with(out_of_uses)
    return false
  }

  firm.of(names[asker]).send(widening)
  @people[asker].uses.push(@now)
  @send(at)
  true
}

fn Model.widen_until_refused(edit self, firm: Company, at: Int) {
  while @widen(firm, at) {}
}

fn Model.move(edit self, firm: Company, at: Int, topic: Int, topic_id: Str) {
  Asked { id, asker, .. } = @asked[at]
  is_there = topic == @asked[at].topic
  if is_there or not @has_uses_left(asker) {
    expect firm.move(names[asker], id, topic_id) fails e
      and e.message.starts_with(if is_there { "It's already under" } else { out_of_uses })
    return
  }

  firm.move(names[asker], id, topic_id)
  @people[asker].uses.push(@now)
  @asked[at].topic = topic
  @send(at)
}

fn Model.withdraw(edit self, firm: Company, at: Int) {
  Asked { id, asker, .. } = @asked[at]
  firm.withdraw(if @people[asker].is_disabled { "admin" } else { names[asker] }, id)
  @close(at)
}

fn Model.take_down(edit self, firm: Company, at: Int) {
  firm.of("admin").send(Server.take_down.question(seen_question(@asked[at].id)))
  @close(at)
}

fn Model.take_down_answer(edit self, firm: Company, at: Int) {
  edit question = @asked[at]
  author = question.authors[0]
  listed = firm.of("admin").send(Server.answers.list(question.id))
  seen = Seen.of(listed.filter(it => it.author == names[author])[0].offer)
  firm.of("admin").send(Server.take_down.answer(question.id, seen))
  question.taken_down.push(author)
}

// ## Steps that change who is available

fn Model.set_limit(edit self, firm: Company, person: Int, limit: SmallLimit) {
  firm.set_limit(names[person], limit)
  @people[person].limit = limit
}

fn Model.step_limit(edit self, firm: Company, person: Int, is_up: Bool) {
  firm.of(names[person]).send(Server.preferences.step_limit(if is_up { :up } else { :down }))
  @people[person].limit = (@people[person].limit + (if is_up { 1 } else { -1 })).clamp(0, 20)
}

fn Model.switch_topic(edit self, firm: Company, person: Int, topic: Int, topic_id: Str) {
  is_muted = not @people[person].is_muted[topic]
  firm.of(names[person]).send(Server.preferences.set_muted(topic_id, is_muted))
  @people[person].is_muted[topic] = is_muted
}

fn Model.join(edit self, edit firm: Company, is_invited: Bool) {
  name = names.get(@people.size) else return
  firm.people[name] = if is_invited { invited(name).0 } else { joined(name) }
  @line.insert(@line.count(person => not @was_ever_asked(person)), @people.size)
  @people.push(Colleague {})
}

fn Model.disable(edit self, firm: Company, person: Int) {
  disables(firm.of("admin"), names[person])
  @people[person].is_disabled = true
  for at in @open_questions() {
    if @asked[at].holders.has(person) { @take_from(person, at) }
  }
}

fn Model.enable(edit self, edit firm: Company, person: Int) {
  enables(firm.of("admin"), names[person])
  @people[person].is_disabled = false
  firm.people[names[person]] = signed_in(names[person])
}

fn Model.go_away(edit self, firm: Company, person: Int, days: DayCount) {
  midnight = day * ((@now + 9h).ms() / day.ms() + days)  // The scene began at 09:00.
  firm.go_away(names[person], monday + midnight)
  @people[person] = Colleague { ..@people[person], is_away: true, back_at: midnight - 9h }
  for at in @open_questions() {
    if not @asked[at].holders.has(person) { continue }
    @asked[at].leavers.push(person)
    @take_from(person, at)
  }
}

fn Model.press_im_back(edit self, firm: Company, person: Int) {
  firm.come_back(names[person])
  @come_back(person)
}

// ## Comparing them

fn Asked.outcome(self, person: Int) -> Outcome {
  if @holders.has(person) { return :holding }
  if @authors.has(person) { return :answered }
  if @leavers.has(person) { return :away }
  if @silent.has(person) { return :no_reply }
  if @passers.has(person) { :passed } else { :released }
}

fn Asked.compare(self, shown: Spread) {
  expect shown.circles.map(circle => circle.people.map(it => (it.name, it.outcome)))
    == @circles.map(circle => circle.map(person => (Text(names[person]), @outcome(person))))
  expect (shown.pace is :waiting) == @is_waiting
  expect (shown.pace is :stopped) == @has_stopped
  expect (shown.pace is :resting) == @has_new_answer
  expect (shown.pace is :spreading(some(_))) == (@widens_at is not none)
}

fn Model.compare(self, firm: Company, topic_ids: [Text]) {
  for person in @enabled() {
    expect firm.inbox(names[person]) == @inbox(person)
    expect firm.is_away(names[person]) == @people[person].is_away
  }

  for at in @attended() {
    question = @asked[at]
    question.compare(firm.spread_of(names[question.asker], question.id))
  }

  for topic, topic_id in topic_ids {
    filter = Filter { shelf: :open, topic_id }
    listed = firm.of("admin").send(Server.board.list(filter, none)).questions.map(it => it.id)
    expect listed.reversed()
      == @asked.filter(it => it.is_open and it.topic == topic).map(it => it.id)
  }
}

// Each round begins with a question, so that there are enough of them to fill the inboxes.
data Round { asker: u8, topic: TopicNumber, steps: [Step; 5] }

test "every inbox and spread is what a plain model says it should be" (
  limits: [SmallLimit; founder_count],
  rounds: [Round; 8],
) with scenarios {
  set_time_limit(15m)
  play(() => {
    var firm = Company(names[..founder_count].join(" "))
    var model = Model { began_at: checkpoint().at }
    firm.people["admin"] = signed_in("admin")
    topic_ids = [copy firm.travel, new_topic("Payroll")]
    for person, limit in limits {
      model.step(edit firm, topic_ids, :set_limit(u8(person), limit))
    }

    for step in rounds.flat_map(round => [Step.ask(round.asker, round.topic)] + round.steps[..]) {
      model.step(edit firm, topic_ids, step)
      model.compare(firm, topic_ids)
    }
  })
}
