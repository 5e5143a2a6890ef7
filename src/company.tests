// The steps that many scenes share.
import calls { Seen }
import test_tabs { BrowserTab, css, open_blank_tab }
import time
import server/scenarios { Checkpoint, TestClient, checkpoint, day, move_clock, wait }
import ../share/limits { Limit }
import ./account { joined, sign_in_by_form, signed_in }
import ./answers { Offer }
import ./away
import ./inbox
import ./preferences
import ./questions { Gist }
import ./rows/question { Wording }
import ./rows/topic { Label }
import ./spread { Spread }
import ./topics

// A company that's large enough for an asker and two full circles.
pub const everyone: Str = "ann bo cy di ed flo gus"

// When each day of a scene's first week begins, in UTC.
pub const monday = Moment.epoch() + day * 20_878
pub const tuesday = monday + day
pub const wednesday = monday + day * 2
pub const thursday = monday + day * 3
pub const friday = monday + day * 4
pub const saturday = monday + day * 5
pub const sunday = monday + day * 6

// Lets time pass until half a minute after `moment`, since a scene's own steps take some seconds.
// It stops at each 09:00 on the way, so that what's due then isn't late.
pub fn go_to(moment: Moment) {
  var stop = monday + 9h
  while stop < moment {
    if stop.ms() > checkpoint().at { run_through(stop) }
    stop += day
  }

  run_through(moment)
}

fn run_through(moment: Moment) {
  move_clock(Duration.from_ms(moment.ms() - checkpoint().at))
  wait(30s)
}

// Opens someone's inbox in a browser that's in this time zone.
pub fn tab_in_zone(name: Str, zone: Str) -> BrowserTab {
  tab = open_blank_tab()
  tab.set_time_zone(zone)
  tab.visit("/")
  sign_in_by_form(tab, name, "a-password")
  tab
}

// Types the start of a topic's name in the Topic field, and clicks it in the list.
pub fn pick_topic(tab: BrowserTab, name: Str) {
  tab.type("Topic", name.first_bytes(3))
  tab.click(css("[role=option]", text: name))
}

// Returns the titles in a page's list of questions.
pub fn listed_titles(tab: BrowserTab) -> List<Text> { tab.texts(css(".question-link")) }

// Returns who has been sent a mail whose subject begins this way, with a name for each mail.
pub fn mailed(since: Checkpoint, subject: Str) -> Text {
  sent = since.outgoing_calls("MAIL").filter(mail => mail.header("subject").starts_with(subject))
  sent.map(mail => Text(mail.text.words().list()[1].cut('@').0)).sorted().join(" ")
}

pub const reminder: Str = "Leaving your inbox within a day"

pub fn new_topic(name: Str) -> Text {
  signed_in("admin").send(Server.topics.add(Label { name, about: "" }))
}

pub fn set_archived(topic_id: Str, is_archived: Bool) {
  signed_in("admin").send(Server.topics.set_archived(topic_id, is_archived))
}

// Returns each expert's count of accepted answers, as in "bo 1, cy 2".
pub fn experts_on(topic_id: Str) -> Text {
  experts = signed_in("admin").send(Server.topics.get(topic_id)).experts
  experts.map(it => "{it.name} {it.accepted_count}").join(", ")
}

pub fn asks(asker: TestClient, topic_id: Str, title: Str = "Who books trains?") -> Text {
  asker.send(Server.questions.ask(topic_id, Wording { title, details: "" }))
}

// Returns a question as it is now, for withdrawing it.
pub fn seen_question(id: Str) -> Seen<Gist> {
  shown = signed_in("admin").send(Server.questions.get(id))
  Seen.of(Gist { id, wording: shown.wording, answer_count: shown.summary.answer_count })
}

// Some colleagues who have joined, and the id of a topic called Travel.
pub data Company { people: Map<Text, TestClient>, travel: Text }

// The names have spaces between them, and join in that order.
pub fn Company.new(names: Str) -> Company {
  var people = Map<Text, TestClient>()
  for name in names.words() { people[name] = joined(name) }
  Company { people, travel: new_topic("Travel") }
}

pub fn Company.of(self, name: Str) -> TestClient { @people.get(name) else panic("not a colleague") }

pub fn Company.ask(self, name: Str, title: Str = "Who books trains?") -> Text {
  asks(@of(name), @travel, title)
}

pub fn Company.set_limit(self, name: Str, limit: Limit) {
  @of(name).send(Server.preferences.set_limit(limit))
}

pub fn Company.set_limits(self, names: Str, limit: Limit) {
  for name in names.words() { @set_limit(name, limit) }
}

pub fn Company.pass(self, names: Str, id: Str) {
  for name in names.words() { @of(name).send(Server.inbox.pass(id, "")) }
}

// They're away until the day that `moment` is in, by UTC.
pub fn Company.go_away(self, name: Str, moment: Moment) {
  @of(name).send(Server.away.until("UTC", time.date(moment)))
}

pub fn Company.come_back(self, name: Str) { @of(name).send(Server.away.come_back()) }

pub fn Company.is_away(self, name: Str) -> Bool {
  @of(name).send(Server.inbox.mine()).away is not none
}

pub fn Company.spread_of(self, asker: Str, id: Str) -> Spread {
  @of(asker).send(Server.spread.of(id)) else panic("they didn't ask it")
}

// Returns the names in each of a question's circles.
pub fn Company.circles(self, asker: Str, id: Str) -> List<Text> {
  @spread_of(asker, id).circles.map(circle => circle.people.map(it => it.name).join(" "))
}

// Returns what the asker sees by each name, as in "bo passed, cy holding".
pub fn Company.outcomes(self, asker: Str, id: Str) -> Text {
  people = @spread_of(asker, id).circles.flat_map(circle => circle.people)
  people.map(it => "{it.name} {it.outcome.name}").join(", ")
}

pub fn Company.send_on(self, asker: Str, id: Str) {
  @of(asker).send(Server.spread.widen(id, Seen.of(Int(@circles(asker, id).size))))
}

pub fn Company.move(self, asker: Str, id: Str, topic_id: Str) {
  @of(asker).send(Server.questions.move(id, topic_id))
}

pub fn Company.withdraw(self, name: Str, id: Str) {
  @of(name).send(Server.questions.withdraw(seen_question(id)))
}

pub fn Company.answer(self, name: Str, id: Str, text: Str = "Ask Pat.") {
  @of(name).send(Server.answers.add(id, text))
}

pub fn Company.seen_answer(self, id: Str, author: Str) -> Seen<Offer> {
  listed = @of(author).send(Server.answers.list(id))
  Seen.of((listed.first_where(it => it.is_mine) else panic("they haven't answered")).offer)
}

// Leaves a comment under `author`'s answer.
pub fn Company.comment(self, name: Str, id: Str, author: Str, text: Str) {
  @of(name).send(Server.answers.comment(id, @seen_answer(id, author).value.author_id, text))
}

pub fn Company.accept(self, asker: Str, id: Str, author: Str) {
  @of(asker).send(Server.answers.accept(id, @seen_answer(id, author)))
}

// Gives `author` an accepted answer on Travel, and returns the question's id.
pub fn Company.solved_by(self, author: Str, asker: Str, title: Str = "Who books trains?") -> Text {
  id = @ask(asker, title)
  @answer(author, id)
  @accept(asker, id, author)
  id
}

// Returns the ids of the questions that someone holds.
pub fn Company.inbox(self, name: Str) -> List<Text> {
  @of(name).send(Server.inbox.mine()).questions.map(held => held.summary.id)
}

// Returns the names of those who have a question in their inbox.
pub fn Company.holders(self, id: Str) -> Text {
  @people.keys().filter(name => @inbox(name).has(id)).join(" ")
}
