// All that happens by the clock: reminders, running out, coming back and widening after a day.
//
// Much may be due at once, as after an outage, and `jobs.when_due` keeps no strict order. So
// running out only takes questions out of inboxes, and one job then moves them on in order. Each
// change does a little, so that other writers get their turns.
import tasks
import server/backend
import server/jobs
import server/rules
import server/saved_state { Tx }
import ../share/limits { last_unattended_circle }
import ./availability
import ./notices
import ./routing
import ./routing_spec
import ./rows/gap { Gap }
import ./rows/handoff { Handoff }
import ./rows/helper { Helper }
import ./rows/question { Question }
import ./state { State, database }

// Call this before serving.
pub fn prepare() {
  while database.state().handoffs.all_by(it => it.untimed).limit(1).count() > 0 {
    database.change(rules.no_caller(), (db, tx) => start_clocks(edit db, tx.now))
  }

  database.change(rules.no_caller(), (db, tx) => {
    if next_chore(db, tx.now) is not none { start_catching_up(edit tx) }
  })
}

// Each of these runs until the server stops.
pub fn add_jobs(edit router: backend.Router) {
  router.background(
    () => jobs.when_due(database, db => db.handoffs.times(it => it.reminds), remind)
  )
  router.background(
    () => jobs.when_due(database, db => db.handoffs.times(it => it.runs_out), run_out)
  )
  router.background(() => catch_up())

  // These two hand questions out, so what ran out while the server was off goes before them.
  router.background(() => {
    wait_until_caught_up()
    jobs.when_due(database, db => db.helpers.times(it => it.returns), bring_back)
  })

  router.background(() => {
    wait_until_caught_up()
    jobs.when_due(database, db => db.questions.times(it => it.widens), routing.send_to_next_circle)
  })
}

// A change may write 64 MiB, and this many rows take about a fifth of that.
const clocks_at_once = 100_000

// Gives the full time to the next batch of questions that have been held since an earlier release.
fn start_clocks(edit db: State, now: Moment) {
  claim routing_spec.only_starts_clocks(old db, db, now)

  for key in db.handoffs.all_by(it => it.untimed).limit(clocks_at_once).keys() {
    _ = db.handoffs.update(key, handoff => { handoff.leaves_at = now + routing.time_to_reply })
  }
}

// Each holder is reminded once.
fn remind(edit db: State, edit tx: Tx, key: (Text, Text)) {
  handoff = db.handoffs.get(key) else return
  if handoff.outcome is not :holding { return }
  db.handoffs.put(key, Handoff { ..handoff, is_reminded: true })
  notices.add(edit tx, :reminder, key.0, key.1)
}

// Ends the time away of everyone whose day has come, and not just this helper's.
fn bring_back(edit db: State, edit tx: Tx, _helper_id: Str) {
  availability.bring_back(edit db, edit tx, due_back(db, tx.now))
}

fn due_back(db: State, now: Moment) -> List<Text> {
  claim every id in result {
    db.helpers.row(id)?.away is some(:until(_, back_at)) and back_at <= now
  }

  db.helpers.all_by(it => it.returns.index).through(now).keys()
}

// ## Running out

fn run_out(edit db: State, edit tx: Tx, key: (Text, Text)) {
  take_overdue(edit db, edit tx, key.1)
  start_catching_up(edit tx)
}

// Takes from a helper what has run out, from the earliest handed. At their second miss they're
// away, and the rest goes too. A later change has to `move_on` each of those questions.
fn take_overdue(edit db: State, edit tx: Tx, helper_id: Str) {
  person = db.helpers.get(helper_id) else panic("no helper is ever removed")
  misses_left = if person.has_missed_one { 1 } else { 2 }
  missed = earliest_overdue(db, helper_id, tx.now, misses_left)
  latest = missed.last() else return
  routing.release(edit db, missed, :no_reply)
  note_gaps(edit db, missed.map(key => (key.0, handed_at(db, key))), helper_id)
  if missed.size < misses_left {
    return db.helpers.put(helper_id, Helper { ..person, has_missed_one: true })
  }

  db.helpers.put(helper_id, Helper { ..person, away: :after_two_misses })
  notices.add(edit tx, :marked_away, latest.0, helper_id)
  rest = routing.held_keys(db, helper_id)
  routing.release(edit db, rest, :away)

  // They all have the second miss's place in the order, and so move on oldest first.
  note_gaps(edit db, rest.map(key => (key.0, handed_at(db, latest))), helper_id)
  proof routing_spec.holds_nothing(db, helper_id)
}

fn earliest_overdue(db: State, helper_id: Str, now: Moment, most: Size) -> List<(Text, Text)> {
  claim every key in result { key.1 == helper_id and routing_spec.is_overdue(db, key, now) }

  var keys =
    routing.held_keys(db, helper_id).filter(key => db.handoffs.get(key)?.is_held_at(now) == false)
  keys.sort_by(key => handed_at(db, key))
  keys.truncate(most)
  keys
}

fn handed_at(db: State, key: (Text, Text)) -> Moment {
  db.handoffs.get(key)?.handed_at else panic("no handoff is ever removed")
}

// `left` has each question's id, and the time that sets its place in the order.
fn note_gaps(edit db: State, left: [(Text, Moment)], helper_id: Str) {
  claim identical(db, State { ..old db, gaps: db.gaps })

  for (id, handed_at) in left {
    var gap = db.gaps.get(id) else Gap { handed_at, helper_ids: [] }
    gap.handed_at = max(gap.handed_at, handed_at)
    gap.helper_ids.push(helper_id)
    db.gaps.put(id, gap)
  }
}

// Does for a question that has run out what a pass would have done, unless it has gone far enough.
fn move_on(edit db: State, edit tx: Tx, id: Str) {
  gap = db.gaps.get(id) else return
  db.gaps.remove(id)
  if db.questions.get(id) is some(question)
      and question.status is :open
      and question.circles >= last_unattended_circle
      and routing.is_stranded(db, id) {
    db.questions.put(id, Question { ..question, pace: :stopped })
    notices.add(edit tx, :stopped, id, question.asker_id)
  }

  routing.send_on_and_refill(edit db, edit tx, id, gap.helper_ids)
}

// ## Catching up

type Chore =
  | take_overdue(helper_id: Text)
  | bring_back(helper_ids: List<Text>)
  | move_on(question_id: Text)

// Nothing moves on until all that's overdue has left and everyone who's due is back, so that it's
// known who is available.
fn next_chore(db: State, now: Moment) -> Chore? {
  if db.handoffs.all_by(it => it.runs_out.index).through(now).limit(1).keys() is [key] {
    return :take_overdue(key.1)
  }

  helper_ids = due_back(db, now)
  if not helper_ids.is_empty() { return :bring_back(helper_ids) }
  [id] = db.gaps.all_by(it => it.handed_at).limit(1).keys() else return none
  :move_on(id)
}

data CatchUp {}

CatchUp is jobs.Queue { name = "catch-up" }

fn start_catching_up(edit tx: Tx) {
  if CatchUp {}.count_for(tx, "") == 0 { CatchUp {}.add(edit tx, "", "") }
}

// Runs that job until the server stops. It calls no service, so all its work is in saving.
fn catch_up() {
  CatchUp {}.run(database, :one_peer, _ => (), do_a_chore, options: jobs.Options {
    give_up: :not_ever,
  })
}

fn do_a_chore(edit db: State, edit tx: Tx, _job: Text, _: ()) {
  chore = next_chore(db, tx.now) else return
  CatchUp {}.add(edit tx, "", "")
  match chore {
    :take_overdue(helper_id) => take_overdue(edit db, edit tx, helper_id)
    :bring_back(helper_ids) => availability.bring_back(edit db, edit tx, helper_ids)
    :move_on(id) => move_on(edit db, edit tx, id)
  }
}

fn wait_until_caught_up() {
  while next_chore(database.state(), Clock.now()) is not none {
    if tasks.sleep(100ms) is not :woke { return }  // The server is stopping.
  }
}
