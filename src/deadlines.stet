// What happens by the clock. Much may be due at once, as after an outage, and `jobs.when_due`
// keeps no strict order. So its steps only take questions out of inboxes, and one job then moves
// them on in order. Each change does a little, so that other writers get their turns.
import tasks
import server/jobs
import server/rules
import server/saved_state { Tx }
import ./notices
import ./routing
import ./rows/handoff { Handoff }
import ./state { State, database }

// Call this before serving.
pub fn prepare() {
  while database.state().handoffs.all_by(it => it.untimed).limit(1).count() > 0 {
    database.change(rules.no_caller(), (db, tx) => routing.start_clocks(edit db, tx.now))
  }

  database.change(rules.no_caller(), (db, tx) => {
    if next_chore(db, tx.now) is not none { start_catching_up(edit tx) }
  })
}

// Reminds each holder once, until the server stops.
pub fn remind_when_due() {
  jobs.when_due(database, db => db.handoffs.times(it => it.reminds), remind)
}

fn remind(edit db: State, edit tx: Tx, key: (Text, Text)) {
  handoff = db.handoffs.get(key) else return
  if handoff.outcome is not :holding { return }
  db.handoffs.put(key, Handoff { ..handoff, is_reminded: true })
  notices.add(edit tx, :reminder, key.0, key.1)
}

// Takes each question from its holder once their time is up, until the server stops.
pub fn run_out_when_due() {
  jobs.when_due(database, db => db.handoffs.times(it => it.runs_out), run_out)
}

fn run_out(edit db: State, edit tx: Tx, key: (Text, Text)) {
  routing.take_overdue(edit db, edit tx, key.1)
  start_catching_up(edit tx)
}

// Ends each person's time away when their day comes, until the server stops.
pub fn bring_back_when_due() {
  jobs.when_due(database, db => db.helpers.times(it => it.returns), bring_back)
}

fn bring_back(edit db: State, edit tx: Tx, _helper_id: Str) {
  routing.bring_back(edit db, edit tx, due_back(db, tx.now))
}

fn due_back(db: State, now: Moment) -> List<Text> {
  claim every id in result {
    db.helpers.row(id)?.away is some(:until(_, back_at)) and back_at <= now
  }

  db.helpers.all_by(it => it.returns.index).through(now).keys()
}

// ## Catching up

type Chore =
  | take_overdue(helper_id: Text)
  | bring_back(helper_ids: List<Text>)
  | move_on(question_id: Text)

// Nothing moves on until all that's overdue has left and everyone who's due is back, so that it's
// known who is available.
fn next_chore(db: State, now: Moment) -> Chore? {
  if db.handoffs.all_by(it => it.runs_out.index).through(now).limit(1).keys() is [key] {
    return :take_overdue(key.1)
  }

  helper_ids = due_back(db, now)
  if not helper_ids.is_empty() { return :bring_back(helper_ids) }
  [id] = db.gaps.all_by(it => it.handed_at).limit(1).keys() else return none
  :move_on(id)
}

data CatchUp {}

CatchUp is jobs.Queue { name = "catch-up" }

fn start_catching_up(edit tx: Tx) {
  if CatchUp {}.count_for(tx, "") == 0 { CatchUp {}.add(edit tx, "", "") }
}

// Runs that job until the server stops. It calls no service, so all its work is in saving.
pub fn catch_up() {
  CatchUp {}.run(database, :one_peer, _ => (), do_a_chore, options: jobs.Options {
    give_up: :not_ever,
  })
}

fn do_a_chore(edit db: State, edit tx: Tx, _job: Text, _: ()) {
  chore = next_chore(db, tx.now) else return
  CatchUp {}.add(edit tx, "", "")
  match chore {
    :take_overdue(helper_id) => routing.take_overdue(edit db, edit tx, helper_id)
    :bring_back(helper_ids) => routing.bring_back(edit db, edit tx, helper_ids)
    :move_on(id) => routing.move_on(edit db, edit tx, id)
  }
}

// After a start, what ran out while the server was off goes before anything else that's due.
pub fn wait_until_caught_up() {
  while next_chore(database.state(), Clock.now()) is not none {
    if tasks.sleep(100ms) is not :woke { return }  // The server is stopping.
  }
}
