// One change only sends out so many waiting questions. If that leaves helpers with room, this job
// carries on with them a moment later.
import json { Json }
import server/jobs
import server/saved_state { Tx }
import ./routing
import ./state { State, database }

data Leftover { with_room: List<Text> }

Leftover is Json { is_saved = true }

data Leftovers {}

Leftovers is jobs.Queue {
  name = "leftovers"
  Value = Leftover
}

pub fn add(edit tx: Tx, take with_room: List<Text>) {
  Leftovers {}.add(edit tx, "", Leftover { with_room })
}

// Runs those jobs until the server stops. They call no service, so all their work is in saving.
pub fn fill_all() {
  Leftovers {}.run(database, :one_peer, _ => (), fill_places, options: jobs.Options {
    give_up: :not_ever,
  })
}

fn fill_places(edit db: State, edit tx: Tx, leftover: Leftover, _: ()) {
  routing.send_waiting_questions(edit db, edit tx, leftover.with_room)
}
