// Asking a question, sending one on or moving one takes a *use*. Each person has only so many a
// day, so that nobody can fill every inbox.
import calls { CallError }
import ../share/limits { no_uses_left }
import ./rows/uses { Uses }
import ./rules
import ./state { State }

const uses_per_day = 20
const use_lasts = 24h

pub fn take_use(edit db: State, user_id: Str, now: Moment) {
  claim succeeds == rules.has_a_use_left(old db, user_id, now)
  claim if succeeds { rules.takes_a_use(old db, db, user_id, now) }

  times = (db.uses.get(user_id)?.times else []).filter(at => now < at + use_lasts)
  if times.size >= uses_per_day and times.min() is some(oldest) {
    fail refusal(oldest + use_lasts, now)
  }

  db.uses.put(user_id, Uses { times: times + [now] })
}

// Only the page knows the person's time zone, so site/src/out_of_uses.stet rewrites the time. It
// relies on that being the message's last word, before the full stop.
fn refusal(until: Moment, now: Moment) -> CallError {
  why = "You've asked or sent on {uses_per_day} times in the last 24 hours."
  calls.forbidden("{why} You can go on in {roughly(until - now)}, at {until}.")
    .with_code(no_uses_left)
}

// This rounds to the nearest hour, since the exact time is given too.
fn roughly(wait: Duration) -> Text {
  minutes = wait.ms().ceil_div(60_000)
  if minutes < 60 { return minutes.with_noun("minute", "minutes") }
  ((minutes + 30) / 60).with_noun("hour", "hours")
}

expect [1ms, 59m, 59m + 1ms, 89m, 90m, 23h - 5s].map(roughly)
  == ["1 minute", "59 minutes", "1 hour", "1 hour", "2 hours", "23 hours"]
