// Saying that one is away, and coming back. Each of these acts only on whoever calls it.
import calls
import time
import tzdata
import server/backend { Tx, User }
import ./access
import ./availability
import ./state { State }

const most_days_ahead = 365

// This also changes the day for someone who is already away. `zone` is a name such as Asia/Kolkata.
export mutation until(user: User, edit db: State, edit tx: Tx, zone: Text, day: time.Date) {
  availability.send_away(edit db, edit tx, user.id, :until(day, back_at(day, zone, tx.now)))
}

fn back_at(day: time.Date, zone_name: Str, now: Moment) -> Moment {
  local =
    tzdata.load(zone_name) else fail calls.invalid("Your device's time zone isn't known here.")
  days_ahead = Int(day.day_number()) - local.to_local(now).date.day_number()
  if not 1 <= days_ahead <= most_days_ahead {
    fail calls.invalid("Choose a day from tomorrow to {most_days_ahead} days ahead.", field: "day")
  }

  local.start_of_day(day)
}

export mutation come_back(user: User, edit db: State, edit tx: Tx) {
  if access.own_helper(db, user).away is none { return }
  availability.bring_back(edit db, edit tx, [user.id])
}
