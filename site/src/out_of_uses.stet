// What someone is told when they've asked, sent on or moved as often as they may.
import calls { CallError }
import locale
import time
import ../../share/limits { no_uses_left }

// Makes a call that takes a use. If there's none left, the refusal gives the time when they can go
// on as their own clock shows it. Other errors are left alone.
pub fn taking_a_use<T>(call: fn() -> T fails CallError) -> T {
  call() catch error {
    if error.code != no_uses_left { fail error }
    fail CallError { ..error, message: ending_in_local_time(error.message) else error.message }
  }
}

// `refusal`, in src/daily_uses.stet, writes this message, and ends it with a time in UTC, as in
// "at 2027-03-02T09:00:00Z."
fn ending_in_local_time(message: Str) -> Text? {
  (rest, last_word) = (try message.strip_suffix(".")).cut_last(' ')
  until = try time.parse(try last_word)
  local = time.time_of_day(until + try locale.utc_offset(until))
  "{rest} {local.hour.zero_pad(2)}:{local.minute.zero_pad(2)}."
}
