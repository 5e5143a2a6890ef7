// What someone is told when they've asked or sent on as often as they may.
import calls { CallError }
import locale
import time
import ../../share/limits { no_uses_left }

// Gives the time when they can go on as their own clock shows it. Other errors are left alone.
pub fn with_local_time(error: CallError) -> CallError {
  if error.code != no_uses_left { return error }
  CallError { ..error, message: ending_in_local_time(error.message) else error.message }
}

fn ending_in_local_time(message: Str) -> Text? {
  (rest, last_word) = (try message.strip_suffix(".")).cut_last(' ')
  until = try time.parse(try last_word)
  local = time.time_of_day(until + try locale.utc_offset(until))
  "{rest} {local.hour.zero_pad(2)}:{local.minute.zero_pad(2)}."
}
