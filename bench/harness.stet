// What the benchmarks share: a year's calendar, a stopwatch, and the two ways to fail.

import choir { Span }
import time

pub const four_sections: List<Text> = ["soprano", "alto", "tenor", "bass"]

pub data WrongAnswer { what: Text }
pub data TooSlow { what: Text }

pub fn year_from(start: Moment) -> Span { Span { start, end: start + 365 * 24h } }

// Returns the midnight that begins this day of January 2027, in UTC.
pub fn january(day: Int) -> Moment {
  time.Date { year: 2027, month: 1, day: 1 }.start_of_day() + (day - 1) * 24h
}

// Returns names such as "singer 0" and "singer 1".
pub fn numbered(word: Str, count: Size) -> List<Text> { List.filled_by(count, n => "{word} {n}") }

pub fn time_taken<E>(run: fn() fails E) -> Duration {
  began = Clock.monotonic()
  run()
  Clock.monotonic() - began
}

// Prints how long a run took, and fails unless that's less than it's allowed.
pub fn report(what: Str, taken: Duration, allowed: Duration) {
  Console.print("{what} in {taken}")
  if taken >= allowed { fail TooSlow { what } }
}
