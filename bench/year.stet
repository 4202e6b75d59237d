// Searches a year of sixty made-up calendars. It checks the answers against the plain search, for
// every length up to 25 hours, and then times a few thousand searches.

import choir { Choir, Span }
import random
import ./harness { WrongAnswer, january, numbered, report, time_taken, year_from }
import /tests/plain { Singer }

const singer_count = 60
const search_count = 5000
const time_allowed = 5s

// The singer is free from about six each evening until after midnight, and all through one week of
// the summer, apart from some appointments.
fn made_up_singer(edit rng: random.Rng, name: Str, year: Span) -> Singer {
  summer = year.start + 200 * 24h
  var free: List<Span> = [Span { start: summer, end: summer + 7 * 24h }], busy = List<Span>()
  for day in 0..365 {
    evening = year.start + day * 24h + 17h + rng.below(90) * 1m
    free.push(Span { start: evening, end: evening + 7h + rng.below(90) * 1m })
  }

  for _ in 0..20 {
    start = year.start + rng.below(365 * 24 * 60) * 1m
    busy.push(Span { start, end: start + rng.below(240) * 1m })
  }

  Singer { name, free, busy }
}

// `singers` are those who have to be there.
fn check_answers(made: Choir, year: Span, singers: [Singer], only: [Text]?) {
  slots = plain.shared_slots(year, singers)
  for slot_count in 1..=300 {
    length = slot_count * 5m
    starts_agree = made.starts(length, only) == plain.starts(slots, length)
    stretches_agree = made.stretches(length, only) == plain.stretches(slots, length)
    if not (starts_agree and stretches_agree) {
      fail WrongAnswer { what: "a length of {length / 1m} minutes" }
    }
  }
}

// `search` returns how many results it found for a length, which is from 30 minutes to 4 hours.
fn time_searches<E>(title: Str, search: fn(Duration) -> Int fails E) {
  var found = 0
  taken = time_taken(() => {
    for number in 0..search_count { found += search(30m + number % 43 * 5m) }
  })

  report("{search_count} searches found {found.with_commas()} {title}", taken, time_allowed)
}

fn main() {
  year = year_from(january(1))
  names = numbered("singer", singer_count)
  var rng = random.new(2027), singers = List<Singer>(), made = Choir(year)
  for name in names {
    singer = made_up_singer(edit rng, name, year)
    made.add_singer(singer.name, singer.free, singer.busy)
    singers.push(singer)
  }

  // A search for everyone reads the kept copy of the shared slots, and one by name combines the
  // sets.
  check_answers(made, year, singers, only: none)
  check_answers(made, year, singers, only: names)
  check_answers(made, year, singers[..3], only: names[..3])
  time_searches("stretches", length => made.stretches(length).size)
  time_searches("starts", length => made.starts(length).size)
  time_searches("starts by name", length => made.starts(length, only: names).size)
}
