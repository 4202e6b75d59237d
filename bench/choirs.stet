// Times a calendar app's work for many choirs, which all stay in memory. Each has sixty singers and
// a year's calendar. It's loaded and then searched 3,000 times, and a singer's availability is
// replaced after every 20 searches. Making up the input isn't timed, and reading the results is.
//
// The argument is the number of choirs. The checksum should be the same in every version.

import choir { Choir, Span }
import random
import ./harness { january, numbered, time_taken, year_from }
import /tests/plain { Singer }

const singer_count = 60
const search_count = 3000
const searches_per_update = 20

// This is a Monday.
const first_day = january(4)

// How much a choir's singers have in common: the odds that one keeps an evening free, how much the
// hours at which they get home differ, and how long their evenings are at the least.
table Habits | attendance: F64 | spread: Duration | evening: Duration {
  close      | 0.998           | 30m              | 4h + 30m
  mixed      | 0.98            | 90m              | 4h
  scattered  | 0.9             | 3h               | 2h
}

data Search { length: Duration, wants_starts: Bool, only: List<Text>? }

// Half of the results are whole slots, and half are to the minute.
fn up_to(edit rng: random.Rng, most: Duration) -> Duration {
  step = if rng.chance(0.5) { 5m } else { 1m }
  rng.below(most / step + 1) * step
}

fn made_up_singer(edit rng: random.Rng, name: Str, year: Span, habits: Habits) -> Singer {
  home = 17h + up_to(edit rng, habits.spread)
  var free = List<Span>(), busy = List<Span>()
  for day in 0..365 {
    midnight = year.start + day * 24h
    if day % 7 >= 5 and rng.chance(habits.attendance) {
      start = midnight + home - 8h + up_to(edit rng, 1h)
      free.push(Span { start, end: start + habits.evening + up_to(edit rng, 4h) })
    }

    if rng.chance(habits.attendance) {
      start = midnight + home + up_to(edit rng, 30m)
      free.push(Span { start, end: start + habits.evening + up_to(edit rng, 1h) })
    }
  }

  for _ in 0..rng.between(20, 200) {
    start = year.start + up_to(edit rng, 365 * 24h)
    busy.push(Span { start, end: start + 15m + up_to(edit rng, 2h) })
  }

  if rng.chance(0.5) { busy.sort_by(span => span.start) } else { rng.shuffle(edit free) }
  Singer { name, free, busy }
}

fn made_up_search(edit rng: random.Rng, names: [Text]) -> Search {
  Search {
    length: 30m + up_to(edit rng, 3h + 30m),
    wants_starts: rng.chance(0.5),
    only: if rng.chance(0.5) { rng.sample(names, rng.between(4, 30)) } else { none },
  }
}

data Totals {
  starts: Int = 0,
  stretches: Int = 0,
  checksum: Int = 0,
  loading: Duration = 0s,
  searching: Duration = 0s,
  updating: Duration = 0s,
}

fn Totals.search(edit self, made: Choir, search: Search) {
  var sum = 0
  if search.wants_starts {
    starts = made.starts(search.length, search.only)
    for start in starts { sum = sum +% start.micros() }
    @starts += starts.size
  } else {
    stretches = made.stretches(search.length, search.only)
    for span in stretches { sum = sum +% span.start.micros() +% 3 *% span.end.micros() }
    @stretches += stretches.size
  }

  @checksum = @checksum *% 31 +% sum
}

fn Totals.run_choir(edit self, edit rng: random.Rng, habits: Habits) -> Choir {
  year = year_from(first_day)
  names = numbered("singer", singer_count)

  var made = Choir(year)
  for name in names {
    singer = made_up_singer(edit rng, name, year, habits)
    @loading += time_taken(() => made.add_singer(singer.name, singer.free, singer.busy))
  }

  for _ in 0..search_count / searches_per_update {
    var searches = List<Search>()
    for _ in 0..searches_per_update { searches.push(made_up_search(edit rng, names)) }
    singer = made_up_singer(edit rng, names[rng.below(names.size)], year, habits)

    searching = time_taken(() => {
      for search in searches { @search(made, search) }
    })

    @searching += searching
    @updating += time_taken(() => made.update_singer(singer.name, singer.free, singer.busy))
  }

  made
}

fn main() {
  choir_count = Env.args().first()?.to_int() else 300
  var rng = random.new(2027), totals = Totals {}, choirs = List<Choir>()
  for number in 0..choir_count {
    choirs.push(totals.run_choir(edit rng, Habits.all[number % Habits.all.size]))
  }

  Console.print("{choirs.size} choirs: {totals.starts} starts, {totals.stretches} stretches")
  Console.print("checksum {totals.checksum}")
  Log.line("loading {totals.loading}, searching {totals.searching}, updating {totals.updating}")
  Log.line("in all {totals.loading + totals.searching + totals.updating}")
}
