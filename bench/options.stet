// Searches a year for the rehearsals that nearly all of sixty singers can make. It checks the
// answers against the plain search, and then times a few thousand searches with up to six absent.

import choir { Choir, SectionLimit, Span }
import random
import ./harness { WrongAnswer, four_sections, january, numbered, report, time_taken, year_from }
import /tests/calls { options }
import /tests/plain { Search, Singer }

const singer_count = 60
const checked_count = 28
const search_count = 3000
const time_allowed = 5s

// The singer is free from about six until about eleven, but is busy one evening in fourteen and
// away for a fortnight.
fn made_up_singer(edit rng: random.Rng, name: Str, year: Span) -> Singer {
  var free = List<Span>()
  for day in 0..365 {
    evening = year.start + day * 24h + 17h + rng.below(90) * 1m
    if rng.below(14) > 0 {
      free.push(Span { start: evening, end: evening + 4h + rng.below(120) * 1m })
    }
  }

  away = year.start + rng.below(365 - 14) * 24h
  Singer { name, free, busy: [Span { start: away, end: away + 14 * 24h }] }
}

// Any 28 numbers in a row give each limit from 0 to 6 with each kind of search.
fn search_number(number: Int, names: [Text]) -> Search {
  search = Search { length: 30m + number % 43 * 5m, most_absent: number % 7 }
  section_limits = four_sections.map(section => SectionLimit { section, most_absent: 2 })
  match number % 4 {
    0 => search
    1 => Search { ..search, section_limits }
    2 => Search { ..search, required: names[..2], section_limits }
    else => Search { ..search, only: names[10..], required: names[..1] }
  }
}

fn main() {
  year = year_from(january(1))
  names = numbered("singer", singer_count)
  var rng = random.new(2027), singers = List<Singer>(), made = Choir(year)
  for number, name in names {
    singer = made_up_singer(edit rng, name, year)
    section = four_sections[number % four_sections.size]
    made.add_singer(name, singer.free, singer.busy, section)
    singers.push(Singer { ..singer, section })
  }

  everyone = plain.attendees(year, singers)
  for number in 0..checked_count {
    search = search_number(number, names)
    if options(made, search) != plain.options(year, everyone, search) {
      fail WrongAnswer { what: "search {number}" }
    }
  }

  var found = 0
  taken = time_taken(() => {
    for number in 0..search_count { found += options(made, search_number(number, names)).size }
  })

  report("{search_count} searches found {found.with_commas()} options", taken, time_allowed)
}
