// Times searches for options whose limits are loose, or many. Then it draws searches of all kinds,
// and checks that limits which rule nothing more out don't change their speed much.

import choir { Choir, Option, SectionLimit, Span }
import random
import ./harness { TooSlow, WrongAnswer, four_sections, numbered, report, time_taken, year_from }
import /tests/calls { options }
import /tests/plain { Search }

// One way of asking for some options may take this many times as long as another, after some time
// to read its limits.
const most_slowdown = 3
const time_per_limit = 1us

// The singers take the sections in turn. Singer `n` is free on most evenings of a year, and is away
// on each day that's a multiple of `n + 2`.
fn made_up_choir(size: Size, sections: [Text]) -> Choir {
  year = year_from(Moment.epoch())
  var made = Choir(year)
  for n, name in numbered("singer", size) {
    var free = List<Span>()
    for day in 0..365 {
      if day % (n + 2) == 0 { continue }

      midnight = year.start + day * 24h
      free.push(Span {
        start: midnight + 17h + (n + day) % 19 * 5m,
        end: midnight + 21h + (n + 2 * day) % 23 * 5m,
      })
    }

    made.add_singer(name, free, section: sections[n % sections.size])
  }

  made
}

fn limits(sections: [Text], most_absent: Int) -> List<SectionLimit> {
  sections.map(section => SectionLimit { section, most_absent })
}

// A search has to find `count` options, which are those of `same_as`.
data Case {
  title: Text,
  search: Search,
  same_as: Search,
  count: Int,
  repeats: Int = 3000,
  time_allowed: Duration = 5s,
}

fn time_case(made: Choir, case: Case) {
  if options(made, case.search) != options(made, case.same_as) {
    fail WrongAnswer { what: case.title }
  }

  taken = time_taken(() => {
    for _ in 0..case.repeats {
      if options(made, case.search).size != case.count { fail WrongAnswer { what: case.title } }
    }
  })

  report("{case.title}: {case.repeats.with_noun("search", "searches")}", taken, case.time_allowed)
}

fn cases_for_sixty() -> List<Case> {
  singers = numbered("singer", 60)
  anyone = Search { length: 2h, most_absent: 60 }
  one_each = Search { ..anyone, section_limits: limits(four_sections, 1) }
  most_required = Search { ..anyone, required: singers[4..] }
  [
    Case {
      title: "one absent from each section",
      search: one_each,
      same_as: Search { ..one_each, most_absent: 4 },
      count: 309,
    },
    Case {
      title: "no tenor absent",
      search: Search { ..anyone, section_limits: limits(["tenor"], 0) },
      same_as: Search { ..anyone, required: List.filled_by(15, n => singers[4 * n + 2]) },
      count: 450,
    },
    Case {
      title: "56 required",
      search: most_required,
      same_as: Search { ..most_required, most_absent: 4 },
      count: 103,
    },
  ]
}

fn festival_case(sections: [Text]) -> Case {
  anyone = Search { length: 2h, most_absent: 1000 }
  Case {
    title: "500 limits that rule nothing out",
    search: Search { ..anyone, section_limits: limits(sections, 2) },
    same_as: anyone,
    count: 15_289,
    repeats: 1,
    time_allowed: 2s,
  }
}

// It has no overall limit. It asks up to 128 singers, and often only a few of a large choir.
fn any_search(edit rng: random.Rng, singers: [Text], sections: [Text]) -> Search {
  asked = rng.sample(singers, min(singers.size, 2 << rng.below(7)))
  limited = rng.sample(sections, rng.below(min(sections.size, 50) + 1))
  Search {
    length: rng.between(6, 48) * 5m,
    most_absent: singers.size,
    only: asked,
    required: if rng.chance(0.3) { asked[..rng.below(asked.size)] } else { [] },
    section_limits: if rng.chance(0.7) { limits(limited, rng.below(3)) } else { [] },
  }
}

data Way { name: Text, search: Search }

// Returns the search, and others that add only limits which all of its options meet.
fn ways_to_ask(search: Search, found: [Option], singers: [Text], sections: [Text]) -> List<Way> {
  var section_numbers = Map<Text, Int>()
  for n, name in singers { section_numbers[name] = n % sections.size }

  var most_absent = 0, tightest = limits(sections, 0)
  for option in found {
    most_absent = max(most_absent, option.absent.size)
    for number, absent in option.absent.group_by(name => section_numbers[name]) {
      tightest[number].most_absent = max(tightest[number].most_absent, absent.size)
    }
  }

  given = search.section_limits
  [
    Way { name: "as it was drawn", search },
    Way { name: "with the tightest overall limit", search: Search { ..search, most_absent } },
    limited_by("with the tightest limit on each section", search, given + tightest),
    limited_by("with the tightest limit on one section", search, given + tightest[..1]),
    limited_by(
      "with a loose limit on each section",
      search,
      given + limits(sections, singers.size),
    ),
    limited_by("with each limit 20 times", search, given.flat_map(limit => List.filled(20, limit))),
  ]
}

fn limited_by(name: Str, search: Search, take section_limits: List<SectionLimit>) -> Way {
  Way { name, search: Search { ..search, section_limits } }
}

// Returns each way's best time. They take turns, so that a busy machine slows them all alike.
fn best_times(made: Choir, ways: [Way]) -> List<Duration> {
  var best = List.filled(ways.size, 1h)
  for _ in 0..9 {
    for index, way in ways {
      best[index] = min(best[index], time_taken(() => { _ = options(made, way.search) }))
    }
  }

  best
}

// Draws searches of one choir, and returns how many ways of asking for them were too slow.
fn count_slow_ways(edit rng: random.Rng, size: Size, section_count: Size) -> Int {
  title = "{size} singers in {section_count.with_noun("section", "sections")}"
  singers = numbered("singer", size)
  sections = numbered("section", section_count)
  made = made_up_choir(size, sections)

  var slow = 0
  for _ in 0..15 {
    search = any_search(edit rng, singers, sections)
    found = options(made, search)
    ways = ways_to_ask(search, found, singers, sections)
    for way in ways {
      if options(made, way.search) != found { fail WrongAnswer { what: "{title}, {way.name}" } }
    }

    times = best_times(made, ways)
    fastest = times.min() else panic("there's always a way to ask")
    for index, way in ways {
      if times[index] > most_slowdown * fastest + way.search.section_limits.size * time_per_limit {
        Console.print("{title}: a search took {times[index]} {way.name}, and {fastest} at best")
        slow += 1
      }
    }
  }

  slow
}

fn main() {
  pairs = numbered("section", 500)
  sixty = made_up_choir(60, four_sections)
  festival = made_up_choir(1000, pairs)

  for case in cases_for_sixty() { time_case(sixty, case) }
  time_case(festival, festival_case(pairs))

  var rng = random.new(2027), slow = 0
  for (size, section_count) in [
    (60, 1),
    (60, 4),
    (60, 60),
    (1000, 500),
    (10_000, 4),
    (10_000, 200),
  ] {
    slow += count_slow_ways(edit rng, size, section_count)
  }

  if slow > 0 {
    fail TooSlow { what: slow.with_noun("way of asking", "ways of asking") }
  }
}
