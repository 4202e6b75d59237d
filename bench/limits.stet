// Times searches for options whose limits are loose, or many.

import choir { Choir, Option, SectionLimit, Span }
import /tests/plain { Search }

const four_sections: List<Text> = ["soprano", "alto", "tenor", "bass"]

data WrongAnswer { title: Text }
data TooSlow { count: Int }

fn numbered(word: Str, count: Size) -> List<Text> { List.filled_by(count, n => "{word} {n}") }

// The singers take the sections in turn. Singer `n` is free on most evenings of a year, and is away
// on each day that's a multiple of `n + 2`.
fn made_up_choir(size: Size, sections: [Text]) -> Choir {
  new_year = Moment.epoch()
  var made = Choir(Span { start: new_year, end: new_year + 365 * 24h })
  for n, name in numbered("singer", size) {
    var free = List<Span>()
    for day in 0..365 {
      if day % (n + 2) == 0 { continue }

      midnight = new_year + day * 24h
      free.push(Span {
        start: midnight + 17h + (n + day) % 19 * 5m,
        end: midnight + 21h + (n + 2 * day) % 23 * 5m,
      })
    }

    made.add_singer(name, free, section: sections[n % sections.size])
  }

  made
}

fn limits(sections: [Text], most_absent: Int) -> List<SectionLimit> {
  sections.map(section => SectionLimit { section, most_absent })
}

fn options(made: Choir, search: Search) -> List<Option> {
  made.options(
    search.length, search.most_absent, search.only, search.required, search.section_limits,
  )
}

// A search has to find `count` options, which are those of `same_as`.
data Case {
  title: Text,
  search: Search,
  same_as: Search,
  count: Int,
  repeats: Int = 3000,
  time_allowed: Duration = 5s,
}

fn is_in_time(made: Choir, case: Case) -> Bool {
  if options(made, case.search) != options(made, case.same_as) {
    fail WrongAnswer { title: case.title }
  }

  began = Clock.monotonic()
  for _ in 0..case.repeats {
    if options(made, case.search).size != case.count { fail WrongAnswer { title: case.title } }
  }

  taken = Clock.monotonic() - began
  Console.print("{case.title}: {case.repeats.with_noun("search", "searches")} in {taken}")
  taken < case.time_allowed
}

fn cases_for_sixty() -> List<Case> {
  singers = numbered("singer", 60)
  anyone = Search { length: 2h, most_absent: 60 }
  one_each = Search { ..anyone, section_limits: limits(four_sections, 1) }
  most_required = Search { ..anyone, required: singers[4..] }
  [
    Case {
      title: "one absent from each section",
      search: one_each,
      same_as: Search { ..one_each, most_absent: 4 },
      count: 309,
    },
    Case {
      title: "no tenor absent",
      search: Search { ..anyone, section_limits: limits(["tenor"], 0) },
      same_as: Search { ..anyone, required: List.filled_by(15, n => singers[4 * n + 2]) },
      count: 450,
    },
    Case {
      title: "56 required",
      search: most_required,
      same_as: Search { ..most_required, most_absent: 4 },
      count: 103,
    },
  ]
}

fn festival_case(sections: [Text]) -> Case {
  anyone = Search { length: 2h, most_absent: 1000 }
  Case {
    title: "500 limits that rule nothing out",
    search: Search { ..anyone, section_limits: limits(sections, 2) },
    same_as: anyone,
    count: 15_289,
    repeats: 1,
    time_allowed: 2s,
  }
}

fn main() {
  pairs = numbered("section", 500)
  sixty = made_up_choir(60, four_sections)
  festival = made_up_choir(1000, pairs)

  var slow = cases_for_sixty().count(case => not is_in_time(sixty, case))
  if not is_in_time(festival, festival_case(pairs)) { slow += 1 }
  if slow > 0 { fail TooSlow { count: slow } }
}
