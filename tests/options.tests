// Examples of the search for rehearsals that nearly everyone can make.

import choir { Choir, Option, Span }

// Returns a time on Monday 1 March 2027, in UTC. Hour 24 begins the Tuesday.
fn at(hour: Int, minute: Int = 0) -> Moment {
  Moment.from_seconds(1_803_859_200) + hour * 1h + minute * 1m
}

fn hours(start: Int, end: Int) -> Span { Span { start: at(start), end: at(end) } }

fn option(start: Moment, end: Moment, without: [Text] = []) -> Option {
  Option { span: Span { start, end }, absent: without }
}

fn trio() -> Choir {
  var made = Choir(hours(0, 24))
  made.add_singer("Ann", [hours(18, 22)], section: "soprano")
  made.add_singer("Bo", [hours(18, 21)], section: "tenor")
  made.add_singer("Cy", [hours(19, 22)], section: "tenor")
  made
}

test "a new option begins wherever the absent singers change" {
  expect trio().options(2h, most_absent: 1) == [
    option(at(18), at(20, 55), without: ["Cy"]),
    option(at(19), at(21)),
    option(at(19, 5), at(22), without: ["Bo"]),
  ]
  expect trio().options(2h, most_absent: 0) == [option(at(19), at(21))]
}

test "someone who misses any of a rehearsal is absent from it" {
  var made = Choir(hours(0, 24))
  made.add_singer("Ann", [hours(18, 22)])
  made.add_singer("Bo", [hours(18, 20)])
  made.add_singer("Cy", [hours(20, 22)])
  expect made.options(3h, most_absent: 1) == []
  expect made.options(3h, most_absent: 2) == [option(at(18), at(22), without: ["Bo", "Cy"])]
}

test "an option has the rounded length, and can cross midnight" {
  night = hours(22, 25)
  var made = Choir(night)
  made.add_singer("Ann", [night])
  made.add_singer("Bo", [night], busy: [Span { start: at(23, 58), end: at(23, 59) }])
  expect made.options(56m, most_absent: 1) == [
    option(at(22), at(23, 55)),
    option(at(23), at(24, 55), without: ["Bo"]),
    option(at(24), at(25)),
  ]
}

test "if everyone may be absent, even the times when nobody is free are options" {
  var made = Choir(hours(0, 24))
  expect made.options(2h, most_absent: 1) == [option(at(0), at(24))]

  made.add_singer("Ann", [hours(18, 20)])
  expect made.options(2h, most_absent: each(1, Int.max_value())) == [
    option(at(0), at(19, 55), without: ["Ann"]),
    option(at(18), at(20)),
    option(at(18, 5), at(24), without: ["Ann"]),
  ]
}

test "no option runs past the calendar's end" {
  expect trio().options(24h, most_absent: 3)
    == [option(at(0), at(24), without: ["Ann", "Bo", "Cy"])]
  expect trio().options(each(24h + 1us, Duration.from_ms(Int.max_value())), most_absent: 3) == []
  expect Choir(hours(9, 9)).options(5m, most_absent: 0) == []
}

test "absent singers are listed once each, in order of character code" {
  names: List<Text> = ["😀", "ann", "Ｚ", "Émile", "Zoe", "", "Ann", "An"]
  var made = Choir(hours(0, 24))
  for name in names { made.add_singer(name, []) }

  everyone = option(at(0), at(24), without: ["", "An", "Ann", "Zoe", "ann", "Émile", "Ｚ", "😀"])
  expect made.options(1h, most_absent: 8) == [everyone]
  expect made.options(1h, most_absent: 8, only: names + names) == [everyone]
  expect made.options(1h, most_absent: 0, only: []) == [option(at(0), at(24))]
}

test "a refusal names what was wrong" {
  expect trio().options(0s, most_absent: 1) fails :length_not_positive(0s)
  expect trio().options(2h, most_absent: -1) fails :negative_limit(-1)
  expect trio().options(25h, most_absent: 1, only: ["Ann", "Di"]) fails :unknown_singer("Di")
  expect "{choir.BadLimit.negative_limit(-1)}" == "the most who may be absent can't be -1"
}
