import random
import time
import ./tests/monday { span }

// Returns a time in January 2027, in UTC.
fn jan(day: Int, hour: Int, minute: Int = 0) -> Moment {
  new_year = time.parse("2027-01-01T00:00:00Z") else panic("a valid time")
  new_year + (day - 1) * 24h + hour * 1h + minute * 1m
}

fn january() -> Span { span(jan(1, 0), jan(32, 0)) }

test "a rehearsal starts only when every singer can stay to its end" {
  var choir = Choir(january())
  choir.add_singer("Ann", [span(jan(4, 18), jan(4, 21))])
  choir.add_singer("Bo", [span(jan(4, 18, 50), jan(4, 22)), span(jan(5, 18), jan(5, 22))])
  expect choir.starts(2h) == [jan(4, 18, 50), jan(4, 18, 55), jan(4, 19)]
  expect choir.starts(2h + 10m) == [jan(4, 18, 50)]
  expect choir.starts(2h + 11m) == []
}

test "a rehearsal can cross midnight, even if each day is given separately" {
  var choir = Choir(january())
  choir.add_singer("Ann", [span(jan(5, 0), jan(5, 1)), span(jan(4, 23), jan(5, 0))])
  expect choir.starts(2h) == [jan(4, 23)]
}

test "a rehearsal can straddle two storage words" {
  // The second word begins with slot 64, at 5:20.
  var choir = Choir(january())
  choir.add_singer("Ann", [span(jan(1, 5, 15), jan(1, 5, 25))])
  expect choir.starts(10m) == [jan(1, 5, 15)]
}

test "no rehearsal runs outside the calendar, even if the singers are free there" {
  var choir = Choir(span(jan(4, 17, 58), jan(4, 20, 9)))
  choir.add_singer("Ann", [january()])
  expect choir.starts(2h) == [jan(4, 18), jan(4, 18, 5)]
  expect choir.starts(3h) == []
}

test "free spans that meet inside a slot cover it, and ones that nearly meet don't" {
  var choir = Choir(january())
  choir.add_singer("Ann", [span(jan(4, 9), jan(4, 9, 32)), span(jan(4, 9, 32), jan(4, 10))])
  expect choir.starts(1h) == [jan(4, 9)]

  choir.add_singer("Bo", [span(jan(4, 9), jan(4, 9, 32)), span(jan(4, 9, 32) + 1us, jan(4, 10))])
  expect choir.starts(30m) == [jan(4, 9)]
}

test "a moment's business takes the whole slot" {
  var choir = Choir(span(jan(4, 9), jan(4, 9, 15)))
  choir.add_singer("Ann", [january()], busy: [span(jan(4, 9, 7), jan(4, 9, 7) + 1us)])
  expect choir.starts(5m) == [jan(4, 9), jan(4, 9, 10)]
}

test "with no singers the whole calendar is open, and one who's never free closes it" {
  var choir = Choir(span(jan(4, 9), jan(4, 9, 15)))
  expect choir.starts(10m) == [jan(4, 9), jan(4, 9, 5)]
  choir.add_singer("Ann", [])
  expect choir.starts(5m) == []
}

test "a calendar with no whole slot has no openings" {
  expect Choir(span(jan(4, 9, 1), jan(4, 9, each(1, 4, 9)))).starts(1m) == []
}

test "bad input is refused, and changes nothing" {
  backward = span(jan(5, 0), jan(4, 0))
  expect Choir(backward) fails :backward_span(_)

  var choir = Choir(january())
  choir.add_singer("Ann", [span(jan(4, 18), jan(4, 20))])
  expect choir.add_singer("Ann", [january()]) fails :duplicate_singer("Ann")
  expect choir.add_singer("Bo", [backward]) fails :backward_span(_)
  expect choir.add_singer("Bo", [], busy: [backward]) fails :backward_span(_)
  expect choir.starts(each(0s, -5m)) fails :length_not_positive(_)
  expect choir.starts(2h) == [jan(4, 18)]
}

test "a stretch is all of the shared time, and one that's too short is left out" {
  var choir = Choir(january())
  choir.add_singer("Ann", [span(jan(4, 18), jan(6, 21)), span(jan(31, 21), jan(33, 0))])
  choir.add_singer("Bo", [january()], busy: [
    span(jan(4, 19), jan(4, 22)),
    span(jan(5, 2), jan(31, 0)),
  ])
  expect choir.stretches(2h) == [span(jan(4, 22), jan(5, 2)), span(jan(31, 21), jan(32, 0))]
  expect choir.stretches(4h) == [span(jan(4, 22), jan(5, 2))]
  expect choir.stretches(0s) fails :length_not_positive(_)
}

test "the earliest and latest times that there are can be searched" {
  earliest = try Moment.checked_from_micros(-(1 << 59))
  latest = try Moment.checked_from_micros(1 << 59)
  days = each(span(earliest, earliest + 24h), span(latest - 24h, latest))

  var choir = Choir(days)
  choir.add_singer("Ann", [span(earliest, latest)])
  expect choir.stretches(2h) == [span(days.start.round_up(5m), days.end.round_down(5m))]
  expect choir.starts(5m) == List.filled_by(287, slot => days.start.round_up(5m) + slot * 5m)
  expect choir.stretches(latest - earliest) == []
  expect choir.options(2h, most_absent: 1).map(option => option.span) == choir.stretches(2h)
  expect Choir(span(latest, latest)).stretches(5m) == []
}

test "a singer who isn't in the choir can't be updated or removed" {
  var choir = Choir(january())
  choir.add_singer("Ann", [span(jan(4, 18), jan(4, 20))])
  expect choir.update_singer("ann", [january()]) fails :unknown_singer("ann")
  expect choir.remove_singer("Bo") fails :unknown_singer("Bo")
  expect choir.update_singer("Ann", [span(jan(5, 0), jan(4, 0))]) fails :backward_span(_)
  expect choir.starts(2h) == [jan(4, 18)]
}

test "each problem says what's wrong" {
  expect "{Problem.duplicate_singer("Ann")}" == "the choir already has a singer named Ann"
  expect "{Problem.unknown_singer("Bo")}" == "the choir has no singer named Bo"
  expect "{Problem.length_not_positive(-5m)}" == "a rehearsal can't last -300s"
  expect "{Problem.backward_span(span(jan(2, 0), jan(1, 0)))}"
    == "the span from 2027-01-02T00:00:00.000Z to 2027-01-01T00:00:00.000Z ends before it starts"
}

test "a search can be for only some of the singers" {
  var choir = Choir(january())
  choir.add_singer("Ann", [span(jan(4, 18), jan(4, 21))])
  choir.add_singer("Bo", [span(jan(4, 19), jan(4, 22))])
  choir.add_singer("Cy", [])
  expect choir.starts(2h) == []
  expect choir.starts(2h, only: ["Bo", "Ann", "Bo"]) == [jan(4, 19)]
  expect choir.stretches(2h, only: ["Bo"]) == [span(jan(4, 19), jan(4, 22))]
  expect choir.stretches(2h, only: []) == [january()]
  expect choir.starts(2h, only: ["Ann", "Di"]) fails :unknown_singer("Di")
}

fn Choir.section_list(self) -> List<Text?> { @singers.keys().map(name => @sections.of(name)) }

test "a section outlasts new availability, and goes when it's cleared or its singer leaves" {
  var choir = Choir(january())
  choir.add_singer("Ann", [span(jan(4, 18), jan(4, 21))], section: "alto")
  choir.add_singer("Bo", [span(jan(4, 19), jan(4, 22))])
  expect choir.section_list() == ["alto", none]

  // The new day repacks both singers.
  choir.set_section("Bo", "tenor")
  choir.update_singer("Ann", [span(jan(4, 18), jan(4, 21)), span(jan(9, 18), jan(9, 21))])
  expect choir.section_list() == ["alto", "tenor"]

  choir.set_section("Ann", none)
  expect choir.set_section("Di", "alto") fails :unknown_singer("Di")
  expect choir.add_singer("Bo", [], section: "bass") fails :duplicate_singer("Bo")
  expect choir.section_list() == [none, "tenor"]
  expect choir.starts(2h) == [jan(4, 19)]

  choir.remove_singer("Bo")
  choir.add_singer("Bo", [])
  expect choir.section_list() == [none, none]
}

test "a large choir keeps its answers while each singer brings a new time" {
  own_time =
    List.filled_by(large_choir + 20, number => { span(jan(2, 4 * number), jan(2, 4 * number + 1)) })

  shared = span(jan(1, 18), jan(1, 20))
  var choir = Choir(january())
  for number, own in own_time {
    choir.add_singer("singer {number}", [shared, own])
    expect choir.stretches(1h, only: ["singer {number}"]) == [shared, own]
    expect choir.stretches(1h, only: ["singer 0"]) == [shared, own_time[0]]
    expect choir.starts(2h) == [shared.start]
  }

  // By now it uses over a quarter of January, so it has taken the rest, and won't be repacked
  // again.
  expect choir.room() >= choir.calendar.size
}

test "the whole calendar is open again when the last singer leaves" {
  var choir = Choir(january())
  choir.add_singer("Ann", [span(jan(4, 18), jan(4, 20))])
  choir.remove_singer("Ann")
  expect choir.stretches(31 * 24h) == [january()]
  expect choir.stretches(31 * 24h + 1us) == []

  choir.add_singer("Bo", [span(jan(9, 18), jan(9, 20))])
  expect choir.stretches(5m) == [span(jan(9, 18), jan(9, 20))]
}

// How many slots each singer's set has room for.
fn Choir.room(self) -> Int {
  @singers.values().map(singer => singer.slots.size).max() else 0
}

test "a large choir that only uses January takes no room for the rest of a century" {
  var choir = Choir(span(jan(1, 0), jan(100 * 365, 0)))
  for number in 0..130 {
    choir.add_singer("singer {number}", [span(jan(2, 2 * number), jan(2, 2 * number + 1))])
  }

  expect choir.room() <= 31 * 24h / 5m
}

// The singers only use a few seasons, which may be anywhere in a calendar of up to eleven years.
test "a singer's room depends on the times in use, in any calendar and any choir" (seed: u32) {
  set_time_limit(120s)
  var rng = random.new(seed), seasons = List<Span>()
  days = 1 << rng.below(13)
  for _ in 0..=rng.below(3) {
    start = jan(1 + rng.below(days), 0)
    seasons.push(span(start, start + rng.between(1, 28) * 24h))
  }

  // The layout may guess at a little time around each season, for which a week is plenty.
  in_use = seasons.sum(season => (season.end - season.start + 7 * 24h) / 5m)

  var choir = Choir(span(jan(1, 0), jan(1 + days, 0)))
  for number in 0..rng.below(400) {
    season = seasons[rng.below(seasons.size)]
    start = season.start + rng.below((season.end - season.start - 3h) / 1m) * 1m
    free = [span(start, start + rng.below(180) * 1m)]
    names = choir.singers.keys()
    match if names.is_empty() { 0 } else { rng.below(10) } {
      0..=7 => choir.add_singer("singer {number}", free)
      8 => choir.update_singer(names[rng.below(names.size)], free)
      else => choir.remove_singer(names[rng.below(names.size)])
    }

    expect choir.room() <= 4 * in_use
  }
}
