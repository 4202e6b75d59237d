fn minutes(start: Int, end: Int) -> Span {
  Span { start: Moment.epoch() + start * 1m, end: Moment.epoch() + end * 1m }
}

test "a calendar has the whole slots of its span, on the clock's five-minute marks" {
  calendar = Calendar(minutes(2, 64))
  expect calendar.size == 11
  expect Span { start: calendar.time_of(0), end: calendar.time_of(11) } == minutes(5, 60)
  expect Calendar(minutes(1, 9)).size == 0
}

test "free time is rounded inward, and busy time outward, even before 1970" {
  origin = each(0, -600)
  calendar = Calendar(minutes(origin, origin + 60))
  span = minutes(origin + 7, origin + 23)
  expect calendar.slots_within(span) == Run { start: 2, end: 4 }
  expect calendar.slots_touching(span) == Run { start: 1, end: 5 }
}

test "time outside the calendar is left out" {
  calendar = Calendar(minutes(0, 60))
  expect calendar.slots_within(minutes(-100, 100)) == Run { start: 0, end: 12 }
  expect calendar.slots_touching(minutes(60, 100)) == Run { start: 12, end: 12 }
}

test "a span of no length touches no slot" {
  expect Calendar(minutes(0, 60)).slots_touching(minutes(7, 7)) == Run { start: 0, end: 0 }
}

test slots_needed {
  1us      => 1
  5m       => 1
  5m + 1us => 2
  2h       => 24
}

test "every slot of a run is listed, however many batches that takes" {
  count = each(1..=2 * batch_size + 1)
  calendar = Calendar(minutes(-60, 600))
  expected = List.filled_by(count, n => minutes(5 * n - 50, 0).start) + [minutes(590, 0).start]
  expect calendar.times_in([2, u32(2 + count), 130, 131]) == expected
}

test "a run's span includes the extra slots" {
  calendar = Calendar(minutes(0, 60))
  expect calendar.spans_of([0, 1, 5, 10], extra: 2) == [minutes(0, 15), minutes(25, 60)]
  expect calendar.spans_of([], extra: 1 << 40) == []
}
