// Examples of booking and cancelling one appointment.

import choir { Choir, Option, Span, UnknownAppointment }
import ./monday { at, hours, solo, span, trio }

fn dentist() -> Span { span(at(19, 30), at(20)) }

fn expect_no_appointment(edit made: Choir, name: Str, given: Span) {
  expect made.cancel_appointment(name, given) fails UnknownAppointment(refusal)
    and refusal == UnknownAppointment { name, span: given }
}

test "an appointment takes time from just its singer, until it's cancelled" {
  var made = trio()
  made.book_appointment("Bo", dentist())
  expect made.starts(1h) == [at(20)]
  expect made.stretches(30m) == [span(at(19), at(19, 30)), hours(20, 21)]
  expect made.stretches(30m, only: ["Ann", "Cy"]) == [hours(19, 22)]

  made.cancel_appointment("Bo", dentist())
  expect made.stretches(30m) == [hours(19, 21)]
}

test "a singer is absent from the options that meet their appointment" {
  var made = trio()
  made.book_appointment("Ann", span(at(20, 30), at(21)))
  without_cy = Option { span: span(at(18), at(20, 30)), absent: ["Cy"] }
  without_ann = Option { span: hours(19, 21), absent: ["Ann"] }
  expect made.options(2h, most_absent: 1) == [without_cy, without_ann]
  expect made.options(2h, most_absent: 1, required: ["Ann"]) == [without_cy]
}

test "a singer can have several appointments" {
  first = span(at(19), at(19, 30))
  var made = solo()
  made.book_appointment("Ann", first)
  made.book_appointment("Ann", span(at(20, 30), at(21)))
  expect made.stretches(1h) == [hours(18, 19), span(at(19, 30), at(20, 30)), hours(21, 22)]

  made.cancel_appointment("Ann", first)
  expect made.stretches(1h) == [span(at(18), at(20, 30)), hours(21, 22)]
}

test "an appointment takes every slot that it touches, and can cross midnight" {
  night = hours(22, 25)
  call = span(at(23, 58), at(24, 1))
  var made = Choir(night)
  made.add_singer("Ann", [night])
  made.book_appointment("Ann", call)
  expect made.stretches(30m) == [span(at(22), at(23, 55)), span(at(24, 5), at(25))]

  // The same slots aren't the same span.
  expect_no_appointment(edit made, "Ann", span(at(23, 55), at(24, 5)))
  made.cancel_appointment("Ann", call)
  expect made.stretches(30m) == [night]
}

test "an appointment outlasts a change of section, but not new availability or its singer" {
  var made = trio()
  made.book_appointment("Bo", dentist())
  made.set_section("Bo", "bass")
  expect made.stretches(1h) == [hours(20, 21)]

  if each(true, false) {
    made.update_singer("Bo", [hours(18, 21)])
  } else {
    made.remove_singer("Bo")
    made.add_singer("Bo", [hours(18, 21)])
  }

  expect made.stretches(1h) == [hours(19, 21)]
  expect_no_appointment(edit made, "Bo", dentist())
}

test "a refusal names what was wrong, and changes nothing" {
  backward = hours(20, 19)
  var made = trio()
  made.book_appointment("Bo", dentist())
  expect made.book_appointment("Di", dentist()) fails :unknown_singer("Di")
  expect made.book_appointment("Bo", backward) fails :backward_span(named) and named == backward
  expect made.cancel_appointment("Di", dentist()) fails :unknown_singer("Di")
  expect made.cancel_appointment("Bo", backward) fails :backward_span(given) and given == backward
  expect_no_appointment(edit made, "Bo", span(at(19, 30), at(19, 45)))
  expect_no_appointment(edit made, "Ann", dentist())
  expect made.stretches(1h) == [hours(20, 21)]

  made.cancel_appointment("Bo", dentist())
  expect_no_appointment(edit made, "Bo", dentist())
}

test "an unknown appointment says what's wrong" {
  expect "{UnknownAppointment { name: "Bo", span: dentist() }}"
    == "Bo has no appointment from 2027-03-01T19:30:00.000Z to 2027-03-01T20:00:00.000Z"
}

test "an appointment that takes no free time can be cancelled, and gives none back" {
  idle = each(span(at(19, 2), at(19, 2)), hours(-5, -1), hours(9, 18), hours(22, 30))
  var made = solo()
  made.book_appointment("Ann", idle)
  expect made.stretches(5m) == [hours(18, 22)]

  made.cancel_appointment("Ann", idle)
  expect made.stretches(5m) == [hours(18, 22)]
}

test "a busy span can't be cancelled, even by way of an appointment at the same time" {
  var made = Choir(hours(0, 24))
  made.add_singer("Ann", [hours(18, 22)], busy: [hours(19, 20)])
  expect_no_appointment(edit made, "Ann", hours(19, 20))

  made.book_appointment("Ann", hours(19, 20))
  made.cancel_appointment("Ann", hours(19, 20))
  expect made.stretches(5m) == [hours(18, 19), hours(20, 22)]
}

test "cancelling doesn't free a slot that another appointment touches" {
  first = span(at(19), at(20, 2))
  second = span(each(at(20), at(20, 2), at(20, 4)), at(21))
  var made = solo()
  made.book_appointment("Ann", first)
  made.book_appointment("Ann", second)
  made.cancel_appointment("Ann", first)
  expect made.stretches(5m) == [hours(18, 20), hours(21, 22)]
}

test "a span that's booked twice has to be cancelled twice" {
  var made = trio()
  made.book_appointment("Bo", dentist())
  made.book_appointment("Bo", dentist())
  made.cancel_appointment("Bo", dentist())
  expect made.stretches(1h) == [hours(20, 21)]

  made.cancel_appointment("Bo", dentist())
  expect made.stretches(1h) == [hours(19, 21)]
  expect_no_appointment(edit made, "Bo", dentist())
}

test "an appointment can be cancelled after a new section, and a new singer who repacks everyone" {
  var made = solo()
  made.book_appointment("Ann", hours(7, 20))
  made.set_section("Ann", "alto")
  made.add_singer("Bo", [hours(6, 9)])
  made.cancel_appointment("Ann", hours(7, 20))
  expect made.stretches(5m, only: ["Ann"]) == [hours(18, 22)]
}
