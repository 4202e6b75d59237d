// Examples of what each edit leaves behind, and of which refusal comes first.

import choir { Span }
import ./monday { at, hours, limit, option, span, with_cy_in }

fn backward() -> Span { hours(20, 19) }

test "adding a section's first singer turns a refused search into one that has options" {
  no_bass = [limit("bass", 0)]
  var made = with_cy_in(none)
  expect made.options(3h, 2, section_limits: no_bass) fails :unknown_section("bass")

  made.add_singer("Di", [hours(19, 22)], section: "bass")
  expect made.options(3h, 2, section_limits: no_bass)
    == [option(at(19), at(22), without: ["Bo", "Cy"])]
}

test "an update that's refused keeps the singer's appointments" {
  var made = with_cy_in(none)
  made.book_appointment("Ann", hours(19, 20))
  expect made.update_singer("Ann", [backward()]) fails :backward_span(named) and named == backward()
  expect made.stretches(30m, only: ["Ann"]) == [hours(18, 19), hours(20, 22)]

  made.cancel_appointment("Ann", hours(19, 20))
  expect made.stretches(30m, only: ["Ann"]) == [hours(18, 22)]
}

test "a span of no length makes nobody free or busy" {
  var made = with_cy_in(none)
  made.update_singer("Ann", [hours(18, 22), hours(9, 9)], busy: [span(at(19, 2), at(19, 2))])
  expect made.stretches(5m, only: ["Ann"]) == [hours(18, 22)]
}

test "an edit is refused for its singer first, then for its span, and then for an appointment" {
  var made = with_cy_in(none)
  expect made.add_singer("Ann", [backward()]) fails :duplicate_singer("Ann")
  expect made.update_singer("Di", [backward()]) fails :unknown_singer("Di")
  expect made.book_appointment("Di", backward()) fails :unknown_singer("Di")
  expect made.cancel_appointment("Di", backward()) fails :unknown_singer("Di")
  expect made.cancel_appointment("Ann", backward()) fails :backward_span(named)
    and named == backward()
}

test "editing a copy of a choir leaves the original as it was" {
  var original = with_cy_in(none)
  original.book_appointment("Ann", hours(19, 20))

  var copied = copy original
  copied.cancel_appointment("Ann", hours(19, 20))
  copied.add_singer("Di", [hours(6, 22)])
  expect copied.stretches(1h, only: ["Ann", "Di"]) == [hours(18, 22)]

  expect original.stretches(1h, only: ["Ann"]) == [hours(18, 19), hours(20, 22)]
  expect original.stretches(1h, only: ["Di"]) fails :unknown_singer("Di")
}
