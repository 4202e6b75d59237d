// Goes from a choir's slots to the times that they stand for.

part of proved

spec fn Edit.singer(self) -> Text {
  match self {
    :add(name, _, _, _) | :update(name, _, _) | :set_section(name, _) | :remove(name) => name
    :book(name, _) | :cancel(name, _) => name
  }
}

// After an edit of one singer, it's enough that the choir agrees with that singer's profile.
proof fn edit_is_recorded(
  was: Choir,
  now: Choir,
  period: Span,
  before: Roster,
  after: Roster,
  name: Text,
) {
  require stands_for(was, period, before), now.differs_only_in(name, was)
  require every other: Text {
    other == name or identical(after.get(other), before.get(other))
  }

  require now.has_singer(name) == after.has(name)
  require if after.get(name) is some(profile) {
    now.has_availability(name, profile.free, profile.busy)
      and now.appointments_of(name) == profile.appointments
      and now.section_of(name) == profile.section
  }

  claim stands_for(now, period, after)

  prove every other, profile in after { now.has_availability(other, profile.free, profile.busy) }
  prove every other, profile in after {
    now.has_spans(other, profile.free, profile.all_busy())
  } by {
    appointments_are_busy(now, other, profile.free, profile.busy)
  }
}

proof fn open_slot_suits(made: Choir, period: Span, roster: Roster, only: [Text]?, slot: Int) {
  require stands_for(made, period, roster), -(1 << 50) < slot < 1 << 50
  require if only is some(names) {
    every name in names { made.has_singer(name) }
  }

  claim made.is_open(slot, only)
    == suits(period, roster, only, made.calendar().begins(slot), made.calendar().begins(slot + 1))
}

proof fn open_slots_suit(
  made: Choir,
  period: Span,
  roster: Roster,
  only: [Text]?,
  first: Int,
  count: Int,
) {
  spec calendar = made.calendar()

  require stands_for(made, period, roster), -(1 << 40) < first < 1 << 40, 1 <= count < 1 << 40
  require if only is some(names) {
    every name in names { made.has_singer(name) }
  }

  claim made.are_open(first, count, only)
    == suits(period, roster, only, calendar.begins(first), calendar.begins(first + count))

  last = first + count - 1
  open_slot_suits(made, period, roster, only, last)
  if count > 1 {
    open_slots_suit(made, period, roster, only, first, count - 1)
  }
}

// Open time that's long enough can be extended a slot at a time, until it's a whole stretch.
proof fn open_time_is_in_a_stretch(made: Choir, length: Duration, only: [Text]?, span: Span) {
  spec first = made.calendar().slot_at(span.start)
  spec end = made.calendar().slot_at(span.end)

  require made.can_search(length, only), is_mark(span.start), is_mark(span.end)
  require span.end.micros() - span.start.micros() >= length.micros()
  require 0 <= first < end <= made.calendar().size, made.are_open(first, end - first, only)

  claim if made.stretches(length, only) returns stretches { is_inside_one(span, stretches) }

  decreases made.calendar().size - (end - first)

  if made.is_open(first - 1, only) {
    open_time_is_in_a_stretch(made, length, only, Span { ..span, start: span.start - 5m })
  } else if made.is_open(end, only) {
    open_time_is_in_a_stretch(made, length, only, Span { ..span, end: span.end + 5m })
  }
}

proof fn stretches_only_shrink(was: Choir, now: Choir, length: Duration, only: [Text]?) {
  require was.calendar() == now.calendar()
  require every slot: Int {
    if was.can_search(length, only) and now.is_open(slot, only) { was.is_open(slot, only) }
  }

  claim if was.stretches(length, only) returns before
      and now.stretches(length, only) returns after {
    every stretch in after { is_inside_one(stretch, before) }
  }

  if was.stretches(length, only) returns before and now.stretches(length, only) returns after {
    prove every stretch in after { is_inside_one(stretch, before) } by {
      prove now.is_stretch(stretch, only)
      prove now.is_open(now.calendar().slot_at(stretch.start), only)
      prove now.is_open(now.calendar().slot_at(stretch.end) - 1, only)
      open_time_is_in_a_stretch(was, length, only, stretch)
    }
  }
}
