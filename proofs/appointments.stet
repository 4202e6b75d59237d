// How a singer's free slots follow from their availability and their appointments.

part of choir

spec fn Singer.appointments(self) -> [Span] {
  if @bookings is some(booked) { booked.appointments } else { [] }
}

spec fn Singer.available(self) -> SlotSet {
  if @bookings is some(booked) { booked.available } else { @slots }
}

spec fn any_touches(calendar: Calendar, spans: [Span], slot: Int) -> Bool {
  any span in spans { touches(calendar, span, slot) }
}

// Whether the singer is free for just the available slots that none of their appointments touches.
spec fn follows_bookings(calendar: Calendar, layout: Layout, singer: Singer) -> Bool {
  is_singer(calendar, layout, singer.available()) and every slot: Int {
    layout.gaps.shows(singer.slots, slot)
      == (layout.gaps.shows(singer.available(), slot)
        and not any_touches(calendar, singer.appointments(), slot))
  }
}

// An appointment takes the same slots as a busy span would.
internal proof fn appointments_are_busy(choir: Choir, name: Str, free: [Span], busy: [Span]) {
  spec appointments = choir.appointments_of(name)
  spec calendar = choir.calendar

  require choir.has_availability(name, free, busy)

  claim choir.has_spans(name, free, busy + appointments)

  prove every slot in 0..calendar.size {
    choir.can_attend(name, slot)
      == is_free(free, busy + appointments, calendar.begins(slot), calendar.begins(slot + 1))
  } by {
    more_busy(calendar, free, busy, appointments, slot)
  }
}

proof fn more_busy(calendar: Calendar, free: [Span], busy: [Span], more: [Span], slot: Int) {
  spec (start, end) = (calendar.begins(slot), calendar.begins(slot + 1))

  claim is_free(free, busy + more, start, end)
    == (is_free(free, busy, start, end) and not any_touches(calendar, more, slot))

  prove every span in more {
    if touches(calendar, span, slot) { cover(more, max(span.start.micros(), start)) }
  }
}
