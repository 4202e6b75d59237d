// How a singer's free slots follow from their availability and their appointments.

part of choir

spec fn Singer.appointments(self) -> [Span] {
  if @bookings is some(booked) { booked.appointments } else { [] }
}

spec fn Singer.available(self) -> SlotSet {
  if @bookings is some(booked) { booked.available } else { @slots }
}

spec fn any_touches(grid: Calendar, spans: [Span], slot: Int) -> Bool {
  any span in spans { touches(grid, span, slot) }
}

// Whether the singer is free for just the available slots that none of their appointments touches.
spec fn follows_bookings(grid: Calendar, layout: Layout, singer: Singer) -> Bool {
  is_singer(grid, layout, singer.available()) and every slot: Int {
    layout.gaps.shows(singer.slots, slot)
      == (layout.gaps.shows(singer.available(), slot)
        and not any_touches(grid, singer.appointments(), slot))
  }
}
