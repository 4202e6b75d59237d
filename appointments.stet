// Changes a singer's free time by one appointment.

part of choir

// Why a cancellation was refused: the singer has no appointment with exactly this span. It isn't a
// case of Problem, so that code which matches the failures of the other calls doesn't have to allow
// for it.
pub data UnknownAppointment { name: Text, span: Span }

UnknownAppointment is Shown {
  fn text(self) -> Text {
    "{@name} has no appointment from {@span.start} to {@span.end}"
  }
}

// A singer's appointments, as they were booked, and the slots for which they'd be free without any.
data Bookings { appointments: List<Span>, available: SlotSet }

// The singer's appointments, in the order they were booked.
internal spec fn Choir.appointments_of(self, name: Str) -> [Span] {
  if @singers.get(name) is some(singer) { singer.appointments() } else { [] }
}

// Whether the singer could attend this slot if they had no appointments.
internal spec fn Choir.is_available(self, name: Str, slot: Int) -> Bool {
  @singers.get(name) is some(singer) and @layout.gaps.shows(singer.available(), slot)
}

// Whether the singer is available for exactly the slots that these spans leave them free for.
internal spec fn Choir.has_availability(self, name: Str, free: [Span], busy: [Span]) -> Bool {
  @has_singer(name) and every slot in 0..@calendar.size {
    @is_available(name, slot)
      == is_free(free, busy, @calendar.begins(slot), @calendar.begins(slot + 1))
  }
}

internal spec fn Choir.has_same_availability(self, name: Str, before: Choir) -> Bool {
  @has_singer(name) == before.has_singer(name)
    and every slot: Int { @is_available(name, slot) == before.is_available(name, slot) }
}

internal spec fn Choir.has_same_bookings(self, name: Str, before: Choir) -> Bool {
  @has_same_availability(name, before) and @appointments_of(name) == before.appointments_of(name)
}

// Makes a singer busy for the span. It may overlap their other appointments, or time for which they
// aren't free anyway, and may reach outside the calendar. Booking a span twice makes two
// appointments.
pub fn Choir.book_appointment(edit self, name: Str, span: Span) fails Problem {
  claim never panics
  claim terminates
  claim if fails { identical(self, old self) }
  claim succeeds == ((old self).has_singer(name) and span.start <= span.end)
  claim if fails problem {
    problem == :unknown_singer(name) and not @has_singer(name) or problem.blames_one_of([span])
  }

  claim @has_same_availability(name, old self) and @differs_only_in(name, old self)
  claim @section_of(name) == (old self).section_of(name)
  claim if succeeds {
    @appointments_of(name) == (old self).appointments_of(name) + [span]
  }

  claim if succeeds {
    every slot: Int {
      @can_attend(name, slot)
        == ((old self).can_attend(name, slot) and not touches(@calendar, span, slot))
    }
  }

  proof if @singers.has(name) { tally_includes(@everyone.tally, @singers, name) }
  edit singer = @singers.get(name) else fail :unknown_singer(name)
  check_spans([span])

  var slots = copy singer.slots
  slots.remove(@layout.places_of(@calendar.slots_touching(span)))
  @everyone.follow(before: singer.slots, after: slots, layout: @layout)
  before = replace(edit singer.slots, slots)
  if edit singer.bookings is some(booked) {
    booked.appointments.push(span)
  } else {
    singer.bookings = Bookings { appointments: [span], available: before }
  }
}

// Cancels one of a singer's appointments, whose span has to be exactly as it was booked. They get
// back whatever part of it their availability and their other appointments leave free.
pub fn Choir.cancel_appointment(edit self, name: Str, span: Span)
    fails Problem | UnknownAppointment {
  spec were = (old self).appointments_of(name)

  claim never panics
  claim terminates
  claim if fails { identical(self, old self) }
  claim succeeds == ((old self).has_singer(name) and span.start <= span.end and were.has(span))
  claim if fails Problem(problem) {
    problem == :unknown_singer(name) and not @has_singer(name) or problem.blames_one_of([span])
  }

  claim if fails UnknownAppointment(unknown) {
    unknown.name == name and unknown.span == span and @has_singer(name) and not were.has(span)
  }

  claim @has_same_availability(name, old self) and @differs_only_in(name, old self)
  claim @section_of(name) == (old self).section_of(name)
  claim if succeeds {
    were.find(span) is some(first) and @appointments_of(name) == were[..first] + were[first + 1..]
  }

  proof if @singers.has(name) { tally_includes(@everyone.tally, @singers, name) }
  edit singer = @singers.get(name) else fail Problem.unknown_singer(name)
  check_spans([span])
  edit booked = singer.bookings else fail UnknownAppointment { name, span }
  index = booked.appointments.find(span) else fail UnknownAppointment { name, span }

  booked.appointments.remove(index)
  var slots = booked.free_during(@calendar.slots_touching(span), @calendar, @layout)
  slots.add_all(singer.slots)
  if booked.appointments.is_empty() { singer.bookings = none }

  @everyone.follow(before: singer.slots, after: slots, layout: @layout)
  singer.slots = slots
}

// Returns the run's slots that are available, and that no appointment touches, as a packed set.
fn Bookings.free_during(self, run: Run, calendar: Calendar, layout: Layout) -> SlotSet {
  proved require @available.size == layout.size and run.end <= calendar.size

  claim never panics
  claim result.size == layout.size
  claim every place in 0..layout.size {
    slot = layout.gaps.slot_at(place)
    result.holds(place)
      == (@available.holds(place)
        and run.holds(slot)
        and not any_touches(calendar, @appointments, slot))
  }

  var free = SlotSet.empty(layout.size)
  free.add(layout.places_of(run))
  free.keep_only(@available)
  for done, span in @appointments {
    invariant free.size == layout.size and every place in 0..layout.size {
      slot = layout.gaps.slot_at(place)
      free.holds(place)
        == (@available.holds(place)
          and run.holds(slot)
          and not any_touches(calendar, @appointments[..done], slot))
    }

    // Finding the places takes far longer than this test, which most appointments don't pass.
    taken = calendar.slots_touching(span)
    if taken.start < run.end and run.start < taken.end { free.remove(layout.places_of(taken)) }
  }

  free
}
