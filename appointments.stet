// Changes a singer's free time by one appointment.

part of choir

// Makes a singer busy for the span. It may overlap their other appointments, or time for which they
// aren't free anyway, and may reach outside the calendar.
pub fn Choir.book_appointment(edit self, name: Str, span: Span) fails Problem {
  claim never panics
  claim terminates
  claim if fails { identical(self, old self) }
  claim succeeds == ((old self).has_singer(name) and span.start <= span.end)
  claim if fails problem {
    problem == :unknown_singer(name) and not @has_singer(name) or problem.blames_one_of([span])
  }

  claim @has_singer(name) == (old self).has_singer(name) and @differs_only_in(name, old self)
  claim @section_of(name) == (old self).section_of(name)
  claim if succeeds {
    every slot: Int {
      @can_attend(name, slot)
        == ((old self).can_attend(name, slot) and not touches(@calendar, span, slot))
    }
  }

  edit singer = @singers.get(name) else fail :unknown_singer(name)
  check_spans([span])

  var slots = copy singer.slots
  slots.remove(@layout.places_of(@calendar.slots_touching(span)))
  @everyone.replace(singer.slots, slots)
  singer.slots = slots
  @shared = @layout.squeeze(@everyone.common)
}
