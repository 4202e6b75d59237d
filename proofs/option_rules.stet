// Goes from the slots of a choir's options to the times that they stand for.

part of proved

proof fn offers_are_slots(made: Choir, search: Search, found: [Option], start: Moment) {
  spec slot = made.calendar().slot_at(start)

  require search.length > 0s, made.are_the_options(found, search), is_mark(start)

  claim (any option in found { offers(option, start, search.length) }) == made.accepts(slot, search)
  claim every j, option in found {
    if offers(option, start, search.length) {
      made.accepts_without(option.absent, slot, search)
        and every i in 0..j { not offers(found[i], start, search.length) }
    }
  }

  prove every option in found {
    offers(option, start, search.length)
      == (made.first_start(option) <= slot <= made.last_start(option, search))
  }

  prove every j in 0..found.size {
    every i in 0..j {
      made.last_start(found[i], search) < made.first_start(found[j])
    }
  }
}

proof fn staying_is_free(made: Choir, name: Text, profile: Profile, first: Int, count: Int) {
  spec calendar = made.calendar()

  require made.has_spans(name, profile.free, profile.all_busy())
  require first >= 0, count >= 0, first + count <= calendar.size

  claim made.can_stay(name, first, count) == is_free(
    profile.free,
    profile.all_busy(),
    calendar.begins(first),
    calendar.begins(first + count),
  )

  if count > 0 { staying_is_free(made, name, profile, first, count - 1) }
}

proof fn same_limits(made: Choir, period: Span, roster: Roster, search: Search, absent: [Text]) {
  require stands_for(made, period, roster), every name in absent { roster.has(name) }

  claim made.can_spare(absent, search) == are_within_limits(absent, roster, search)
}

proof fn slot_is_acceptable(
  made: Choir,
  period: Span,
  roster: Roster,
  search: Search,
  start: Moment,
) {
  spec slot = made.calendar().slot_at(start)
  spec end = end_of(start, search.length)
  spec absent = roster.keys().filter(name => misses(roster, search, name, start.micros(), end))

  require stands_for(made, period, roster), search.length > 0s, is_mark(start)

  claim made.accepts(slot, search)
    == (period.start <= start
      and end <= period.end.micros()
      and are_within_limits(absent, roster, search))
  claim if made.accepts(slot, search) {
    every name: Text {
      made.is_absent(name, slot, search) == misses(roster, search, name, start.micros(), end)
    }
  }

  last = slot + search.slot_count() - 1
  prove made.calendar().begins(slot) == start.micros() and made.calendar().begins(last + 1) == end
  if 0 <= slot and last < made.calendar().size {
    prove every name: Text {
      made.is_absent(name, slot, search) == misses(roster, search, name, start.micros(), end)
    } by {
      if roster.has(name) {
        staying_is_free(made, name, roster[name], slot, search.slot_count())
      }
    }

    filter_stays_distinct(roster.keys(), name => misses(roster, search, name, start.micros(), end))
    order_is_ignored(made, absent, slot, search)
    same_limits(made, period, roster, search, absent)
  }
}

proof fn option_suits(made: Choir, period: Span, roster: Roster, search: Search, option: Option) {
  spec (start, end) = (option.span.start.micros(), option.span.end.micros())

  require stands_for(made, period, roster), search.length > 0s, made.is_option(option, search)

  claim period.start.micros() <= start
    and start + search.length.micros() <= end <= period.end.micros()
  claim every name: Text {
    option.absent.has(name) or not misses(roster, search, name, start, end)
  }

  claim are_within_limits(option.absent, roster, search)

  first = made.first_start(option)
  last = made.last_start(option, search)
  after = last + search.slot_count()
  prove made.accepts_without(option.absent, first, search)
    and made.accepts_without(option.absent, last, search)
  prove made.calendar().begins(first) == start and made.calendar().begins(after) == end
  order_is_ignored(made, option.absent, first, search)
  prove every name: Text {
    if not option.absent.has(name) and made.asks(name, search) {
      not misses(roster, search, name, start, end)
    }
  } by {
    staying_is_free(made, name, roster[name], first, after - first)
  }
}

proof fn options_only_shrink(was: Choir, now: Choir, search: Search, start: Moment) {
  require was.calendar() == now.calendar()
  require every name: Text {
    if was.has_singer(name) {
      now.has_singer(name) and now.section_of(name) == was.section_of(name) and every slot: Int {
        if now.can_attend(name, slot) { was.can_attend(name, slot) }
      }
    }
  }

  claim if options(was, search) returns before and options(now, search) returns after {
    if any option in after { offers(option, start, search.length) } {
      any option in before { offers(option, start, search.length) }
    }
  }

  if options(was, search) returns before and options(now, search) returns after and is_mark(start) {
    slot = was.calendar().slot_at(start)
    offers_are_slots(was, search, before, start)
    offers_are_slots(now, search, after, start)
    absentees_are_exact(was, slot, search)
    absentees_are_exact(now, slot, search)
    prove every name: Text {
      if was.is_absent(name, slot, search) { now.is_absent(name, slot, search) }
    }

    fewer_are_spared(was, was.absentees(slot, search), now, now.absentees(slot, search), search)
  }
}

spec fn needs_everyone(made: Choir, search: Search) -> Bool {
  made.can_search(search.length, search.only)
    and search.most_absent == 0
    and search.required.size == 0
    and search.section_limits.size == 0
}

proof fn accepted_is_open(made: Choir, search: Search, first: Int) {
  require needs_everyone(made, search)

  claim made.accepts(first, search) == made.are_open(first, search.slot_count(), search.only)
  claim if made.accepts(first, search) {
    every name: Text { not made.is_absent(name, first, search) }
  }

  absentees_are_exact(made, first, search)
  if made.are_open(first, search.slot_count(), search.only) {
    prove made.is_open(first, search.only)
      and made.is_open(first + search.slot_count() - 1, search.only)
    prove every name: Text { not made.is_absent(name, first, search) }
  }
}

proof fn option_is_stretch(made: Choir, search: Search, option: Option) {
  require needs_everyone(made, search), made.is_option(option, search)

  claim made.is_stretch(option.span, search.only)
  claim option.span.end.micros() - option.span.start.micros() >= search.length.micros()

  first = made.first_start(option)
  last = made.last_start(option, search)
  prove every slot in first..last + search.slot_count() { made.is_open(slot, search.only) } by {
    accepted_is_open(made, search, min(slot, last))
  }

  accepted_is_open(made, search, first)
  accepted_is_open(made, search, first - 1)
  accepted_is_open(made, search, last + 1)
}

proof fn stretch_is_option(made: Choir, search: Search, found: [Option], span: Span) {
  require needs_everyone(made, search), made.are_the_options(found, search)
  require made.is_stretch(span, search.only)
  require span.end.micros() - span.start.micros() >= search.length.micros()

  claim any option in found { option.span == span }

  first = made.calendar().slot_at(span.start)
  accepted_is_open(made, search, first)
  prove every option in found {
    if made.first_start(option) <= first <= made.last_start(option, search) { option.span == span }
  } by {
    option_is_stretch(made, search, option)
  }
}
