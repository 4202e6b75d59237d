// Why the options are what a plain slot-by-slot search would find.

part of choir

spec fn is_listed(choir: Choir, name: Text, only: [Text]?, required: [Text]) -> Bool {
  required.has(name) or if only is some(names) { names.has(name) } else { choir.has_singer(name) }
}

// Whether the packed set has exactly the slots from which the singer can stay for `needed` slots.
spec fn are_starts_of(starts: SlotSet, choir: Choir, name: Text, needed: Int) -> Bool {
  choir.layout.fits(starts) and every slot: Int {
    choir.layout.gaps.shows(starts, slot) == choir.can_stay(name, slot, needed)
  }
}

spec fn is_invitee(invitee: Invitee, choir: Choir, required: [Text], needed: Int) -> Bool {
  choir.has_singer(invitee.name)
    and invitee.section == choir.section_of(invitee.name)
    and invitee.is_required == required.has(invitee.name)
    and are_starts_of(invitee.starts, choir, invitee.name, needed)
}

spec fn are_invited(
  invitees: [Invitee],
  choir: Choir,
  only: [Text]?,
  required: [Text],
  needed: Int,
) -> Bool {
  (every invitee in invitees { is_invitee(invitee, choir, required, needed) })
    and are_sorted(invitees)
    and every name: Text {
      is_listed(choir, name, only, required) == any invitee in invitees { invitee.name == name }
    }
}

spec fn are_sorted(invitees: [Invitee]) -> Bool {
  every j in 0..invitees.size {
    every i in 0..j { invitees[i].name < invitees[j].name }
  }
}

proof fn starts_of_singer(choir: Choir, name: Text, starts: SlotSet, needed: Int) {
  require needed >= 1, choir.singers.has(name), starts.size == choir.singers[name].slots.size
  require every place: Int {
    starts.holds(place) == choir.singers[name].slots.has_run(place, needed)
  }

  claim are_starts_of(starts, choir, name, needed)

  slots = choir.singers[name].slots
  prove every slot: Int {
    choir.layout.gaps.shows(starts, slot) == choir.can_stay(name, slot, needed)
  } by {
    no_run_jumps_a_gap(choir.layout.gaps, slots, slot, needed)
  }
}

proof fn invitees_are_packed(choir: Choir, invitees: [Invitee], needed: Int) {
  require needed >= 1
  require every invitee in invitees { are_starts_of(invitee.starts, choir, invitee.name, needed) }

  claim are_packed(invitees, choir.layout, max(choir.calendar.size - needed + 1, 0))

  prove every invitee in invitees {
    every slot: Int {
      if choir.layout.gaps.shows(invitee.starts, slot) { slot + needed <= choir.calendar.size }
    }
  } by {
    prove choir.can_attend(invitee.name, slot + needed - 1)
    prove is_singer(choir.calendar, choir.layout, choir.singers[invitee.name].slots)
  }
}

internal spec fn are_distinct(names: [Text]) -> Bool { names.all_distinct(name => name) }

// A list with no repeats, all of whose names are in another, has no more names that pass a test.
proof fn fewer_pass(few: [Text], f: fn(Text) -> Bool, many: [Text], g: fn(Text) -> Bool) {
  require are_distinct(few),
    every name in few {
      if f(name) { many.has(name) and g(name) }
    }

  claim few.count(f) <= many.count(g)

  pigeonhole(few.filter(f), name => name, many.filter(g))
}

internal proof fn filter_stays_distinct(names: [Text], f: fn(Text) -> Bool) {
  require are_distinct(names)

  claim are_distinct(names.filter(f))

  if names.size > 0 { filter_stays_distinct(names[..names.size - 1], f) }
}

// If a choir can spare some singers, one in which they have the same sections can spare any of
// them.
internal proof fn fewer_are_spared(
  one: Choir,
  few: [Text],
  other: Choir,
  many: [Text],
  search: Search,
) {
  require are_distinct(few)
  require every name in few {
    many.has(name) and one.section_of(name) == other.section_of(name)
  }

  claim if other.can_spare(many, search) { one.can_spare(few, search) }

  pigeonhole(few, name => name, many)
  prove every limit in search.section_limits {
    few.count(name => one.section_of(name) == limit.section)
      <= many.count(name => other.section_of(name) == limit.section)
  } by {
    fewer_pass(
      few,
      name => one.section_of(name) == limit.section,
      many,
      name => other.section_of(name) == limit.section,
    )
  }
}

internal proof fn absentees_are_exact(choir: Choir, first: Int, search: Search) {
  claim are_distinct(choir.absentees(first, search))
  claim every name: Text {
    choir.absentees(first, search).has(name) == choir.is_absent(name, first, search)
  }

  filter_stays_distinct(choir.singers.keys(), name => choir.is_absent(name, first, search))
}

// Any exact list of the absent singers decides whether a start is acceptable.
internal proof fn order_is_ignored(choir: Choir, names: [Text], first: Int, search: Search) {
  require are_distinct(names)
  require every name: Text { names.has(name) == choir.is_absent(name, first, search) }

  claim choir.can_spare(names, search) == choir.can_spare(choir.absentees(first, search), search)

  absentees_are_exact(choir, first, search)

  // Each list is part of the other.
  fewer_are_spared(choir, names, choir, choir.absentees(first, search), search)
  fewer_are_spared(choir, choir.absentees(first, search), choir, names, search)
}

spec fn names_of(invitees: [Invitee]) -> [Text] { invitees.map(invitee => invitee.name) }

proof fn absent_stay_sorted(invitees: [Invitee], place: Int) {
  require are_sorted(invitees)

  claim are_sorted(absent_at(invitees, place))

  if invitees.size > 0 { absent_stay_sorted(invitees[..invitees.size - 1], place) }
}

proof fn same_sections(choir: Choir, absent: [Invitee], section: Text) {
  require every invitee in absent { invitee.section == choir.section_of(invitee.name) }

  claim absent.count(invitee => invitee.section == section)
    == names_of(absent).count(name => choir.section_of(name) == section)

  if absent.size > 0 { same_sections(choir, absent[..absent.size - 1], section) }
}

spec fn are_asked(invitees: [Invitee], choir: Choir, search: Search) -> Bool {
  are_invited(invitees, choir, search.only, search.required, search.slot_count())
}

// The invitees who can't start in a slot are the singers who are absent from it.
proof fn absent_are_exact(choir: Choir, search: Search, invitees: [Invitee], slot: Int) {
  spec place = choir.layout.gaps.place_of(slot)
  spec absent = absent_at(invitees, place)

  require are_asked(invitees, choir, search), 0 <= slot < 1 << 40

  claim are_in_name_order(names_of(absent))
  claim every name: Text {
    names_of(absent).has(name) == choir.is_absent(name, slot, search)
  }

  claim search.limits().allow(absent) == choir.can_spare(choir.absentees(slot, search), search)

  absent_stay_sorted(invitees, place)
  filter_is(invitees, invitee => not invitee.starts.holds(place))
  prove every invitee in invitees {
    invitee.starts.holds(place) != choir.is_absent(invitee.name, slot, search)
  }

  prove every invitee in absent { names_of(absent).has(invitee.name) }
  prove every name: Text {
    names_of(absent).has(name) == choir.is_absent(name, slot, search)
  }

  order_is_ignored(choir, names_of(absent), slot, search)
  prove every limit in search.section_limits {
    absent.count(invitee => invitee.section == limit.section)
      == names_of(absent).count(name => choir.section_of(name) == limit.section)
  } by {
    same_sections(choir, absent, limit.section)
  }

  prove search.limits().allow(absent) == choir.can_spare(names_of(absent), search)
}

proof fn alike_have_same_absent(choir: Choir, search: Search, invitees: [Invitee], a: Int, b: Int) {
  spec gaps = choir.layout.gaps

  require are_asked(invitees, choir, search), 0 <= a < 1 << 40, 0 <= b < 1 << 40

  claim are_alike(invitees, gaps.place_of(a), gaps.place_of(b)) == every name: Text {
    choir.is_absent(name, a, search) == choir.is_absent(name, b, search)
  }

  prove every invitee in invitees {
    invitee.starts.holds(gaps.place_of(a)) != choir.is_absent(invitee.name, a, search)
      and invitee.starts.holds(gaps.place_of(b)) != choir.is_absent(invitee.name, b, search)
  }
}

spec fn stands_for_run(option: Option, run: Turnout, calendar: Calendar, needed: Int) -> Bool {
  option.span.start.micros() == calendar.begins(run.starts.start)
    and option.span.end.micros() == calendar.begins(run.starts.end - 1 + needed)
    and option.absent == run.absent
}

spec fn count_starts(choir: Choir, search: Search) -> Int {
  max(choir.calendar.size - search.slot_count() + 1, 0)
}

proof fn turnout_is_option(
  choir: Choir,
  search: Search,
  invitees: [Invitee],
  run: Turnout,
  option: Option,
) {
  spec (first, end) = (run.starts.start, run.starts.end)

  require search.length > 0s, are_asked(invitees, choir, search)
  require stands_for_run(option, run, choir.calendar, search.slot_count())
  require is_turnout(run, invitees, choir.layout.gaps, count_starts(choir, search), search.limits())

  claim choir.first_start(option) == first and choir.last_start(option, search) == end - 1
  claim choir.is_option(option, search)

  absent_are_exact(choir, search, invitees, first)
  order_is_ignored(choir, option.absent, first, search)
  prove every slot in first..end { choir.accepts_without(option.absent, slot, search) } by {
    alike_have_same_absent(choir, search, invitees, slot, first)
  }

  // The option can't be extended at its start.
  prove not choir.accepts_without(option.absent, first - 1, search) by {
    if first > 0 {
      alike_have_same_absent(choir, search, invitees, first - 1, first)
    }
  }

  // Nor can it be extended at its end.
  prove not choir.accepts_without(option.absent, end, search) by {
    alike_have_same_absent(choir, search, invitees, end, first)
  }
}

proof fn options_are_plain(
  choir: Choir,
  search: Search,
  invitees: [Invitee],
  runs: [Turnout],
  found: [Option],
) {
  spec gaps = choir.layout.gaps
  spec count = count_starts(choir, search)

  require search.length > 0s, are_asked(invitees, choir, search), found.size == runs.size
  require every i, run in runs {
    stands_for_run(found[i], run, choir.calendar, search.slot_count())
  }

  require every run in runs { is_turnout(run, invitees, gaps, count, search.limits()) }

  require every i in 1..runs.size { runs[i - 1].starts.end <= runs[i].starts.start }
  require covers(runs, invitees, gaps, count, search.limits())

  claim choir.are_the_options(found, search)

  prove every i, option in found {
    choir.is_option(option, search)
      and choir.first_start(option) == runs[i].starts.start
      and choir.last_start(option, search) == runs[i].starts.end - 1
  } by {
    turnout_is_option(choir, search, invitees, runs[i], option)
  }

  prove every slot in 0..choir.calendar.size {
    if choir.accepts(slot, search) {
      any option in found {
        choir.first_start(option) <= slot <= choir.last_start(option, search)
      }
    }
  } by {
    absent_are_exact(choir, search, invitees, slot)
  }
}
