// Why stepping from one change to the next finds each longest run of starts, and why limiting each
// group meets every limit.

part of turnout

// Whether `start` is the slot that this place stands for, and a run begins there.
spec fn begins_run(invitees: [Invitee], layout: Layout, place: Int, start: Int) -> Bool {
  before_any_change <= place < layout.size
    and start == (if place == before_any_change { 0 } else { layout.gaps.slot_at(place) })
    and (start == 0 or not are_alike(invitees, layout.gaps.place_of(start - 1), place))
}

proof fn one_run(
  invitees: [Invitee],
  layout: Layout,
  start_count: Size,
  place: Int,
  next: Int,
  start: Size,
  end: Size,
) {
  spec gaps = layout.gaps

  require are_packed(invitees, layout, start_count), begins_run(invitees, layout, place, start)
  require start < start_count, place < next <= layout.size
  require every between in place + 1..next { are_alike(invitees, between, between - 1) }
  require next == layout.size or not are_alike(invitees, next, next - 1)
  require end == if next < layout.size { gaps.slot_at(next) } else { start_count }

  claim start <= end <= start_count
  claim every slot in start..end { are_alike(invitees, gaps.place_of(slot), place) }
  claim end == start_count or begins_run(invitees, layout, next, end)
  claim if start < end { is_longest(Run { start, end }, invitees, gaps, start_count) }

  prove every slot in start..end { are_alike(invitees, gaps.place_of(slot), place) } by {
    prove every invitee in invitees {
      gaps.shows(invitee.starts, slot) == invitee.starts.holds(place)
    } by {
      no_change_in_a_gap(layout, invitee.starts, place, next, slot)
    }
  }

  if next < layout.size {
    place_of_slot(gaps, next)
    if next > 0 { place_of_slot(gaps, next - 1) }
    prove every between in place..next { are_alike(invitees, between, place) }
    prove not are_alike(invitees, next, place)
  }
}

proof fn the_rest_are_absent(invitees: [Invitee], place: Int) {
  claim absent_at(invitees, place).size
    == invitees.size - invitees.count(invitee => invitee.starts.holds(place))
}

spec fn are_tightest(tightest: Map<Text, Int>, limits: [SectionLimit]) -> Bool {
  (every limit in limits {
    tightest.get(limit.section) is some(most) and most <= limit.most_absent
  })
    and every section, most in tightest {
      any limit in limits { limit.section == section and limit.most_absent == most }
    }
}

proof fn absent_members(invitees: [Invitee], section: Text, place: Int) {
  claim absent_at(members(invitees, section), place).size
    == absent_at(invitees, place).count(invitee => invitee.section == section)

  if invitees.size > 0 {
    absent_members(invitees[..invitees.size - 1], section, place)
  }
}

proof fn absent_required(invitees: [Invitee], place: Int) {
  claim absent_at(invitees.filter(invitee => invitee.is_required), place).size
    == absent_at(invitees, place).count(invitee => invitee.is_required)

  if invitees.size > 0 { absent_required(invitees[..invitees.size - 1], place) }
}

proof fn groups_are_spared(
  invitees: [Invitee],
  limits: [SectionLimit],
  tightest: Map<Text, Int>,
  place: Int,
) {
  require are_tightest(tightest, limits)

  claim are_spared(absent_at(invitees, place), limits)
    == (absent_at(invitees.filter(invitee => invitee.is_required), place).size <= 0
      and every section, most in tightest {
        absent_at(members(invitees, section), place).size <= most
      })

  absent_required(invitees, place)
  prove every section: Text {
    absent_at(members(invitees, section), place).size
      == absent_at(invitees, place).count(invitee => invitee.section == section)
  } by {
    absent_members(invitees, section, place)
  }
}

proof fn same_absent(invitees: [Invitee], a: Int, b: Int) {
  require are_alike(invitees, a, b)

  claim identical(absent_at(invitees, a), absent_at(invitees, b))
}

proof fn one_more_run(
  before: [Turnout],
  after: [Turnout],
  invitees: [Invitee],
  gaps: Gaps,
  place: Int,
  start: Size,
  end: Size,
  limits: Limits,
) {
  require covers(before, invitees, gaps, start, limits)
  require every slot in start..end { are_alike(invitees, gaps.place_of(slot), place) }
  require after.size >= before.size and every i, turnout in before { after[i] == turnout }
  require if start < end and limits.allow(absent_at(invitees, place)) {
    after.last() is some(last) and last.starts.start == start and last.starts.end == end
  }

  claim covers(after, invitees, gaps, end, limits)
  claim if start < end {
    identical(absent_at(invitees, gaps.place_of(start)), absent_at(invitees, place))
  }

  prove every slot in start..end {
    identical(absent_at(invitees, gaps.place_of(slot)), absent_at(invitees, place))
  } by {
    same_absent(invitees, gaps.place_of(slot), place)
  }
}
