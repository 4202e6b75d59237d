// Finds the runs of starts at which few enough singers are absent, and who those are.
//
// Two bit sets are worked out first: where enough singers can start, and where anyone's answer
// changes. So the singers are only looked at one by one for a run that has enough of them.

import ./layout { Gaps, Layout, no_change_in_a_gap, place_of_slot }
import ./slot_set { Run, SlotSet, Tally }

part proofs/turnout

// A singer who's asked. `starts` is a packed set of the slots from which they can stay to the end.
pub data Invitee { name: Text, section: Text?, is_required: Bool, starts: SlotSet }

// The most singers who may be absent from one section.
pub data SectionLimit { section: Text, most_absent: Int }

// A longest run of starts that have the same absent singers.
pub data Turnout { starts: Run, absent: List<Text> }

// Whether the invitees' sets are packed by the layout, and have only slots below `start_count`.
pub spec fn are_packed(invitees: [Invitee], layout: Layout, start_count: Int) -> Bool {
  every invitee in invitees {
    layout.fits(invitee.starts) and every slot: Int {
      if layout.gaps.shows(invitee.starts, slot) { slot < start_count }
    }
  }
}

pub spec fn absent_at(invitees: [Invitee], place: Int) -> [Invitee] {
  invitees.filter(invitee => not invitee.starts.holds(place))
}

// Whether the same invitees are absent at both places.
pub spec fn are_alike(invitees: [Invitee], a: Int, b: Int) -> Bool {
  every invitee in invitees { invitee.starts.holds(a) == invitee.starts.holds(b) }
}

pub spec fn are_spared(absent: [Invitee], section_limits: [SectionLimit]) -> Bool {
  (every invitee in absent { not invitee.is_required }) and every limit in section_limits {
    absent.count(invitee => invitee.section == limit.section) <= limit.most_absent
  }
}

// Whether the same invitees are absent throughout the run, and others on either side of it.
pub spec fn is_longest(run: Run, invitees: [Invitee], gaps: Gaps, start_count: Int) -> Bool {
  first = gaps.place_of(run.start)
  run.start < run.end <= start_count
    and (every slot in run.start..run.end { are_alike(invitees, gaps.place_of(slot), first) })
    and (run.start == 0 or not are_alike(invitees, gaps.place_of(run.start - 1), first))
    and (run.end == start_count or not are_alike(invitees, gaps.place_of(run.end), first))
}

pub spec fn meet_limits(
  absent: [Invitee],
  most_absent: Int,
  section_limits: [SectionLimit],
) -> Bool {
  absent.size <= most_absent and are_spared(absent, section_limits)
}

pub spec fn is_turnout(
  turnout: Turnout,
  invitees: [Invitee],
  gaps: Gaps,
  start_count: Int,
  most_absent: Int,
  section_limits: [SectionLimit],
) -> Bool {
  absent = absent_at(invitees, gaps.place_of(turnout.starts.start))
  is_longest(turnout.starts, invitees, gaps, start_count)
    and meet_limits(absent, most_absent, section_limits)
    and turnout.absent == absent.map(invitee => invitee.name)
}

// Whether each slot below `end` that meets the limits is in one of the turnouts.
pub spec fn covers(
  found: [Turnout],
  invitees: [Invitee],
  gaps: Gaps,
  end: Int,
  most_absent: Int,
  section_limits: [SectionLimit],
) -> Bool {
  every slot in 0..end {
    if meet_limits(absent_at(invitees, gaps.place_of(slot)), most_absent, section_limits) {
      any turnout in found { turnout.starts.holds(slot) }
    }
  }
}

// Returns the turnouts that meet the limits, among the calendar's first `start_count` slots. They
// come earliest first, and each keeps the order of the invitees.
pub fn turnouts(
  invitees: [Invitee],
  layout: Layout,
  start_count: Size,
  most_absent: Int,
  section_limits: [SectionLimit],
) -> List<Turnout> {
  spec gaps = layout.gaps

  require most_absent >= 0
  proved require are_packed(invitees, layout, start_count) and start_count <= 4_000_000_000

  claim never panics
  claim every turnout in result {
    is_turnout(turnout, invitees, gaps, start_count, most_absent, section_limits)
  }

  claim every i in 1..result.size { result[i - 1].starts.end <= result[i].starts.start }
  claim covers(result, invitees, gaps, start_count, most_absent, section_limits)

  quorum = max(invitees.size - most_absent, 0)
  (quorate, changes) = survey(invitees, layout.size, quorum)

  // Nobody can start just before a gap, so a gap is part of the run before it. The first run has
  // whatever comes before the first change, and place -1, which is in no set, stands for it.
  var found = List<Turnout>(), absent = List<read Invitee>(), start: Size = 0, place = -1
  while start < start_count {
    invariant start == start_count or begins_run(invitees, layout, place, start)
    invariant every turnout in found {
      turnout.starts.end <= start
        and is_turnout(turnout, invitees, gaps, start_count, most_absent, section_limits)
    }

    // No start so far has been missed, or listed twice.
    invariant every i in 1..found.size { found[i - 1].starts.end <= found[i].starts.start }
    invariant covers(found, invitees, gaps, start, most_absent, section_limits)
    decreases layout.size - place

    next = changes.first_from(place + 1)
    end = if next < layout.size { layout.gaps.slot_of(next) } else { start_count }
    proof one_run(invitees, layout, start_count, place, next, start, end)
    proof quorum_is_limit(invitees, place)
    spec before = found
    if start < end and (quorum == 0 or quorate.has(place)) {
      list_absent(edit absent, invitees, place)
      if can_spare(absent, section_limits) {
        names = absent.map(invitee => invitee.name)
        found.push(Turnout { starts: Run { start, end }, absent: names })
      }
    }

    proof one_more_run(
      before, found, invitees, gaps, place, start, end, most_absent, section_limits,
    )
    (start, place) = (end, next)
  }

  found
}

// Returns the places at which `quorum` or more of the invitees can start, and then those at which
// someone's answer isn't what it was at the place before.
fn survey(invitees: [Invitee], size: Size, quorum: Size) -> (SlotSet, SlotSet) {
  proved require quorum <= invitees.size and size <= 4_000_000_000
  proved require every invitee in invitees {
    invitee.starts.size == size and not invitee.starts.holds(size - 1)
  }

  claim never panics
  claim result.0.size == size and result.1.size == size
  claim every place in 0..size {
    result.0.holds(place) == (invitees.count(invitee => invitee.starts.holds(place)) >= quorum)
  }

  claim every place in 0..size {
    result.1.holds(place) != are_alike(invitees, place, place - 1)
  }

  var present = Tally(size), changes = SlotSet.empty(size)
  for done, invitee in invitees {
    invariant every place in 0..size {
      present.count(place) == invitees[..done].count(each => each.starts.holds(place))
    }

    present.add(invitee.starts)
    changes.add_changes(invitee.starts)
  }

  (present.at_least(quorum), changes)
}

// Fills `absent` with the invitees who can't start at this place. The caller reuses the list.
fn list_absent(edit absent: List<read Invitee>, invitees: [Invitee], place: Int) {
  from invitees

  claim identical(absent, absent_at(invitees, place))

  absent.clear()
  for invitee in invitees {
    if not invitee.starts.has(place) { absent.push(invitee) }
  }
}

// Says whether none of these singers is required, and no section has too many of them.
fn can_spare(absent: [read Invitee], section_limits: [SectionLimit]) -> Bool {
  claim result == are_spared(absent, section_limits)

  absent.all(invitee => not invitee.is_required) and section_limits.all(limit => {
    absent.count(invitee => invitee.section == limit.section) <= limit.most_absent
  })
}
