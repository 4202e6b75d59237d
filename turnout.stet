// Finds the runs of starts at which few enough singers are absent, and who those are.
//
// Two bit sets are worked out first: where every limit is met, and where anyone's answer changes.
// So the singers are only looked at one by one for a run that's returned, whichever limit rules out
// the others.

import ./bounds { max_set_slots }
import ./layout { Gaps, Layout, no_change_in_a_gap, place_of_slot }
import ./slot_set { Run, SlotSet, Tally }

part proofs/turnout

// A singer who's asked. `starts` is a packed set of the slots from which they can stay to the end.
pub data Invitee { name: Text, section: Text?, is_required: Bool, starts: SlotSet }

// The most singers who may be absent from one section.
pub data SectionLimit { section: Text, most_absent: Int }

// The most singers who may be absent from a rehearsal, in all and from some sections.
pub data Limits { most_absent: Int, by_section: [SectionLimit] }

// A longest run of starts that have the same absent singers.
pub data Turnout { starts: Run, absent: List<Text> }

// Whether the invitees' sets are packed by the layout, and have only slots below `start_count`.
pub spec fn are_packed(invitees: [Invitee], layout: Layout, start_count: Int) -> Bool {
  every invitee in invitees {
    layout.fits(invitee.starts) and every slot: Int {
      if layout.gaps.shows(invitee.starts, slot) { slot < start_count }
    }
  }
}

pub spec fn absent_at(invitees: [Invitee], place: Int) -> [Invitee] {
  invitees.filter(invitee => not invitee.starts.holds(place))
}

spec fn members(invitees: [read Invitee], section: Text?) -> [read Invitee] {
  invitees.filter(invitee => invitee.section == section)
}

// Whether the same invitees are absent at both places.
pub spec fn are_alike(invitees: [Invitee], a: Int, b: Int) -> Bool {
  every invitee in invitees { invitee.starts.holds(a) == invitee.starts.holds(b) }
}

spec fn Limits.are_not_negative(self) -> Bool {
  @most_absent >= 0 and every limit in @by_section { limit.most_absent >= 0 }
}

pub spec fn are_spared(absent: [Invitee], section_limits: [SectionLimit]) -> Bool {
  (every invitee in absent { not invitee.is_required }) and every limit in section_limits {
    absent.count(invitee => invitee.section == limit.section) <= limit.most_absent
  }
}

// Whether these invitees may all be absent at once.
pub spec fn Limits.allow(self, absent: [Invitee]) -> Bool {
  absent.size <= @most_absent and are_spared(absent, @by_section)
}

// Whether the same invitees are absent throughout the run, and others on either side of it.
pub spec fn is_longest(run: Run, invitees: [Invitee], gaps: Gaps, start_count: Int) -> Bool {
  first = gaps.place_of(run.start)
  run.start < run.end <= start_count
    and (every slot in run.start..run.end { are_alike(invitees, gaps.place_of(slot), first) })
    and (run.start == 0 or not are_alike(invitees, gaps.place_of(run.start - 1), first))
    and (run.end == start_count or not are_alike(invitees, gaps.place_of(run.end), first))
}

// Whether it's a longest run, the limits allow it, and it names just those who are absent.
pub spec fn is_turnout(
  turnout: Turnout,
  invitees: [Invitee],
  gaps: Gaps,
  start_count: Int,
  limits: Limits,
) -> Bool {
  absent = absent_at(invitees, gaps.place_of(turnout.starts.start))
  is_longest(turnout.starts, invitees, gaps, start_count)
    and limits.allow(absent)
    and turnout.absent == absent.map(invitee => invitee.name)
}

// Whether each slot below `end` that meets the limits is in one of the turnouts.
pub spec fn covers(
  found: [Turnout],
  invitees: [Invitee],
  gaps: Gaps,
  end: Int,
  limits: Limits,
) -> Bool {
  every slot in 0..end {
    if limits.allow(absent_at(invitees, gaps.place_of(slot))) {
      any turnout in found { turnout.starts.holds(slot) }
    }
  }
}

// Returns the turnouts that meet the limits, among the calendar's first `start_count` slots. They
// come earliest first, and each keeps the order of the invitees.
pub fn turnouts(
  invitees: [Invitee],
  layout: Layout,
  start_count: Size,
  limits: Limits,
) -> List<Turnout> {
  spec gaps = layout.gaps

  require limits.most_absent >= 0
  proved require limits.are_not_negative()
  proved require are_packed(invitees, layout, start_count) and start_count <= max_set_slots

  claim never panics
  claim every turnout in result { is_turnout(turnout, invitees, gaps, start_count, limits) }

  claim every i in 1..result.size { result[i - 1].starts.end <= result[i].starts.start }
  claim covers(result, invitees, gaps, start_count, limits)

  allowed = allowed_places(invitees, layout.size, limits)
  changes = changing_places(invitees, layout.size)

  // Nobody can start just before a gap, so a gap is part of the run before it.
  var found = List<Turnout>(), absent = List<read Invitee>(), start: Size = 0
  var place = before_any_change
  while start < start_count {
    invariant start == start_count or begins_run(invitees, layout, place, start)
    invariant every turnout in found {
      turnout.starts.end <= start and is_turnout(turnout, invitees, gaps, start_count, limits)
    }

    // No start so far has been listed twice.
    invariant every i in 1..found.size { found[i - 1].starts.end <= found[i].starts.start }

    // Nor has any been missed.
    invariant covers(found, invitees, gaps, start, limits)
    decreases layout.size - place

    next = changes.first_from(place + 1)
    end = if next < layout.size { layout.gaps.slot_of(next) } else { start_count }
    proof one_run(invitees, layout, start_count, place, next, start, end)
    spec before = found
    if start < end and allowed.has(place) {
      list_absent(edit absent, invitees, place)
      names = absent.map(invitee => invitee.name)
      found.push(Turnout { starts: Run { start, end }, absent: names })
    }

    proof one_more_run(before, found, invitees, gaps, place, start, end, limits)
    (start, place) = (end, next)
  }

  found
}

// Each run is looked up by the place at which it begins, but the first may have none, since the
// layout can leave out the start of the calendar. So this stands for the time before the first
// change. It's outside every set, so everyone is absent there, and `Allowed.outside` says whether
// they may be.
const before_any_change = -1

// The places that some limits allow. `outside` is the answer for those that the set has no room
// for, such as `before_any_change`.
data Allowed { places: SlotSet, outside: Bool }

fn Allowed.has(self, place: Int) -> Bool {
  if 0 <= place < @places.size { @places.has(place) } else { @outside }
}

spec fn Allowed.is_for(self, size: Int) -> Bool { @places.size == size <= max_set_slots }

// Keeps only the places at which at most `most_absent` of the group can't start.
fn Allowed.limit(edit self, group: [read Invitee], most_absent: Int) {
  spec size = old @places.size

  proved require @is_for(size) and most_absent >= 0
  proved require every invitee in group { invitee.starts.size == size }

  claim never panics
  claim @is_for(size)
  claim every place: Int {
    @has(place) == ((old self).has(place) and absent_at(group, place).size <= most_absent)
  } by {
    the_rest_are_absent(group, place)
  }

  if group.size <= most_absent { return }

  var present = Tally(@places.size)
  for done, invitee in group {
    invariant every place in 0..size {
      present.count(place) == group[..done].count(each => each.starts.holds(place))
    }

    present.add(invitee.starts)
  }

  @places.keep_only(present.at_least(group.size - most_absent))

  // Some of the group have to come, so they can't all be absent.
  @outside = false
}

// Applies each section's limit to the invitees who are in it.
fn Allowed.limit_sections(edit self, invitees: [read Invitee], limits: Map<Text, Int>) {
  spec size = old @places.size

  proved require @is_for(size) and every _, most in limits { most >= 0 }
  proved require every invitee in invitees { invitee.starts.size == size }

  claim never panics
  claim every place: Int {
    @has(place)
      == ((old self).has(place) and every section, most in limits {
        absent_at(members(invitees, section), place).size <= most
      })
  }

  groups = invitees.group_by(invitee => invitee.section)
  prove every key, group in groups { identical(group, members(invitees, key)) }
  for section, most in limits {
    invariant @is_for(size)
    invariant every place: Int {
      @has(place)
        == ((old self).has(place) and every done, its_most in limits {
          _rest.has(done) or absent_at(members(invitees, done), place).size <= its_most
        })
    }

    if groups.get(section) is some(group) { @limit(group, most) }
  }
}

// Returns the places at which no required invitee is absent, and every limit is met. However many
// limits there are, an invitee is only counted once for their section.
fn allowed_places(invitees: [Invitee], size: Size, limits: Limits) -> Allowed {
  proved require limits.are_not_negative()
  proved require size <= max_set_slots and every invitee in invitees { invitee.starts.size == size }

  claim never panics
  claim every place: Int {
    result.has(place) == limits.allow(absent_at(invitees, place))
  } by {
    groups_are_spared(invitees, limits.by_section, tightest_limits(limits.by_section), place)
  }

  // Groups are made of borrows, so that no set is copied.
  var everyone = List<read Invitee>()
  for invitee in invitees { everyone.push(invitee) }
  prove identical(everyone, invitees)

  var allowed = Allowed { places: SlotSet.full(size), outside: true }
  allowed.limit(everyone, limits.most_absent)
  allowed.limit(everyone.filter(invitee => invitee.is_required), 0)
  allowed.limit_sections(everyone, tightest_limits(limits.by_section))
  allowed
}

// Returns the lowest of each section's limits.
fn tightest_limits(limits: [SectionLimit]) -> Map<Text, Int> {
  claim are_tightest(result, limits)

  var tightest = Map<Text, Int>()
  for limit in limits {
    edit most = tightest.get_or_insert(limit.section, limit.most_absent)
    most = min(most, limit.most_absent)
  }

  tightest
}

// Returns the places at which someone's answer isn't what it was at the place before.
fn changing_places(invitees: [Invitee], size: Size) -> SlotSet {
  proved require size <= max_set_slots
  proved require every invitee in invitees {
    invitee.starts.size == size and not invitee.starts.holds(size - 1)
  }

  claim never panics
  claim result.size == size
  claim every place in 0..size { result.holds(place) != are_alike(invitees, place, place - 1) }

  var changes = SlotSet.empty(size)
  for invitee in invitees { changes.add_changes(invitee.starts) }
  changes
}

// Fills `absent` with the invitees who can't start at this place. The caller reuses the list.
fn list_absent(edit absent: List<read Invitee>, invitees: [Invitee], place: Int) {
  from invitees

  claim identical(absent, absent_at(invitees, place))

  absent.clear()
  for invitee in invitees {
    if not invitee.starts.has(place) { absent.push(invitee) }
  }
}
