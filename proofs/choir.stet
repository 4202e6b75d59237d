// What a choir keeps true of its parts, and why each edit keeps it so.

part of choir

type Singers = Map<Text, Singer>

// Whether the set is packed by the layout, and has only slots of the calendar.
spec fn is_singer(calendar: Calendar, layout: Layout, packed: SlotSet) -> Bool {
  layout.fits(packed) and every slot: Int {
    if layout.gaps.shows(packed, slot) { slot < calendar.size }
  }
}

spec fn is_tally_of(tally: Tally, singers: Singers) -> Bool {
  tally.set_count == singers.size and every place: Int {
    tally.count(place) == singers.values().count(singer => singer.slots.holds(place))
  }
}

spec fn all_attend(singers: Singers, layout: Layout, slot: Int) -> Bool {
  every _, singer in singers { layout.gaps.shows(singer.slots, slot) }
}

// Whether a set that's packed with these gaps has exactly the slots that every singer has.
spec fn is_shared(slots: SlotSet, gaps: Gaps, singers: Singers, layout: Layout) -> Bool {
  gaps.keep_apart(slots)
    and every slot: Int { gaps.shows(slots, slot) == all_attend(singers, layout, slot) }
}

proof fn common_is_shared(tally: Tally, singers: Singers, calendar: Calendar, layout: Layout) {
  require is_tally_of(tally, singers), tally.common.size == layout.size
  require every _, singer in singers { is_singer(calendar, layout, singer.slots) }

  claim singers.is_empty() or is_shared(tally.common, layout.gaps, singers, layout)

  if not singers.is_empty() {
    members = singers.values()
    prove is_singer(calendar, layout, members[0].slots)
    prove every place: Int {
      tally.common.holds(place) == every singer in members { singer.slots.holds(place) }
    }
  }
}

proof fn tally_includes(tally: Tally, singers: Singers, name: Str) {
  require is_tally_of(tally, singers),
    singers.has(name),
    singers[name].slots.size == tally.common.size

  claim tally.may_include(singers[name].slots)
}

spec fn is_moved(before: Singer, after: Singer, moves: [Move], size: Int) -> Bool {
  after.appointments() == before.appointments()
    and is_set_moved(before.slots, after.slots, moves, size)
    and is_set_moved(before.available(), after.available(), moves, size)
}

spec fn is_set_moved(before: SlotSet, after: SlotSet, moves: [Move], size: Int) -> Bool {
  after.size == size
    and every place: Int { after.holds(place) == before.holds(source(moves, place)) }
}

spec fn are_moved(before: Singers, after: Singers, moves: [Move], size: Int) -> Bool {
  after.size == before.size and every i, entry in after.entry_list() {
    entry.key == before.entry_list()[i].key
      and is_moved(before.entry_list()[i].value, entry.value, moves, size)
  }
}

proof fn singers_repacked(
  before: Singers,
  after: Singers,
  moves: [Move],
  calendar: Calendar,
  layout: Layout,
  wider: Layout,
) {
  require wider.includes(layout), repacks(moves, layout, wider, layout.size)
  require are_moved(before, after, moves, wider.size)
  require every _, singer in before { is_singer(calendar, layout, singer.slots) }

  claim every _, singer in after { is_singer(calendar, wider, singer.slots) }
  claim every name: Text {
    after.has(name) == before.has(name)
      and if after.has(name) {
        every slot: Int {
          wider.gaps.shows(after[name].slots, slot) == layout.gaps.shows(before[name].slots, slot)
        }
      }
  }

  prove every i, entry in after.entry_list() {
    wider.fits(entry.value.slots) and every slot: Int {
      wider.gaps.shows(entry.value.slots, slot)
        == layout.gaps.shows(before.entry_list()[i].value.slots, slot)
    }
  } by {
    repacking(layout, wider, moves, before.entry_list()[i].value.slots, entry.value.slots)
  }
}

proof fn bookings_repacked(
  before: Singers,
  after: Singers,
  moves: [Move],
  calendar: Calendar,
  layout: Layout,
  wider: Layout,
) {
  require wider.includes(layout), repacks(moves, layout, wider, layout.size)
  require are_moved(before, after, moves, wider.size)
  require every _, singer in before {
    layout.fits(singer.slots) and follows_bookings(calendar, layout, singer)
  }

  claim every _, singer in after { follows_bookings(calendar, wider, singer) }
  claim every name: Text {
    if after.has(name) {
      before.has(name)
        and after[name].appointments() == before[name].appointments()
        and every slot: Int {
          wider.gaps.shows(after[name].available(), slot)
            == layout.gaps.shows(before[name].available(), slot)
        }
    }
  }

  prove every i, entry in after.entry_list() {
    follows_bookings(calendar, wider, entry.value) and every slot: Int {
      wider.gaps.shows(entry.value.available(), slot)
        == layout.gaps.shows(before.entry_list()[i].value.available(), slot)
    }
  } by {
    was = before.entry_list()[i].value
    repacking(layout, wider, moves, was.available(), entry.value.available())
  }
}

proof fn tally_repacked(
  was: Tally,
  now: Tally,
  before: Singers,
  after: Singers,
  moves: [Move],
  size: Int,
) {
  require is_tally_of(was, before), are_moved(before, after, moves, size)
  require now.set_count == was.set_count,
    every place: Int { now.count(place) == was.count(source(moves, place)) }

  claim is_tally_of(now, after)

  prove every place: Int {
    now.count(place) == after.values().count(singer => singer.slots.holds(place))
  } by {
    same_counts(after.values(), place, before.values(), source(moves, place))
  }
}

proof fn same_counts(a: [Singer], place_a: Int, b: [Singer], place_b: Int) {
  require a.size == b.size,
    every i in 0..a.size { a[i].slots.holds(place_a) == b[i].slots.holds(place_b) }

  claim a.count(singer => singer.slots.holds(place_a))
    == b.count(singer => singer.slots.holds(place_b))

  if a.size > 0 {
    same_counts(a[..a.size - 1], place_a, b[..a.size - 1], place_b)
  }
}
