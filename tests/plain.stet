// A plain slot-by-slot search, written from the spec, for the tests to compare the package with. It
// uses no bits, and none of the package's code.

import choir { Option, OtherSpelling, SectionLimit, Span }

pub data Singer {
  name: Text,
  free: List<Span>,
  busy: List<Span>,
  appointments: List<Span> = [],
  section: Text? = none,
}

// Says whether the singer is free for every moment of the slot that begins at `start`.
pub fn Singer.can_attend(self, start: Moment) -> Bool {
  end = start + 5m
  if @busy.any(span => max(span.start, start) < min(span.end, end)) { return false }
  if @appointments.any(span => max(span.start, start) < min(span.end, end)) { return false }

  var reached = start
  while reached < end {
    covering = @free.first_where(span => span.start <= reached < span.end) else return false
    reached = covering.end
  }

  true
}

pub data Slot { start: Moment, is_free: Bool }

// Returns each of the calendar's slots, and whether all of the singers can attend it.
pub fn shared_slots(period: Span, singers: [Singer]) -> List<Slot> {
  var slots = List<Slot>(), start = period.start.round_up(5m)
  while start + 5m <= period.end {
    slots.push(Slot { start, is_free: singers.all(singer => singer.can_attend(start)) })
    start += 5m
  }

  slots
}

pub fn starts(slots: [Slot], length: Duration) -> List<Moment> {
  var found = List<Moment>()
  for first, slot in slots {
    var next = first
    while next < slots.size and slots[next].is_free and (next - first) * 5m < length { next += 1 }
    if (next - first) * 5m >= length { found.push(slot.start) }
  }

  found
}

pub fn stretches(slots: [Slot], length: Duration) -> List<Span> {
  var found = List<Span>()
  for slot in slots {
    if not slot.is_free { continue }

    if edit found.last() is some(last) and last.end == slot.start {
      last.end += 5m
    } else {
      found.push(Span { start: slot.start, end: slot.start + 5m })
    }
  }

  found.filter(span => span.end - span.start >= length)
}

// A singer, and each of the calendar's slots as it is for them alone. Those take long to work
// out, so a caller can keep them for several searches.
pub data Attendee { name: Text, slots: List<Slot>, section: Text? = none }

pub fn attendees(period: Span, singers: [Singer]) -> List<Attendee> {
  singers.map(singer => Attendee {
    name: singer.name,
    slots: shared_slots(period, [singer]),
    section: singer.section,
  })
}

pub data Search {
  length: Duration,
  most_absent: Int,
  only: List<Text>? = none,
  required: List<Text> = [],
  section_limits: List<SectionLimit> = [],
}

fn Search.asks(self, name: Text) -> Bool {
  @required.has(name) or if @only is some(names) { names.has(name) } else { true }
}

fn Search.allows(self, absent: [read Attendee]) -> Bool {
  for limit in @section_limits {
    if absent.count(singer => singer.section == limit.section) > limit.most_absent { return false }
  }

  absent.size <= @most_absent and not absent.any(singer => @required.has(singer.name))
}

fn letters_of(section: Str) -> List<u8> {
  var letters = section.bytes.map(c => if c is 'A'..='Z' { c - 'A' + 'a' } else { c })
  while letters.first() == ' ' { letters.remove(0) }
  while letters.last() == ' ' { letters.pop() }
  letters
}

// Returns each spelling that the search may be refused for. It's answered only if there are none.
pub fn other_spellings(singers: [Singer], search: Search) -> List<OtherSpelling> {
  var found = List<OtherSpelling>()
  for limit in search.section_limits {
    for singer in singers {
      other = singer.section else continue
      if other != limit.section and letters_of(other) == letters_of(limit.section) {
        found.push(OtherSpelling { section: limit.section, other, singer: singer.name })
      }
    }
  }

  found
}

// Tries each start in turn, and joins it to the one before if they have the same absent singers.
pub fn options(period: Span, singers: [Attendee], search: Search) -> List<Option> {
  asked = singers.filter(singer => search.asks(singer.name))
  slots = shared_slots(period, [])
  var count = 1
  while count * 5m < search.length { count += 1 }

  var found = List<Option>()
  for first, slot in slots {
    if first + count > slots.size { break }

    var missing = List<read Attendee>()
    for singer in asked {
      if singer.slots[first..first + count].any(own => not own.is_free) { missing.push(singer) }
    }

    if not search.allows(missing) { continue }

    absent = missing.map(singer => singer.name).sorted_by(name => name.char_list())
    end = slot.start + count * 5m
    if edit found.last() is some(last) and last.span.end + 5m == end and last.absent == absent {
      last.span.end = end
    } else {
      found.push(Option { span: Span { start: slot.start, end }, absent })
    }
  }

  found
}
