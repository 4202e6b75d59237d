// Turns a singer's spans into the set of slots for which they're free.

import ./calendar { Calendar, Span }
import ./slot_set { Run, SlotSet }

part proofs/availability

// Whether one of the spans includes this time.
pub spec fn cover(spans: [Span], time: Int) -> Bool {
  any span in spans { span.includes(time) }
}

// Whether someone is free, and not busy, for every microsecond from `start` up to `end`.
pub spec fn is_free(free: [Span], busy: [Span], start: Int, end: Int) -> Bool {
  every time in start..end { cover(free, time) and not cover(busy, time) }
}

// Whether the span and the slot share any time at all.
pub spec fn touches(calendar: Calendar, span: Span, slot: Int) -> Bool {
  max(span.start.micros(), calendar.begins(slot))
    < min(span.end.micros(), calendar.begins(slot + 1))
}

// Returns the slots that the free spans cover between them, and that no busy span touches. No span
// may end before it starts.
pub simd fn free_slots(calendar: Calendar, free: [Span], busy: [Span]) -> SlotSet {
  claim never panics
  claim result.size == calendar.size
  claim every slot in 0..calendar.size {
    result.holds(slot) == is_free(free, busy, calendar.begins(slot), calendar.begins(slot + 1))
  }

  var slots = SlotSet.empty(calendar.size)
  runs = free.map(span => calendar.slots_within(span))
  for run in runs { slots.add(run) }

  spec whole = slots
  doubtful = spans_to_join(calendar, free, runs, slots)
  spec to_join = doubtful
  joined = merged(doubtful)
  for done, span in joined {
    invariant every slot in 0..calendar.size {
      slots.holds(slot) == (whole.holds(slot) or one_covers(calendar, joined, done, slot))
    }

    slots.add(calendar.slots_within(span))
  }

  prove every slot in 0..calendar.size {
    slots.holds(slot) == cover_slot(calendar, free, slot)
  } by {
    joining_is_enough(calendar, free, to_join, joined, slot)
  }

  for done, span in busy {
    invariant every slot in 0..calendar.size {
      slots.holds(slot)
        == (cover_slot(calendar, free, slot) and not one_touches(calendar, busy, done, slot))
    }

    slots.remove(calendar.slots_touching(span))
  }

  prove every slot in 0..calendar.size {
    slots.holds(slot) == is_free(free, busy, calendar.begins(slot), calendar.begins(slot + 1))
  } by {
    free_slot(calendar, free, busy, slot)
  }

  slots
}

// Returns the few spans that may cover a slot together, though none of them does alone, as 9:00 to
// 9:32 and 9:32 to 10:00 do. Finding those is much faster than sorting them all. `runs` has each
// span's whole slots, and `slots` has all of those.
//
// One span reaches into such a slot from before it, and another from after it. If each has a whole
// slot, the slot is a lone gap between two runs. Otherwise a span with no whole slot touches it.
fn spans_to_join(calendar: Calendar, spans: [Span], runs: [Run], slots: SlotSet) -> List<Span> {
  require runs.size == spans.size
  proved require slots.size == calendar.size and are_runs_of(calendar, spans, runs)
  proved require every slot in 0..calendar.size {
    slots.holds(slot) == one_covers(calendar, spans, spans.size, slot)
  }

  claim every span in result { spans.has(span) }
  claim every slot in 0..calendar.size {
    if cover_slot(calendar, spans, slot) and not slots.holds(slot) {
      cover_slot(calendar, result, slot)
    }
  }

  var found = List<Span>(), doubtful = slots.lone_gaps()
  for index, run in runs {
    invariant every slot: Int {
      if slots.holds(slot - 1) and not slots.holds(slot) and slots.holds(slot + 1) {
        doubtful.holds(slot)
      }
    }

    invariant every i in 0..index {
      if runs[i].is_empty() { found.has(spans[i]) }
    }

    invariant every i in 0..index {
      every slot in 0..calendar.size {
        if runs[i].is_empty() and touches(calendar, spans[i], slot) { doubtful.holds(slot) }
      }
    }

    if run.is_empty() {
      doubtful.add(calendar.slots_touching(spans[index]))
      found.push(spans[index])
    }
  }

  prove every slot in 0..calendar.size {
    if cover_slot(calendar, spans, slot) and not slots.holds(slot) { doubtful.holds(slot) }
  } by {
    shared_slot_is_doubtful(calendar, spans, runs, slot)
  }

  if doubtful.is_empty() { return [] }

  for index, run in runs {
    invariant every i in 0..runs.size {
      if runs[i].is_empty()
          or i < index and (doubtful.holds(runs[i].start - 1) or doubtful.holds(runs[i].end)) {
        found.has(spans[i])
      }
    }

    if not run.is_empty() and (doubtful.has(run.start - 1) or doubtful.has(run.end)) {
      found.push(spans[index])
    }
  }

  prove every slot in 0..calendar.size {
    if cover_slot(calendar, spans, slot) and not slots.holds(slot) {
      cover_slot(calendar, found, slot)
    }
  } by {
    neighbors_cover(calendar, spans, runs, found, slot)
  }

  found
}

// Joins the spans that meet or overlap.
fn merged(take spans: List<Span>) -> List<Span> {
  claim are_apart(result)
  claim every time: Int { cover(result, time) == cover(spans, time) }

  var joined = List<Span>()
  sorted = spans.sorted_by(span => span.start)
  for done, span in sorted {
    invariant every earlier in joined { done > 0 and earlier.start <= sorted[done - 1].start }
    invariant every time: Int { cover(joined, time) == cover(sorted[..done], time) }

    if edit joined.last() is some(last) and span.start <= last.end {
      last.end = max(last.end, span.end)
    } else {
      joined.push(span)
    }
  }

  joined
}
