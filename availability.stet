// Turns a singer's spans into the set of slots for which they're free.

import ./calendar { Calendar, Span }
import ./slot_set { Run, SlotSet }

part proofs/availability

// Whether one of the spans includes this time.
pub spec fn cover(spans: [Span], time: Int) -> Bool {
  any span in spans { span.includes(time) }
}

// Whether someone is free, and not busy, for every microsecond from `start` up to `end`.
pub spec fn is_free(free: [Span], busy: [Span], start: Int, end: Int) -> Bool {
  every time in start..end { cover(free, time) and not cover(busy, time) }
}

// Whether the span and the slot share any time at all.
pub spec fn touches(grid: Calendar, span: Span, slot: Int) -> Bool {
  max(span.start.micros(), grid.begins(slot)) < min(span.end.micros(), grid.begins(slot + 1))
}

// Returns the slots that the free spans cover between them, and that no busy span touches. No span
// may end before it starts.
pub simd fn free_slots(grid: Calendar, free: [Span], busy: [Span]) -> SlotSet {
  claim never panics
  claim result.size == grid.size
  claim every slot in 0..grid.size {
    result.holds(slot) == is_free(free, busy, grid.begins(slot), grid.begins(slot + 1))
  }

  var slots = SlotSet.empty(grid.size)
  runs = free.map(span => grid.slots_within(span))
  for run in runs { slots.add(run) }

  spec whole = slots
  doubtful = spans_to_join(grid, free, runs, slots)
  spec to_join = doubtful
  joined = merged(doubtful)
  for done, span in joined {
    invariant every slot in 0..grid.size {
      slots.holds(slot) == (whole.holds(slot) or one_covers(grid, joined, done, slot))
    }

    slots.add(grid.slots_within(span))
  }

  prove every slot in 0..grid.size { slots.holds(slot) == cover_slot(grid, free, slot) } by {
    joining_is_enough(grid, free, to_join, joined, slot)
  }

  for done, span in busy {
    invariant every slot in 0..grid.size {
      slots.holds(slot)
        == (cover_slot(grid, free, slot) and not one_touches(grid, busy, done, slot))
    }

    slots.remove(grid.slots_touching(span))
  }

  prove every slot in 0..grid.size {
    slots.holds(slot) == is_free(free, busy, grid.begins(slot), grid.begins(slot + 1))
  } by {
    free_slot(grid, free, busy, slot)
  }

  slots
}

// Returns the few spans that may cover a slot together, though none of them does alone, as 9:00 to
// 9:32 and 9:32 to 10:00 do. Finding those is much faster than sorting them all. `runs` has each
// span's whole slots, and `slots` has all of those.
//
// One span reaches into such a slot from before it, and another from after it. If each has a whole
// slot, the slot is a lone gap between two runs. Otherwise a span with no whole slot touches it.
fn spans_to_join(grid: Calendar, spans: [Span], runs: [Run], slots: SlotSet) -> List<Span> {
  require runs.size == spans.size
  proved require slots.size == grid.size and are_runs_of(grid, spans, runs)
  proved require every slot in 0..grid.size {
    slots.holds(slot) == one_covers(grid, spans, spans.size, slot)
  }

  claim every span in result { spans.has(span) }
  claim every slot in 0..grid.size {
    if cover_slot(grid, spans, slot) and not slots.holds(slot) { cover_slot(grid, result, slot) }
  }

  var found = List<Span>(), doubtful = slots.lone_gaps()
  for index, run in runs {
    invariant every slot: Int {
      if slots.holds(slot - 1) and not slots.holds(slot) and slots.holds(slot + 1) {
        doubtful.holds(slot)
      }
    }

    invariant every i in 0..index {
      if runs[i].is_empty() { found.has(spans[i]) }
    }

    invariant every i in 0..index {
      every slot in 0..grid.size {
        if runs[i].is_empty() and touches(grid, spans[i], slot) { doubtful.holds(slot) }
      }
    }

    if run.is_empty() {
      doubtful.add(grid.slots_touching(spans[index]))
      found.push(spans[index])
    }
  }

  prove every slot in 0..grid.size {
    if cover_slot(grid, spans, slot) and not slots.holds(slot) { doubtful.holds(slot) }
  } by {
    shared_slot_is_doubtful(grid, spans, runs, slot)
  }

  if doubtful.is_empty() { return [] }

  for index, run in runs {
    invariant every i in 0..runs.size {
      if runs[i].is_empty()
          or i < index and (doubtful.holds(runs[i].start - 1) or doubtful.holds(runs[i].end)) {
        found.has(spans[i])
      }
    }

    if not run.is_empty() and (doubtful.has(run.start - 1) or doubtful.has(run.end)) {
      found.push(spans[index])
    }
  }

  prove every slot in 0..grid.size {
    if cover_slot(grid, spans, slot) and not slots.holds(slot) { cover_slot(grid, found, slot) }
  } by {
    neighbors_cover(grid, spans, runs, found, slot)
  }

  found
}

// Joins the spans that meet or overlap.
fn merged(take spans: List<Span>) -> List<Span> {
  claim are_apart(result)
  claim every time: Int { cover(result, time) == cover(spans, time) }

  var joined = List<Span>()
  sorted = spans.sorted_by(span => span.start)
  for done, span in sorted {
    invariant every earlier in joined { done > 0 and earlier.start <= sorted[done - 1].start }
    invariant every time: Int { cover(joined, time) == cover(sorted[..done], time) }

    if edit joined.last() is some(last) and span.start <= last.end {
      last.end = max(last.end, span.end)
    } else {
      joined.push(span)
    }
  }

  joined
}
