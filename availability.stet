// Turns a singer's spans into the set of slots for which they're free.

import ./calendar { Calendar, Span }
import ./slot_set { Run, SlotSet }

// Returns the slots that the free spans cover between them, and that no busy span touches. No span
// may end before it starts.
pub simd fn free_slots(grid: Calendar, free: [Span], busy: [Span]) -> SlotSet {
  var slots = SlotSet.empty(grid.size)
  runs = free.map(span => grid.slots_within(span))
  for run in runs { slots.add(run) }

  for span in merged(spans_to_join(grid, free, runs, slots)) { slots.add(grid.slots_within(span)) }
  for span in busy { slots.remove(grid.slots_touching(span)) }
  slots
}

// Returns the few spans that may cover a slot together, though none of them does alone, as 9:00 to
// 9:32 and 9:32 to 10:00 do. Finding those is much faster than sorting them all. `runs` has each
// span's whole slots, and `slots` has all of those.
//
// One span reaches into such a slot from before it, and another from after it. If each has a whole
// slot, the slot is a lone gap between two runs. Otherwise a span with no whole slot touches it.
fn spans_to_join(grid: Calendar, spans: [Span], runs: [Run], slots: SlotSet) -> List<Span> {
  require runs.size == spans.size

  var found = List<Span>(), doubtful = slots.lone_gaps()
  for index, run in runs {
    if run.is_empty() {
      doubtful.add(grid.slots_touching(spans[index]))
      found.push(spans[index])
    }
  }

  if doubtful.is_empty() { return [] }

  for index, run in runs {
    if not run.is_empty() and (doubtful.has(run.start - 1) or doubtful.has(run.end)) {
      found.push(spans[index])
    }
  }

  found
}

// Joins the spans that meet or overlap.
fn merged(take spans: List<Span>) -> List<Span> {
  var joined = List<Span>()
  for span in spans.sorted_by(span => span.start) {
    if edit joined.last() is some(last) and span.start <= last.end {
      last.end = max(last.end, span.end)
    } else {
      joined.push(span)
    }
  }

  joined
}
