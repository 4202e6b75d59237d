// Converts between times and five-minute slots. A slot that's only partly free counts as busy, so
// every rounding here goes the way that can't send a singer to a rehearsal that they'd miss.

import ./edges { are_edges, slots_of }
import ./marks { five_minutes }
import ./slot_set { Run }

const slot_seconds = 5 * 60
const slot_micros = slot_seconds * 1_000_000

// How many times are listed at once. Most runs of starts need only one batch.
const batch_size = 24

// The time from `start` up to, but not including, `end`.
pub data Span { start: Moment, end: Moment }

// Whether the span includes this time, which is in microseconds since the start of 1970.
pub spec fn Span.includes(self, time: Int) -> Bool { @start.micros() <= time < @end.micros() }

// Counts slots from the start of 1970, so that they begin at :00, :05, :10 and so on.
type SlotNumber = Int where -(1 << 31) <= it <= 1 << 31

// How far a Moment can be from 1970, either way, in microseconds and in whole slots.
const max_micros = 1 << 59
const last_mark = max_micros / slot_micros

// Microseconds since a calendar began. A number that can't be negative is faster to divide.
type Offset = Int where 0 <= it < 1 << 60

// A row of slots, which other modules number from 0.
pub type Calendar { first: SlotNumber, pub readonly size: Size }
  where -last_mark <= first and first + size <= last_mark

// When a slot begins, in microseconds since the start of 1970.
pub spec fn Calendar.begins(self, slot: Int) -> Int { (@first + slot) * five_minutes }

// The slot that a time falls in, which may be outside the calendar.
pub spec fn Calendar.slot_at(self, time: Moment) -> Int {
  time.micros().floor_div(five_minutes) - @first
}

pub spec fn Calendar.is_within(self, slot: Int, span: Span) -> Bool {
  span.start.micros() <= @begins(slot) and @begins(slot + 1) <= span.end.micros()
}

// Returns the calendar of every whole slot in the span.
pub fn Calendar.new(span: Span) -> Calendar {
  claim every slot: Int { (0 <= slot < result.size) == result.is_within(slot, span) }

  first = min(span.start.micros().ceil_div(slot_micros), last_mark)
  end = span.end.micros().floor_div(slot_micros)
  Calendar { first, size: max(end - first, 0) }
}

// Returns the calendar's slots that lie wholly inside the span.
pub inline fn Calendar.slots_within(self, span: Span) -> Run {
  claim result.end <= @size
  claim every slot in 0..@size {
    (result.start <= slot < result.end) == @is_within(slot, span)
  }

  start = (@offset_of(span.start) + slot_micros - 1) / slot_micros
  Run { start, end: max(@offset_of(span.end) / slot_micros, start) }
}

// Returns the calendar's slots that share any time at all with the span.
pub inline fn Calendar.slots_touching(self, span: Span) -> Run {
  claim result.end <= @size
  claim every slot in 0..@size {
    (result.start <= slot < result.end)
      == (max(span.start.micros(), @begins(slot)) < min(span.end.micros(), @begins(slot + 1)))
  }

  if span.end <= span.start { return Run { start: 0, end: 0 } }
  start = @offset_of(span.start) / slot_micros
  end = (@offset_of(span.end) + slot_micros - 1) / slot_micros
  Run { start, end }
}

// Returns how much of the calendar comes before this time.
inline fn Calendar.offset_of(self, time: Moment) -> Offset {
  (time.micros() - @first * slot_micros).clamp(0, @size * slot_micros)
}

// Returns when a slot begins. For slot `size`, that's when the calendar ends.
pub fn Calendar.time_of(self, slot: Size) -> Moment {
  require slot <= @size

  claim result.micros() == @begins(slot)

  Moment.from_seconds((@first + slot) * slot_seconds)
}

// Returns when each slot of some runs begins. `edges` has the start and then the end of each run.
pub simd fn Calendar.times_in(self, edges: [u32]) -> List<Moment> {
  spec slots = slots_of(edges, edges.size / 2)

  proved require are_edges(edges) and every edge in edges { edge <= @size }

  claim never panics
  claim result.size == slots.size
  claim every i, slot in slots { result[i].micros() == @begins(slot) }

  var count = 0
  for run in 0..edges.size / 2 {
    invariant 0 <= count <= if run == 0 { 0 } else { edges[2 * run - 1] }

    count += edges[2 * run + 1] - edges[2 * run]
  }

  // A loop that stopped at each run's end would be mispredicted too often. So this lists whole
  // batches, and then drops the excess.
  var times = List<Moment>()
  if count > 0 { times.reserve_exact(count + batch_size) }
  for run in 0..edges.size / 2 {
    invariant times.size == slots_of(edges, run).size
    invariant every i, slot in slots_of(edges, run) { times[i].micros() == @begins(slot) }

    spec earlier = times
    end = edges[2 * run + 1]
    done = times.size + (end - edges[2 * run])
    var next = (@first + edges[2 * run]) * slot_micros
    while times.size < done and -max_micros <= next < max_micros - batch_size * slot_micros {
      invariant next == @begins(end - (done - times.size))

      // These are all in range. Making them this way is faster than adding Durations, which clamps.
      var batch = [Moment.epoch(); batch_size]
      for k in 0..batch_size {
        batch[k] = Moment.checked_from_micros(next + k * slot_micros) else Moment.epoch()
      }

      times.extend(batch)
      next += batch_size * slot_micros
    }

    // There's no room for a batch just before the last Moment.
    while times.size < done {
      invariant times.size >= earlier.size and times[..earlier.size] == earlier
      invariant every i in earlier.size..times.size {
        times[i].micros() == @begins(end - (done - i))
      }

      times.push(@time_of(end - (done - times.size)))
    }

    times.truncate(done)
  }

  times
}

// Returns the span of each run, with `extra` more slots at its end. `edges` is as in `times_in`.
pub simd fn Calendar.spans_of(self, edges: [u32], extra: Size) -> List<Span> {
  proved require every edge in edges { edge + extra <= @size }

  claim never panics
  claim result.size == edges.size / 2
  claim every run, span in result {
    span.start.micros() == @begins(edges[2 * run])
      and span.end.micros() == @begins(edges[2 * run + 1] + extra)
  }

  List.filled_by(edges.size / 2, run => Span {
    start: @time_of(edges[2 * run]),
    end: @time_of(edges[2 * run + 1] + extra),
  })
}

// Returns the fewest slots that hold something of this length.
pub fn slots_needed(length: Duration) -> Size {
  require length > 0s

  claim (result - 1) * five_minutes < length.micros() <= result * five_minutes

  length.micros().ceil_div(slot_micros)
}
