// Why a run in a packed set is a run in the calendar too.

part of layout

// Places stand for slots in the same order.
proof fn places_rise(gaps: Gaps, a: Int, b: Int) {
  claim if a <= b { gaps.slot_at(b) - gaps.slot_at(a) >= b - a }
}

pub proof fn place_of_slot(gaps: Gaps, place: Int) {
  require place >= 0

  claim gaps.place_of(gaps.slot_at(place)) == place
}

// A run of places stands for a run of slots, and the place after it for the slot after that.
proof fn run_stays_whole(gaps: Gaps, packed: SlotSet, start: Int, end: Int) {
  require gaps.keep_apart(packed), every place in start..end { packed.holds(place) }

  claim every place in start..end + 1 { gaps.slot_at(place) == gaps.slot_at(start) + place - start }
}

pub proof fn no_run_jumps_a_gap(gaps: Gaps, packed: SlotSet, start: Int, length: Int) {
  require gaps.keep_apart(packed), length >= 1
  decreases length

  claim packed.has_run(gaps.place_of(start), length)
    == every slot in start..start + length { gaps.shows(packed, slot) }

  first = gaps.place_of(start)
  if gaps.shows(packed, start) and length > 1 {
    place_of_slot(gaps, first + 1)
    no_run_jumps_a_gap(gaps, packed, start + 1, length - 1)
  }
}

pub proof fn edges_stay_below(gaps: Gaps, packed: SlotSet, edges: [u32], size: Int) {
  require gaps.keep_apart(packed), are_edges(edges)
  require every place: Int { in_runs(edges, place) == packed.holds(place) }
  require every slot: Int {
    if gaps.shows(packed, slot) { slot < size }
  }

  claim every edge in edges { gaps.slot_at(edge) <= size }

  if edges.last() is some(end) { place_of_slot(gaps, end - 1) }
}

// Whether `unpack` has renumbered this run.
pub spec fn is_unpacked(gaps: Gaps, before: [u32], after: [u32], run: Int) -> Bool {
  require 0 <= run < after.size / 2, before.size == after.size

  after[2 * run] == gaps.slot_at(before[2 * run])
    and after[2 * run + 1] - after[2 * run] == before[2 * run + 1] - before[2 * run]
}

pub proof fn unpacking(gaps: Gaps, packed: SlotSet, before: [u32], after: [u32]) {
  require gaps.keep_apart(packed), are_edges(before), after.size == before.size
  require every place: Int { in_runs(before, place) == packed.holds(place) }
  require every run in 0..after.size / 2 { is_unpacked(gaps, before, after, run) }

  claim are_edges(after)
  claim every slot: Int { in_runs(after, slot) == gaps.shows(packed, slot) }

  runs_of_edges(before)
  prove every run in 0..after.size / 2 {
    every place in before[2 * run]..before[2 * run + 1] + 1 {
      gaps.slot_at(place) == after[2 * run] + place - before[2 * run]
    }
  } by {
    run_stays_whole(gaps, packed, before[2 * run], before[2 * run + 1])
  }

  runs_of_edges(after)
  prove every run in 0..after.size / 2 {
    every slot in after[2 * run]..after[2 * run + 1] { gaps.shows(packed, slot) }
  } by {
    place = slot - after[2 * run] + before[2 * run]
    place_of_slot(gaps, place)
  }
}

// How many slots are left out before a cell, once only these words are kept.
spec fn squeezed_gap(gaps: Gaps, words: [u32], cell: Int) -> Int {
  require 0 <= cell < 8 * words.size

  gaps.before_cell[min(8 * words[cell / 8] + cell % 8, gaps.before_cell.size - 1)]
    + 64 * (words[cell / 8] - cell / 8)
}

proof fn words_spread(words: [u32], i: Int, j: Int) {
  require is_rising(words), 0 <= i <= j < words.size

  claim words[j] - words[i] >= j - i

  if i < j { words_spread(words, i, j - 1) }
}

spec fn index_of(words: [u32], word: Int) -> Int {
  require has_number(words, word)
  claim 0 <= result < words.size and words[result] == word

  words.find_where(each => each == word) else 0
}

proof fn squeezing(gaps: Gaps, packed: SlotSet, words: [u32], tight: Gaps, slots: SlotSet) {
  require gaps.keep_apart(packed), is_rising(words), slots.size == 64 * words.size
  require every n in 0..slots.size { slots.holds(n) == packed.holds(64 * words[n / 64] + n % 64) }
  require every n in 0..packed.size {
    if packed.holds(n) {
      has_number(words, n / 64) and has_number(words, (n + 1) / 64)
    }
  }

  require tight.before_cell.size >= 8 * words.size
  require every cell in 0..8 * words.size {
    tight.before_cell[cell] == squeezed_gap(gaps, words, cell)
  }

  claim tight.keep_apart(slots)
  claim every slot: Int { tight.shows(slots, slot) == gaps.shows(packed, slot) }

  prove every n in 0..slots.size {
    tight.slot_at(n) == gaps.slot_at(64 * words[n / 64] + n % 64)
  }

  prove every n in 0..slots.size {
    if slots.holds(n) { tight.slot_at(n + 1) == tight.slot_at(n) + 1 }
  }

  prove every slot: Int {
    if gaps.shows(packed, slot) { tight.shows(slots, slot) }
  } by {
    place = gaps.place_of(slot)
    n = 64 * index_of(words, place / 64) + place % 64
    place_of_slot(tight, n)
  }
}

// If a set doesn't change after `place` and before `next`, it says the same of every slot from the
// one to the other, even those that are left out.
pub proof fn no_change_in_a_gap(layout: Layout, packed: SlotSet, place: Int, next: Int, slot: Int) {
  spec gaps = layout.gaps

  require layout.fits(packed), -1 <= place < next <= layout.size
  require every between in place + 1..next { not packed.changes_at(between) }
  require place < 0 or gaps.slot_at(place) <= slot
  require next == layout.size or slot < gaps.slot_at(next)

  claim gaps.shows(packed, slot) == packed.holds(place)

  prove every between in place..next { packed.holds(between) == packed.holds(place) }
  if packed.holds(place) {
    run_stays_whole(gaps, packed, place, next)
    place_of_slot(gaps, place + slot - gaps.slot_at(place))
  }
}
