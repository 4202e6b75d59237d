// Why a run in a packed set is a run in the calendar too.

part of layout

// Places stand for slots in the same order.
proof fn places_rise(gaps: Gaps, a: Int, b: Int) {
  claim if a <= b { gaps.slot_at(b) - gaps.slot_at(a) >= b - a }

  unfold gaps.slot_at(a)
  unfold gaps.slot_at(b)
}

proof fn place_of_slot(gaps: Gaps, place: Int) {
  require place >= 0

  claim gaps.place_of(gaps.slot_at(place)) == place

  slot = gaps.slot_at(place)
  unfold gaps.place_of(slot)
  prove range_list(0, slot + 1)[place] == place
  prove gaps.place_of(slot) >= 0
  places_rise(gaps, place, gaps.place_of(slot))
  places_rise(gaps, gaps.place_of(slot), place)
}

// A run of places stands for a run of slots, and the place after it for the slot after that.
proof fn run_stays_whole(gaps: Gaps, packed: SlotSet, start: Int, end: Int) {
  require gaps.keep_apart(packed), every place in start..end { packed.holds(place) }

  claim every place in start..end + 1 { gaps.slot_at(place) == gaps.slot_at(start) + place - start }
}

pub proof fn no_run_jumps_a_gap(gaps: Gaps, packed: SlotSet, start: Int, length: Int) {
  require gaps.keep_apart(packed), length >= 1
  decreases length

  claim packed.has_run(gaps.place_of(start), length)
    == every slot in start..start + length { gaps.shows(packed, slot) }

  first = gaps.place_of(start)
  prove if packed.has_run(first, length) { packed.holds(first) }
  if gaps.shows(packed, start) and length > 1 {
    place_of_slot(gaps, first + 1)
    no_run_jumps_a_gap(gaps, packed, start + 1, length - 1)
    prove packed.has_run(first, length) == packed.has_run(first + 1, length - 1)
  }
}

pub proof fn edges_stay_below(gaps: Gaps, packed: SlotSet, edges: [u32], size: Int) {
  require gaps.keep_apart(packed), are_edges(edges)
  require every place: Int { in_runs(edges, place) == packed.holds(place) }
  require every slot: Int {
    if gaps.shows(packed, slot) { slot < size }
  }

  claim every edge in edges { gaps.slot_at(edge) <= size }

  if edges.last() is some(end) {
    runs_of_edges(edges)
    prove in_runs(edges, end - 1)
    place_of_slot(gaps, end - 1)
    prove gaps.shows(packed, gaps.slot_at(end - 1))
    prove every edge in edges { gaps.slot_at(edge) <= gaps.slot_at(end) } by {
      places_rise(gaps, edge, end)
    }
  }
}

// Whether `unpack` has renumbered this run.
pub spec fn is_unpacked(gaps: Gaps, before: [u32], after: [u32], run: Int) -> Bool {
  require 0 <= run < after.size / 2, before.size == after.size

  after[2 * run] == gaps.slot_at(before[2 * run])
    and after[2 * run + 1] - after[2 * run] == before[2 * run + 1] - before[2 * run]
}

pub proof fn unpacking(gaps: Gaps, packed: SlotSet, before: [u32], after: [u32]) {
  require gaps.keep_apart(packed), are_edges(before), after.size == before.size
  require every place: Int { in_runs(before, place) == packed.holds(place) }
  require every run in 0..after.size / 2 { is_unpacked(gaps, before, after, run) }

  claim are_edges(after)
  claim every slot: Int { in_runs(after, slot) == gaps.shows(packed, slot) }

  runs_of_edges(before)
  prove every run in 0..after.size / 2 {
    every place in before[2 * run]..before[2 * run + 1] + 1 {
      gaps.slot_at(place) == after[2 * run] + place - before[2 * run]
    }
  } by {
    run_stays_whole(gaps, packed, before[2 * run], before[2 * run + 1])
  }

  prove every i in 0..after.size { after[i] == gaps.slot_at(before[i]) } by {
    prove is_unpacked(gaps, before, after, i / 2)
  }

  prove every j in 0..after.size {
    every i in 0..j { after[i] < after[j] }
  } by {
    places_rise(gaps, before[i], before[j])
  }

  runs_of_edges(after)
  prove every run in 0..after.size / 2 {
    every slot in after[2 * run]..after[2 * run + 1] { gaps.shows(packed, slot) }
  } by {
    place = slot - after[2 * run] + before[2 * run]
    prove in_runs(before, place)
    place_of_slot(gaps, place)
  }

  prove every slot: Int {
    if gaps.shows(packed, slot) { in_runs(after, slot) }
  } by {
    prove in_runs(before, gaps.place_of(slot))
  }
}

// How many slots are left out before a cell, once only these words are kept.
spec fn squeezed_gap(gaps: Gaps, words: [u32], cell: Int) -> Int {
  require 0 <= cell < 8 * words.size

  gaps.before_cell[min(8 * words[cell / 8] + cell % 8, gaps.before_cell.size - 1)]
    + 64 * (words[cell / 8] - cell / 8)
}

proof fn words_spread(words: [u32], i: Int, j: Int) {
  require is_rising(words), 0 <= i <= j < words.size

  claim words[j] - words[i] >= j - i

  if i < j { words_spread(words, i, j - 1) }
}

proof fn squeezed_gaps_grow(gaps: Gaps, words: [u32]) {
  require is_rising(words)

  claim every j in 0..8 * words.size {
    every i in 0..j { squeezed_gap(gaps, words, i) <= squeezed_gap(gaps, words, j) }
  } by {
    words_spread(words, i / 8, j / 8)
  }
}

spec fn index_of(words: [u32], word: Int) -> Int {
  require has_number(words, word)
  claim 0 <= result < words.size and words[result] == word

  words.find_where(each => each == word) else 0
}

proof fn squeezing(gaps: Gaps, packed: SlotSet, words: [u32], tight: Gaps, slots: SlotSet) {
  require gaps.keep_apart(packed), is_rising(words), slots.size == 64 * words.size
  require every n in 0..slots.size { slots.holds(n) == packed.holds(64 * words[n / 64] + n % 64) }
  require every n in 0..packed.size {
    if packed.holds(n) {
      has_number(words, n / 64) and has_number(words, (n + 1) / 64)
    }
  }

  require tight.before_cell.size >= 8 * words.size
  require every cell in 0..8 * words.size {
    tight.before_cell[cell] == squeezed_gap(gaps, words, cell)
  }

  claim tight.keep_apart(slots)
  claim every slot: Int { tight.shows(slots, slot) == gaps.shows(packed, slot) }

  prove every n in 0..slots.size {
    tight.slot_at(n) == gaps.slot_at(64 * words[n / 64] + n % 64)
  } by {
    unfold tight.slot_at(n)
    unfold gaps.slot_at(64 * words[n / 64] + n % 64)
    prove n / 8 / 8 == n / 64 and (64 * words[n / 64] + n % 64) / 8 == 8 * words[n / 64] + n / 8 % 8
  }

  prove every n in 0..slots.size {
    if slots.holds(n) { tight.slot_at(n + 1) == tight.slot_at(n) + 1 }
  } by {
    place = 64 * words[n / 64] + n % 64
    prove packed.holds(place)
    next = index_of(words, (place + 1) / 64)
    if next > n / 64 { words_spread(words, n / 64, next) }
    prove next == (n + 1) / 64
    prove 64 * words[(n + 1) / 64] + (n + 1) % 64 == place + 1
  }

  prove every slot: Int {
    if tight.shows(slots, slot) { gaps.shows(packed, slot) }
  } by {
    n = tight.place_of(slot)
    place_of_slot(gaps, 64 * words[n / 64] + n % 64)
  }

  prove every slot: Int {
    if gaps.shows(packed, slot) { tight.shows(slots, slot) }
  } by {
    place = gaps.place_of(slot)
    n = 64 * index_of(words, place / 64) + place % 64
    prove 64 * words[n / 64] + n % 64 == place
    place_of_slot(tight, n)
  }
}
