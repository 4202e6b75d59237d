// These compare a SlotSet with a plain version, which is a list with a Bool for each slot.

import random

fn plain_runs(slots: [Bool]) -> List<Run> {
  var runs = List<Run>(), start = 0
  for slot, is_in in slots {
    if not is_in {
      start = slot + 1
    } else if slot + 1 == slots.size or not slots[slot + 1] {
      runs.push(Run { start, end: slot + 1 })
    }
  }

  runs
}

// Short runs are as likely as long ones.
fn any_run(edit rng: random.Rng, size: Size) -> Run {
  start = rng.below(size + 1)
  longest = min(size - start, 1 << rng.below(13))
  Run { start, end: start + rng.below(longest + 1) }
}

test "a new set is empty" { expect SlotSet.empty(each(0, 1, 64, 65)).runs() == [] }

test "every run within three words, or a chunk and a bit, can be added and cut out" {
  size = each(191, 192, 280)
  for start in 0..size {
    for end in start + 1..=size {
      var slots = SlotSet.empty(size)
      slots.add(Run { start, end })
      expect slots.runs() == [Run { start, end }]

      slots.add(Run { start: 0, end: size })
      slots.remove(Run { start, end })
      sides = [Run { start: 0, end: start }, Run { start: end, end: size }]
      expect slots.runs() == sides.filter(run => run.start < run.end)
    }
  }
}

test "adding and removing runs agrees with a list of Bools" (seed: u32) {
  var rng = random.new(seed)
  size = rng.below(5000)
  var slots = SlotSet.empty(size), plain = List.filled(size, false)
  for _ in 0..20 {
    run = any_run(edit rng, size)
    is_added = rng.chance(0.5)
    if is_added { slots.add(run) } else { slots.remove(run) }
    for slot in run.start..run.end { plain[slot] = is_added }
    expect slots.runs() == plain_runs(plain)
  }
}

test "runs are listed however many there are in a word" (seed: u32) {
  var rng = random.new(seed)
  odds = rng.float()
  plain = List.filled_by(rng.below(9000), _ => rng.chance(odds))
  expect set_of(plain).runs() == plain_runs(plain)
}

fn set_of(plain: [Bool]) -> SlotSet {
  var slots = SlotSet.empty(plain.size)
  for slot, is_in in plain {
    if is_in { slots.add(Run { start: slot, end: slot + 1 }) }
  }

  slots
}

// Returns a list that's true apart from a number of gaps.
fn with_gaps(edit rng: random.Rng, size: Size, gaps: Int) -> List<Bool> {
  var plain = List.filled(size, true)
  for _ in 0..gaps {
    gap = any_run(edit rng, size)
    plain[gap.start..gap.end].fill(false)
  }

  plain
}

test "lone gaps agree with a slot-by-slot search" (seed: u32) {
  var rng = random.new(seed)
  plain = List.filled_by(rng.below(5) * 256 + rng.below(3), _ => rng.chance(0.7))
  gaps = set_of(plain).lone_gaps()
  expected = List.filled_by(plain.size, slot => {
    plain.get(slot - 1) == true and not plain[slot] and plain.get(slot + 1) == true
  })

  expect gaps == set_of(expected)
  expect gaps.is_empty() == not expected.has(true)
  for slot in -1..=plain.size { expect gaps.has(slot) == (expected.get(slot) == true) }
}

test "a full set has every slot, and no more" {
  size = each(0, 1, 63, 64, 65, 2047, 2048, 2049)
  expect SlotSet.full(size) == set_of(List.filled(size, true))
}

test "a lone slot is kept, wherever it is, until some set lacks it" {
  slot = each(0..66) * 63
  var plain = List.filled(4100, false)
  plain[slot] = true
  var sets = List.filled(17, set_of(plain))
  expect intersection(sets.map(set => set))?.runs() == [Run { start: slot, end: slot + 1 }]

  // The last set is only read if the set wasn't taken to be empty.
  sets.push(SlotSet.empty(4100))
  expect intersection(sets.map(set => set)) is none
}

test "an intersection agrees with a slot-by-slot one" (seed: u32) {
  var rng = random.new(seed), plain = List<List<Bool>>()
  size = rng.below(5000)
  for _ in 0..=rng.below(20) { plain.push(with_gaps(edit rng, size, rng.below(4))) }

  sets = plain.map(slots => set_of(slots))
  expected = List.filled_by(size, slot => plain.all(slots => slots[slot]))
  expect intersection(sets.map(set => set))
    == if expected.has(true) { set_of(expected) } else { none }
}

fn plain_run_starts(slots: [Bool], length: Size) -> List<Bool> {
  List.filled_by(slots.size, start => {
    start + length <= slots.size and slots[start..start + length].all(is_in => is_in)
  })
}

test "a run that's just long enough has one start, wherever it lies across the words" {
  length = each(1, 2, 3, 24, 31, 32, 33, 63, 64, 65, 127, 128, 129, 192, 513, 1025)
  for start in 0..=2048 - length {
    var slots = SlotSet.empty(2048)
    slots.add(Run { start, end: start + length })
    var too_short = copy slots

    slots.keep_run_starts(length)
    too_short.keep_run_starts(length + 1)
    expect slots.runs() == [Run { start, end: start + 1 }]
    expect too_short.runs() == []
  }
}

test "no run continues past the last slot, whether or not there's padding after it" {
  size = each(0, 1, 63, 64, 65, 2047, 2048, 2049)
  for length in 1..=size + 2 {
    var slots = SlotSet.full(size)
    slots.keep_run_starts(length)
    expect slots.runs()
      == if length <= size { [Run { start: 0, end: size - length + 1 }] } else { [] }
  }
}

test "a length far beyond the set's size leaves nothing" {
  var slots = SlotSet.full(100)
  slots.keep_run_starts(1 << 56)
  expect slots.runs() == []
}

test "the starts of runs agree with a slot-by-slot search" (seed: u32) {
  var rng = random.new(seed)
  plain = with_gaps(edit rng, rng.below(5000), rng.below(12))
  length = 1 + rng.below(1 << rng.below(11))

  var slots = set_of(plain)
  slots.keep_run_starts(length)
  expect slots == set_of(plain_run_starts(plain, length))
}

fn has_slot(bytes: [u8], slot: Int) -> Bool {
  slot < bytes.size * 8 and (bytes[slot / 8] >> (slot % 8)) & 1 == 1
}

test "a shift by any amount agrees with one that's made a bit at a time" (seed: u32) {
  var rng = random.new(seed)
  before = rng.bytes(8 * rng.below(40))
  shift = rng.below(before.size * 8 + 70)

  var after = copy before
  and_shifted(edit after, shift)
  for slot in 0..before.size * 8 {
    expect has_slot(after, slot) == (has_slot(before, slot) and has_slot(before, slot + shift))
  }
}

test "a tally has the intersection of its sets, as they come, change and go" (seed: u32) {
  var rng = random.new(seed), sets = List<SlotSet>()
  size = rng.below(1200)
  var tally = Tally(size)
  for _ in 0..40 {
    set = set_of(with_gaps(edit rng, size, rng.below(2)))
    if sets.is_empty() or rng.chance(0.5) {
      tally.add(set)
      sets.push(set)
    } else if rng.chance(0.5) {
      index = rng.below(sets.size)
      tally.replace(sets[index], set)
      sets[index] = set
    } else {
      tally.remove(sets.remove(rng.below(sets.size)))
    }

    expect tally.common == set_of(List.filled_by(size, slot => sets.all(other => other.has(slot))))
  }
}

test "a tally counts past every power of two, and back down to no sets" {
  both = set_of([true, true, false])
  first = set_of([true, false, false])
  var tally = Tally(3)
  tally.add(first)
  for _ in 0..300 {
    tally.add(both)
    expect tally.common == first
  }

  tally.remove(first)
  for _ in 0..300 {
    expect tally.common == both
    tally.remove(both)
  }

  expect tally.common == set_of([true, true, true])
}

test "changes are found and stepped through, however far apart they are" (seed: u32) {
  var rng = random.new(seed)
  odds = rng.float().powi(6)
  size = 1 + rng.below(2000)
  a = List.filled_by(size, slot => slot + 1 < size and rng.chance(odds))
  b = List.filled_by(size, slot => slot + 1 < size and not rng.chance(odds))

  var changes = SlotSet.empty(size)
  changes.add_changes(set_of(a))
  changes.add_changes(set_of(b))

  var next = size
  for slot in reverse 0..size {
    before = if slot == 0 { (false, false) } else { (a[slot - 1], b[slot - 1]) }
    if (a[slot], b[slot]) != before { next = slot }
    expect changes.first_from(slot) == next
  }
}

test "a tally finds the slots that any number of its sets have" {
  // Slot `n` is in `n` of the sets.
  set_count = each(0..=17)
  var tally = Tally(set_count + 1)
  for number in 0..set_count {
    tally.add(set_of(List.filled_by(set_count + 1, n => n > number)))
  }

  for least in 0..=set_count {
    expect tally.at_least(least).runs() == [Run { start: least, end: set_count + 1 }]
  }
}
