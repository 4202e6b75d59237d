import random
import ./slot_set { Run }

fn set_of(size: Size, runs: [Run]) -> SlotSet {
  var slots = SlotSet.empty(size)
  for run in runs { slots.add(run) }
  slots
}

// Half of the runs begin and end where a cell does.
fn any_set(edit rng: random.Rng, size: Size) -> SlotSet {
  var slots = SlotSet.empty(size)
  for _ in 0..rng.below(1 << rng.below(7)) {
    step = if rng.chance(0.5) { 1 } else { cell_slots }
    start = rng.below(size / step + 1) * step
    slots.add(Run { start, end: min(start + rng.below(1 << rng.below(7)) * step, size) })
  }

  slots
}

fn Gaps.unpacked_runs(self, take packed: SlotSet) -> List<Run> {
  var edges = packed.into_edges()
  @unpack(edit edges)
  edges.chunks(2).map(pair => Run { start: pair[0], end: pair[1] })
}

test "only the cells that are needed take room" {
  evenings = set_of(1000, [Run { start: 200, end: 230 }, Run { start: 500, end: 510 }])
  layout = try Layout.empty(1000).widened_for(evenings)
  expect layout.size == 6 * cell_slots
  expect layout.pack(evenings).runs() == [Run { start: 0, end: 30 }, Run { start: 36, end: 46 }]
  expect layout.widened_for(set_of(1000, [Run { start: 200, end: 231 }])) is none
  expect layout.widened_for(set_of(1000, [Run { start: 200, end: 232 }])) is not none
}

test "a run of slots has places only where the layout keeps it" {
  evenings = set_of(1000, [Run { start: 200, end: 230 }, Run { start: 500, end: 510 }])
  layout = try Layout.empty(1000).widened_for(evenings)
  expect layout.places_of(Run { start: 203, end: 210 }) == Run { start: 3, end: 10 }
  expect layout.places_of(Run { start: 229, end: 501 }) == Run { start: 29, end: 37 }
  expect layout.places_of(Run { start: 0, end: 1000 }) == Run { start: 0, end: layout.size }
  expect layout.places_of(Run { start: 232, end: 496 }).is_empty()
  expect Layout.empty(1000).places_of(Run { start: 0, end: 1000 }).is_empty()
}

test "removing a run's places from a packed set removes just that run" (seed: u32) {
  var rng = random.new(seed), slots = any_set(edit rng, rng.below(5000))
  layout = Layout.empty(slots.size).widened_for(slots) else Layout.empty(slots.size)
  var packed = layout.pack(slots)
  for run in any_set(edit rng, slots.size).runs() {
    slots.remove(run)
    packed.remove(layout.places_of(run))
  }

  expect layout.gaps.unpacked_runs(packed) == slots.runs()
}

fn late_evening(day: Size) -> SlotSet {
  set_of(4 * week_cells * cell_slots, [Run { start: day * 288 + 216, end: day * 288 + 260 }])
}

test "one late evening makes room for the same in other weeks, but not on other days" {
  week = week_cells * cell_slots
  evenings = List.filled_by(21, day => Run { start: day * 288 + 216, end: day * 288 + 250 })
  usual = try Layout.empty(4 * week).widened_for(set_of(4 * week, evenings))

  wider = try usual.widened_for(late_evening(7))
  expect wider.size == usual.size + 3 * cell_slots
  expect wider.widened_for(late_evening(each(0, 14))) is none
  expect wider.widened_for(late_evening(8)) is not none
}

test "runs that fill their cells aren't joined across a gap" {
  runs = [Run { start: 0, end: 16 }, Run { start: 160, end: 176 }, Run { start: 496, end: 512 }]
  slots = set_of(512, runs)
  layout = try Layout.empty(512).widened_for(slots)
  expect layout.gaps.unpacked_runs(layout.pack(slots)) == runs
}

test "the whole layout holds any set" {
  size = each(0, 1, 15, 16, 17, 511, 512, 513, 1024)
  expect Layout.whole(size).widened_for(SlotSet.full(size)) is none
}

test "packed sets keep their runs, however the layout widens" (seed: u32) {
  var rng = random.new(seed), sets = List<SlotSet>(), packed = List<SlotSet>()
  size = rng.below(20_000)
  var layout = Layout.empty(size)
  for _ in 0..8 {
    slots = any_set(edit rng, size)
    if layout.widened_for(slots) is some(needed) {
      wider = if rng.chance(0.1) { Layout.whole(size) } else { needed }
      moves = layout.moves_to(wider)
      packed = packed.map(set => set.moved(moves, wider.size))
      layout = wider
    }

    packed.push(layout.pack(slots))
    sets.push(slots)
    for index, set in sets {
      expect layout.gaps.unpacked_runs(packed[index]) == set.runs()
    }
  }
}

test "a squeezed set keeps its runs" (seed: u32) {
  var rng = random.new(seed)
  slots = any_set(edit rng, rng.below(20_000))
  var anyone = any_set(edit rng, slots.size)
  anyone.add_all(slots)

  layout = Layout.empty(slots.size).widened_for(anyone) else Layout.whole(slots.size)
  if layout.squeeze(layout.pack(slots)) is some(squeezed) {
    expect squeezed.gaps.unpacked_runs(squeezed.slots) == slots.runs()
  }
}

test "a set is squeezed if it's mostly empty, and runs that fill their words stay apart" {
  layout = Layout.whole(2000)
  runs = [Run { start: 448, end: 512 }, Run { start: 1024, end: 1088 }]
  squeezed = try layout.squeeze(layout.pack(set_of(2000, runs)))
  expect squeezed.slots.size == 4 * word_bits
  expect squeezed.gaps.unpacked_runs(squeezed.slots) == runs
  expect layout.squeeze(layout.pack(SlotSet.full(2000))) is none
}
