// These compare a SlotSet with a plain version, which is a list with a Bool for each slot.

import random

fn plain_runs(slots: [Bool]) -> List<Run> {
  var runs = List<Run>(), start = 0
  for slot, is_in in slots {
    if not is_in {
      start = slot + 1
    } else if slot + 1 == slots.size or not slots[slot + 1] {
      runs.push(Run { start, end: slot + 1 })
    }
  }

  runs
}

// Short runs are as likely as long ones.
fn any_run(edit rng: random.Rng, size: Size) -> Run {
  start = rng.below(size + 1)
  longest = min(size - start, 1 << rng.below(13))
  Run { start, end: start + rng.below(longest + 1) }
}

test "a new set is empty" { expect SlotSet.empty(each(0, 1, 64, 65)).runs() == [] }

test "every run within three words can be added, and cut out of a full set" {
  size = each(191, 192)
  for start in 0..size {
    for end in start + 1..=size {
      var slots = SlotSet.empty(size)
      slots.add(Run { start, end })
      expect slots.runs() == [Run { start, end }]

      slots.add(Run { start: 0, end: size })
      slots.remove(Run { start, end })
      sides = [Run { start: 0, end: start }, Run { start: end, end: size }]
      expect slots.runs() == sides.filter(run => run.start < run.end)
    }
  }
}

test "adding and removing runs agrees with a list of Bools" (seed: u32) {
  var rng = random.new(seed)
  size = rng.below(5000)
  var slots = SlotSet.empty(size), plain = List.filled(size, false)
  for _ in 0..20 {
    run = any_run(edit rng, size)
    is_added = rng.chance(0.5)
    if is_added { slots.add(run) } else { slots.remove(run) }
    for slot in run.start..run.end { plain[slot] = is_added }
    expect slots.runs() == plain_runs(plain)
  }
}
