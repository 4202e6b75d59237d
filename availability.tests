import random

fn minutes(start: Int, end: Int) -> Span {
  Span { start: Moment.epoch() + start * 1m, end: Moment.epoch() + end * 1m }
}

// The plain version joins all of the free spans before it rounds any.
fn plain_free_slots(calendar: Calendar, free: [Span], busy: [Span]) -> SlotSet {
  var slots = SlotSet.empty(calendar.size)
  for span in merged(free) { slots.add(calendar.slots_within(span)) }
  for span in busy { slots.remove(calendar.slots_touching(span)) }
  slots
}

test "a span that's cut in three covers the same slots, wherever the cuts are" {
  calendar = Calendar(minutes(0, 20))
  for first in -6..=26 {
    for second in first..=26 {
      pieces = [minutes(second, 26), minutes(-6, first), minutes(first, second)]
      expect free_slots(calendar, pieces, []) == SlotSet.full(4)
    }
  }
}

fn any_spans(edit rng: random.Rng, count: Int, until: Int) -> List<Span> {
  var spans = List<Span>()
  for _ in 0..count {
    start = rng.between(-20, until + 20)
    spans.push(minutes(start, start + rng.below(1 << rng.below(7))))
  }

  spans
}

test "joining only some spans gives the same slots as joining them all" (seed: u32) {
  var rng = random.new(seed)
  until = rng.below(1 << rng.below(14))
  calendar = Calendar(minutes(rng.below(until + 1) / 100, until))
  free = any_spans(edit rng, rng.below(until / 4 + 10), until)
  busy = any_spans(edit rng, rng.below(3), until)
  expect free_slots(calendar, free, busy) == plain_free_slots(calendar, free, busy)
}
