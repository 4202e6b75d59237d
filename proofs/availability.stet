// Why it's enough to join only some of a singer's free spans.

part of availability

// Whether the spans cover all of the slot between them.
spec fn cover_slot(calendar: Calendar, spans: [Span], slot: Int) -> Bool {
  opaque
  every time in calendar.begins(slot)..calendar.begins(slot + 1) { cover(spans, time) }
}

// Whether one of the first `count` spans covers all of the slot by itself.
spec fn one_covers(calendar: Calendar, spans: [Span], count: Int, slot: Int) -> Bool {
  require count <= spans.size

  any index in 0..count { calendar.is_within(slot, spans[index]) }
}

spec fn one_touches(calendar: Calendar, spans: [Span], count: Int, slot: Int) -> Bool {
  require count <= spans.size

  any index in 0..count { touches(calendar, spans[index], slot) }
}

spec fn are_apart(spans: [Span]) -> Bool {
  every j in 0..spans.size {
    every i in 0..j { spans[i].end < spans[j].start }
  }
}

// Whether each run has its span's whole slots.
spec fn are_runs_of(calendar: Calendar, spans: [Span], runs: [Run]) -> Bool {
  runs.size == spans.size and every index, run in runs {
    run.end <= calendar.size and every slot in 0..calendar.size {
      run.holds(slot) == calendar.is_within(slot, spans[index])
    }
  }
}

// Which span includes a time that they cover.
spec fn covering(spans: [Span], time: Int) -> Int {
  require cover(spans, time)
  claim 0 <= result < spans.size and spans[result].includes(time)

  spans.find_where(span => span.includes(time)) else 0
}

// A span that has some whole slots, and only a part of this one, has the slot next to it.
proof fn part_is_next_to_run(
  calendar: Calendar,
  spans: [Span],
  runs: [Run],
  index: Int,
  slot: Int,
) {
  require are_runs_of(calendar, spans, runs), 0 <= index < spans.size, 0 <= slot < calendar.size
  require touches(calendar, spans[index], slot), not calendar.is_within(slot, spans[index])

  spec run = runs[index]
  claim run.start == run.end
    or run.end == slot and calendar.is_within(slot - 1, spans[index])
    or run.start == slot + 1 and calendar.is_within(slot + 1, spans[index])

  if run.start < run.end {
    prove run.holds(run.start) and calendar.is_within(run.start, spans[index])
  }
}

// A slot that takes several spans to cover is a lone gap, or a span with no whole slot touches it.
proof fn shared_slot_is_doubtful(calendar: Calendar, spans: [Span], runs: [Run], slot: Int) {
  require are_runs_of(calendar, spans, runs), 0 <= slot < calendar.size
  require cover_slot(calendar, spans, slot), not one_covers(calendar, spans, spans.size, slot)

  claim (any index, run in runs {
    run.start == run.end and touches(calendar, spans[index], slot)
  })
    or 0 < slot < calendar.size - 1
      and one_covers(calendar, spans, spans.size, slot - 1)
      and one_covers(calendar, spans, spans.size, slot + 1)

  first = covering(spans, calendar.begins(slot))
  last = covering(spans, calendar.begins(slot + 1) - 1)
  part_is_next_to_run(calendar, spans, runs, first, slot)
  part_is_next_to_run(calendar, spans, runs, last, slot)
}

// Such a slot is covered by the spans whose runs are empty or next to it.
proof fn neighbors_cover(calendar: Calendar, spans: [Span], runs: [Run], found: [Span], slot: Int) {
  require are_runs_of(calendar, spans, runs), 0 <= slot < calendar.size
  require cover_slot(calendar, spans, slot), not one_covers(calendar, spans, spans.size, slot)
  require every index, run in runs {
    if run.start == run.end or run.end == slot or run.start == slot + 1 { found.has(spans[index]) }
  }

  claim cover_slot(calendar, found, slot)

  prove every time in calendar.begins(slot)..calendar.begins(slot + 1) { cover(found, time) } by {
    part_is_next_to_run(calendar, spans, runs, covering(spans, time), slot)
  }
}

// Spans that are apart can only cover a slot if one of them does alone.
proof fn apart_spans_cover_alone(calendar: Calendar, spans: [Span], slot: Int) {
  require are_apart(spans), cover_slot(calendar, spans, slot)

  claim one_covers(calendar, spans, spans.size, slot)

  unfold cover_slot(calendar, spans, slot)
  first = covering(spans, calendar.begins(slot))
  end = spans[first].end.micros()
  if end < calendar.begins(slot + 1) {
    next = covering(spans, end)
    prove next == first
  }
}

proof fn joining_is_enough(
  calendar: Calendar,
  free: [Span],
  found: [Span],
  joined: [Span],
  slot: Int,
) {
  spec is_whole = one_covers(calendar, free, free.size, slot)

  require 0 <= slot < calendar.size, are_apart(joined), every span in found { free.has(span) }
  require every time: Int { cover(joined, time) == cover(found, time) }
  require if cover_slot(calendar, free, slot) and not is_whole { cover_slot(calendar, found, slot) }

  claim cover_slot(calendar, free, slot)
    == (is_whole or one_covers(calendar, joined, joined.size, slot))

  if cover_slot(calendar, joined, slot) { apart_spans_cover_alone(calendar, joined, slot) }
}

proof fn free_slot(calendar: Calendar, free: [Span], busy: [Span], slot: Int) {
  claim is_free(free, busy, calendar.begins(slot), calendar.begins(slot + 1))
    == (cover_slot(calendar, free, slot) and not one_touches(calendar, busy, busy.size, slot))

  prove every span in busy {
    if touches(calendar, span, slot) {
      cover(busy, max(span.start.micros(), calendar.begins(slot)))
    }
  }
}
