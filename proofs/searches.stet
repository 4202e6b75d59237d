// Why the searches return what a plain slot-by-slot one would.

part of choir

// Whether these are the edges of the slots that begin `needed` open ones.
spec fn lists_starts(edges: [u32], choir: Choir, needed: Int, only: [Text]?) -> Bool {
  are_edges(edges)
    and every slot: Int { in_runs(edges, slot) == choir.are_open(slot, needed, only) }
}

proof fn everyone_is_open(choir: Choir) {
  require not choir.singers.is_empty()

  claim every slot: Int {
    choir.is_open(slot, none) == all_attend(choir.singers, choir.layout, slot)
  }
}

proof fn named_are_open(choir: Choir, names: [Text], sets: [read SlotSet]) {
  require sets.size == names.size > 0
  require every i in 0..sets.size {
    choir.singers.has(names[i]) and identical(sets[i], choir.singers[names[i]].slots)
  }

  claim choir.layout.fits(sets[0])
  claim every slot: Int {
    choir.is_open(slot, names) == all_hold(sets, sets.size, choir.layout.gaps.place_of(slot))
  }
}

proof fn open_runs(choir: Choir, only: [Text]?, common: SlotSet, gaps: Gaps, needed: Int) {
  require needed >= 1, gaps.keep_apart(common)
  require every slot: Int { gaps.shows(common, slot) == choir.is_open(slot, only) }

  claim every start: Int {
    common.has_run(gaps.place_of(start), needed) == choir.are_open(start, needed, only)
  } by {
    no_run_jumps_a_gap(gaps, common, start, needed)
    prove every slot in start..start + needed {
      gaps.shows(common, slot) == choir.is_open(slot, only)
    }
  }
}

proof fn starts_are_plain(
  choir: Choir,
  length: Duration,
  only: [Text]?,
  edges: [u32],
  times: [Moment],
) {
  spec needed = slot_count(length)
  spec slots = slots_of(edges, edges.size / 2)

  require length > 0s, lists_starts(edges, choir, needed, only), times.size == slots.size
  require every i, slot in slots { times[i].micros() == choir.calendar.begins(slot) }

  claim every start: Moment { times.has(start) == choir.can_start(start, length, only) }
  claim every i in 1..times.size { times[i - 1] < times[i] }

  slots_of_runs(edges, edges.size / 2)
  runs_of_edges(edges)

  prove every start: Moment {
    if choir.can_start(start, length, only) { times.has(start) }
  } by {
    slot = choir.calendar.slot_at(start)
    prove slots.has(slot)
  }
}

// Whether the slots in `first..end` are open, and those on either side aren't.
spec fn is_whole_run(choir: Choir, first: Int, end: Int, only: [Text]?) -> Bool {
  choir.are_open(first, end - first, only)
    and not choir.is_open(first - 1, only)
    and not choir.is_open(end, only)
}

// A run of starts, and the rest of its last rehearsal, make a whole stretch.
proof fn run_is_stretch(choir: Choir, needed: Int, only: [Text]?, edges: [u32], run: Int) {
  spec first = edges[2 * run]
  spec end = edges[2 * run + 1]

  require needed >= 1, lists_starts(edges, choir, needed, only), 0 <= run < edges.size / 2

  claim is_whole_run(choir, first, end + needed - 1, only)

  runs_of_edges(edges)
  prove every slot in first..end + needed - 1 { choir.is_open(slot, only) } by {
    prove in_runs(edges, min(slot, end - 1))
  }

  prove not in_runs(edges, first - 1) and not in_runs(edges, end)
}

// Two whole stretches that share a slot are the same one.
proof fn stretches_are_apart(
  choir: Choir,
  only: [Text]?,
  first: Int,
  end: Int,
  other_first: Int,
  other_end: Int,
) {
  require is_whole_run(choir, first, end, only), is_whole_run(choir, other_first, other_end, only)
  require max(first, other_first) < min(end, other_end)

  claim first == other_first and end == other_end
}

proof fn stretches_are_plain(
  choir: Choir,
  length: Duration,
  only: [Text]?,
  edges: [u32],
  spans: [Span],
) {
  spec needed = slot_count(length)
  spec calendar = choir.calendar

  require length > 0s, lists_starts(edges, choir, needed, only), spans.size == edges.size / 2
  require every run, span in spans {
    span.start.micros() == calendar.begins(edges[2 * run])
      and span.end.micros() == calendar.begins(edges[2 * run + 1] + needed - 1)
  }

  claim every span: Span {
    spans.has(span)
      == (choir.is_stretch(span, only)
        and span.end.micros() - span.start.micros() >= length.micros())
  }

  claim every i in 1..spans.size { spans[i - 1].start < spans[i].start }

  prove every run, span in spans {
    choir.is_stretch(span, only) and span.end.micros() - span.start.micros() >= length.micros()
  } by {
    run_is_stretch(choir, needed, only, edges, run)
    prove calendar.slot_at(span.start) == edges[2 * run]
      and calendar.slot_at(span.end) == edges[2 * run + 1] + needed - 1
  }

  prove every span: Span {
    if choir.is_stretch(span, only) and span.end.micros() - span.start.micros() >= length.micros() {
      spans.has(span)
    }
  } by {
    first = calendar.slot_at(span.start)
    end = calendar.slot_at(span.end)
    prove span.start.micros() == calendar.begins(first)
      and span.end.micros() == calendar.begins(end)
    prove end - first >= needed
    prove choir.are_open(first, needed, only)
    run = run_with(edges, first)
    run_is_stretch(choir, needed, only, edges, run)
    stretches_are_apart(choir, only, first, end, edges[2 * run], edges[2 * run + 1] + needed - 1)
    prove spans[run] == span
  }
}

// The last rehearsal of each run of starts ends inside the calendar.
proof fn starts_leave_room(choir: Choir, needed: Int, only: [Text]?, edges: [u32]) {
  require needed >= 1, lists_starts(edges, choir, needed, only)

  claim every edge in edges { edge + needed - 1 <= choir.calendar.size }

  if edges.last() is some(end) {
    run_is_stretch(choir, needed, only, edges, edges.size / 2 - 1)
  }
}
