// Finds the times when every member of a choir is free to rehearse, or nearly every member.
//
// Time is divided into five-minute slots, which begin at :00, :05, :10 and so on. A singer can
// attend a slot only if they're free for all of it.

pub module

import ./availability { cover, free_slots, is_free, touches }
import ./bounds { max_set_slots }
import ./calendar { Calendar, slots_needed }
import ./edges { are_edges, in_runs, run_with, runs_of_edges, slots_of, slots_of_runs }
import ./everyone { Everyone }
import ./layout {
  Gaps, Layout, edges_stay_below, no_run_jumps_a_gap, repacking, repacks, unpacking,
}
import ./marks { is_mark, slot_count }
import ./sections { Sections, is_other_spelling }
import ./slot_set {
  Move, Run, SlotSet, Tally, all_hold, are_in_order, intersection, read_below, source,
}
import ./turnout {
  Invitee, Limits, Turnout, absent_at, are_alike, are_packed, covers, is_turnout, turnouts,
}

part appointments, options
part proofs/appointments, proofs/choir, proofs/options, proofs/searches

// The time from `start` up to, but not including, `end`.
pub type Span = calendar.Span

// Why a call was refused. A refused call changes nothing.
pub type Problem =
  | backward_span(Span)
  | duplicate_singer(Text)
  | unknown_singer(Text)
  | length_not_positive(Duration)

Problem is Shown {
  fn text(self) -> Text {
    match self {
      :backward_span(span) => "the span from {span.start} to {span.end} ends before it starts"
      :duplicate_singer(name) => "the choir already has a singer named {name}"
      :unknown_singer(name) => "the choir has no singer named {name}"
      :length_not_positive(length) => "a rehearsal can't last {length}"
    }
  }
}

// Widening the layout repacks every singer. So a choir with more singers than this goes straight to
// the whole calendar, and never widens again, if that takes at most `most_growth` times the room.
const large_choir = 128
const most_growth = 4

// The slots for which a singer is free, and their appointments if they have any.
data Singer { slots: SlotSet, bookings: Bookings? = none }

// A calendar, and each singer's free time in it. All of the sets are packed by the layout.
//
// An edit checks all of its arguments before it changes anything. If it changes a singer's set, it
// passes the old and new ones to `everyone.follow`, and the claims below won't be proved if it
// doesn't.
pub type Choir {
  calendar: Calendar,
  layout: Layout,
  singers: Map<Text, Singer>,
  sections: Sections,
  everyone: Everyone,
}
  claim @layout.is_for(@calendar.size)
  claim every _, singer in @singers { is_singer(@calendar, @layout, singer.slots) }
  claim every _, singer in @singers { follows_bookings(@calendar, @layout, singer) }
  claim every name: Text { @singers.has(name) or @sections.of(name) is none }
  claim is_tally_of(@everyone.tally, @singers) and @everyone.is_for(@layout)

internal spec fn Choir.calendar(self) -> Calendar { @calendar }

internal spec fn Choir.has_singer(self, name: Str) -> Bool { @singers.has(name) }

// Whether the choir has this singer down as free for one of the calendar's slots.
internal spec fn Choir.can_attend(self, name: Str, slot: Int) -> Bool {
  @singers.get(name) is some(singer) and @layout.gaps.shows(singer.slots, slot)
}

internal spec fn Choir.section_of(self, name: Str) -> Text? { @sections.of(name) }

// Whether the singer can attend exactly the slots that these spans leave them free for.
internal spec fn Choir.has_spans(self, name: Str, free: [Span], busy: [Span]) -> Bool {
  @has_singer(name) and every slot in 0..@calendar.size {
    @can_attend(name, slot)
      == is_free(free, busy, @calendar.begins(slot), @calendar.begins(slot + 1))
  }
}

// Whether the two choirs have the same calendar, and agree on everyone but this singer.
internal spec fn Choir.differs_only_in(self, name: Str, before: Choir) -> Bool {
  @calendar == before.calendar and every other: Text { other == name or @agrees_on(other, before) }
}

internal spec fn Choir.agrees_on(self, name: Str, before: Choir) -> Bool {
  @has_same_slots(name, before)
    and @has_same_bookings(name, before)
    and @section_of(name) == before.section_of(name)
}

internal spec fn Choir.has_same_slots(self, name: Str, before: Choir) -> Bool {
  @has_singer(name) == before.has_singer(name)
    and every slot: Int { @can_attend(name, slot) == before.can_attend(name, slot) }
}

// Whether the slot is in the calendar, and everyone who has to be there can attend it.
internal spec fn Choir.is_open(self, slot: Int, only: [Text]?) -> Bool {
  0 <= slot < @calendar.size and match only {
    some(names) => every name in names { @can_attend(name, slot) }
    none => every name: Text {
      if @has_singer(name) { @can_attend(name, slot) }
    }
  }
}

internal spec fn Choir.are_open(self, first: Int, count: Int, only: [Text]?) -> Bool {
  every slot in first..first + count { @is_open(slot, only) }
}

// The plain search: a rehearsal can start on a five-minute mark, if each slot that it needs is
// open.
internal spec fn Choir.can_start(self, start: Moment, length: Duration, only: [Text]?) -> Bool {
  is_mark(start) and @are_open(@calendar.slot_at(start), slot_count(length), only)
}

// Whether the span is made of open slots, and the slots on either side of it aren't open.
internal spec fn Choir.is_stretch(self, span: Span, only: [Text]?) -> Bool {
  first = @calendar.slot_at(span.start)
  end = @calendar.slot_at(span.end)
  is_mark(span.start)
    and is_mark(span.end)
    and @are_open(first, end - first, only)
    and not @is_open(first - 1, only)
    and not @is_open(end, only)
}

internal spec fn Choir.can_search(self, length: Duration, only: [Text]?) -> Bool {
  length > 0s
    and if only is some(names) {
      every name in names { @has_singer(name) }
    }
}

spec fn are_forward(spans: [Span]) -> Bool {
  every span in spans { span.start <= span.end }
}

// Whether the problem names one of these spans, and that one ends before it starts.
spec fn Problem.blames_one_of(self, spans: [Span]) -> Bool {
  self is :backward_span(span) and span.end < span.start and spans.has(span)
}

// Whether the problem names a length or a singer that's really wrong with this search.
spec fn Problem.blames_search(self, choir: Choir, length: Duration, only: [Text]?) -> Bool {
  match self {
    :length_not_positive(given) => given == length and length <= 0s
    :unknown_singer(name) => only is some(names) and names.has(name) and not choir.has_singer(name)
    else => false
  }
}

// Returns a choir with no singers, whose calendar has every whole slot in the span.
pub fn Choir.new(span: Span) -> Choir fails Problem {
  claim never panics
  claim terminates
  claim succeeds == (span.start <= span.end)
  claim if fails problem { problem == :backward_span(span) }
  claim if succeeds {
    every slot: Int {
      (0 <= slot < result.calendar().size) == result.calendar().is_within(slot, span)
    }
  }

  claim if succeeds {
    every name: Text { not result.has_singer(name) }
  }

  check_spans([span])
  calendar = Calendar(span)
  Choir {
    calendar,
    layout: Layout.empty(calendar.size),
    singers: Map(),
    sections: Sections(),
    everyone: Everyone(),
  }
}

// Adds a singer who's free during the `free` spans, except during the `busy` ones. Spans may come
// in any order, overlap, and reach outside the calendar. They're in no section unless one is given.
pub fn Choir.add_singer(edit self, name: Str, free: [Span], busy: [Span] = [], section: Str? = none)
    fails Problem {
  claim never panics
  claim terminates
  claim if fails { identical(self, old self) }
  claim succeeds == (not (old self).has_singer(name) and are_forward(free) and are_forward(busy))
  claim if fails problem {
    problem == :duplicate_singer(name) and @has_singer(name)
      or problem.blames_one_of(free)
      or problem.blames_one_of(busy)
  }

  claim if succeeds {
    @has_spans(name, free, busy) and @differs_only_in(name, old self)
  }

  claim if succeeds {
    @section_of(name) == section and @appointments_of(name).size == 0
  }

  if @singers.has(name) { fail :duplicate_singer(name) }
  slots = @checked_slots(free, busy)

  @make_room_for(slots)
  packed = @layout.pack(slots)
  @everyone.follow(before: none, after: packed, layout: @layout)
  @singers[name] = Singer { slots: packed }
  @sections.set(name, section)
}

// Replaces all of a singer's availability, drops their appointments, and keeps their section. The
// spans mean what they do in `add_singer`.
pub fn Choir.update_singer(edit self, name: Str, free: [Span], busy: [Span] = []) fails Problem {
  claim never panics
  claim terminates
  claim if fails { identical(self, old self) }
  claim succeeds == ((old self).has_singer(name) and are_forward(free) and are_forward(busy))
  claim if fails problem {
    problem == :unknown_singer(name) and not @has_singer(name)
      or problem.blames_one_of(free)
      or problem.blames_one_of(busy)
  }

  claim if succeeds {
    @has_spans(name, free, busy) and @differs_only_in(name, old self)
  }

  claim @section_of(name) == (old self).section_of(name)
  claim if succeeds { @appointments_of(name).size == 0 }

  if not @singers.has(name) { fail :unknown_singer(name) }
  slots = @checked_slots(free, busy)

  @make_room_for(slots)
  packed = @layout.pack(slots)
  proof tally_includes(@everyone.tally, @singers, name)
  edit singer = @singers[name]
  @everyone.follow(before: singer.slots, after: packed, layout: @layout)
  singer = Singer { slots: packed }
}

// Moves a singer to a section, such as "tenor", or with none, takes them out of theirs.
pub fn Choir.set_section(edit self, name: Str, section: Str?) fails Problem {
  claim never panics
  claim terminates
  claim if fails { identical(self, old self) }
  claim succeeds == (old self).has_singer(name)
  claim if fails problem { problem == :unknown_singer(name) }
  claim if succeeds { @section_of(name) == section }
  claim @has_same_slots(name, old self) and @differs_only_in(name, old self)
  claim @has_same_bookings(name, old self)

  if not @singers.has(name) { fail :unknown_singer(name) }
  @sections.set(name, section)
}

pub fn Choir.remove_singer(edit self, name: Str) fails Problem {
  claim never panics
  claim terminates
  claim if fails { identical(self, old self) }
  claim succeeds == (old self).has_singer(name)
  claim if fails problem { problem == :unknown_singer(name) }
  claim if succeeds { not @has_singer(name) and @differs_only_in(name, old self) }

  proof if @singers.has(name) { tally_includes(@everyone.tally, @singers, name) }
  singer = @singers.swap_remove(name) else fail :unknown_singer(name)
  @everyone.follow(before: singer.slots, after: none, layout: @layout)
  @sections.set(name, none)
}

// Refuses a span that ends before it starts, or else returns the calendar's slots that are free.
fn Choir.checked_slots(self, free: [Span], busy: [Span]) -> SlotSet fails Problem {
  claim never panics
  claim succeeds == (are_forward(free) and are_forward(busy))
  claim if fails problem { problem.blames_one_of(free) or problem.blames_one_of(busy) }
  claim if succeeds {
    result.size == @calendar.size and every slot in 0..@calendar.size {
      result.holds(slot) == is_free(free, busy, @calendar.begins(slot), @calendar.begins(slot + 1))
    }
  }

  check_spans(free)
  check_spans(busy)
  free_slots(@calendar, free, busy)
}

// Widens the layout if it leaves out any of these slots, which repacks every singer.
fn Choir.make_room_for(edit self, slots: SlotSet) {
  proved require slots.size == @calendar.size

  claim never panics
  claim @layout.has_room_for(slots)
  claim @calendar == old @calendar and every name: Text { @agrees_on(name, old self) }

  needed = @layout.widened_for(slots) else return
  takes_all = @singers.size > large_choir and slots.size <= most_growth * needed.size
  wider = if takes_all { Layout.whole(slots.size) } else { needed }
  moves = @layout.moves_to(wider)
  move_all(edit @singers, moves, wider.size)
  @everyone.move(moves, wider)
  proof {
    singers_repacked(old @singers, @singers, moves, @calendar, @layout, wider)
    bookings_repacked(old @singers, @singers, moves, @calendar, @layout, wider)
    tally_repacked(old @everyone.tally, @everyone.tally, old @singers, @singers, moves, wider.size)
  }

  @layout = wider
}

fn move_all(edit singers: Map<Text, Singer>, moves: [Move], size: Size) {
  proved require are_in_order(moves, size) and size <= max_set_slots
  proved require every _, singer in singers { read_below(moves, singer.slots.size) }
  proved require every _, singer in singers { read_below(moves, singer.available().size) }

  claim are_moved(old singers, singers, moves, size)

  for _, edit singer in singers {
    singer.slots = singer.slots.moved(moves, size)
    if edit singer.bookings is some(booked) {
      booked.available = booked.available.moved(moves, size)
    }
  }
}

// Returns every time at which a rehearsal of this length can start, earliest first. It's for the
// whole choir, unless `only` names the singers who have to be there.
pub fn Choir.starts(self, length: Duration, only: [Text]? = none) -> List<Moment> fails Problem {
  claim never panics
  claim terminates
  claim succeeds == @can_search(length, only)
  claim if fails problem { problem.blames_search(self, length, only) }
  claim if succeeds {
    every start: Moment { result.has(start) == @can_start(start, length, only) }
  }

  claim if succeeds {
    every i in 1..result.size { result[i - 1] < result[i] }
  }

  edges = @start_slots(length, only)
  proof starts_leave_room(self, slot_count(length), only, edges)
  times = @calendar.times_in(edges)
  proof starts_are_plain(self, length, only, edges, times)
  times
}

// Returns each unbroken stretch of shared free time that's long enough for a rehearsal of this
// length, earliest first. The rehearsal fits anywhere inside one. `only` is as in `starts`.
pub fn Choir.stretches(self, length: Duration, only: [Text]? = none) -> List<Span> fails Problem {
  claim never panics
  claim terminates
  claim succeeds == @can_search(length, only)
  claim if fails problem { problem.blames_search(self, length, only) }
  claim if succeeds {
    every span: Span {
      result.has(span)
        == (@is_stretch(span, only) and span.end.micros() - span.start.micros() >= length.micros())
    }
  }

  claim if succeeds {
    every i in 1..result.size { result[i - 1].start < result[i].start }
  }

  edges = @start_slots(length, only)
  proof starts_leave_room(self, slot_count(length), only, edges)
  spans = @calendar.spans_of(edges, extra: slots_needed(length) - 1)
  proof stretches_are_plain(self, length, only, edges, spans)
  spans
}

// Returns the start and then the end of each run of slots in which a rehearsal can start.
fn Choir.start_slots(self, length: Duration, only: [Text]?) -> List<u32> fails Problem {
  claim succeeds == @can_search(length, only)
  claim if fails problem { problem.blames_search(self, length, only) }
  claim if succeeds { lists_starts(result, self, slot_count(length), only) }

  if length <= 0s { fail :length_not_positive(length) }

  needed = slots_needed(length)
  if (only?.size else @singers.size) == 0 {
    @starts_for_nobody(needed)
  } else if only is some(names) {
    @starts_for_named(names, needed)
  } else {
    @starts_for_everyone(needed)
  }
}

// With nobody to suit, the whole calendar is open, even the parts that the layout leaves out.
fn Choir.starts_for_nobody(self, needed: Size) -> List<u32> {
  if needed > @calendar.size { [] } else { [0, u32(@calendar.size - needed + 1)] }
}

fn Choir.starts_for_named(self, names: [Text], needed: Size) -> List<u32> fails Problem {
  require needed >= 1, not names.is_empty()

  claim succeeds == every name in names { @has_singer(name) }
  claim if fails problem {
    problem is :unknown_singer(name) and names.has(name) and not @has_singer(name)
  }

  claim if succeeds { lists_starts(result, self, needed, names) }

  var sets = List<read SlotSet>()
  sets.reserve_exact(names.size)
  for done, name in names {
    invariant sets.size == done and every i in 0..done {
      @singers.has(names[i]) and identical(sets[i], @singers[names[i]].slots)
    }

    singer = @singers.get(name) else fail :unknown_singer(name)
    sets.push(singer.slots)
  }

  proof named_are_open(self, names, sets)
  common = intersection(sets) else return []

  proof open_runs(self, names, common, @layout.gaps, needed)
  runs_of_starts(common, needed, @layout.gaps)
}

fn Choir.starts_for_everyone(self, needed: Size) -> List<u32> {
  require needed >= 1
  proved require not @singers.is_empty()

  claim lists_starts(result, self, needed, none)

  (common, gaps) = @everyone.shared(@layout)
  proof {
    common_is_shared(@everyone.tally, @singers, @calendar, @layout)
    everyone_is_open(self)
    open_runs(self, none, common, gaps, needed)
  }

  runs_of_starts(common, needed, gaps)
}

fn runs_of_starts(take common: SlotSet, needed: Size, gaps: Gaps) -> List<u32> {
  require needed >= 1
  proved require gaps.keep_apart(common) and common.size <= max_set_slots
  proved require every slot: Int {
    if gaps.shows(common, slot) { slot < max_set_slots }
  }

  claim never panics
  claim are_edges(result)
  claim every slot: Int {
    in_runs(result, slot) == common.has_run(gaps.place_of(slot), needed)
  }

  common.keep_run_starts(needed)
  spec starts = common
  var edges = common.into_edges()
  spec packed = edges
  proof edges_stay_below(gaps, starts, edges, max_set_slots)
  gaps.unpack(edit edges)
  proof unpacking(gaps, starts, packed, edges)
  edges
}

fn check_spans(spans: [Span]) fails Problem {
  claim succeeds == are_forward(spans)
  claim if fails problem { problem.blames_one_of(spans) }

  for span in spans {
    if span.end < span.start { fail :backward_span(span) }
  }
}
