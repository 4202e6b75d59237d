// Finds the times when every member of a choir is free to rehearse.
//
// Time is divided into five-minute slots, which begin at :00, :05, :10 and so on. A singer can
// attend a slot only if they're free for all of it.

pub module

import ./availability { free_slots }
import ./calendar { Calendar, slots_needed }
import ./layout { Gaps, Layout, Squeezed }
import ./slot_set { SlotSet, Tally, intersection }

// The time from `start` up to, but not including, `end`.
pub type Span = calendar.Span

// Why a call was refused. A refused call changes nothing.
pub type Problem =
  | backward_span(Span)
  | duplicate_singer(Text)
  | unknown_singer(Text)
  | length_not_positive(Duration)

Problem is Shown {
  fn text(self) -> Text {
    match self {
      :backward_span(span) => "the span from {span.start} to {span.end} ends before it starts"
      :duplicate_singer(name) => "the choir already has a singer named {name}"
      :unknown_singer(name) => "the choir has no singer named {name}"
      :length_not_positive(length) => "a rehearsal can't last {length}"
    }
  }
}

// Widening the layout repacks every singer. A choir with more singers than this goes straight to
// the whole calendar, so that loading it can't take time in proportion to the square of their
// number.
const most_singers_repacked = 128

// A calendar, and each singer's free time in it. All of the sets are packed by the layout.
// `shared` is a shorter copy of `everyone.common`, if one is worth having.
pub type Choir {
  calendar: Calendar,
  layout: Layout,
  singers: Map<Text, SlotSet>,
  everyone: Tally,
  shared: Squeezed? = none,
}

// Returns a choir with no singers, whose calendar has every whole slot in the span.
pub fn Choir.new(span: Span) -> Choir fails Problem {
  check_spans([span])
  grid = Calendar(span)
  Choir { calendar: grid, layout: Layout.empty(grid.size), singers: Map(), everyone: Tally(0) }
}

// Adds a singer who's free during the `free` spans, except during the `busy` ones. Spans may come
// in any order, overlap, and reach outside the calendar.
pub fn Choir.add_singer(edit self, name: Str, free: [Span], busy: [Span] = []) fails Problem {
  claim if fails { identical(self, old self) }

  if @singers.has(name) { fail :duplicate_singer(name) }
  slots = @pack(free, busy)
  @everyone.add(slots)
  @singers[name] = slots
  @shared = @layout.squeeze(@everyone.common)
}

// Replaces all of a singer's availability. The spans mean what they do in `add_singer`.
pub fn Choir.update_singer(edit self, name: Str, free: [Span], busy: [Span] = []) fails Problem {
  claim if fails { identical(self, old self) }

  if not @singers.has(name) { fail :unknown_singer(name) }
  slots = @pack(free, busy)
  @everyone.replace(@singers[name], slots)
  @singers[name] = slots
  @shared = @layout.squeeze(@everyone.common)
}

pub fn Choir.remove_singer(edit self, name: Str) fails Problem {
  claim if fails { identical(self, old self) }

  slots = @singers.swap_remove(name) else fail :unknown_singer(name)
  @everyone.remove(slots)
  @shared = @layout.squeeze(@everyone.common)
}

// Returns a singer's free slots as a packed set, after widening the layout if they need it.
fn Choir.pack(edit self, free: [Span], busy: [Span]) -> SlotSet fails Problem {
  check_spans(free)
  check_spans(busy)

  slots = free_slots(@calendar, free, busy)
  if @layout.widened_for(slots) is some(needed) {
    wider = if @singers.size > most_singers_repacked { Layout.whole(slots.size) } else { needed }
    moves = @layout.moves_to(wider)
    for _, edit packed in @singers { packed = packed.moved(moves, wider.size) }
    @everyone.move(moves, wider.size)
    @layout = wider
  }

  @layout.pack(slots)
}

// Returns every time at which a rehearsal of this length can start, earliest first. It's for the
// whole choir, unless `only` names the singers who have to be there.
pub fn Choir.starts(self, length: Duration, only: [Text]? = none) -> List<Moment> fails Problem {
  @calendar.times_in(@start_slots(length, only))
}

// Returns each unbroken stretch of shared free time that's long enough for a rehearsal of this
// length, earliest first. The rehearsal fits anywhere inside one. `only` is as in `starts`.
pub fn Choir.stretches(self, length: Duration, only: [Text]? = none) -> List<Span> fails Problem {
  edges = @start_slots(length, only)
  @calendar.spans_of(edges, extra: slots_needed(length) - 1)
}

// Returns the start and then the end of each run of slots in which a rehearsal can start.
fn Choir.start_slots(self, length: Duration, only: [Text]?) -> List<u32> fails Problem {
  if length <= 0s { fail :length_not_positive(length) }

  needed = slots_needed(length)
  if (only?.size else @singers.size) == 0 {
    // With nobody to suit, the whole calendar is open, even the parts that the layout leaves out.
    return if needed > @calendar.size { [] } else { [0, u32(@calendar.size - needed + 1)] }
  }

  if only is some(names) {
    var sets = List<read SlotSet>()
    sets.reserve_exact(names.size)
    for name in names {
      sets.push(@singers.get(name) else fail :unknown_singer(name))
    }

    common = intersection(sets) else return []
    runs_of_starts(common, needed, @layout.gaps)
  } else if @shared is some(squeezed) {
    runs_of_starts(squeezed.slots, needed, squeezed.gaps)
  } else {
    runs_of_starts(@everyone.common, needed, @layout.gaps)
  }
}

fn runs_of_starts(take common: SlotSet, needed: Size, gaps: Gaps) -> List<u32> {
  require needed >= 1

  common.keep_run_starts(needed)
  var edges = common.into_edges()
  gaps.unpack(edit edges)
  edges
}

fn check_spans(spans: [Span]) fails Problem {
  for span in spans {
    if span.end < span.start { fail :backward_span(span) }
  }
}
