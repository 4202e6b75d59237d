// The rules of NOTES.md, in terms of the spans that a caller gives and the times that come back.
// This file is only here for its proofs, and the package's users can't import it.

import ./availability { is_free }
import ./choir { Choir, Span, is_mark }

part proofs/rules

pub data Diary { free: List<Span>, busy: List<Span> }
pub type Diaries = Map<Text, Diary>
pub type Edit = add(Text, Diary) | update(Text, Diary) | remove(Text)

// Whether the choir stands for this calendar and these singers. The rules below start from that.
pub spec fn stands_for(made: Choir, calendar: Span, diaries: Diaries) -> Bool {
  (every slot: Int {
    (0 <= slot < made.grid().size) == made.grid().is_within(slot, calendar)
  })
    and (every name: Text { made.has_singer(name) == diaries.has(name) })
    and every name, diary in diaries { made.has_spans(name, diary.free, diary.busy) }
}

// After any edits at all, a choir stands for the spans that it last accepted for each singer.
pub fn replay(calendar: Span, edits: [Edit]) -> (Choir, Diaries) {
  claim if succeeds { stands_for(result.0, calendar, result.1) }

  var made = Choir(calendar), diaries = Diaries()
  for change in edits {
    invariant stands_for(made, calendar, diaries)

    match change {
      :add(name, diary) => {
        made.add_singer(name, diary.free, diary.busy) catch _ { continue }
        diaries[name] = diary
      }
      :update(name, diary) => {
        made.update_singer(name, diary.free, diary.busy) catch _ { continue }
        diaries[name] = diary
      }
      :remove(name) => {
        made.remove_singer(name) catch _ { continue }
        diaries.swap_remove(name)
      }
    }
  }

  (made, diaries)
}

pub spec fn is_asked(name: Text, only: [Text]?) -> Bool {
  if only is some(names) { names.has(name) }
}

// Whether the microseconds in `start..end` are in the calendar, and free for everyone who's asked.
pub spec fn suits(calendar: Span, diaries: Diaries, only: [Text]?, start: Int, end: Int) -> Bool {
  calendar.start.micros() <= start
    and end <= calendar.end.micros()
    and every name, diary in diaries {
      if is_asked(name, only) { is_free(diary.free, diary.busy, start, end) }
    }
}

// Rule 2: the starts are exactly the five-minute marks from which enough whole slots suit everyone.
pub proof fn no_opening_is_missed(
  made: Choir,
  calendar: Span,
  diaries: Diaries,
  length: Duration,
  only: [Text]?,
  start: Moment,
) {
  spec end = start.micros() + length.micros().ceil_div(300_000_000) * 300_000_000

  require stands_for(made, calendar, diaries)

  claim if made.starts(length, only) returns starts {
    starts.has(start) == (is_mark(start) and suits(calendar, diaries, only, start.micros(), end))
  }

  if made.can_search(length, only) and is_mark(start) {
    open_slots_suit(
      made,
      calendar,
      diaries,
      only,
      made.grid().slot_at(start),
      length.micros().ceil_div(300_000_000),
    )
  }
}

// Rules 1 and 3, with no word of slots or rounding: the time is inside the calendar, and at each
// moment of it, everyone who's asked is in one of their free spans and none of their busy ones.
pub spec fn is_harmless(
  calendar: Span,
  diaries: Diaries,
  only: [Text]?,
  start: Int,
  end: Int,
) -> Bool {
  calendar.start.micros() <= start < end <= calendar.end.micros() and every name, diary in diaries {
    if is_asked(name, only) {
      every time in start..end {
        (any span in diary.free { span.start.micros() <= time < span.end.micros() })
          and every span in diary.busy { time < span.start.micros() or span.end.micros() <= time }
      }
    }
  }
}

pub proof fn every_start_is_harmless(
  made: Choir,
  calendar: Span,
  diaries: Diaries,
  length: Duration,
  only: [Text]?,
  start: Moment,
) {
  require stands_for(made, calendar, diaries)

  claim if made.starts(length, only) returns starts and starts.has(start) {
    is_harmless(calendar, diaries, only, start.micros(), start.micros() + length.micros())
  }

  no_opening_is_missed(made, calendar, diaries, length, only, start)
}

pub proof fn every_stretch_is_harmless(
  made: Choir,
  calendar: Span,
  diaries: Diaries,
  length: Duration,
  only: [Text]?,
  stretch: Span,
) {
  require stands_for(made, calendar, diaries)

  claim if made.stretches(length, only) returns stretches and stretches.has(stretch) {
    is_harmless(calendar, diaries, only, stretch.start.micros(), stretch.end.micros())
  }

  first = made.grid().slot_at(stretch.start)
  end = made.grid().slot_at(stretch.end)
  if made.can_search(length, only) and first < end {
    open_slots_suit(made, calendar, diaries, only, first, end - first)
  }
}

pub spec fn is_inside_one(span: Span, stretches: [Span]) -> Bool {
  any around in stretches { around.start <= span.start and span.end <= around.end }
}

// Rule 4: adding a singer never creates an opening. It may shorten a stretch, or split it.
pub fn add_a_singer(edit made: Choir, name: Str, diary: Diary, length: Duration, only: [Text]?) {
  claim if (old made).starts(length, only) returns before
      and made.starts(length, only) returns after {
    every start in after { before.has(start) }
  }

  claim if (old made).stretches(length, only) returns before
      and made.stretches(length, only) returns after {
    every stretch in after { is_inside_one(stretch, before) }
  }

  made.add_singer(name, diary.free, diary.busy) catch _ { return }

  proof stretches_only_shrink(old made, made, length, only)
}
