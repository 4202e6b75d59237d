// The rules of NOTES.md, in terms of the spans that a caller gives and the times that come back.
// This file is only here for its proofs, and the package's users can't import it.
//
// First come the words that the rules use, and then the rules, in order. Rules 5 and 6 are claims
// on the calls themselves, in choir.stet and appointments.stet, and rule 8 is only tested.

import ./availability { is_free }
import ./choir {
  Choir, Option, Search, SectionLimit, Span, absentees_are_exact, fewer_are_spared,
  appointments_are_busy, filter_stays_distinct, order_is_ignored,
}
import ./marks { end_of, is_mark, slot_count }
import ./sections { plain_spelling }

part proofs/option_rules, proofs/rules

// All that a caller has told the choir about one singer.
pub data Profile { free: List<Span>, busy: List<Span>, section: Text?, appointments: List<Span> }
pub type Roster = Map<Text, Profile>

pub spec fn Profile.all_busy(self) -> [Span] { @busy + @appointments }

pub type Edit =
  | add(Text, List<Span>, List<Span>, Text?)
  | update(Text, List<Span>, List<Span>)
  | set_section(Text, Text?)
  | remove(Text)
  | book(Text, Span)
  | cancel(Text, Span)

// Whether the choir stands for this period's calendar and these singers. The rules below start from
// that.
pub spec fn stands_for(made: Choir, period: Span, roster: Roster) -> Bool {
  (every slot: Int {
    (0 <= slot < made.calendar().size) == made.calendar().is_within(slot, period)
  })
    and (every name: Text { made.has_singer(name) == roster.has(name) })
    and every name, profile in roster {
      made.has_spans(name, profile.free, profile.all_busy())
        and made.has_availability(name, profile.free, profile.busy)
        and made.appointments_of(name) == profile.appointments
        and made.section_of(name) == profile.section
    }
}

// After any edits at all, a choir stands for the spans and section that it last accepted for each
// singer, and the appointments that were booked since those spans and haven't been cancelled.
pub fn replay(period: Span, edits: [Edit]) -> (Choir, Roster) {
  claim if succeeds { stands_for(result.0, period, result.1) }

  var made = Choir(period), roster = Roster()
  for change in edits { apply(change, edit made, period, edit roster) }

  (made, roster)
}

// Makes the edit in the choir, and unless that's refused, in the roster too.
fn apply(change: Edit, edit made: Choir, period: Span, edit roster: Roster) {
  proved require stands_for(made, period, roster)

  claim never panics
  claim stands_for(made, period, roster)

  match change {
    :add(name, free, busy, section) => {
      made.add_singer(name, free, busy, section) catch _ { return }
      roster[name] = Profile { free, busy, section, appointments: [] }
    }
    :update(name, free, busy) => {
      made.update_singer(name, free, busy) catch _ { return }
      roster[name] = Profile { free, busy, section: roster[name].section, appointments: [] }
    }
    :set_section(name, section) => {
      made.set_section(name, section) catch _ { return }
      roster[name].section = section
    }
    :remove(name) => {
      made.remove_singer(name) catch _ { return }
      roster.swap_remove(name)
    }
    :book(name, span) => {
      made.book_appointment(name, span) catch _ { return }
      roster[name].appointments.push(span)
    }
    :cancel(name, span) => {
      made.cancel_appointment(name, span) catch _ { return }
      edit booked = roster[name].appointments
      booked.remove(booked.find(span) else panic("only an appointment can be cancelled"))
    }
  }

  proof edit_is_recorded(old made, made, period, old roster, roster, change.singer())
}

// The public call, with its five arguments taken from a Search.
pub fn options(made: Choir, search: Search) -> List<Option> {
  made.options(
    search.length, search.most_absent, search.only, search.required, search.section_limits,
  )
}

pub spec fn is_asked(name: Text, only: [Text]?) -> Bool {
  if only is some(names) { names.has(name) }
}

// Whether the singer is asked, and isn't free for all of the microseconds in `start..end`.
pub spec fn misses(roster: Roster, search: Search, name: Text, start: Int, end: Int) -> Bool {
  roster.get(name) is some(profile)
    and (is_asked(name, search.only) or search.required.has(name))
    and not is_free(profile.free, profile.all_busy(), start, end)
}

pub spec fn are_within_limits(absent: [Text], roster: Roster, search: Search) -> Bool {
  absent.size <= search.most_absent
    and (every name in search.required { not absent.has(name) })
    and every limit in search.section_limits {
      absent.count(name => roster.get(name)?.section == limit.section) <= limit.most_absent
    }
}

// Whether the option has a rehearsal that starts at this time.
pub spec fn offers(option: Option, start: Moment, length: Duration) -> Bool {
  is_mark(start)
    and option.span.start <= start
    and end_of(start, length) <= option.span.end.micros()
}

// Rules 1 and 3, with no word of slots or rounding: the time is inside the calendar, and at each
// moment of it, everyone who's asked is in one of their free spans and none of their busy ones or
// appointments.
pub spec fn is_harmless(period: Span, roster: Roster, only: [Text]?, start: Int, end: Int) -> Bool {
  period.start.micros() <= start < end <= period.end.micros() and every name, profile in roster {
    if is_asked(name, only) {
      every time in start..end {
        (any span in profile.free { span.start.micros() <= time < span.end.micros() })
          and (every span in profile.busy {
            time < span.start.micros() or span.end.micros() <= time
          })
          and every span in profile.appointments {
            time < span.start.micros() or span.end.micros() <= time
          }
      }
    }
  }
}

pub proof fn every_start_is_harmless(
  made: Choir,
  period: Span,
  roster: Roster,
  length: Duration,
  only: [Text]?,
  start: Moment,
) {
  require stands_for(made, period, roster)

  claim if made.starts(length, only) returns starts and starts.has(start) {
    is_harmless(period, roster, only, start.micros(), start.micros() + length.micros())
  }

  no_opening_is_missed(made, period, roster, length, only, start)
}

pub proof fn every_stretch_is_harmless(
  made: Choir,
  period: Span,
  roster: Roster,
  length: Duration,
  only: [Text]?,
  stretch: Span,
) {
  require stands_for(made, period, roster)

  claim if made.stretches(length, only) returns stretches and stretches.has(stretch) {
    is_harmless(period, roster, only, stretch.start.micros(), stretch.end.micros())
  }

  first = made.calendar().slot_at(stretch.start)
  end = made.calendar().slot_at(stretch.end)
  if made.can_search(length, only) and first < end {
    open_slots_suit(made, period, roster, only, first, end - first)
  }
}

// Rules 1 and 3 for an option, with no word of slots or rounding. It's long enough and inside the
// calendar, whoever is asked and isn't listed is free for every moment of it, and the list is one
// that the director allowed.
pub proof fn every_option_is_harmless(
  made: Choir,
  period: Span,
  roster: Roster,
  search: Search,
  option: Option,
) {
  spec (start, end) = (option.span.start.micros(), option.span.end.micros())

  require stands_for(made, period, roster)

  claim if options(made, search) returns found and found.has(option) {
    period.start.micros() <= start
      and start + search.length.micros() <= end <= period.end.micros()
      and (every name: Text {
        option.absent.has(name) or not misses(roster, search, name, start, end)
      })
      and are_within_limits(option.absent, roster, search)
  }

  if options(made, search) returns found and found.has(option) {
    option_suits(made, period, roster, search, option)
  }
}

// Rule 1: at each of an option's starts, it lists exactly the singers who would miss some of the
// rehearsal.
pub proof fn absent_lists_are_exact(
  made: Choir,
  period: Span,
  roster: Roster,
  search: Search,
  start: Moment,
) {
  spec end = end_of(start, search.length)

  require stands_for(made, period, roster)

  claim if options(made, search) returns found {
    every option in found {
      if offers(option, start, search.length) {
        every name: Text {
          option.absent.has(name) == misses(roster, search, name, start.micros(), end)
        }
      }
    }
  }

  if options(made, search) returns found and is_mark(start) {
    offers_are_slots(made, search, found, start)
    slot_is_acceptable(made, period, roster, search, start)
  }
}

// Whether the microseconds in `start..end` are in the calendar, and free for everyone who's asked.
pub spec fn suits(period: Span, roster: Roster, only: [Text]?, start: Int, end: Int) -> Bool {
  period.start.micros() <= start and end <= period.end.micros() and every name, profile in roster {
    if is_asked(name, only) { is_free(profile.free, profile.all_busy(), start, end) }
  }
}

// Rule 2: the starts are exactly the five-minute marks from which enough whole slots suit everyone.
pub proof fn no_opening_is_missed(
  made: Choir,
  period: Span,
  roster: Roster,
  length: Duration,
  only: [Text]?,
  start: Moment,
) {
  spec end = end_of(start, length)

  require stands_for(made, period, roster)

  claim if made.starts(length, only) returns starts {
    starts.has(start) == (is_mark(start) and suits(period, roster, only, start.micros(), end))
  }

  if made.can_search(length, only) and is_mark(start) {
    open_slots_suit(made, period, roster, only, made.calendar().slot_at(start), slot_count(length))
  }
}

// Rule 2 for options: a start is in an option exactly when it's acceptable, and it's never in two.
pub proof fn no_option_is_missed(
  made: Choir,
  period: Span,
  roster: Roster,
  search: Search,
  start: Moment,
) {
  spec end = end_of(start, search.length)
  spec absent = roster.keys().filter(name => misses(roster, search, name, start.micros(), end))

  require stands_for(made, period, roster)

  claim if options(made, search) returns found {
    (any option in found { offers(option, start, search.length) })
      == (is_mark(start)
        and period.start <= start
        and end <= period.end.micros()
        and are_within_limits(absent, roster, search))
  }

  claim if options(made, search) returns found {
    every j, option in found {
      if offers(option, start, search.length) {
        every i in 0..j { not offers(found[i], start, search.length) }
      }
    }
  }

  if options(made, search) returns found and is_mark(start) {
    offers_are_slots(made, search, found, start)
    slot_is_acceptable(made, period, roster, search, start)
  }
}

// The two halves of rule 2 agree: when nobody may be absent, the options are the stretches.
pub proof fn full_options_are_stretches(made: Choir, length: Duration, only: [Text]?, span: Span) {
  claim if made.options(length, 0, only) returns found
      and made.stretches(length, only) returns spans {
    spans.has(span) == any option in found { option.span == span }
  }

  if made.options(length, 0, only) returns found and made.stretches(length, only) returns spans {
    search = Search { length, most_absent: 0, only, required: [], section_limits: [] }
    prove every option in found { spans.has(option.span) } by {
      option_is_stretch(made, search, option)
    }

    if spans.has(span) { stretch_is_option(made, search, found, span) }
  }
}

pub spec fn is_inside_one(span: Span, stretches: [Span]) -> Bool {
  any around in stretches { around.start <= span.start and span.end <= around.end }
}

pub type Addition = singer(Text, List<Span>, List<Span>, Text?) | appointment(Text, Span)

// Rule 4: adding a singer, in any section, or booking an appointment never creates an opening, or
// makes a start acceptable. It may shorten a stretch, or split it.
pub fn no_addition_creates_an_opening(
  edit made: Choir,
  addition: Addition,
  search: Search,
  start: Moment,
) {
  spec length = search.length
  spec only = search.only

  claim if (old made).starts(length, only) returns before
      and made.starts(length, only) returns after {
    every time in after { before.has(time) }
  }

  claim if (old made).stretches(length, only) returns before
      and made.stretches(length, only) returns after {
    every stretch in after { is_inside_one(stretch, before) }
  }

  claim if options(old made, search) returns before and options(made, search) returns after {
    if any option in after { offers(option, start, length) } {
      any option in before { offers(option, start, length) }
    }
  }

  match addition {
    :singer(name, free, busy, section) => made.add_singer(name, free, busy, section) catch _ {
      return
    }
    :appointment(name, span) => made.book_appointment(name, span) catch _ { return }
  }

  proof {
    stretches_only_shrink(old made, made, length, only)
    options_only_shrink(old made, made, search, start)
  }
}

// Whether the singer is in this section, or in another spelling of it.
pub spec fn sings_in(roster: Roster, name: Text, section: Text) -> Bool {
  roster.get(name)?.section is some(own) and plain_spelling(own) == plain_spelling(section)
}

// Rule 7: a search is never answered while a section that it limits has another spelling. So no
// option loses more of a section than its limit allows, however its singers' sections were spelt.
pub proof fn no_spelling_escapes_a_limit(
  made: Choir,
  period: Span,
  roster: Roster,
  search: Search,
  limit: SectionLimit,
  option: Option,
) {
  require stands_for(made, period, roster), search.section_limits.has(limit)

  claim if options(made, search) returns _ {
    every name: Text {
      sings_in(roster, name, limit.section) == (roster.get(name)?.section == limit.section)
    }
  }

  claim if options(made, search) returns found and found.has(option) {
    option.absent.count(name => sings_in(roster, name, limit.section)) <= limit.most_absent
  }

  if options(made, search) returns found and found.has(option) {
    option_suits(made, period, roster, search, option)
  }
}
