// Tries the package's rules on made-up choirs, through the calls that its users make.

import choir { Choir, Option, Span, UnknownAppointment }
import random
import ./calls { options }
import ./made_up {
  any_appointment, any_period, any_length, any_regular, any_search, any_section, any_singer,
  any_singers, any_span,
}
import ./plain { Search, Singer }

fn join(edit made: Choir, singer: Singer) {
  made.add_singer(singer.name, singer.free, singer.busy, singer.section)
}

fn choir_of(period: Span, singers: [Singer]) -> Choir {
  var made = Choir(period)
  for singer in singers { join(edit made, singer) }
  made
}

// Gives the singer the other's free and busy spans, both in the choir and for the plain search.
fn update(edit made: Choir, edit singer: Singer, other: Singer) {
  made.update_singer(singer.name, other.free, other.busy)
  singer = Singer { ..singer, free: other.free, busy: other.busy, appointments: [] }
}

// Makes the same change to the choir and to the plain singer.
fn change_free_time(edit rng: random.Rng, edit made: Choir, period: Span, edit singer: Singer) {
  span = any_appointment(edit rng, period, singer)
  match rng.below(10) {
    0..=4 => {
      made.book_appointment(singer.name, span)
      singer.appointments.push(span)
    }
    5..=8 => {
      chosen = if rng.chance(0.7) { rng.choice(singer.appointments) else span } else { span }
      if singer.appointments.find(chosen) is some(index) {
        made.cancel_appointment(singer.name, chosen)
        singer.appointments.remove(index)
      } else {
        expect made.cancel_appointment(singer.name, chosen) fails UnknownAppointment(_)
      }
    }
    else => update(edit made, edit singer, any_regular(edit rng, singer.name, period, [span]))
  }
}

// Says whether the search is refused for a spelling, and expects the plain search to agree.
fn is_refused(made: Choir, singers: [Singer], search: Search) -> Bool {
  spellings = plain.other_spellings(singers, search)
  _ = options(made, search) catch :other_spelling(found) {
    expect spellings.has(found)
    return true
  }

  expect spellings == []
  false
}

// Draws searches until one isn't refused, and checks each refusal on the way.
fn draw_until_answered(edit rng: random.Rng, made: Choir, singers: [Singer]) -> Search {
  loop {
    search = any_search(edit rng, singers)
    if not is_refused(made, singers, search) { return search }
  }
}

// Returns each start that the options cover.
fn starts_of(found: [Option], length: Duration) -> List<Moment> {
  found.flat_map(option => {
    count = (option.span.end - option.span.start - length) / 5m + 1
    List.filled_by(count, slot => option.span.start + slot * 5m)
  })
}

test "starts and stretches are exactly those of a slot-by-slot search" (seed: u32) {
  var rng = random.new(seed)
  period = any_period(edit rng)
  singers = any_singers(edit rng, period)
  made = choir_of(period, singers)
  slots = plain.shared_slots(period, singers)

  for _ in 0..4 {
    length = any_length(edit rng)
    expect made.starts(length) == plain.starts(slots, length)
    expect made.stretches(length) == plain.stretches(slots, length)
  }
}

test "no suggestion leaves the calendar or meets anyone's busy time" (seed: u32) {
  var rng = random.new(seed)
  period = any_period(edit rng)
  singers = any_singers(edit rng, period)
  made = choir_of(period, singers)
  length = any_length(edit rng)

  rehearsals = made.starts(length).map(start => Span { start, end: start + length })
  all_busy = singers.flat_map(singer => singer.busy)
  for suggestion in rehearsals + made.stretches(length) {
    expect period.start <= suggestion.start and suggestion.end <= period.end
    expect all_busy.all(busy => min(busy.end, suggestion.end) <= max(busy.start, suggestion.start))
  }
}

test "adding a singer never creates an opening" (seed: u32) {
  var rng = random.new(seed)
  period = any_period(edit rng)
  length = any_length(edit rng)

  var growing = Choir(period)
  for singer in any_singers(edit rng, period) {
    before = Set.of(growing.starts(length))
    join(edit growing, singer)
    expect growing.starts(length).all(start => before.has(start))
  }
}

test "searches follow the singers who are updated and removed" (seed: u32) {
  var rng = random.new(seed)
  period = any_period(edit rng)
  var singers = any_singers(edit rng, period)
  var changing = choir_of(period, singers)

  for _ in 0..min(singers.size, 3) {
    index = rng.below(singers.size)
    name = singers[index].name
    if rng.chance(0.5) {
      changing.remove_singer(name)
      singers.remove(index)
    } else {
      update(edit changing, edit singers[index], any_singer(edit rng, name, period))
    }

    length = any_length(edit rng)
    expect changing.starts(length) == plain.starts(plain.shared_slots(period, singers), length)

    // An edit may repack the other singers.
    chosen = rng.sample(singers, min(singers.size, 2))
    expect changing.stretches(length, only: chosen.map(singer => singer.name))
      == plain.stretches(plain.shared_slots(period, chosen), length)
  }
}

test "a search for some of the singers agrees with a slot-by-slot one for them" (seed: u32) {
  var rng = random.new(seed)
  period = any_period(edit rng)
  singers = any_singers(edit rng, period)
  chosen = rng.sample(singers, rng.below(singers.size + 1))
  names = chosen.map(singer => singer.name)
  length = any_length(edit rng)

  made = choir_of(period, singers)
  slots = plain.shared_slots(period, chosen)
  expect made.starts(length, only: names) == plain.starts(slots, length)
  expect made.stretches(length, only: names) == plain.stretches(slots, length)
}

test "the options are exactly those of a slot-by-slot search, through any edits" (seed: u32) {
  set_time_limit(120s)
  var rng = random.new(seed)
  period = any_period(edit rng)
  var singers = any_singers(edit rng, period)
  var made = choir_of(period, singers)

  for _ in 0..4 {
    search = draw_until_answered(edit rng, made, singers)
    expect options(made, search) == plain.options(period, plain.attendees(period, singers), search)
    if singers.is_empty() { break }

    index = rng.below(singers.size)
    name = singers[index].name
    match rng.below(3) {
      0 => {
        singers[index].section = any_section(edit rng)
        made.set_section(name, singers[index].section)
      }
      1 => {
        other = any_regular(edit rng, name, period, [any_span(edit rng, period)])
        update(edit made, edit singers[index], other)
      }
      else => {
        singers.remove(index)
        made.remove_singer(name)
      }
    }
  }
}

test "adding a singer, in any section, never makes a start acceptable" (seed: u32) {
  set_time_limit(120s)
  var rng = random.new(seed)
  period = any_period(edit rng)
  var made = Choir(period), singers = List<Singer>()
  for singer in any_singers(edit rng, period) {
    search = draw_until_answered(edit rng, made, singers)
    before = Set.of(starts_of(options(made, search), search.length))
    join(edit made, singer)
    singers.push(singer)
    if is_refused(made, singers, search) { continue }

    expect starts_of(options(made, search), search.length).all(start => before.has(start))
  }
}

test "when nobody may be absent, the options are the stretches" (seed: u32) {
  var rng = random.new(seed)
  period = any_period(edit rng)
  made = choir_of(period, any_singers(edit rng, period))
  length = any_length(edit rng)
  expect made.options(length, most_absent: 0)
    == made.stretches(length).map(span => Option { span, absent: [] })
}

test "all three searches follow any mix of bookings, cancellations and updates" (seed: u32) {
  set_time_limit(120s)
  var rng = random.new(seed)
  period = any_period(edit rng)
  var singers = any_singers(edit rng, period)
  singers.truncate(4)
  var made = choir_of(period, singers)

  for _ in 0..singers.size {
    for _ in 0..12 {
      change_free_time(edit rng, edit made, period, edit singers[rng.below(singers.size)])
    }

    attendees = plain.attendees(period, singers)
    for attendee in attendees {
      expect made.stretches(5m, only: [attendee.name]) == plain.stretches(attendee.slots, 5m)
    }

    search = draw_until_answered(edit rng, made, singers)
    expect options(made, search) == plain.options(period, attendees, search)
    expect made.starts(search.length)
      == plain.starts(plain.shared_slots(period, singers), search.length)
  }
}

test "booking never creates an opening, and cancelling in any order undoes it" (seed: u32) {
  set_time_limit(120s)
  var rng = random.new(seed)
  period = any_period(edit rng)
  singers = any_singers(edit rng, period)
  var made = choir_of(period, singers), booked = List<(Text, Span)>()

  search = draw_until_answered(edit rng, made, singers)
  at_first = options(made, search)
  for _ in 0..6 {
    singer = rng.choice(singers) else break
    span = any_span(edit rng, period)
    openings = Set.of(made.starts(search.length))
    acceptable = Set.of(starts_of(options(made, search), search.length))
    made.book_appointment(singer.name, span)
    booked.push((singer.name, span))
    expect made.starts(search.length).all(start => openings.has(start))
    expect starts_of(options(made, search), search.length).all(start => acceptable.has(start))
  }

  rng.shuffle(edit booked)
  for (name, span) in booked { made.cancel_appointment(name, span) }
  expect options(made, search) == at_first
}
