// Tries the package's rules on made-up choirs, through the calls that its users make.

import choir { Choir, Option, SectionLimit, Span, UnknownAppointment }
import random
import ./calls { options }
import ./plain { Attendee, Search, Singer }

// Short durations are as likely as long ones. Half are whole slots, so that edges often meet.
fn any_duration(edit rng: random.Rng, most_slots: Int) -> Duration {
  slots = rng.below(min(most_slots, 1 << rng.below(13)) + 1)
  slots * 5m + if rng.chance(0.5) { 0s } else { [1us, 2m, 5m - 1us][rng.below(3)] }
}

fn any_length(edit rng: random.Rng) -> Duration { max(any_duration(edit rng, 300), 1us) }

// A calendar has up to nine rows of words, and may begin before 1970.
fn any_calendar(edit rng: random.Rng) -> Span {
  start = Moment.epoch() - 24h + any_duration(edit rng, 600)
  Span { start, end: start + rng.below(4200) * 5m + any_duration(edit rng, 1) }
}

// The span may reach outside the calendar.
fn any_span(edit rng: random.Rng, calendar: Span) -> Span {
  slot = rng.between(-20, (calendar.end - calendar.start) / 5m + 20)
  start = calendar.start.round_down(5m) + slot * 5m + any_duration(edit rng, 0)
  Span { start, end: start + any_duration(edit rng, 200) }
}

// The singer is free for most of the time, so that even a large choir has openings. Their free time
// comes in shuffled pieces that meet, overlap or leave a gap.
fn any_singer(edit rng: random.Rng, name: Str, calendar: Span) -> Singer {
  var free = List<Span>(), start = calendar.start - 1h
  while start < calendar.end {
    end = start + any_duration(edit rng, 4000)
    free.push(Span { start, end })
    start = if rng.chance(0.9) { end } else { end + any_duration(edit rng, 12) }
  }

  free.push(any_span(edit rng, calendar))
  rng.shuffle(edit free)

  var busy = List<Span>()
  for _ in 0..rng.below(3) { busy.push(any_span(edit rng, calendar)) }
  Singer { name, free, busy }
}

// The singer is free only around some of the choir's usual times, so that there are times at which
// nobody is, and each new singer changes which those are.
fn any_regular(edit rng: random.Rng, name: Str, calendar: Span, usual_times: [Span]) -> Singer {
  var free: List<Span> = [any_span(edit rng, calendar)]
  for usual in usual_times {
    start = usual.start - any_duration(edit rng, 20)
    if rng.chance(0.9) {
      free.push(Span { start, end: usual.end + any_duration(edit rng, 20) })
    }
  }

  Singer { name, free, busy: [any_span(edit rng, calendar)] }
}

fn any_singers(edit rng: random.Rng, calendar: Span) -> List<Singer> {
  var singers = List<Singer>(), usual_times = List<Span>()
  for _ in 0..rng.below(20) { usual_times.push(any_span(edit rng, calendar)) }

  are_regulars = rng.chance(0.5)
  for number in 0..rng.below(12) {
    singers.push(
      if are_regulars {
        any_regular(edit rng, "singer {number}", calendar, usual_times)
      } else {
        any_singer(edit rng, "singer {number}", calendar)
      }
    )
  }

  singers
}

fn choir_of(calendar: Span, singers: [Singer]) -> Choir {
  var made = Choir(calendar)
  for singer in singers { made.add_singer(singer.name, singer.free, singer.busy) }
  made
}

test "starts and stretches are exactly those of a slot-by-slot search" (seed: u32) {
  var rng = random.new(seed)
  calendar = any_calendar(edit rng)
  singers = any_singers(edit rng, calendar)
  made = choir_of(calendar, singers)
  slots = plain.shared_slots(calendar, singers)

  for _ in 0..4 {
    length = any_length(edit rng)
    expect made.starts(length) == plain.starts(slots, length)
    expect made.stretches(length) == plain.stretches(slots, length)
  }
}

test "no suggestion leaves the calendar or meets anyone's busy time" (seed: u32) {
  var rng = random.new(seed)
  calendar = any_calendar(edit rng)
  singers = any_singers(edit rng, calendar)
  made = choir_of(calendar, singers)
  length = any_length(edit rng)

  rehearsals = made.starts(length).map(start => Span { start, end: start + length })
  all_busy = singers.flat_map(singer => singer.busy)
  for suggestion in rehearsals + made.stretches(length) {
    expect calendar.start <= suggestion.start and suggestion.end <= calendar.end
    expect all_busy.all(busy => min(busy.end, suggestion.end) <= max(busy.start, suggestion.start))
  }
}

test "adding a singer never creates an opening" (seed: u32) {
  var rng = random.new(seed)
  calendar = any_calendar(edit rng)
  length = any_length(edit rng)

  var growing = Choir(calendar)
  for singer in any_singers(edit rng, calendar) {
    before = Set.of(growing.starts(length))
    growing.add_singer(singer.name, singer.free, singer.busy)
    expect growing.starts(length).all(start => before.has(start))
  }
}

test "searches follow the singers who are updated and removed" (seed: u32) {
  var rng = random.new(seed)
  calendar = any_calendar(edit rng)
  var singers = any_singers(edit rng, calendar)
  var changing = choir_of(calendar, singers)

  for _ in 0..min(singers.size, 3) {
    index = rng.below(singers.size)
    name = singers[index].name
    if rng.chance(0.5) {
      changing.remove_singer(name)
      singers.remove(index)
    } else {
      singers[index] = any_singer(edit rng, name, calendar)
      changing.update_singer(name, singers[index].free, singers[index].busy)
    }

    length = any_length(edit rng)
    expect changing.starts(length) == plain.starts(plain.shared_slots(calendar, singers), length)

    // An edit may repack the other singers.
    chosen = rng.sample(singers, min(singers.size, 2))
    expect changing.stretches(length, only: chosen.map(singer => singer.name))
      == plain.stretches(plain.shared_slots(calendar, chosen), length)
  }
}

test "a search for some of the singers agrees with a slot-by-slot one for them" (seed: u32) {
  var rng = random.new(seed)
  calendar = any_calendar(edit rng)
  singers = any_singers(edit rng, calendar)
  chosen = rng.sample(singers, rng.below(singers.size + 1))
  names = chosen.map(singer => singer.name)
  length = any_length(edit rng)

  made = choir_of(calendar, singers)
  slots = plain.shared_slots(calendar, chosen)
  expect made.starts(length, only: names) == plain.starts(slots, length)
  expect made.stretches(length, only: names) == plain.stretches(slots, length)
}

fn any_section(edit rng: random.Rng) -> Text? {
  sections: List<Text?> = ["alto", "tenor", "Tenor", " tenor ", "bass", "", none]
  sections[rng.below(sections.size)]
}

// The names may repeat.
fn any_names(edit rng: random.Rng, singers: [Attendee], most: Int) -> List<Text> {
  var names = List<Text>()
  for _ in 0..rng.below(most + 1) {
    if rng.choice(singers) is some(singer) { names.push(singer.name) }
  }

  names
}

// A choir of these singers can only refuse the search for a spelling. A section may have two
// limits.
fn any_search(edit rng: random.Rng, singers: [Attendee]) -> Search {
  var search = Search { length: any_length(edit rng), most_absent: rng.below(singers.size + 2) }
  if rng.chance(0.3) { search.only = any_names(edit rng, singers, 2 * singers.size) }
  if rng.chance(0.3) { search.required = any_names(edit rng, singers, 3) }
  for _ in 0..rng.below(4) {
    if rng.choice(singers)?.section is some(section) {
      search.section_limits.push(SectionLimit { section, most_absent: rng.below(4) })
    }
  }

  search
}

// Says whether the search is refused for a spelling, and expects the plain search to agree.
fn is_refused(made: Choir, singers: [Attendee], search: Search) -> Bool {
  spellings = plain.other_spellings(singers, search)
  _ = options(made, search) catch :other_spelling(found) {
    expect spellings.has(found)
    return true
  }

  expect spellings == []
  false
}

// Draws searches until one isn't refused, and checks each refusal on the way.
fn any_answered_search(edit rng: random.Rng, made: Choir, singers: [Attendee]) -> Search {
  loop {
    search = any_search(edit rng, singers)
    if not is_refused(made, singers, search) { return search }
  }
}

// Adds the singer to the choir, in any section, and returns them as the plain search takes them.
fn join(edit rng: random.Rng, edit made: Choir, calendar: Span, singer: Singer) -> Attendee {
  section = any_section(edit rng)
  made.add_singer(singer.name, singer.free, singer.busy, section)
  Attendee { ..plain.attendee(calendar, singer), section }
}

test "the options are exactly those of a slot-by-slot search, through any edits" (seed: u32) {
  set_time_limit(120s)
  var rng = random.new(seed)
  calendar = any_calendar(edit rng)
  var made = Choir(calendar), everyone = List<Attendee>()
  for singer in any_singers(edit rng, calendar) {
    everyone.push(join(edit rng, edit made, calendar, singer))
  }

  for _ in 0..4 {
    search = any_answered_search(edit rng, made, everyone)
    expect options(made, search) == plain.options(calendar, everyone, search)
    if everyone.is_empty() { break }

    index = rng.below(everyone.size)
    name = everyone[index].name
    match rng.below(3) {
      0 => {
        everyone[index].section = any_section(edit rng)
        made.set_section(name, everyone[index].section)
      }
      1 => {
        singer = any_regular(edit rng, name, calendar, [any_span(edit rng, calendar)])
        everyone[index].slots = plain.shared_slots(calendar, [singer])
        made.update_singer(name, singer.free, singer.busy)
      }
      else => {
        everyone.remove(index)
        made.remove_singer(name)
      }
    }
  }
}

// Returns each start that the options cover.
fn starts_of(found: [Option], length: Duration) -> List<Moment> {
  found.flat_map(option => {
    count = (option.span.end - option.span.start - length) / 5m + 1
    List.filled_by(count, slot => option.span.start + slot * 5m)
  })
}

test "adding a singer, in any section, never makes a start acceptable" (seed: u32) {
  set_time_limit(120s)
  var rng = random.new(seed)
  calendar = any_calendar(edit rng)
  var made = Choir(calendar), everyone = List<Attendee>()
  for singer in any_singers(edit rng, calendar) {
    search = any_answered_search(edit rng, made, everyone)
    before = Set.of(starts_of(options(made, search), search.length))
    everyone.push(join(edit rng, edit made, calendar, singer))
    if is_refused(made, everyone, search) { continue }

    expect starts_of(options(made, search), search.length).all(start => before.has(start))
  }
}

test "when nobody may be absent, the options are the stretches" (seed: u32) {
  var rng = random.new(seed)
  calendar = any_calendar(edit rng)
  made = choir_of(calendar, any_singers(edit rng, calendar))
  length = any_length(edit rng)
  expect made.options(length, most_absent: 0)
    == made.stretches(length).map(span => Option { span, absent: [] })
}

// Most of them repeat, overlap or meet one that the singer already has.
fn any_appointment(edit rng: random.Rng, calendar: Span, singer: Singer) -> Span {
  other = rng.choice(singer.appointments + singer.busy) else any_span(edit rng, calendar)
  match rng.below(4) {
    0 => other
    1 => Span { start: other.end, end: other.end + any_duration(edit rng, 30) }
    2 => Span { start: other.start - any_duration(edit rng, 30), end: other.start + 1us }
    else => any_span(edit rng, calendar)
  }
}

// Makes the same change to the choir and to the plain singer.
fn change_diary(edit rng: random.Rng, edit made: Choir, calendar: Span, edit singer: Singer) {
  span = any_appointment(edit rng, calendar, singer)
  match rng.below(10) {
    0..=4 => {
      made.book_appointment(singer.name, span)
      singer.appointments.push(span)
    }
    5..=8 => {
      chosen = if rng.chance(0.7) { rng.choice(singer.appointments) else span } else { span }
      if singer.appointments.find(chosen) is some(index) {
        made.cancel_appointment(singer.name, chosen)
        singer.appointments.remove(index)
      } else {
        expect made.cancel_appointment(singer.name, chosen) fails UnknownAppointment(_)
      }
    }
    else => {
      singer = any_regular(edit rng, singer.name, calendar, [span])
      made.update_singer(singer.name, singer.free, singer.busy)
    }
  }
}

test "all three searches follow any mix of bookings, cancellations and updates" (seed: u32) {
  set_time_limit(120s)
  var rng = random.new(seed)
  calendar = any_calendar(edit rng)
  var singers = any_singers(edit rng, calendar), made = Choir(calendar), everyone = List<Attendee>()
  singers.truncate(4)
  for singer in singers { everyone.push(join(edit rng, edit made, calendar, singer)) }

  for _ in 0..singers.size {
    for _ in 0..12 {
      change_diary(edit rng, edit made, calendar, edit singers[rng.below(singers.size)])
    }

    for index, singer in singers {
      everyone[index].slots = plain.shared_slots(calendar, [singer])
      expect made.stretches(5m, only: [singer.name]) == plain.stretches(everyone[index].slots, 5m)
    }

    search = any_answered_search(edit rng, made, everyone)
    expect options(made, search) == plain.options(calendar, everyone, search)
    expect made.starts(search.length)
      == plain.starts(plain.shared_slots(calendar, singers), search.length)
  }
}

test "booking never creates an opening, and cancelling in any order undoes it" (seed: u32) {
  set_time_limit(120s)
  var rng = random.new(seed)
  calendar = any_calendar(edit rng)
  singers = any_singers(edit rng, calendar)
  var made = Choir(calendar), everyone = List<Attendee>(), booked = List<(Text, Span)>()
  for singer in singers { everyone.push(join(edit rng, edit made, calendar, singer)) }

  search = any_answered_search(edit rng, made, everyone)
  at_first = options(made, search)
  for _ in 0..6 {
    singer = rng.choice(singers) else break
    span = any_span(edit rng, calendar)
    openings = Set.of(made.starts(search.length))
    acceptable = Set.of(starts_of(options(made, search), search.length))
    made.book_appointment(singer.name, span)
    booked.push((singer.name, span))
    expect made.starts(search.length).all(start => openings.has(start))
    expect starts_of(options(made, search), search.length).all(start => acceptable.has(start))
  }

  rng.shuffle(edit booked)
  for (name, span) in booked { made.cancel_appointment(name, span) }
  expect options(made, search) == at_first
}
