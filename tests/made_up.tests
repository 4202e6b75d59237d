// Makes up the calendars, singers and searches that rules.tests tries.

import choir { SectionLimit, Span }
import random
import ./plain { Search, Singer }

// Short durations are as likely as long ones. Half are whole slots, so that edges often meet.
fn any_duration(edit rng: random.Rng, most_slots: Int) -> Duration {
  slots = rng.below(min(most_slots, 1 << rng.below(13)) + 1)
  slots * 5m + if rng.chance(0.5) { 0s } else { [1us, 2m, 5m - 1us][rng.below(3)] }
}

pub fn any_length(edit rng: random.Rng) -> Duration { max(any_duration(edit rng, 300), 1us) }

// Its calendar has up to nine rows of words, and may begin before 1970.
pub fn any_period(edit rng: random.Rng) -> Span {
  start = Moment.epoch() - 24h + any_duration(edit rng, 600)
  Span { start, end: start + rng.below(4200) * 5m + any_duration(edit rng, 1) }
}

// The span may reach outside the calendar.
pub fn any_span(edit rng: random.Rng, period: Span) -> Span {
  slot = rng.between(-20, (period.end - period.start) / 5m + 20)
  start = period.start.round_down(5m) + slot * 5m + any_duration(edit rng, 0)
  Span { start, end: start + any_duration(edit rng, 200) }
}

// The singer is free for most of the time, so that even a large choir has openings. Their free time
// comes in shuffled pieces that meet, overlap or leave a gap.
pub fn any_singer(edit rng: random.Rng, name: Str, period: Span) -> Singer {
  var free = List<Span>(), start = period.start - 1h
  while start < period.end {
    end = start + any_duration(edit rng, 4000)
    free.push(Span { start, end })
    start = if rng.chance(0.9) { end } else { end + any_duration(edit rng, 12) }
  }

  free.push(any_span(edit rng, period))
  rng.shuffle(edit free)

  var busy = List<Span>()
  for _ in 0..rng.below(3) { busy.push(any_span(edit rng, period)) }
  Singer { name, free, busy }
}

// The singer is free only around some of the choir's usual times, so that there are times at which
// nobody is, and each new singer changes which those are.
pub fn any_regular(edit rng: random.Rng, name: Str, period: Span, usual_times: [Span]) -> Singer {
  var free: List<Span> = [any_span(edit rng, period)]
  for usual in usual_times {
    start = usual.start - any_duration(edit rng, 20)
    if rng.chance(0.9) {
      free.push(Span { start, end: usual.end + any_duration(edit rng, 20) })
    }
  }

  Singer { name, free, busy: [any_span(edit rng, period)] }
}

pub fn any_section(edit rng: random.Rng) -> Text? {
  sections: List<Text?> = ["alto", "tenor", "Tenor", " tenor ", "bass", "", none]
  sections[rng.below(sections.size)]
}

pub fn any_singers(edit rng: random.Rng, period: Span) -> List<Singer> {
  var singers = List<Singer>(), usual_times = List<Span>()
  for _ in 0..rng.below(20) { usual_times.push(any_span(edit rng, period)) }

  are_regulars = rng.chance(0.5)
  for number in 0..rng.below(12) {
    singer = if are_regulars {
      any_regular(edit rng, "singer {number}", period, usual_times)
    } else {
      any_singer(edit rng, "singer {number}", period)
    }

    singers.push(Singer { ..singer, section: any_section(edit rng) })
  }

  singers
}

// Most of them repeat, overlap or meet one that the singer already has.
pub fn any_appointment(edit rng: random.Rng, period: Span, singer: Singer) -> Span {
  other = rng.choice(singer.appointments + singer.busy) else any_span(edit rng, period)
  match rng.below(4) {
    0 => other
    1 => Span { start: other.end, end: other.end + any_duration(edit rng, 30) }
    2 => Span { start: other.start - any_duration(edit rng, 30), end: other.start + 1us }
    else => any_span(edit rng, period)
  }
}

// The names may repeat.
fn any_names(edit rng: random.Rng, singers: [Singer], most: Int) -> List<Text> {
  var names = List<Text>()
  for _ in 0..rng.below(most + 1) {
    if rng.choice(singers) is some(singer) { names.push(singer.name) }
  }

  names
}

// A choir of these singers can only refuse the search for a spelling. A section may have two
// limits.
pub fn any_search(edit rng: random.Rng, singers: [Singer]) -> Search {
  var search = Search { length: any_length(edit rng), most_absent: rng.below(singers.size + 2) }
  if rng.chance(0.3) { search.only = any_names(edit rng, singers, 2 * singers.size) }
  if rng.chance(0.3) { search.required = any_names(edit rng, singers, 3) }
  for _ in 0..rng.below(4) {
    if rng.choice(singers)?.section is some(section) {
      search.section_limits.push(SectionLimit { section, most_absent: rng.below(4) })
    }
  }

  search
}
