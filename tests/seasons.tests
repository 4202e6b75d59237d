// Follows large choirs through a season of edits, in calendars that are long enough for the layout
// to widen by the week. The choirs in rules.tests are too small and too short for that.

import choir { Choir, Span }
import random
import ./plain { Attendee, Search, Singer, Slot }

// A week's habits, kept up through the calendar. The plain slots are worked out once, since several
// singers share each routine.
data Routine { free: List<Span>, busy: List<Span>, slots: List<Slot> }

// Everyone has the first evening of the week, so that even a large choir has openings. The other
// evenings vary, and so do the hours, so a new routine often brings times that nobody had.
fn any_routine(edit rng: random.Rng, period: Span) -> Routine {
  other_day = 1 + rng.below(6)
  home = 17h + rng.below(120) * 1m
  var free = List<Span>()
  for day in 0..=(period.end - period.start) / 24h {
    if day % 7 != 0 and day % 7 != other_day { continue }

    start = period.start + day * 24h + home
    late = if rng.chance(0.2) { rng.below(300) * 1m } else { 0s }
    free.push(Span { start, end: start + 4h + late })
  }

  rng.shuffle(edit free)
  away = period.start + rng.below((period.end - period.start) / 1m) * 1m
  busy: List<Span> = [Span { start: away, end: away + rng.below(600) * 1m }]
  Routine { free, busy, slots: plain.shared_slots(period, [Singer { name: "", free, busy }]) }
}

// A real choir, and beside it the number of each singer's routine.
type Season {
  period: Span,
  routines: List<Routine>,
  made: Choir,
  members: Map<Text, Int> = Map(),
  names_given: Int = 0,
}

fn any_season(edit rng: random.Rng) -> Season {
  start = Moment.epoch() - 10 * 24h + rng.below(24 * 60) * 1m
  period = Span { start, end: start + rng.between(15, 30) * 24h + rng.below(24 * 60) * 1m }
  Season { period, routines: [any_routine(edit rng, period)], made: Choir(period) }
}

// Returns the number of a routine, which is a new one with these odds.
fn Season.pick_routine(edit self, edit rng: random.Rng, odds: F64) -> Int {
  if not rng.chance(odds) { return rng.below(@routines.size) }

  @routines.push(any_routine(edit rng, @period))
  @routines.size - 1
}

fn Season.add(edit self, routine: Int) {
  name = "singer {@names_given}"
  @names_given += 1
  @made.add_singer(name, @routines[routine].free, @routines[routine].busy)
  @members[name] = routine
}

fn Season.update(edit self, name: Str, routine: Int) {
  @made.update_singer(name, @routines[routine].free, @routines[routine].busy)
  @members[name] = routine
}

fn Season.remove(edit self, name: Str) {
  @made.remove_singer(name)
  @members.swap_remove(name)
}

fn Season.anyone(self, edit rng: random.Rng) -> Text { @members.keys()[rng.below(@members.size)] }

// Each of these would widen the layout, if it were let in.
fn Season.try_refused_edits(edit self, name: Str) {
  backward = Span { start: @period.end, end: @period.start }
  expect @made.add_singer(name, [@period]) fails :duplicate_singer(_)
  expect @made.add_singer("stranger", [@period], busy: [backward]) fails :backward_span(_)
  expect @made.update_singer(name, [@period, backward]) fails :backward_span(_)
  expect @made.update_singer("stranger", [@period]) fails :unknown_singer(_)
}

fn Season.plain_slots(self, names: [Text]) -> List<Slot> {
  var slots = @routines[0].slots.map(slot => Slot { ..slot, is_free: true })
  for routine in Set.of(names.map(name => @members[name])) {
    for index, slot in @routines[routine].slots {
      if not slot.is_free { slots[index].is_free = false }
    }
  }

  slots
}

// Searches for the whole choir, which reads the kept copies, and for some of it, which doesn't.
fn Season.check(self, edit rng: random.Rng) {
  length = rng.between(1, 240) * 1m
  everyone = @plain_slots(@members.keys())
  expect @made.starts(length) == plain.starts(everyone, length)
  expect @made.stretches(length) == plain.stretches(everyone, length)

  chosen = rng.sample(@members.keys(), min(@members.size, 1 << rng.below(9)))
  expect @made.stretches(length, only: chosen) == plain.stretches(@plain_slots(chosen), length)
}

fn Season.check_options(self, edit rng: random.Rng) {
  everyone = @members.map((name, routine) => Attendee { name, slots: @routines[routine].slots })
  search = Search { length: rng.between(1, 60) * 1m, most_absent: rng.below(@members.size + 1) }
  expect @made.options(search.length, search.most_absent)
    == plain.options(@period, everyone, search)
}

test "searches follow a choir through any mix of edits" (seed: u32) {
  set_time_limit(120s)
  var rng = random.new(seed), season = any_season(edit rng)
  for _ in 0..40 {
    routine = season.pick_routine(edit rng, odds: 0.2)
    match if season.members.is_empty() { 0 } else { rng.below(6) } {
      0..=1 => season.add(routine)
      2 => season.update(season.anyone(edit rng), routine)
      3..=4 => season.remove(season.anyone(edit rng))
      else => season.try_refused_edits(season.anyone(edit rng))
    }

    season.check(edit rng)
  }
}

// A choir of more than 128 takes the whole calendar when it widens, if it uses a quarter of it. Its
// counts need eight digits.
test "searches follow a choir that grows past 128 singers, and then loses them all" (seed: u32) {
  set_time_limit(120s)
  var rng = random.new(seed), season = any_season(edit rng)
  for size in 1..=140 {
    season.add(season.pick_routine(edit rng, odds: if size > 135 { 1.0 } else { 0.03 }))
    if rng.chance(0.1) {
      season.update(season.anyone(edit rng), rng.below(season.routines.size))
    }

    if size.count_ones() == 1 or size == 140 { season.check(edit rng) }
  }

  for size in reverse 0..140 {
    season.remove(season.anyone(edit rng))
    if (size + 1).count_ones() == 1 { season.check(edit rng) }
  }
}

test "a choir of more than 128 has the options of a slot-by-slot search" (seed: u32) {
  set_time_limit(120s)
  var rng = random.new(seed), season = any_season(edit rng)
  for _ in 0..130 { season.add(season.pick_routine(edit rng, odds: 0.05)) }
  season.check_options(edit rng)
}
