// The search for rehearsals that nearly everyone can make.

part of choir

// A time in which a rehearsal can start on any five-minute mark that leaves room for it, and the
// names of those who would be absent, in order of character code.
pub data Option { span: Span, absent: List<Text> }

// The most singers who may be absent from one section.
pub type SectionLimit = turnout.SectionLimit

// A limit is on `section`, but `singer` is in `other`, which differs from it only by capitals A to
// Z or by spaces at either end.
pub data OtherSpelling { section: Text, other: Text, singer: Text }

// Why a search's limits were refused. These aren't cases of Problem, so that code which matches the
// failures of the other calls doesn't have to allow for them.
pub type BadLimit =
  | negative_limit(Int)
  | negative_section_limit(SectionLimit)
  | unknown_section(Text)
  | other_spelling(OtherSpelling)

BadLimit is Shown {
  fn text(self) -> Text {
    match self {
      :negative_limit(most) => "the most who may be absent can't be {most}"
      :negative_section_limit(limit) =>
        "the most who may be absent from {limit.section} can't be {limit.most_absent}"
      :unknown_section(section) => "the choir has nobody in a section named {section}"
      // Without the quotes, a space at either end wouldn't show.
      :other_spelling(found) =>
        "a limit is on \"{found.section}\", but {found.singer}'s section is spelt \"{found.other}\""
    }
  }
}

// The arguments of a call of `options`.
internal data Search {
  length: Duration,
  most_absent: Int,
  only: [Text]?,
  required: [Text],
  section_limits: [SectionLimit],
}

internal spec fn Search.slot_count(self) -> Int { slot_count(@length) }

internal spec fn Search.limits(self) -> Limits {
  Limits { most_absent: @most_absent, by_section: @section_limits }
}

internal spec fn Search.names(self, name: Text) -> Bool {
  @required.has(name) or @only is some(names) and names.has(name)
}

internal spec fn Choir.asks(self, name: Text, search: Search) -> Bool {
  @has_singer(name) and (search.only is none or search.names(name))
}

internal spec fn Choir.can_stay(self, name: Text, first: Int, count: Int) -> Bool {
  every slot in first..first + count { @can_attend(name, slot) }
}

// Whether the singer is asked, and misses some of the rehearsal that starts in slot `first`.
internal spec fn Choir.is_absent(self, name: Text, first: Int, search: Search) -> Bool {
  @asks(name, search) and not @can_stay(name, first, search.slot_count())
}

internal spec fn Choir.absentees(self, first: Int, search: Search) -> [Text] {
  @singers.keys().filter(name => @is_absent(name, first, search))
}

internal spec fn Choir.can_spare(self, absent: [Text], search: Search) -> Bool {
  absent.size <= search.most_absent
    and (every name in absent { not search.required.has(name) })
    and every limit in search.section_limits {
      absent.count(name => @section_of(name) == limit.section) <= limit.most_absent
    }
}

// The plain search: whether a rehearsal that starts in slot `first` is acceptable.
internal spec fn Choir.accepts(self, first: Int, search: Search) -> Bool {
  0 <= first <= @calendar.size - search.slot_count()
    and @can_spare(@absentees(first, search), search)
}

// Whether the start is acceptable, and these are exactly the singers who are absent from it.
internal spec fn Choir.accepts_without(self, absent: [Text], first: Int, search: Search) -> Bool {
  @accepts(first, search)
    and every name: Text { absent.has(name) == @is_absent(name, first, search) }
}

// The slots of an option's first and last starts.
internal spec fn Choir.first_start(self, option: Option) -> Int {
  @calendar.slot_at(option.span.start)
}

internal spec fn Choir.last_start(self, option: Option, search: Search) -> Int {
  @calendar.slot_at(option.span.end) - search.slot_count()
}

// Whether it's a longest run of acceptable starts that have just its singers absent.
internal spec fn Choir.is_option(self, option: Option, search: Search) -> Bool {
  first = @first_start(option)
  last = @last_start(option, search)
  is_mark(option.span.start)
    and is_mark(option.span.end)
    and first <= last
    and (every slot in first..last + 1 { @accepts_without(option.absent, slot, search) })
    and not @accepts_without(option.absent, first - 1, search)
    and not @accepts_without(option.absent, last + 1, search)
    and are_in_name_order(option.absent)
}

internal spec fn are_in_name_order(names: [Text]) -> Bool {
  every j in 0..names.size {
    every i in 0..j { names[i] < names[j] }
  }
}

// Whether these are options, earliest first, that have each acceptable start exactly once.
internal spec fn Choir.are_the_options(self, found: [Option], search: Search) -> Bool {
  (every option in found { @is_option(option, search) })
    and (every i in 1..found.size { @last_start(found[i - 1], search) < @first_start(found[i]) })
    and every slot in 0..@calendar.size {
      if @accepts(slot, search) {
        any option in found { @first_start(option) <= slot <= @last_start(option, search) }
      }
    }
}

internal spec fn Choir.has_section(self, section: Text) -> Bool {
  any name: Text { @section_of(name) == section }
}

internal spec fn Choir.are_valid_limits(self, limits: Limits) -> Bool {
  limits.most_absent >= 0
    and every limit in limits.by_section { limit.most_absent >= 0 and @has_section(limit.section) }
}

internal spec fn Choir.has_other_spelling(self, section: Text) -> Bool {
  any name: Text {
    @section_of(name) is some(other) and is_other_spelling(other, section)
  }
}

internal spec fn Choir.can_answer(self, search: Search) -> Bool {
  @can_search(search.length, search.only)
    and (every name in search.required { @has_singer(name) })
    and @are_valid_limits(search.limits())
    and every limit in search.section_limits { not @has_other_spelling(limit.section) }
}

// Whether it names one of these limits, and that one is really wrong in that way.
spec fn BadLimit.blames(self, choir: Choir, limits: Limits) -> Bool {
  match self {
    :negative_limit(most) => most == limits.most_absent and most < 0
    :negative_section_limit(limit) => limits.by_section.has(limit) and limit.most_absent < 0
    :unknown_section(section) => not choir.has_section(section)
      and any limit in limits.by_section { limit.section == section }
    :other_spelling(found) => found.blames(choir, limits.by_section)
  }
}

spec fn OtherSpelling.blames(self, choir: Choir, limits: [SectionLimit]) -> Bool {
  choir.section_of(@singer) == @other
    and is_other_spelling(@other, @section)
    and any limit in limits { limit.section == @section }
}

// Returns the times that nearly everyone can make, earliest first. Each option is a longest run of
// starts that have the same absent singers, so options may overlap. A singer is absent unless
// they're free for the whole rehearsal. `only` is as in `starts`. The `required` singers may not be
// absent, and are asked even if `only` leaves them out. Every one of the limits applies. A limit
// on a section is refused if anyone in the choir, asked or not, is in another spelling of it.
pub fn Choir.options(
  self,
  length: Duration,
  most_absent: Int,
  only: [Text]? = none,
  required: [Text] = [],
  section_limits: [SectionLimit] = [],
) -> List<Option> fails Problem | BadLimit {
  spec search = Search { length, most_absent, only, required, section_limits }

  claim never panics
  claim terminates
  claim succeeds == @can_answer(search)
  claim if fails BadLimit(bad) { bad.blames(self, search.limits()) }
  claim if fails Problem(problem) {
    problem.blames_search(self, length, only) or problem.blames_search(self, length, required)
  }

  claim if succeeds { @are_the_options(result, search) }

  if length <= 0s { fail Problem.length_not_positive(length) }
  limits = Limits { most_absent, by_section: section_limits }
  @check_limits(limits)

  needed = slots_needed(length)
  invitees = @invite(only, required, needed)

  // This comes last, so that a spelling never hides something that's wrong with the call itself.
  @check_spellings(section_limits)

  start_count = max(@calendar.size - needed + 1, 0)
  proof invitees_are_packed(self, invitees, needed)
  runs = turnouts(invitees, @layout, start_count, limits)
  spec all_runs = runs

  var found = List<Option>()
  for done, run in take runs {
    invariant found.size == done

    span = Span {
      start: @calendar.time_of(run.starts.start),
      end: @calendar.time_of(run.starts.end - 1 + needed),
    }

    found.push(Option { span, absent: take run.absent })
  }

  proof options_are_plain(self, search, invitees, all_runs, found)
  found
}

fn Choir.check_limits(self, limits: Limits) fails BadLimit {
  claim succeeds == @are_valid_limits(limits)
  claim if fails bad { bad.blames(self, limits) }

  if limits.most_absent < 0 { fail :negative_limit(limits.most_absent) }

  for limit in limits.by_section {
    if limit.most_absent < 0 { fail :negative_section_limit(limit) }
    if not @sections.has_anyone_in(limit.section) { fail :unknown_section(limit.section) }
  }
}

fn Choir.check_spellings(self, section_limits: [SectionLimit]) fails BadLimit {
  claim succeeds == every limit in section_limits { not @has_other_spelling(limit.section) }
  claim if fails bad {
    bad is :other_spelling(found) and found.blames(self, section_limits)
  }

  for limit in section_limits {
    if @sections.find_other_spelling(limit.section) is some((singer, other)) {
      fail :other_spelling(OtherSpelling { section: limit.section, other, singer })
    }
  }
}

// Returns each singer who's asked, once, in order of name.
fn Choir.invite(self, only: [Text]?, required: [Text], needed: Size) -> List<Invitee>
    fails Problem {
  require needed >= 1

  claim succeeds == every name: Text {
    if is_listed(self, name, only, required) { @has_singer(name) }
  }

  claim if fails problem {
    problem is :unknown_singer(name)
      and is_listed(self, name, only, required)
      and not @has_singer(name)
  }

  claim if succeeds { are_invited(result, self, only, required, needed) }

  var names = if only is some(listed) { copy listed } else { @singers.keys() }
  names.extend(required)
  names.sort()
  names.dedup()
  prove are_in_name_order(names)
  prove every name: Text { names.has(name) == is_listed(self, name, only, required) }

  must_come = Set.of(required)
  var invitees = List<Invitee>()
  for done, name in names {
    invariant invitees.size == done
    invariant every i in 0..done {
      invitees[i].name == names[i] and is_invitee(invitees[i], self, required, needed)
    }

    singer = @singers.get(name) else fail :unknown_singer(name)
    var starts = copy singer.slots
    starts.keep_run_starts(needed)
    proof starts_of_singer(self, name, starts, needed)
    invitees.push(Invitee {
      name,
      section: @sections.of(name),
      is_required: must_come.has(name),
      starts,
    })
  }

  invitees
}
