// The search for rehearsals that nearly everyone can make.

part of choir

// A time in which a rehearsal can start on any five-minute mark that leaves room for it, and the
// names of those who would be absent, in order of character code.
pub data Option { span: Span, absent: List<Text> }

// The most singers who may be absent from one section.
pub type SectionLimit = turnout.SectionLimit

// Why a search's limits were refused. These aren't cases of Problem, so that code which matches the
// failures of the other calls doesn't have to allow for them.
pub type BadLimit =
  | negative_limit(Int)
  | negative_section_limit(SectionLimit)
  | unknown_section(Text)

BadLimit is Shown {
  fn text(self) -> Text {
    match self {
      :negative_limit(most) => "the most who may be absent can't be {most}"
      :negative_section_limit(limit) =>
        "the most who may be absent from {limit.section} can't be {limit.most_absent}"
      :unknown_section(section) => "the choir has nobody in a section named {section}"
    }
  }
}

// Returns the times that nearly everyone can make, earliest first. Each option is a longest run of
// starts that have the same absent singers, so options may overlap. A singer is absent unless
// they're free for the whole rehearsal. `only` is as in `starts`. The `required` singers may not be
// absent, and are asked even if `only` leaves them out. Every one of the limits applies.
pub fn Choir.options(
  self,
  length: Duration,
  most_absent: Int,
  only: [Text]? = none,
  required: [Text] = [],
  section_limits: [SectionLimit] = [],
) -> List<Option> fails Problem | BadLimit {
  if length <= 0s { fail Problem.length_not_positive(length) }
  @check_limits(most_absent, section_limits)

  needed = slots_needed(length)
  invitees = @invite(only, required, needed)
  start_count = max(@calendar.size - needed + 1, 0)
  runs = turnouts(invitees, @layout.size, @layout.gaps, start_count, most_absent, section_limits)

  var found = List<Option>()
  for run in take runs {
    span = Span {
      start: @calendar.time_of(run.starts.start),
      end: @calendar.time_of(run.starts.end - 1 + needed),
    }

    found.push(Option { span, absent: take run.absent })
  }

  found
}

fn Choir.check_limits(self, most_absent: Int, section_limits: [SectionLimit]) fails BadLimit {
  if most_absent < 0 { fail :negative_limit(most_absent) }

  for limit in section_limits {
    if limit.most_absent < 0 { fail :negative_section_limit(limit) }
    if not @singers.any((_, singer) => singer.section == limit.section) {
      fail :unknown_section(limit.section)
    }
  }
}

// Returns each singer who's asked, once, in order of name.
fn Choir.invite(self, only: [Text]?, required: [Text], needed: Size) -> List<Invitee>
    fails Problem {
  var names = if only is some(listed) { copy listed } else { @singers.keys() }
  names.extend(required)
  names.sort()
  names.dedup()

  must_come = Set.of(required)
  var invitees = List<Invitee>()
  for name in names {
    singer = @singers.get(name) else fail :unknown_singer(name)
    var starts = copy singer.slots
    starts.keep_run_starts(needed)
    invitees.push(Invitee {
      name,
      section: singer.section,
      is_required: must_come.has(name),
      starts,
    })
  }

  invitees
}
