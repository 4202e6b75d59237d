// The search for rehearsals that nearly everyone can make.

part of choir

// A time in which a rehearsal can start on any five-minute mark that leaves room for it, and the
// names of those who would be absent, in order of character code.
pub data Option { span: Span, absent: List<Text> }

// Why a search's limits were refused. These aren't cases of Problem, so that code which matches the
// failures of the other calls doesn't have to allow for them.
pub type BadLimit = negative_limit(Int)

BadLimit is Shown {
  fn text(self) -> Text {
    match self {
      :negative_limit(most) => "the most who may be absent can't be {most}"
    }
  }
}

// Returns the times that nearly everyone can make, earliest first. Each option is a longest run of
// starts that have the same absent singers, so options may overlap. A singer is absent unless
// they're free for the whole rehearsal. `only` is as in `starts`.
pub fn Choir.options(self, length: Duration, most_absent: Int, only: [Text]? = none) -> List<Option>
    fails Problem | BadLimit {
  if length <= 0s { fail Problem.length_not_positive(length) }
  if most_absent < 0 { fail BadLimit.negative_limit(most_absent) }

  needed = slots_needed(length)
  invitees = @invite(only, needed)
  start_count = max(@calendar.size - needed + 1, 0)

  var found = List<Option>()
  for turnout in take turnouts(invitees, @layout.size, @layout.gaps, start_count, most_absent) {
    span = Span {
      start: @calendar.time_of(turnout.starts.start),
      end: @calendar.time_of(turnout.starts.end - 1 + needed),
    }

    found.push(Option { span, absent: take turnout.absent })
  }

  found
}

// Returns each singer who's asked, once, in order of name.
fn Choir.invite(self, only: [Text]?, needed: Size) -> List<Invitee> fails Problem {
  var names = if only is some(listed) { copy listed } else { @singers.keys() }
  names.sort()
  names.dedup()

  var invitees = List<Invitee>()
  for name in names {
    singer = @singers.get(name) else fail :unknown_singer(name)
    var starts = copy singer.slots
    starts.keep_run_starts(needed)
    invitees.push(Invitee { name, starts })
  }

  invitees
}
