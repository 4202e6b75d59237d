// Finds the runs of starts at which few enough singers are absent, and who those are.
//
// Two bit sets are worked out first: where enough singers can start, and where anyone's answer
// changes. So the singers are only looked at one by one for a run that has enough of them.

import ./layout { Gaps }
import ./slot_set { Run, SlotSet, Tally }

// A singer who's asked. `starts` is a packed set of the slots from which they can stay to the end.
pub data Invitee { name: Text, section: Text?, is_required: Bool, starts: SlotSet }

// The most singers who may be absent from one section.
pub data SectionLimit { section: Text, most_absent: Int }

// A longest run of starts that have the same absent singers.
pub data Turnout { starts: Run, absent: List<Text> }

// Returns the turnouts that meet the limits, among the calendar's first `start_count` slots.
// They come earliest first, and each keeps the order of the invitees, whose sets have `size`
// places.
pub fn turnouts(
  invitees: [Invitee],
  size: Size,
  gaps: Gaps,
  start_count: Size,
  most_absent: Int,
  section_limits: [SectionLimit],
) -> List<Turnout> {
  require most_absent >= 0

  quorum = max(invitees.size - most_absent, 0)
  (quorate, changes) = survey(invitees, size, quorum)

  // Nobody can start just before a gap, so a gap is part of the run before it. The first run has
  // whatever comes before the first change, and place -1, which is in no set, stands for it.
  var found = List<Turnout>(), absent = List<read Invitee>(), start: Size = 0, place = -1
  while start < start_count {
    next = changes.first_from(place + 1)
    end = if next < size { gaps.slot_of(next) } else { start_count }
    if start < end and (quorum == 0 or quorate.has(place)) {
      list_absent(edit absent, invitees, place)
      if can_spare(absent, section_limits) {
        names = absent.map(invitee => invitee.name)
        found.push(Turnout { starts: Run { start, end }, absent: names })
      }
    }

    (start, place) = (end, next)
  }

  found
}

// Returns the places at which `quorum` or more of the invitees can start, and then those at which
// someone's answer isn't what it was at the place before.
fn survey(invitees: [Invitee], size: Size, quorum: Size) -> (SlotSet, SlotSet) {
  var present = Tally(size), changes = SlotSet.empty(size)
  for invitee in invitees {
    present.add(invitee.starts)
    changes.add_changes(invitee.starts)
  }

  (present.at_least(quorum), changes)
}

// Fills `absent` with the invitees who can't start at this place. The caller reuses the list.
fn list_absent(edit absent: List<read Invitee>, invitees: [Invitee], place: Int) {
  from invitees

  absent.clear()
  for invitee in invitees {
    if not invitee.starts.has(place) { absent.push(invitee) }
  }
}

// Says whether none of these singers is required, and no section has too many of them.
fn can_spare(absent: [read Invitee], section_limits: [SectionLimit]) -> Bool {
  absent.all(invitee => not invitee.is_required) and section_limits.all(limit => {
    absent.count(invitee => invitee.section == limit.section) <= limit.most_absent
  })
}
