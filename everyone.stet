// Keeps the slots that the whole choir shares, so that a search needn't combine the singers' sets.

import ./layout { Gaps, Layout, Squeezed }
import ./slot_set { Move, SlotSet, Tally, are_in_order, read_below, source }

// The tally of every singer's packed set. `squeezed` is a shorter copy of `tally.common`, if one is
// worth having.
pub type Everyone { pub readonly tally: Tally, squeezed: Squeezed? = none }

// Whether the tally is packed by this layout, and the shorter copy is up to date.
pub spec fn Everyone.is_for(self, layout: Layout) -> Bool {
  @tally.common.size == layout.size
    and if @squeezed is some(tight) { tight.is_copy_of(@tally.common, layout.gaps) }
}

pub fn Everyone.new() -> Everyone { Everyone { tally: Tally(0) } }

// Every edit that adds, changes or removes a singer's set reports it here. `before` is none if the
// singer is joining the choir, and `after` is none if they're leaving it.
pub fn Everyone.follow(edit self, before: read SlotSet?, after: read SlotSet?, layout: Layout) {
  spec was = old @tally

  proved require @is_for(layout)
  proved require if before is some(set) {
    @tally.may_include(set)
  } else {
    @tally.set_count < 1 << 48
  }

  proved require if after is some(set) { set.size == layout.size }

  claim never panics
  claim @is_for(layout)
  claim @tally.set_count == was.set_count - Int(before is not none) + Int(after is not none)
  claim every place: Int {
    @tally.count(place) == was.count(place) - count_in(before, place) + count_in(after, place)
  }

  match (before, after) {
    (none, some(added)) => @tally.add(added)
    (some(removed), some(added)) => @tally.replace(removed, added)
    (some(removed), none) => @tally.remove(removed)
    (none, none) => {}
  }

  @squeezed = layout.squeeze(@tally.common)
}

pub spec fn count_in(set: SlotSet?, place: Int) -> Int {
  Int(set is some(own) and own.holds(place))
}

// Follows the singers' sets to a wider layout. The edit that needed it makes a new shorter copy.
pub fn Everyone.move(edit self, moves: [Move], wider: Layout) {
  proved require are_in_order(moves, wider.size) and read_below(moves, @tally.common.size)

  claim @is_for(wider) and @tally.set_count == old @tally.set_count
  claim every place: Int {
    @tally.count(place) == (old @tally).count(source(moves, place))
  }

  @tally.move(moves, wider.size)
  @squeezed = none
}

// Returns the shortest set that has the shared slots, and the gaps that it's packed with.
pub fn Everyone.shared(self, layout: Layout) -> (read SlotSet, read Gaps) {
  if @squeezed is some(tight) { (tight.slots, tight.gaps) } else { (@tally.common, layout.gaps) }
}
