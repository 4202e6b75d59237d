// Why packing and repacking keep a set's slots.

part of layout

spec fn end_of(pieces: [Move]) -> Int {
  if pieces.last() is some(last) { last.to + last.count } else { 0 }
}

// Whether the pieces are apart in the calendar, and fill this many cells of a packed set in order.
spec fn are_pieces(pieces: [Move], cell_count: Int) -> Bool {
  cell_count == end_of(pieces)
    and (every i, piece in pieces {
      piece.count > 0
        and piece.to <= piece.from
        and piece.to + piece.count <= cell_count
        and piece.to == if i == 0 { 0 } else { pieces[i - 1].to + pieces[i - 1].count }
    })
    and every j in 0..pieces.size {
      every i in 0..j {
        pieces[i].to + pieces[i].count <= pieces[j].to
          and pieces[i].from + pieces[i].count < pieces[j].from
          and pieces[i].from - pieces[i].to <= pieces[j].from - pieces[j].to
      }
    }
}

// Whether the gaps take each piece's places back to its slots.
spec fn follows(gaps: Gaps, pieces: [Move]) -> Bool {
  every piece in pieces {
    every place in 8 * piece.to..8 * (piece.to + piece.count) {
      gaps.slot_at(place) == place + 8 * (piece.from - piece.to)
    }
  }
}

proof fn source_of_pieces(pieces: [Move], gaps: Gaps, place: Int) {
  require are_pieces(pieces, end_of(pieces)), follows(gaps, pieces)

  claim source(pieces, place)
    == if 0 <= place < 8 * end_of(pieces) { gaps.slot_at(place) } else { -1 }

  if pieces.size > 0 { source_of_pieces(pieces[..pieces.size - 1], gaps, place) }
}

proof fn kept_slot_has_place(layout: Layout, slot: Int) {
  require slot >= 0, layout.kept.holds(slot / 8)

  claim 0 <= layout.gaps.place_of(slot) < layout.size

  if layout.pieces.first_where(piece => piece.from <= slot / 8 < piece.from + piece.count)
      is some(piece) {
    place_of_slot(layout.gaps, slot - 8 * (piece.from - piece.to))
  }
}

// Which piece has a place.
spec fn piece_at(pieces: [Move], place: Int, count: Int) -> Int {
  require are_pieces(pieces, end_of(pieces)), 0 < count <= pieces.size
  require 0 <= place < 8 * (pieces[count - 1].to + pieces[count - 1].count)
  claim 0 <= result < count
    and 8 * pieces[result].to <= place < 8 * (pieces[result].to + pieces[result].count)

  if 8 * pieces[count - 1].to <= place { count - 1 } else { piece_at(pieces, place, count - 1) }
}

proof fn wider_has_place(layout: Layout, wider: Layout, place: Int) {
  require wider.includes(layout), 0 <= place < layout.size

  claim 0 <= wider.gaps.place_of(layout.gaps.slot_at(place)) < wider.size

  piece = layout.pieces[piece_at(layout.pieces, place, layout.pieces.size)]
  slot = layout.gaps.slot_at(place)
  prove piece.from <= slot / 8 < piece.from + piece.count
  prove layout.kept.holds(slot / 8)
  kept_slot_has_place(wider, slot)
}

// If the slot after a place's slot is kept, it has the next place.
proof fn next_place(gaps: Gaps, place: Int) {
  spec next = gaps.place_of(gaps.slot_at(place) + 1)

  require place >= 0, next >= 0

  claim next == place + 1
}

proof fn packing(layout: Layout, slots: SlotSet, packed: SlotSet) {
  require layout.has_room_for(slots), packed.size == layout.size
  require every place: Int {
    packed.holds(place) == slots.holds(source(layout.pieces, place))
  }

  claim layout.fits(packed)
  claim every slot: Int { layout.gaps.shows(packed, slot) == slots.holds(slot) }

  gaps = layout.gaps
  prove every place in 0..packed.size {
    packed.holds(place) == slots.holds(gaps.slot_at(place))
  } by {
    source_of_pieces(layout.pieces, gaps, place)
  }

  prove every place in 0..packed.size {
    if packed.holds(place) {
      place + 1 < layout.size and gaps.slot_at(place + 1) == gaps.slot_at(place) + 1
    }
  } by {
    kept_slot_has_place(layout, gaps.slot_at(place) + 1)
    next_place(gaps, place)
  }
}

// Whether the moves take just the places below `end` to their slots' places in the wider layout.
pub spec fn repacks(moves: [Move], layout: Layout, wider: Layout, end: Int) -> Bool {
  every place in 0..wider.size {
    was = layout.gaps.place_of(wider.gaps.slot_at(place))
    source(moves, place) == if was < end { was } else { -1 }
  }
}

// A piece lies within one piece of a wider layout, which is the first that doesn't end before it.
proof fn piece_is_inside(layout: Layout, wider: Layout, number: Int, index: Int) {
  spec piece = layout.pieces[number]
  spec around = wider.pieces[index]

  require wider.includes(layout), 0 <= number < layout.pieces.size, 0 <= index < wider.pieces.size
  require every i in 0..index { wider.pieces[i].from + wider.pieces[i].count <= piece.from }
  require around.from + around.count > piece.from

  claim around.from <= piece.from and piece.from + piece.count <= around.from + around.count

  prove layout.kept.holds(piece.from) and wider.kept.holds(piece.from)
  end = around.from + around.count
  prove not layout.kept.holds(end)
}

// Whether `after` makes the moves of `before`, and one more.
spec fn adds_move(before: [Move], after: [Move], from: Int, to: Int, count: Int) -> Bool {
  every place: Int {
    source(after, place)
      == if 8 * to <= place < 8 * (to + count) {
        place + 8 * (from - to)
      } else {
        source(before, place)
      }
  }
}

proof fn one_more_piece(
  before: [Move],
  after: [Move],
  layout: Layout,
  wider: Layout,
  number: Int,
  to: Int,
) {
  spec piece = layout.pieces[number]

  require 0 <= number < layout.pieces.size, to >= 0
  require repacks(before, layout, wider, 8 * piece.to),
    adds_move(before, after, piece.to, to, piece.count)
  require every place in 8 * to..8 * (to + piece.count) {
    wider.gaps.slot_at(place) == place + 8 * (piece.from - to)
  }

  claim repacks(after, layout, wider, 8 * (piece.to + piece.count))

  prove every place in 0..wider.size {
    was = layout.gaps.place_of(wider.gaps.slot_at(place))
    source(after, place) == if was < 8 * (piece.to + piece.count) { was } else { -1 }
  } by {
    was = layout.gaps.place_of(wider.gaps.slot_at(place))
    if 8 * to <= place < 8 * (to + piece.count) {
      place_of_slot(layout.gaps, place + 8 * (piece.to - to))
    } else if 8 * piece.to <= was < 8 * (piece.to + piece.count) {
      place_of_slot(wider.gaps, was + 8 * (to - piece.to))
    }
  }
}

// A set that's moved to a wider layout has the same slots of the calendar.
pub proof fn repacking(
  layout: Layout,
  wider: Layout,
  moves: [Move],
  before: SlotSet,
  after: SlotSet,
) {
  require wider.includes(layout), repacks(moves, layout, wider, layout.size), layout.fits(before)
  require after.size == wider.size,
    every place: Int { after.holds(place) == before.holds(source(moves, place)) }

  claim wider.fits(after)
  claim every slot: Int {
    wider.gaps.shows(after, slot) == layout.gaps.shows(before, slot)
  }

  gaps = wider.gaps

  prove every place in 0..after.size {
    if after.holds(place) {
      place + 1 < wider.size and gaps.slot_at(place + 1) == gaps.slot_at(place) + 1
    }
  } by {
    wider_has_place(layout, wider, layout.gaps.place_of(gaps.slot_at(place)) + 1)
  }
}
