// Leaves out of a choir's bit sets the times at which nobody is free, such as nights and working
// hours. That makes every set smaller, and every search shorter.
//
// The calendar is divided into cells of 8 slots. A layout keeps some of them, and a packed set has
// just those, in order. Wherever cells are left out, the slot before them is one that no packed set
// has. So a run in a packed set is a run in the calendar too, and can't jump a gap.

import ./bounds { max_calendar_slots, max_cells, max_set_slots }
import ./edges { are_edges, in_runs, is_rising, runs_of_edges }
import ./slot_set {
  Move, Run, SlotSet, are_in_order, cell_slots, cells_for, has_number, read_below, source,
  word_bits,
}

part proofs/gaps, proofs/layout

const week_cells = 7 * 24 * 12 / cell_slots
const word_cells = word_bits / cell_slots

// `pieces` takes each unbroken run of the kept cells to its place in a packed set, which has `size`
// slots.
pub type Layout {
  kept: SlotSet,
  pieces: List<Move>,
  pub readonly gaps: Gaps,
  pub readonly size: Size,
}
  claim @kept.size <= max_cells and @size + @gaps.most() <= 8 * @kept.size
  claim @size == 8 * end_of(@pieces)
    and are_pieces(@pieces, end_of(@pieces))
    and follows(@gaps, @pieces)
  claim every cell: Int {
    @kept.holds(cell) == any piece in @pieces { piece.from <= cell < piece.from + piece.count }
  }

pub spec fn Layout.is_for(self, calendar_size: Int) -> Bool {
  claim if result and calendar_size >= 0 { @size <= calendar_size + 8 }

  @kept.size == calendar_size / 8 + 1
}

// Whether it keeps each of these slots of the calendar, and the slot after each.
pub spec fn Layout.has_room_for(self, slots: SlotSet) -> Bool {
  every slot in 0..slots.size {
    if slots.holds(slot) { @kept.holds(slot / 8) and @kept.holds((slot + 1) / 8) }
  }
}

pub spec fn Layout.includes(self, other: Layout) -> Bool {
  every cell in 0..other.kept.size {
    if other.kept.holds(cell) { @kept.holds(cell) }
  }
}

// Whether this is one of the layout's packed sets. It lacks the last slot before each gap, and the
// last of all, where a wider layout could have one.
pub spec fn Layout.fits(self, packed: SlotSet) -> Bool {
  packed.size == @size and @gaps.keep_apart(packed) and not packed.holds(@size - 1)
}

// How many of the calendar's slots are left out before each cell of a packed set. The list may stop
// early, if the rest are the same as its last.
pub type Gaps { before_cell: List<u32> } where before_cell.size > 0
  claim every j in 0..@before_cell.size {
    every i in 0..j { @before_cell[i] <= @before_cell[j] }
  }

spec fn Gaps.most(self) -> Int { @before_cell[@before_cell.size - 1] }

// Which of the calendar's slots a place in a packed set stands for.
pub spec fn Gaps.slot_at(self, place: Int) -> Int {
  opaque

  claim result >= place

  place + @before_cell[(place / 8).clamp(0, @before_cell.size - 1)]
}

// Which place stands for a slot, or -1 if the slot is left out.
pub spec fn Gaps.place_of(self, slot: Int) -> Int {
  opaque

  claim result == -1 or 0 <= result <= slot and @slot_at(result) == slot

  range_list(0, slot + 1).find_where(place => @slot_at(place) == slot) else -1
}

// Whether a packed set has one of the calendar's slots.
pub spec fn Gaps.shows(self, packed: SlotSet, slot: Int) -> Bool { packed.holds(@place_of(slot)) }

// No gap comes straight after a slot of the set, so none of its runs can jump one.
pub spec fn Gaps.keep_apart(self, packed: SlotSet) -> Bool {
  every place in 0..packed.size {
    if packed.holds(place) { @slot_at(place + 1) == @slot_at(place) + 1 }
  }
}

// A set that's packed more tightly than its layout would pack it.
pub data Squeezed { slots: SlotSet, gaps: Gaps }

// Whether it's no longer than a set that's packed with these gaps, and has the same slots.
pub spec fn Squeezed.is_copy_of(self, packed: SlotSet, gaps: Gaps) -> Bool {
  @slots.size <= packed.size
    and if gaps.keep_apart(packed) {
      @gaps.keep_apart(@slots)
        and every slot: Int { @gaps.shows(@slots, slot) == gaps.shows(packed, slot) }
    }
}

// Returns the layout that keeps none of a calendar's cells.
pub fn Layout.empty(calendar_size: Size) -> Layout {
  proved require calendar_size <= max_calendar_slots

  claim result.is_for(calendar_size) and result.size == 0

  keeping(SlotSet.empty(cells_for(calendar_size)))
}

// Returns the layout that keeps all of a calendar's cells.
pub fn Layout.whole(calendar_size: Size) -> Layout {
  proved require calendar_size <= max_calendar_slots

  claim result.is_for(calendar_size)
  claim every cell in 0..result.kept.size { result.kept.holds(cell) }

  keeping(SlotSet.full(cells_for(calendar_size)))
}

fn keeping(take kept: SlotSet) -> Layout {
  proved require kept.size <= max_cells

  claim never panics
  claim identical(result.kept, kept)

  runs = kept.runs()
  var pieces = List<Move>(), cell_count: Size = 0
  pieces.reserve_exact(runs.size)
  for done, run in runs {
    invariant pieces.size == done and are_pieces(pieces, cell_count)
    invariant every i, piece in pieces {
      piece.from == runs[i].start and piece.from + piece.count == runs[i].end
    }

    piece = Move { from: u32(run.start), to: u32(cell_count), count: u32(run.end - run.start) }
    cell_count += piece.count
    pieces.push(piece)
  }

  gaps = gaps_between(pieces)
  Layout { kept, pieces, gaps, size: cell_count * cell_slots }
}

fn gaps_between(pieces: [Move]) -> Gaps {
  proved require are_pieces(pieces, end_of(pieces))

  claim follows(result, pieces)
  claim result.most() == if pieces.last() is some(last) { 8 * (last.from - last.to) } else { 0 }

  var left_out = List<u32>()
  left_out.reserve_exact((pieces.last()?.to else 0) + 1)
  var before_piece: u32 = 0
  for done, piece in pieces {
    invariant left_out.size == if done == 0 { 0 } else { pieces[done - 1].to }
    invariant before_piece
      == if done == 0 { 0 } else { 8 * (pieces[done - 1].from - pieces[done - 1].to) }
    invariant every j in 0..left_out.size {
      left_out[j] <= before_piece and every i in 0..j { left_out[i] <= left_out[j] }
    }

    invariant every i in 0..done - 1 {
      every cell in pieces[i].to..pieces[i].to + pieces[i].count {
        cell < left_out.size and left_out[cell] == 8 * (pieces[i].from - pieces[i].to)
      }
    }

    left_out.grow_to(piece.to, before_piece)
    before_piece = (piece.from - piece.to) * cell_slots
  }

  left_out.push(before_piece)
  Gaps { before_cell: left_out }
}

// Returns a layout that holds these slots as well as all that this one does, or none if this one
// already holds them.
pub fn Layout.widened_for(self, slots: SlotSet) -> Layout? {
  proved require @is_for(slots.size)

  claim never panics
  claim if result is none { @has_room_for(slots) }
  claim if result is some(wider) {
    wider.is_for(slots.size) and wider.has_room_for(slots) and wider.includes(self)
  }

  var kept = slots.cells_needed()
  kept.remove_all(@kept)
  if kept.is_empty() { return none }

  if @size > 0 and kept.size > 2 * week_cells { @repeat_weekly(edit kept) }
  kept.add_all(@kept)
  keeping(kept)
}

// If someone stays late on one Monday, someone soon will on another. So this adds the new cells'
// times in every week where they're next to a kept cell, which saves widening again for each.
fn Layout.repeat_weekly(self, edit new_cells: SlotSet) {
  proved require new_cells.size == @kept.size

  claim new_cells.size == old new_cells.size
  claim every cell: Int {
    if (old new_cells).holds(cell) { new_cells.holds(cell) }
  }

  var is_new = [false; week_cells]
  for run in new_cells.runs() {
    for cell in run.start..min(run.end, run.start + week_cells) { is_new[cell % week_cells] = true }
  }

  for first in 0..week_cells {
    if not is_new[first] { continue }

    for cell in first..new_cells.size by week_cells {
      if @kept.has(cell - 1) or @kept.has(cell + 1) {
        new_cells.add(Run { start: cell, end: cell + 1 })
      }
    }
  }
}

// Returns the moves that repack a set for a layout that keeps every cell that this one does.
pub fn Layout.moves_to(self, wider: Layout) -> List<Move> {
  proved require wider.includes(self)

  claim never panics
  claim read_below(result, @size)
  claim are_in_order(result, wider.size) and repacks(result, self, wider, @size)

  var moves = List<Move>(), index = 0
  for done, piece in @pieces {
    spec start = if done == 0 { 0 } else { @pieces[done - 1].to + @pieces[done - 1].count }
    spec reached = if done == 0 { 0 } else { @pieces[done - 1].from + @pieces[done - 1].count }

    invariant are_in_order(moves, wider.size) and repacks(moves, self, wider, 8 * start)
    invariant if moves.last() is some(last) {
      last.from + last.count == start
        and wider.gaps.slot_at(8 * (last.to + last.count) - 1) < 8 * reached
    }

    invariant 0 <= index <= wider.pieces.size
      and every i in 0..index { wider.pieces[i].from + wider.pieces[i].count <= reached }

    prove @kept.holds(piece.from) and wider.kept.holds(piece.from)
    while wider.pieces[index].from + wider.pieces[index].count <= piece.from { index += 1 }

    proof piece_is_inside(self, wider, done, index)
    around = wider.pieces[index]
    to = around.to + (piece.from - around.from)

    proof if moves.last() is some(last) {
      places_rise(wider.gaps, 8 * to, 8 * (last.to + last.count) - 1)
    }

    spec before = moves
    if edit moves.last() is some(last) and last.to + last.count == to {
      last.count += piece.count
    } else {
      moves.push(Move { from: piece.to, to, count: piece.count })
    }

    proof one_more_piece(before, moves, self, wider, done, to)
  }

  moves
}

// Packs a set of the calendar's slots, which the layout has to be wide enough for.
pub fn Layout.pack(self, slots: SlotSet) -> SlotSet {
  proved require @is_for(slots.size) and @has_room_for(slots)

  claim never panics
  claim @fits(result)
  claim every slot: Int { @gaps.shows(result, slot) == slots.holds(slot) }

  prove read_below(@pieces, slots.size + 8) by {
    if @pieces.last() is some(last) { prove @kept.holds(last.from + last.count - 1) }
  }

  packed = slots.moved(@pieces, @size)
  proof packing(self, slots, packed)
  packed
}

// Returns the places in a packed set that stand for a run of the calendar's slots. The slots that
// are left out have none.
pub fn Layout.places_of(self, slots: Run) -> Run {
  claim never panics
  claim result.end <= @size
  claim every place in 0..@size { result.holds(place) == slots.holds(@gaps.slot_at(place)) }

  Run { start: @places_before(slots.start), end: @places_before(slots.end) }
}

// Counts the places that stand for earlier slots than this one, by a binary search.
fn Layout.places_before(self, slot: Size) -> Size {
  claim never panics
  claim result <= @size
  claim every place in 0..@size { (place < result) == (@gaps.slot_at(place) < slot) }

  var low: Size = 0, high: Size = @size
  while low < high {
    invariant low <= high <= @size
    invariant every place in 0..low { @gaps.slot_at(place) < slot }
    invariant every place in high..@size { @gaps.slot_at(place) >= slot }
    decreases high - low

    middle = (low + high) / 2
    if @gaps.slot_of(middle) < slot { low = middle + 1 } else { high = middle }
  }

  low
}

// Leaves out the rest of a packed set's empty time, or returns none if there's too little to
// matter.
pub simd fn Layout.squeeze(self, packed: SlotSet) -> Squeezed? {
  proved require packed.size == @size

  claim never panics
  claim if result is some(tight) { tight.is_copy_of(packed, @gaps) }

  (slots, words) = try packed.without_empty_words()

  var before_cell = List.filled(max(words.size * word_cells, 1), u32(0))
  for index, word in words {
    invariant every cell in 0..8 * index { before_cell[cell] == squeezed_gap(@gaps, words, cell) }

    proof words_spread(words, 0, index)
    dropped = (word - u32(index)) * word_bits
    for k in 0..word_cells {
      before_cell[index * word_cells + k] = @gaps.before(Int(word) * word_cells + k) + dropped
    }
  }

  gaps = Gaps { before_cell }
  proof if @gaps.keep_apart(packed) { squeezing(@gaps, packed, words, gaps, slots) }
  Squeezed { slots, gaps }
}

inline fn Gaps.before(self, cell: Size) -> u32 { @before_cell[min(cell, @before_cell.size - 1)] }

// Returns the calendar's slot that a place in a packed set stands for.
pub inline fn Gaps.slot_of(self, place: Size) -> Size {
  proved require place <= max_set_slots

  claim result == @slot_at(place)

  place + @before(place / cell_slots)
}

// Renumbers the starts and ends of a packed set's runs as the calendar's slots.
pub fn Gaps.unpack(self, edit edges: [u32]) {
  proved require is_rising(edges) and every edge in edges { @slot_at(edge) < 1 << 32 }

  claim never panics
  claim every run in 0..edges.size / 2 { is_unpacked(self, old edges, edges, run) }

  for run in 0..edges.size / 2 {
    left_out = @before(edges[2 * run] / cell_slots)
    edges[2 * run] += left_out
    edges[2 * run + 1] += left_out
  }
}
