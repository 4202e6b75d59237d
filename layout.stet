// Leaves out of a choir's bit sets the times at which nobody is free, such as nights and working
// hours. That makes every set smaller, and every search shorter.
//
// The calendar is divided into cells of 16 slots. A layout keeps some of them, and a packed set has
// just those, in order. Wherever cells are left out, the slot before them is one that no packed set
// has. So a run in a packed set is a run in the calendar too, and can't jump a gap.

import ./slot_set { Move, Run, SlotSet, cell_slots, cells_for }

// `pieces` takes each unbroken run of the kept cells to its place in a packed set, which has `size`
// slots.
pub type Layout { kept: SlotSet, pieces: List<Move>, groups: List<Group>, pub readonly size: Size }

// Finds the piece that each of 32 packed cells is in. `piece_starts` has a bit for each cell that
// begins one, and `pieces_before` is how many begin in earlier groups.
data Group { piece_starts: u32 = 0, pieces_before: u32 = 0 }

const group_cells = 32

// Returns the layout that keeps none of a calendar's cells.
pub fn Layout.empty(calendar_size: Size) -> Layout {
  keeping(SlotSet.empty(cells_for(calendar_size)))
}

// Returns the layout that keeps all of a calendar's cells.
pub fn Layout.whole(calendar_size: Size) -> Layout {
  keeping(SlotSet.full(cells_for(calendar_size)))
}

fn keeping(take kept: SlotSet) -> Layout {
  var cell_count: Size = 0
  pieces = kept.runs().map(run => {
    piece = Move { from: u32(run.start), to: u32(cell_count), count: u32(run.end - run.start) }
    cell_count += piece.count
    piece
  })

  var groups = List.filled(cell_count.ceil_div(group_cells), Group {})
  for piece in pieces {
    groups[piece.to / group_cells].piece_starts |= u32(1) << (piece.to % group_cells)
  }

  var pieces_before: u32 = 0
  for edit group in groups {
    group.pieces_before = pieces_before
    pieces_before += u32(group.piece_starts.count_ones())
  }

  Layout { kept, pieces, groups, size: cell_count * cell_slots }
}

// Returns the smallest layout that holds these slots as well as all that this one does, or none if
// this one already holds them.
pub fn Layout.widened_for(self, slots: SlotSet) -> Layout? {
  var kept = slots.cells_needed()
  kept.add_all(@kept)
  if kept == @kept { none } else { keeping(kept) }
}

// Returns the moves that repack a set for a layout that keeps every cell that this one does.
pub fn Layout.moves_to(self, wider: Layout) -> List<Move> {
  var moves = List<Move>(), index = 0
  for piece in @pieces {
    while wider.pieces[index].from + wider.pieces[index].count <= piece.from { index += 1 }
    around = wider.pieces[index]
    to = around.to + (piece.from - around.from)

    if edit moves.last() is some(last) and last.to + last.count == to {
      last.count += piece.count
    } else {
      moves.push(Move { from: piece.to, to, count: piece.count })
    }
  }

  moves
}

// Packs a set of the calendar's slots, which the layout has to be wide enough for.
pub fn Layout.pack(self, slots: SlotSet) -> SlotSet { slots.moved(@pieces, @size) }

// Returns the calendar's slots for a run of a packed set.
pub inline fn Layout.unpack(self, run: Run) -> Run {
  cell = run.start / cell_slots
  group = @groups[cell / group_cells]
  begun = group.piece_starts <<% (group_cells - 1 - cell % group_cells)
  piece = @pieces[Int(group.pieces_before) + begun.count_ones() - 1]

  left_out = Int(piece.from - piece.to) * cell_slots
  Run { start: run.start + left_out, end: run.end + left_out }
}
