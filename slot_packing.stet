// Copies parts of a set into a shorter one. layout.stet decides which.

part of slot_set

import masks

// Slots are packed a cell at a time. A cell is one byte.
pub const cell_slots = 8

// Takes `count` cells from one position to another.
pub data Move { from: u32, to: u32, count: u32 }

// The count includes the cell of the slot after the last.
pub fn cells_for(slots: Size) -> Size { slots / cell_slots + 1 }

// Returns the numbers of the cells that have one of the set's slots, or the slot after one.
pub simd fn SlotSet.cells_needed(self) -> SlotSet {
  var cells = SlotSet.empty(cells_for(@size)), carry: u64 = 0
  for row in 0..@bytes.size / row_bytes {
    bytes = @bytes[row * row_bytes..(row + 1) * row_bytes]
    used = masks.bitmask_x64(k => bytes[k] != 0)
    with_last_slot = masks.bitmask_x64(k => bytes[k] >= 0x80)
    cells.bytes.store_le64(row * 8, used | (with_last_slot <<% 1) | carry)
    carry = with_last_slot >> 63
  }

  cells
}

// Returns a set of `size` slots that has only the moved cells. The moves have to be in order.
pub simd fn SlotSet.moved(self, moves: [Move], size: Size) -> SlotSet {
  var result = SlotSet.empty(size), end: Size = 0
  for move in moves {
    // Copying whole chunks is faster than copying an exact size. The excess has to be cleared,
    // unless the next move overwrites it.
    var from: Size = move.from, to: Size = move.to
    if to != end { result.bytes[end..end + chunk_bytes].fill(0) }

    end = to + move.count
    loop {
      result.bytes[to..to + chunk_bytes].copy_from(@bytes[from..from + chunk_bytes])
      (from, to) = (from + chunk_bytes, to + chunk_bytes)
      if to >= end { break }
    }
  }

  result.bytes[end..end + chunk_bytes].fill(0)
  result
}

// Returns the set without the words that have none of its slots, nor the slot after one, and the
// numbers of the words that are left. It returns none if that wouldn't save a quarter of them.
pub simd fn SlotSet.without_empty_words(self) -> (SlotSet, List<u32>)? {
  var needed = flag_for_each_word(@bytes), carry: u8 = 0
  for number in 0..@bytes.size / row_bytes {
    row = load_row(@bytes, number * row_bytes)
    with_last_slot = flags_of(k => row[k] >= 1 << 63)
    needed[number] = flags_of(k => row[k] != 0) | (with_last_slot <<% 1) | carry
    carry = with_last_slot >> 7
  }

  count = count_flags(needed)
  if count * word_bits > @size / 4 * 3 { return none }

  var kept = SlotSet.empty(count * word_bits), numbers = List<u32>()
  numbers.reserve_exact(count)
  each_flag(needed, word => {
    kept.bytes.store_le64(8 * numbers.size, @bytes.load_le64(8 * word))
    numbers.push(u32(word))
  })

  (kept, numbers)
}
