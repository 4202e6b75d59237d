// Copies parts of a set into a shorter one. layout.stet decides which.

part of slot_set

import masks

// Slots are packed a cell at a time. A cell is one byte.
pub const cell_slots = 8

// Takes `count` cells from one position to another.
pub data Move { from: u32, to: u32, count: u32 }

// Whether the moves write to cells in rising order, without overlap, and stay below slot `size`.
pub spec fn are_in_order(moves: [Move], size: Int) -> Bool {
  (every move in moves { 8 * (move.to + move.count) <= size }) and every j in 0..moves.size {
    every i in 0..j { moves[i].to + moves[i].count <= moves[j].to }
  }
}

pub spec fn read_below(moves: [Move], size: Int) -> Bool {
  every move in moves { 8 * (move.from + move.count) <= size }
}

// Which slot is moved to this one, or -1 if none is.
pub spec fn source(moves: [Move], slot: Int) -> Int {
  claim -1 <= result < 1 << 36

  last = moves.last() else return -1
  if 8 * last.to <= slot < 8 * (last.to + last.count) {
    slot + 8 * (last.from - last.to)
  } else {
    source(moves[..moves.size - 1], slot)
  }
}

// The count includes the cell of the slot after the last.
pub fn cells_for(slots: Size) -> Size { slots / cell_slots + 1 }

spec fn has_any(bytes: [u8], start: Int, end: Int) -> Bool {
  any n in start..end { bit(bytes, n) }
}

spec fn needs_cell(bytes: [u8], cell: Int) -> Bool {
  bit(bytes, 8 * cell - 1) or has_any(bytes, 8 * cell, 8 * cell + 8)
}

// Returns the numbers of the cells that have one of the set's slots, or the slot after one.
pub simd fn SlotSet.cells_needed(self) -> SlotSet {
  claim result.size == cells_for(@size)
  claim every cell: Int { result.holds(cell) == needs_cell(@bytes, cell) }
  claim every slot in 0..@size {
    if @holds(slot) { result.holds(slot / 8) and result.holds((slot + 1) / 8) }
  }

  var cells = SlotSet.empty(cells_for(@size)), carry: u64 = 0
  for row in 0..@bytes.size / row_bytes {
    invariant carry == Int(bit(@bytes, 512 * row - 1))
    invariant every cell: Int {
      bit(cells.bytes, cell) == (cell < 64 * row and needs_cell(@bytes, cell))
    }

    bytes = @bytes[row * row_bytes..(row + 1) * row_bytes]
    used = masks.bitmask_x64(k => bytes[k] != 0)
    with_last_slot = masks.bitmask_x64(k => bytes[k] >= 0x80)
    prove every k in 0..64 {
      has_bit(with_last_slot, k) == bit(@bytes, 8 * (64 * row + k) + 7)
    } by {
      ends_of_byte(@bytes, 64 * row + k)
    }

    prove every k in 0..64 {
      has_bit(used, k) == has_any(@bytes, 8 * (64 * row + k), 8 * (64 * row + k) + 8)
    } by {
      ends_of_byte(@bytes, 64 * row + k)
    }

    store_word(edit cells.bytes, row * 8, used | (with_last_slot <<% 1) | carry)
    carry = with_last_slot >> 63
  }

  cells
}

// Returns a set of `size` slots that has only the moved cells. The moves have to be in order.
pub simd fn SlotSet.moved(self, moves: [Move], size: Size) -> SlotSet {
  proved require are_in_order(moves, size) and size <= max_set_slots
  proved require read_below(moves, @size + 8)

  claim never panics
  claim result.size == size
  claim every slot: Int { result.holds(slot) == @holds(source(moves, slot)) }

  var result = SlotSet.empty(size), end: Size = 0
  for done, move in moves {
    invariant end == if done == 0 { 0 } else { moves[done - 1].to + moves[done - 1].count }
    invariant every n: Int {
      0 <= n - 8 * end < 256 or bit(result.bytes, n) == @holds(source(moves[..done], n))
    }

    invariant every n: Int { n < 8 * end or source(moves[..done], n) == -1 }

    // Copying whole chunks is faster than copying an exact size. The excess has to be cleared,
    // unless the next move overwrites it.
    var from: Size = move.from, to: Size = move.to
    if to != end { clear_chunk(edit result.bytes, end) }

    spec cleared = result.bytes
    end = to + move.count
    loop {
      invariant from - to == move.from - move.to and move.to <= to <= end
      invariant every n: Int {
        bit(result.bytes, n)
          == if 8 * move.to <= n < 8 * to {
            @holds(n + 8 * (move.from - move.to))
          } else {
            bit(cleared, n)
          }
      }

      copy_chunk(edit result.bytes, to, @bytes, from)
      (from, to) = (from + chunk_bytes, to + chunk_bytes)
      if to >= end { break }
    }
  }

  clear_chunk(edit result.bytes, end)
  result
}

inline fn clear_chunk(edit bytes: [u8], at: Size) {
  claim every n: Int {
    bit(bytes, n) == (bit(old bytes, n) and not (0 <= n - 8 * at < 256))
  }

  bytes[at..at + chunk_bytes].fill(0)
}

inline fn copy_chunk(edit bytes: [u8], to: Size, other: [u8], from: Size) {
  claim every n: Int {
    bit(bytes, n)
      == if 0 <= n - 8 * to < 256 { bit(other, n + 8 * (from - to)) } else { bit(old bytes, n) }
  }

  bytes[to..to + chunk_bytes].copy_from(other[from..from + chunk_bytes])
}

// Returns the set without the words that have none of its slots, nor the slot after one, and the
// numbers of the words that are left. It returns none if that wouldn't save a quarter of them.
pub simd fn SlotSet.without_empty_words(self) -> (SlotSet, List<u32>)? {
  proved require @size <= max_set_slots

  claim never panics
  claim if result is some((kept, numbers)) {
    kept.size == 64 * numbers.size
      and kept.size <= @size
      and is_rising(numbers)
      and (every number in numbers { 64 * number <= @size })
      and has_words(kept.bytes, @bytes, numbers)
      and every slot in 0..@size {
        if @holds(slot) {
          has_number(numbers, slot / 64) and has_number(numbers, (slot + 1) / 64)
        }
      }
  }

  var needed = flag_for_each_word(@bytes), carry: u8 = 0
  for number in 0..@bytes.size / row_bytes {
    invariant carry == Int(bit(@bytes, 512 * number - 1))
    invariant every word: Int {
      bit(needed, word) == (word < 8 * number and needs_word(@bytes, word))
    }

    row = load_row(@bytes, number * row_bytes)
    with_last_slot = flags_of(k => row[k] >= 1 << 63)
    used = flags_of(k => row[k] != 0)
    proof words_of_row(@bytes, number, row)
    prove every k in 0..8 {
      has_bit(with_last_slot, k) == (row[k] >= 1 << 63) and has_bit(used, k) == (row[k] != 0)
    }

    store_byte(edit needed, number, used | (with_last_slot <<% 1) | carry)
    carry = with_last_slot >> 7
  }

  count = count_flags(needed)
  if count * word_bits > @size / 4 * 3 { return none }

  var kept = SlotSet.empty(count * word_bits), numbers = List<u32>()
  numbers.reserve_exact(count)
  proof ones_add_up(needed, needed.size / 8)
  for group in 0..needed.size / 8 {
    invariant numbers.size == ones_in(needed, group)
    invariant lists_flags(numbers, needed, 64 * group) and has_words(kept.bytes, @bytes, numbers)

    var flags = load_word(needed, 8 * group)
    spec var next = 64 * group
    while flags != 0 {
      invariant numbers.size + flags.count_ones() == ones_in(needed, group + 1)
      invariant 64 * group <= next <= 64 * group + 64
      invariant every k in 0..64 {
        has_bit(flags, k) == (64 * group + k >= next and bit(needed, 64 * group + k))
      }

      invariant lists_flags(numbers, needed, next) and has_words(kept.bytes, @bytes, numbers)

      word = group * word_bits + masks.first_set_bit(flags)
      proof clearing_a_bit(flags)
      store_word(edit kept.bytes, 8 * numbers.size, load_word(@bytes, 8 * word))
      numbers.push(u32(word))
      flags = masks.clear_first_set_bit(flags)
      spec next = word + 1
    }
  }

  (kept, numbers)
}
