// Lemmas about listing a set's edges.

part of slot_set

// How many bits are set in the first `count` words.
spec fn ones_in(bytes: [u8], count: Int) -> Int {
  require 0 <= 8 * count <= bytes.size
  claim result >= 0

  if count == 0 {
    0
  } else {
    ones_in(bytes, count - 1) + bytes.load_le64(8 * count - 8).count_ones()
  }
}

proof fn clearing_a_bit(word: u64) {
  claim (word.count_ones() == 0) == (word == 0)
  claim (word & (word -% 1)).count_ones() == max(word.count_ones() - 1, 0)
}

proof fn words_of_row(bytes: [u8], number: Int, row: Row) {
  require every n in 0..512 { row_bit(row, n) == bit(bytes, 512 * number + n) }

  claim every k in 0..8 {
    (row[k] != 0) == has_any(bytes, 512 * number + 64 * k, 512 * number + 64 * k + 64)
  } by {
    prove if row[k] != 0 { has_bit(row[k], row[k].trailing_zeros()) }
  }

  claim every k in 0..8 {
    (row[k] >= 1 << 63) == bit(bytes, 512 * number + 64 * k + 63)
  }
}

// Whether `mark_changes` has done its work on this many rows, and left the rest alone.
spec fn is_marked(slots: [u8], marks: [u8], flags: [u8], rows: Int) -> Bool {
  (every n: Int {
    bit(marks, n) == (bit(slots, n) != (0 <= n < 512 * rows and bit(slots, n + 1)))
  })
    and every n in 0..512 * rows {
      if bit(marks, n) { bit(flags, n / 64) }
    }
}

spec fn are_marks_of(marks: [u8], slots: [u8]) -> Bool {
  every n: Int {
    bit(marks, n) == (n >= 0 and bit(slots, n) != bit(slots, n + 1))
  }
}

// Whether the list has exactly the set's edges up to slot `last`.
spec fn lists_edges(edges: [u32], slots: [u8], last: Int) -> Bool {
  opaque
  is_rising(edges)
    and (every edge in edges { edge <= last })
    and (edges.size % 2 == 1) == bit(slots, last)
    and every n: Int { in_runs(edges, n) == bit(slots, min(n, last)) }
}

spec fn edges_of(word: Int, marks: u64) -> [u32] {
  require 0 <= word < max_set_words
  decreases marks

  if marks == 0 { return [] }
  [u32(64 * word + marks.trailing_zeros() + 1)] + edges_of(word, marks & (marks -% 1))
}

proof fn first_edge(edges: [u32], slots: [u8]) {
  require slots.size > 0, edges.size == Int(slots[0] & 1), every edge in edges { edge == 0 }

  claim lists_edges(edges, slots, 0)
}

proof fn last_edge(edges: [u32], slots: [u8], last: Int) {
  require lists_edges(edges, slots, last), last >= 8 * slots.size

  claim are_edges(edges)
  claim every n: Int { in_runs(edges, n) == bit(slots, n) }
}

proof fn no_edges(edges: [u32], slots: [u8], marks: [u8], from: Int, to: Int) {
  require 0 <= from <= to < 1 << 62, lists_edges(edges, slots, from), are_marks_of(marks, slots)
  require every n in from..to { not bit(marks, n) }

  claim lists_edges(edges, slots, to)

  prove every n in from..to + 1 { bit(slots, n) == bit(slots, from) }
}

proof fn one_edge(edges: [u32], slots: [u8], edge: u32) {
  require lists_edges(edges, slots, edge - 1), bit(slots, edge - 1) != bit(slots, edge)

  claim lists_edges(edges + [edge], slots, edge)
}

proof fn marked_word(edges: [u32], slots: [u8], marks: [u8], word: Int, left: u64, from: Int) {
  require 0 <= word < max_set_words, 0 <= from <= 64
  require lists_edges(edges, slots, 64 * word + from), are_marks_of(marks, slots)
  require every k in 0..64 {
    has_bit(left, k) == (k >= from and bit(marks, 64 * word + k))
  }

  decreases 64 - from

  claim lists_edges(edges + edges_of(word, left), slots, 64 * word + 64)

  first = left.trailing_zeros()
  no_edges(edges, slots, marks, 64 * word + from, 64 * word + first)
  if left != 0 {
    edge = u32(64 * word + first + 1)
    rest = left & (left -% 1)
    one_edge(edges, slots, edge)
    prove every k in 0..64 { has_bit(rest, k) == (k > first and has_bit(left, k)) }
    marked_word(edges + [edge], slots, marks, word, rest, first + 1)
  }
}

proof fn ones_add_up(bytes: [u8], count: Int) {
  require 0 <= 8 * count <= bytes.size

  claim every fewer in 0..count + 1 { ones_in(bytes, fewer) <= ones_in(bytes, count) }
  claim ones_in(bytes, count) <= 64 * count

  if count > 0 { ones_add_up(bytes, count - 1) }
}
