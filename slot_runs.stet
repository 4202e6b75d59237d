// Lists a set's runs, visiting only the words in which one starts or ends.

part of slot_set

// Returns each unbroken run of the set's slots, earliest first.
pub fn SlotSet.runs(self) -> List<Run> {
  edges = (copy self).into_edges()
  List.filled_by(edges.size / 2, n => Run { start: edges[2 * n], end: edges[2 * n + 1] })
}

// Returns the start and then the end of each unbroken run, earliest first. The numbers fit in 32
// bits, since the longest calendar that Moments can span has under four billion slots.
pub simd fn SlotSet.into_edges(take self) -> List<u32> {
  require @size <= 4_000_000_000

  // No slot comes before the first, so if it's in the set, the list begins with an extra 0.
  var bytes = take @bytes, done: Size = Int(bytes[0] & 1)

  // Each slot is replaced with a mark that says whether it differs from the next.
  var marked_words = flag_for_each_word(bytes)
  for number in 0..bytes.size / row_bytes - 1 {
    var row = load_row(bytes, number * row_bytes)
    next = load_row(bytes, number * row_bytes + 8)
    for k in 0..row_words { row[k] ^= bits_from(row[k], next[k], 1) }
    store_row(edit bytes, number * row_bytes, row)
    marked_words[number] = flags_of(k => row[k] != 0)
  }

  // A branch for each edge would be mispredicted too often. So each word has room for two, and
  // writes them whether or not it has that many. The next word overwrites the excess.
  var edges = List.filled(done + 2 * count_flags(marked_words), u32(0))
  each_flag(marked_words, word => {
    var marks = bytes.load_le64(8 * word), at = done
    done += marks.count_ones()
    loop {
      edit pair = edges[at..at + 2]
      for k in 0..2 {
        pair[k] = u32(word * word_bits + marks.trailing_zeros() + 1)
        marks &= marks -% 1
      }

      if marks == 0 { break }
      edges.grow_by(2, 0)
      at += 2
    }
  })

  edges.truncate(done)
  edges
}

// Returns a clear bit for each word. They're written a byte at a time, and read a word at a time.
inline fn flag_for_each_word(bytes: [u8]) -> List<u8> {
  List.filled(bytes.size / row_bytes + 7, u8(0))
}

// Returns a bit for each word of a row.
inline fn flags_of(is_set: fn(Int) -> Bool) -> u8 {
  var flags: u8 = 0
  for k in 0..row_words {
    flags |= if is_set(k) { u8(1) << k } else { 0 }
  }

  flags
}

inline fn count_flags(flags: [u8]) -> Size {
  var count: Size = 0
  for group in 0..flags.size / 8 { count += flags.load_le64(8 * group).count_ones() }
  count
}

inline fn each_flag(flags: [u8], visit: fn(Size)) {
  for group in 0..flags.size / 8 {
    var bits = flags.load_le64(8 * group)
    while bits != 0 {
      visit(group * word_bits + bits.trailing_zeros())
      bits &= bits - 1
    }
  }
}
