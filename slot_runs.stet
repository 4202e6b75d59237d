// Lists a set's runs, visiting only the words in which one starts or ends.

part of slot_set

import masks

// Returns each unbroken run of the set's slots, earliest first.
pub fn SlotSet.runs(self) -> List<Run> {
  proved require @size <= max_set_slots

  claim never panics
  claim every run in result { run.start < run.end <= @size }
  claim every j in 0..result.size {
    every i in 0..j { result[i].end < result[j].start }
  }

  claim every slot: Int {
    @holds(slot) == any run in result { run.holds(slot) }
  }

  edges = (copy self).into_edges()
  proof runs_of_edges(edges)
  List.filled_by(edges.size / 2, n => Run { start: edges[2 * n], end: edges[2 * n + 1] })
}

// Returns the start and then the end of each unbroken run, earliest first.
pub simd fn SlotSet.into_edges(take self) -> List<u32> {
  require @size <= max_set_slots

  claim never panics
  claim are_edges(result)
  claim every slot: Int { in_runs(result, slot) == @holds(slot) }

  // No slot comes before the first, so if it's in the set, the list begins with an extra 0.
  spec slots = @bytes
  var bytes = take @bytes, done: Size = Int(bytes[0] & 1)
  marked_words = mark_changes(edit bytes)
  prove are_marks_of(bytes, slots)

  // A branch for each edge would be mispredicted too often. So each word has room for two, and
  // writes them whether or not it has that many. The next word overwrites the excess.
  var edges = List.filled(done + 2 * count_flags(marked_words), u32(0))
  spec flag_count = ones_in(marked_words, marked_words.size / 8)
  proof ones_add_up(marked_words, marked_words.size / 8)
  proof first_edge(edges[..done], slots)
  for group in 0..marked_words.size / 8 {
    invariant done + 2 * (flag_count - ones_in(marked_words, group))
      <= edges.size
      <= done + 2 * flag_count
    invariant done <= edges.size
    invariant done <= 4096 * group + 1
    invariant lists_edges(edges[..done], slots, 4096 * group)

    var flags = load_word(marked_words, 8 * group)
    spec var next = 64 * group
    while flags != 0 {
      invariant done + 2 * (flag_count - ones_in(marked_words, group + 1) + flags.count_ones())
        <= edges.size
        <= done + 2 * flag_count
      invariant done <= 64 * next + 1
      invariant done <= edges.size and 64 * group <= next <= 64 * group + 64
      invariant every k in 0..64 {
        has_bit(flags, k) == (64 * group + k >= next and bit(marked_words, 64 * group + k))
      }

      invariant lists_edges(edges[..done], slots, 64 * next)

      word = group * word_bits + masks.first_set_bit(flags)
      marks = load_word(bytes, 8 * word)
      proof {
        clearing_a_bit(flags)
        no_edges(edges[..done], slots, bytes, 64 * next, 64 * word)
        marked_word(edges[..done], slots, bytes, word, marks, 0)
      }

      list_marks(edit edges, done, word, marks)
      done += marks.count_ones()
      flags = masks.clear_first_set_bit(flags)
      spec next = word + 1
    }

    proof no_edges(edges[..done], slots, bytes, 64 * next, 4096 * (group + 1))
  }

  proof last_edge(edges[..done], slots, 4096 * (marked_words.size / 8))

  edges.truncate(done)
  edges
}

// Replaces each slot with a mark that says whether it differs from the next. Returns a flag for
// each word, which says whether it has any marks.
inline fn mark_changes(edit bytes: [u8]) -> List<u8> {
  proved require bytes.size % row_bytes == 0 and bytes.size > 0

  claim result.size == bytes.size / row_bytes + 7
  claim is_marked(old bytes, bytes, result, bytes.size / row_bytes - 1)
  claim are_below(result, bytes.size / 8)

  var marked_words = flag_for_each_word(bytes)
  for number in 0..bytes.size / row_bytes - 1 {
    var row = load_row(bytes, number * row_bytes)
    next = load_row(bytes, number * row_bytes + 8)
    for k in 0..row_words {
      invariant every n in 0..512 {
        row_bit(row, n)
          == (bit(bytes, 512 * number + n) != (n < 64 * k and bit(bytes, 512 * number + n + 1)))
      }

      row[k] ^= bits_from(row[k], next[k], 1)
    }

    store_row(edit bytes, number * row_bytes, row)
    flags = flags_of(k => row[k] != 0)
    prove every n in 0..512 {
      if row_bit(row, n) { has_bit(flags, n / 64) }
    }

    store_byte(edit marked_words, number, flags)
  }

  marked_words
}

// Writes the edges that a word's marks stand for, from index `start` on, and may write one more.
inline fn list_marks(edit edges: List<u32>, start: Size, word: Size, word_marks: u64) {
  proved require word < max_set_words and start + 2 <= edges.size < 1 << 40

  claim never panics

  // A word uses no more than two entries of the room that there was.
  claim edges.size - word_marks.count_ones() >= old edges.size - 2
  claim edges.size - word_marks.count_ones() <= old edges.size
  claim edges[..start + word_marks.count_ones()]
    == (old edges)[..start] + edges_of(word, word_marks)

  var marks = word_marks, at = start
  loop {
    invariant start <= at and at - start + marks.count_ones() == word_marks.count_ones()
    invariant edges.size - at == old edges.size - start
    invariant edges[..at] + edges_of(word, marks)
      == (old edges)[..start] + edges_of(word, word_marks)
    decreases marks

    spec (first, earlier) = (marks, edges)
    proof {
      clearing_a_bit(marks)
      clearing_a_bit(marks & (marks -% 1))
    }

    edit pair = edges[at..at + 2]
    for k in 0..2 {
      pair[k] = u32(word * word_bits + marks.trailing_zeros() + 1)
      marks &= marks -% 1
    }

    prove edges[..at] == earlier[..at]
    prove edges[at..at + min(2, first.count_ones())] + edges_of(word, marks)
        == edges_of(word, first) by {
      unfold edges_of(word, first) 3
    }

    if marks == 0 { break }
    edges.grow_by(2, 0)
    at += 2
  }
}

// Returns a clear bit for each word. They're written a byte at a time, and read a word at a time.
inline fn flag_for_each_word(bytes: [u8]) -> List<u8> {
  claim result.size == bytes.size / row_bytes + 7
  claim every word: Int { not bit(result, word) }

  List.filled(bytes.size / row_bytes + 7, u8(0))
}

// Returns a bit for each word of a row.
inline fn flags_of(is_set: fn(Int) -> Bool) -> u8 {
  var flags: u8 = 0
  for k in 0..row_words {
    flags |= if is_set(k) { u8(1) << k } else { 0 }
  }

  flags
}

inline fn count_flags(flags: [u8]) -> Size {
  claim result == ones_in(flags, flags.size / 8)

  var count: Size = 0
  for group in 0..flags.size / 8 { count += flags.load_le64(8 * group).count_ones() }
  count
}
