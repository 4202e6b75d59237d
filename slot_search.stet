// The search itself: it combines sets, and then finds the starts of long runs by doubling shifts.

part of slot_set

// A run of up to this many slots that begins in a word's lower half ends in the same word.
const short_run = 32

// Returns the slots that are in every one of the sets, or none if there aren't any.
pub fn intersection(sets: [read SlotSet]) -> SlotSet? {
  require not sets.is_empty()

  var common = copy sets[0]
  last = sets.size - 1
  if last == 0 and common.is_empty() { return none }

  for next in 1..sets.size by 4 {
    // The last group may be short, and then it has its last set more than once.
    has_slots = and_four(
      edit common.bytes,
      sets[next].bytes,
      sets[min(next + 1, last)].bytes,
      sets[min(next + 2, last)].bytes,
      sets[min(next + 3, last)].bytes,
    )
    if not has_slots { return none }
  }

  common
}

// Keeps the bits that all four of the others have too, and says whether any are left.
simd fn and_four(edit common: [u8], a: [u8], b: [u8], c: [u8], d: [u8]) -> Bool {
  require a.size == common.size, b.size == common.size
  require c.size == common.size, d.size == common.size

  var left: Row = [0; row_words], at: Size = 0
  while at + row_bytes <= common.size {
    var row = load_row(common, at)
    for k in 0..row_words {
      word = at + 8 * k
      row[k] &= a.load_le64(word) & b.load_le64(word) & c.load_le64(word) & d.load_le64(word)
      left[k] |= row[k]
    }

    store_row(edit common, at, row)
    at += row_bytes
  }

  var bits: u64 = 0
  for k in 0..row_words { bits |= left[k] }
  bits != 0
}

// Keeps only the slots that begin `length` consecutive slots of the set. It takes about
// log2(length) shifts.
pub fn SlotSet.keep_run_starts(edit self, length: Size) {
  require length >= 1

  // Each slot that's left begins a run of `covered` slots. Two such runs, at most `covered` apart,
  // make one longer run. So the shift doubles, and the last one is shortened to land on `length`.
  var covered: Size = min(length, short_run)
  keep_short_run_starts(edit @bytes, covered)
  while covered < length {
    shift = min(covered, length - covered)
    and_shifted(edit @bytes, shift)
    covered += shift
  }
}

// Makes the first shifts in one pass, in registers. A short run that begins in a word's lower half
// lies within that word, and one that begins in its upper half lies within the word that's read
// from four bytes further on. So no bits have to be carried between lanes.
simd fn keep_short_run_starts(edit bytes: [u8], length: Size) {
  require 1 <= length <= short_run

  var at: Size = 0
  while at + 2 * row_bytes <= bytes.size {
    var lower = load_row(bytes, at), upper = load_row(bytes, at + 4)
    for k in 0..row_words {
      lower[k] =
        (run_starts(lower[k], length) & 0xffff_ffff) | (run_starts(upper[k], length) <<% 32)
    }

    store_row(edit bytes, at, lower)
    at += row_bytes
  }
}

// Returns the bits that begin `length` consecutive ones. Once `length` is reached, the shifts that
// are left are by 0, and change nothing.
inline fn run_starts(word: u64, length: Size) -> u64 {
  require 1 <= length <= short_run

  var starts = word
  starts &= starts >> (length - 1).clamp(0, 1)
  starts &= starts >> (length - 2).clamp(0, 2)
  starts &= starts >> (length - 4).clamp(0, 4)
  starts &= starts >> (length - 8).clamp(0, 8)
  starts & (starts >> (length - 16).clamp(0, 16))
}

// Keeps bit `n` only if bit `n + shift` is set too. Bits past the last word count as zero. This can
// work in place because it goes forward, and never reads a word that it has already written.
simd fn and_shifted(edit bytes: [u8], shift: Size) {
  skip = shift / word_bits * 8
  offset: BitIndex = shift % word_bits

  var at: Size = 0
  while at + skip + row_bytes + 8 <= bytes.size {
    var row = load_row(bytes, at)
    low = load_row(bytes, at + skip)
    high = load_row(bytes, at + skip + 8)
    for k in 0..row_words { row[k] &= bits_from(low[k], high[k], offset) }
    store_row(edit bytes, at, row)
    at += row_bytes
  }

  // Less than a row is left before the shifted copy runs out.
  while at + skip + 8 <= bytes.size {
    low = bytes.load_le64(at + skip)
    high = if at + skip + 16 <= bytes.size { bytes.load_le64(at + skip + 8) } else { 0 }
    bytes.store_le64(at, bytes.load_le64(at) & bits_from(low, high, offset))
    at += 8
  }

  bytes[at..].fill(0)
}

// Returns the 64 bits that begin at bit `offset` of `low`, and continue into `high`. The left shift
// takes two steps because it's by 64 when `offset` is 0.
inline fn bits_from(low: u64, high: u64, offset: BitIndex) -> u64 {
  claim every i in 0..64 {
    has_bit(result, i)
      == if i + offset < 64 { has_bit(low, i + offset) } else { has_bit(high, i + offset - 64) }
  }

  (low >> offset) | ((high <<% 1) <<% (word_bits - 1 - offset))
}
