// The search itself: it combines sets, and then finds the starts of long runs by doubling shifts.

part of slot_set

// A run of up to this many slots that begins in a word's lower half ends in the same word.
const short_run = 32

// Whether each of the first `count` sets has this slot.
pub spec fn all_hold(sets: [read SlotSet], count: Int, slot: Int) -> Bool {
  every index in 0..min(count, sets.size) { sets[index].holds(slot) }
}

// Returns the slots that are in every one of the sets, or none if there aren't any.
pub fn intersection(sets: [read SlotSet]) -> SlotSet? {
  require not sets.is_empty()

  claim if result is some(common) {
    common.size == sets[0].size
      and every slot: Int { common.holds(slot) == all_hold(sets, sets.size, slot) }
  }

  claim if result is none {
    every slot: Int { not all_hold(sets, sets.size, slot) }
  }

  var common = copy sets[0]
  last = sets.size - 1
  if last == 0 and common.is_empty() { return none }

  for next in 1..sets.size by 4 {
    invariant every slot: Int { common.holds(slot) == all_hold(sets, next, slot) }

    // The last group may be short, and then it has its last set more than once.
    has_slots = and_four(
      edit common.bytes,
      sets[next].bytes,
      sets[min(next + 1, last)].bytes,
      sets[min(next + 2, last)].bytes,
      sets[min(next + 3, last)].bytes,
    )
    if not has_slots { return none }
  }

  common
}

// Keeps the bits that all four of the others have too, and says whether any are left.
simd fn and_four(edit common: [u8], a: [u8], b: [u8], c: [u8], d: [u8]) -> Bool {
  require a.size == common.size, b.size == common.size
  require c.size == common.size, d.size == common.size

  proved require common.size % row_bytes == 0

  claim every n: Int {
    bit(common, n) == (bit(old common, n) and bit(a, n) and bit(b, n) and bit(c, n) and bit(d, n))
  }

  claim result or every n: Int { not bit(common, n) }

  var left: Row = [0; row_words], at: Size = 0
  while at + row_bytes <= common.size {
    invariant at % row_bytes == 0
    invariant every n: Int {
      bit(common, n)
        == (bit(old common, n)
          and (n >= 8 * at or bit(a, n) and bit(b, n) and bit(c, n) and bit(d, n)))
    }

    invariant every n in 0..8 * at {
      if bit(common, n) { row_bit(left, n % 512) }
    }

    var row = load_row(common, at)
    spec left_before = left
    for k in 0..row_words {
      invariant every n in 0..512 {
        row_bit(left, n) == (row_bit(left_before, n) or n < 64 * k and row_bit(row, n))
      }

      word = at + 8 * k
      row[k] &= load_word(a, word) & load_word(b, word) & load_word(c, word) & load_word(d, word)
      left[k] |= row[k]
    }

    store_row(edit common, at, row)
    at += row_bytes
  }

  var bits: u64 = 0
  for k in 0..row_words { bits |= left[k] }
  bits != 0
}

// Whether the set has all of the `length` slots from `start` on.
pub spec fn SlotSet.has_run(self, start: Int, length: Int) -> Bool { is_run(@bytes, start, length) }

spec fn is_run(bytes: [u8], start: Int, length: Int) -> Bool {
  every n in start..start + length { bit(bytes, n) }
}

// Keeps only the slots that begin `length` consecutive slots of the set. It takes about
// log2(length) shifts.
pub fn SlotSet.keep_run_starts(edit self, length: Size) {
  require length >= 1

  claim @size == old @size
  claim every slot: Int { @holds(slot) == (old self).has_run(slot, length) }

  // Each slot that's left begins a run of `covered` slots. Two such runs, at most `covered` apart,
  // make one longer run. So the shift doubles, and the last one is shortened to land on `length`.
  var covered: Size = min(length, short_run)
  keep_short_run_starts(edit @bytes, covered)
  while covered < length {
    // This is the heart of the search, which the comment above puts in words.
    invariant every n: Int { bit(@bytes, n) == is_run(old @bytes, n, covered) }

    shift = min(covered, length - covered)
    and_shifted(edit @bytes, shift)
    covered += shift
  }
}

// Makes the first shifts in one pass, in registers. A short run that begins in a word's lower half
// lies within that word, and one that begins in its upper half lies within the word that's read
// from four bytes further on. So no bits have to be carried between lanes.
simd fn keep_short_run_starts(edit bytes: [u8], length: Size) {
  require 1 <= length <= short_run

  proved require bytes.size % row_bytes == 0
  proved require every n: Int {
    if bit(bytes, n) { n < 8 * (bytes.size - row_bytes) }
  }

  claim every n: Int { bit(bytes, n) == is_run(old bytes, n, length) }

  var at: Size = 0
  while at + 2 * row_bytes <= bytes.size {
    invariant at % row_bytes == 0
    invariant every n: Int {
      bit(bytes, n) == if n < 8 * at { is_run(old bytes, n, length) } else { bit(old bytes, n) }
    }

    var lower = load_row(bytes, at), upper = load_row(bytes, at + 4)
    for k in 0..row_words {
      invariant every n in 0..64 * k { row_bit(lower, n) == is_run(old bytes, 8 * at + n, length) }

      proof short_runs_in_halves(old bytes, 8 * at + 64 * k, lower[k], upper[k], length)
      lower[k] = run_starts_in_halves(lower[k], upper[k], length)
    }

    store_row(edit bytes, at, lower)
    at += row_bytes
  }
}

// Joins the starts in the lower halves of two words, of which `upper` begins 32 bits further on.
inline fn run_starts_in_halves(lower: u64, upper: u64, length: Size) -> u64 {
  require 1 <= length <= short_run

  claim every i in 0..32 { has_bit(result, i) == has_ones(lower, i, length) }
  claim every i in 32..64 { has_bit(result, i) == has_ones(upper, i - 32, length) }

  (run_starts(lower, length) & 0xffff_ffff) | (run_starts(upper, length) <<% 32)
}

spec fn has_ones(word: u64, start: Int, length: Int) -> Bool {
  every i in start..start + length { has_bit(word, i) }
}

// Returns the bits that begin `length` consecutive ones. Once `length` is reached, the shifts that
// are left are by 0, and change nothing.
inline fn run_starts(word: u64, length: Size) -> u64 {
  require 1 <= length <= short_run

  claim every i in 0..64 { has_bit(result, i) == has_ones(word, i, length) }

  var starts = word

  // Each step names the length of the runs so far, and the shift that extends them.
  proof shift_joins_runs(word, starts, 1, (length - 1).clamp(0, 1))
  starts &= starts >> (length - 1).clamp(0, 1)

  // Runs of two become runs of four, and each later step doubles them again.
  proof shift_joins_runs(word, starts, min(length, 2), (length - 2).clamp(0, 2))
  starts &= starts >> (length - 2).clamp(0, 2)
  proof shift_joins_runs(word, starts, min(length, 4), (length - 4).clamp(0, 4))
  starts &= starts >> (length - 4).clamp(0, 4)
  proof shift_joins_runs(word, starts, min(length, 8), (length - 8).clamp(0, 8))
  starts &= starts >> (length - 8).clamp(0, 8)
  proof shift_joins_runs(word, starts, min(length, 16), (length - 16).clamp(0, 16))
  starts & (starts >> (length - 16).clamp(0, 16))
}

// Keeps bit `n` only if bit `n + shift` is set too. Bits past the last word count as zero. This can
// work in place because it goes forward, and never reads a word that it has already written.
simd fn and_shifted(edit bytes: [u8], shift: Size) {
  proved require bytes.size % 8 == 0

  claim every n: Int {
    bit(bytes, n) == (bit(old bytes, n) and bit(old bytes, n + shift))
  }

  skip = shift / word_bits * 8
  offset: BitIndex = shift % word_bits

  var at: Size = 0
  while at + skip + row_bytes + 8 <= bytes.size {
    // The bits below `at` are done, and the rest are still as they were.
    invariant at % 8 == 0 and is_shifted(old bytes, bytes, shift, 8 * at)

    var row = load_row(bytes, at)
    low = load_row(bytes, at + skip)
    high = load_row(bytes, at + skip + 8)
    for k in 0..row_words {
      invariant every n in 0..512 {
        row_bit(row, n)
          == (bit(bytes, 8 * at + n) and (n >= 64 * k or bit(bytes, 8 * at + n + shift)))
      }

      prove every i in 0..64 {
        has_bit(low[k], i) == row_bit(low, 64 * k + i)
          and has_bit(high[k], i) == row_bit(high, 64 * k + i)
      }

      row[k] &= bits_from(low[k], high[k], offset)
    }

    store_row(edit bytes, at, row)
    at += row_bytes
  }

  // Less than a row is left before the shifted copy runs out.
  while at + skip + 8 <= bytes.size {
    invariant at % 8 == 0 and is_shifted(old bytes, bytes, shift, 8 * at)

    low = load_word(bytes, at + skip)
    high = if at + skip + 16 <= bytes.size { load_word(bytes, at + skip + 8) } else { 0 }
    word = load_word(bytes, at) & bits_from(low, high, offset)
    store_word(edit bytes, at, word)
    at += 8
  }

  bytes[at..].fill(0)
}

// Returns the 64 bits that begin at bit `offset` of `low`, and continue into `high`. The left shift
// takes two steps because it's by 64 when `offset` is 0.
inline fn bits_from(low: u64, high: u64, offset: BitIndex) -> u64 {
  claim every i in 0..64 {
    has_bit(result, i)
      == if i + offset < 64 { has_bit(low, i + offset) } else { has_bit(high, i + offset - 64) }
  }

  (low >> offset) | ((high <<% 1) <<% (word_bits - 1 - offset))
}
