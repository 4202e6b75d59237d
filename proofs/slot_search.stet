// Lemmas about the doubling shifts.

part of slot_set

// Whether `and_shifted` has done its work on the bits below `done`, and left the rest alone.
spec fn is_shifted(before: [u8], after: [u8], shift: Int, done: Int) -> Bool {
  every n: Int {
    bit(after, n) == (bit(before, n) and (n >= done or bit(before, n + shift)))
  }
}

// Two runs that are at most their length apart make one longer run.
proof fn shift_joins_runs(word: u64, starts: u64, covered: Int, shift: Int) {
  require 1 <= covered, 0 <= shift <= min(covered, 63)
  require every i in 0..64 { has_bit(starts, i) == has_ones(word, i, covered) }

  claim every i in 0..64 {
    has_bit(starts & (starts >> shift), i) == has_ones(word, i, covered + shift)
  }
}

proof fn short_runs_in_halves(bytes: [u8], start: Int, lower: u64, upper: u64, length: Int) {
  require 1 <= length <= short_run
  require every i in 0..64 { has_bit(lower, i) == bit(bytes, start + i) }
  require every i in 0..64 { has_bit(upper, i) == bit(bytes, start + 32 + i) }

  claim every i in 0..32 {
    has_ones(lower, i, length) == is_run(bytes, start + i, length)
  }

  claim every i in 32..64 {
    has_ones(upper, i - 32, length) == is_run(bytes, start + i, length)
  }
}
