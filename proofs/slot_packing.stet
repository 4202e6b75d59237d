// Lemmas about packing.

part of slot_set

proof fn ends_of_byte(bytes: [u8], at: Int) {
  require 0 <= at < bytes.size

  claim (bytes[at] >= 0x80) == bit(bytes, 8 * at + 7)
  claim (bytes[at] != 0) == has_any(bytes, 8 * at, 8 * at + 8)
}

spec fn needs_word(bytes: [u8], word: Int) -> Bool {
  bit(bytes, 64 * word - 1) or has_any(bytes, 64 * word, 64 * word + 64)
}

pub spec fn has_number(numbers: [u32], wanted: Int) -> Bool {
  any number in numbers { number == wanted }
}

spec fn has_words(kept: [u8], bytes: [u8], numbers: [u32]) -> Bool {
  every n: Int {
    bit(kept, n) == (0 <= n < 64 * numbers.size and bit(bytes, 64 * numbers[n / 64] + n % 64))
  }
}

spec fn lists_flags(numbers: [u32], flags: [u8], end: Int) -> Bool {
  is_rising(numbers)
    and (every number in numbers { number < end and bit(flags, number) })
    and every word in 0..end {
      if bit(flags, word) { has_number(numbers, word) }
    }
}
