// Lemmas that tie the bits of bytes, words and rows to each other.

part of slot_set

proof fn bits_of_word(bytes: [u8], at: Int) {
  require 0 <= at, at + 8 <= bytes.size

  claim every i in 0..64 { has_bit(bytes.load_le64(at), i) == bit(bytes, 8 * at + i) }
}

proof fn bits_of_prefix(count: Int, k: Int) {
  require 0 <= count <= 256, 0 <= k < 4

  claim every i in 0..64 {
    has_bit(chunk_prefixes[4 * count + k], i) == (64 * k + i < count)
  }
}

proof fn gaps_of_word(bytes: [u8], start: Int, earlier: u64, word: u64, later: u64) {
  require every i in 0..64 { has_bit(earlier, i) == bit(bytes, start - 8 + i) }
  require every i in 0..64 { has_bit(word, i) == bit(bytes, start + i) }
  require every i in 0..64 { has_bit(later, i) == bit(bytes, start + 8 + i) }

  claim every i in 0..64 {
    has_bit(~word & ((word <<% 1) | (earlier >> 7)) & ((word >> 1) | (later <<% 7)), i)
      == is_lone_gap(bytes, start + i)
  }
}

proof fn changes_of_byte(bytes: [u8], at: Int, earlier: u8) {
  require 0 <= at < bytes.size, earlier == if at == 0 { 0 } else { bytes[at - 1] }

  claim every i in 0..8 {
    has_bit(bytes[at] ^ ((bytes[at] <<% 1) | (earlier >> 7)), i)
      == (bit(bytes, 8 * at + i) != bit(bytes, 8 * at + i - 1))
  }
}
