// Lemmas about packing.

part of slot_set

proof fn ends_of_byte(bytes: [u8], at: Int) {
  require 0 <= at < bytes.size

  claim (bytes[at] >= 0x80) == bit(bytes, 8 * at + 7)
  claim (bytes[at] != 0) == has_any(bytes, 8 * at, 8 * at + 8)

  prove every i in 0..8 { bit(bytes, 8 * at + i) == has_bit(bytes[at], i) }
}
