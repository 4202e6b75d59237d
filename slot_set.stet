// A set of slots, with one bit for each. Slot `n` is bit `n % 8` of byte `n / 8`. The bits are kept
// as bytes so that a word of 64 can be read from any byte on.

import ./bounds { max_set_slots, max_set_words }
import ./edges { are_edges, in_runs, is_rising, runs_of_edges }

part slot_search, slot_runs, slot_packing, slot_tally
part proofs/slot_bits, proofs/slot_packing, proofs/slot_runs, proofs/slot_search, proofs/slot_tally

pub const word_bits = 64

// Sets are worked on a row at a time. A row is 512 slots, and fills one AVX-512 register or two
// AVX2 ones.
const row_words = 8
const row_bytes = 64

// Runs are painted and copied a chunk at a time. A chunk is 256 slots, which is most of a day.
const chunk_words = 4
const chunk_bytes = 32

type Row = [u64; row_words]
type BitIndex = Int where 0 <= it < word_bits

// The slots from `start` up to, but not including, `end`.
pub data Run { start: Size, end: Size } where start <= end

pub spec fn Run.holds(self, slot: Int) -> Bool { @start <= slot < @end }

pub fn Run.is_empty(self) -> Bool { @start == @end }

// A set of the slots below `size`.
pub type SlotSet { pub readonly size: Size, bytes: List<u8> } where bytes.size == bytes_for(size)
  // Every bit from `size` on is zero, so that no run of slots can continue past the calendar's end.
  claim are_below(@bytes, @size)

// There's a spare row at the end, so that a loop can read a little past the last slot.
fn bytes_for(slots: Size) -> Size { (slots.ceil_div(row_bytes * 8) + 1) * row_bytes }

// Whether the set has this slot. It's what every claim about a set is written in.
pub spec fn SlotSet.holds(self, slot: Int) -> Bool {
  claim if result { 0 <= slot < @size }

  bit(@bytes, slot)
}

spec fn are_below(bytes: [u8], end: Int) -> Bool {
  every n: Int {
    if bit(bytes, n) { n < end }
  }
}

spec fn bit(bytes: [u8], n: Int) -> Bool {
  opaque

  claim if result { 0 <= n < 8 * bytes.size }

  0 <= n < 8 * bytes.size and has_bit(bytes[n / 8], n % 8)
}

spec fn row_bit(row: Row, n: Int) -> Bool { 0 <= n < 512 and has_bit(row[n / 64], n % 64) }

inline fn store_byte(edit bytes: [u8], at: Size, byte: u8) {
  claim every n: Int {
    bit(bytes, n) == if 0 <= n - 8 * at < 8 { has_bit(byte, n - 8 * at) } else { bit(old bytes, n) }
  }

  bytes[at] = byte
}

inline fn add_to_byte(edit bytes: [u8], at: Size, byte: u8) {
  claim every n: Int {
    bit(bytes, n) == (bit(old bytes, n) or 0 <= n - 8 * at < 8 and has_bit(byte, n - 8 * at))
  }

  bytes[at] |= byte
}

inline fn load_word(bytes: [u8], at: Size) -> u64 {
  require at + 8 <= bytes.size

  claim every i in 0..64 { has_bit(result, i) == bit(bytes, 8 * at + i) }

  bytes.load_le64(at)
}

inline fn store_word(edit bytes: [u8], at: Size, word: u64) {
  require at + 8 <= bytes.size

  claim every n: Int {
    bit(bytes, n)
      == if 0 <= n - 8 * at < 64 { has_bit(word, n - 8 * at) } else { bit(old bytes, n) }
  }

  bytes.store_le64(at, word)
  proof bits_of_word(bytes, at)
}

inline fn load_row(bytes: [u8], at: Size) -> Row {
  require at + row_bytes <= bytes.size

  claim every n in 0..512 { row_bit(result, n) == bit(bytes, 8 * at + n) }

  var row: Row = [0; row_words]
  for k in 0..row_words { row[k] = load_word(bytes, at + 8 * k) }
  row
}

inline fn store_row(edit bytes: [u8], at: Size, row: Row) {
  require at + row_bytes <= bytes.size

  claim every n: Int {
    bit(bytes, n)
      == if 0 <= n - 8 * at < 512 { row_bit(row, n - 8 * at) } else { bit(old bytes, n) }
  }

  for k in 0..row_words {
    invariant every n: Int {
      bit(bytes, n)
        == if 0 <= n - 8 * at < 64 * k { row_bit(row, n - 8 * at) } else { bit(old bytes, n) }
    }

    store_word(edit bytes, at + 8 * k, row[k])
  }
}

pub fn SlotSet.empty(size: Size) -> SlotSet {
  claim result.size == size
  claim every slot: Int { not result.holds(slot) }

  SlotSet { size, bytes: List.filled(bytes_for(size), u8(0)) }
}

pub fn SlotSet.full(size: Size) -> SlotSet {
  claim result.size == size
  claim every slot: Int { result.holds(slot) == (0 <= slot < size) }

  var slots = SlotSet.empty(size)
  slots.add(Run { start: 0, end: size })
  slots
}

pub inline fn SlotSet.add(edit self, run: Run) {
  require run.end <= @size

  claim @size == old @size
  claim every slot: Int { @holds(slot) == ((old self).holds(slot) or run.holds(slot)) }

  @paint(run, u64.max_value())
}

pub inline fn SlotSet.remove(edit self, run: Run) {
  require run.end <= @size

  claim @size == old @size
  claim every slot: Int {
    @holds(slot) == ((old self).holds(slot) and not run.holds(slot))
  }

  @paint(run, 0)
}

// Row `n` of this table is a chunk whose first `n` bits are set.
const chunk_prefixes = List.filled_by((chunk_bytes * 8 + 1) * chunk_words, index => {
  count = index / chunk_words - index % chunk_words * word_bits
  if count >= word_bits { u64.max_value() } else { (u64(1) << max(count, 0)) - 1 }
})

// Gives the run's slots the bits of `value`. Most runs need only one chunk.
inline fn SlotSet.paint(edit self, run: Run, value: u64) {
  require run.end <= @size

  proved require value == 0 or value == u64.max_value()

  claim @size == old @size
  claim every slot: Int {
    @holds(slot) == if run.holds(slot) { value != 0 } else { (old self).holds(slot) }
  }

  var at: Size = run.start / 8, skipped: Size = run.start % 8
  loop {
    invariant skipped < 8 and run.start <= 8 * at + skipped <= run.end
    invariant every n: Int {
      bit(@bytes, n)
        == if run.start <= n < 8 * at + skipped { value != 0 } else { bit(old @bytes, n) }
    }

    reach: Size = run.end - 8 * at
    paint_chunk(edit @bytes, at, skipped, min(reach, chunk_bytes * 8), value)
    if reach <= chunk_bytes * 8 { break }
    (at, skipped) = (at + chunk_bytes, 0)
  }
}

// Paints bits `start..end` of the chunk that begins at byte `at`.
inline fn paint_chunk(edit bytes: [u8], at: Size, start: Size, end: Size, value: u64) {
  require start <= chunk_bytes * 8, end <= chunk_bytes * 8
  proved require value == 0 or value == u64.max_value()

  claim every n: Int {
    bit(bytes, n) == if start <= n - 8 * at < end { value != 0 } else { bit(old bytes, n) }
  }

  before = chunk_prefixes.chunk(start, chunk_words)
  upto = chunk_prefixes.chunk(end, chunk_words)

  var chunk = [u64(0); chunk_words]
  for k in 0..chunk_words {
    invariant every n in 0..64 * k {
      has_bit(chunk[n / 64], n % 64)
        == if start <= n < end { value != 0 } else { bit(bytes, 8 * at + n) }
    }

    proof {
      bits_of_prefix(start, k)
      bits_of_prefix(end, k)
    }

    mask = upto[k] & ~before[k]
    chunk[k] = (load_word(bytes, at + 8 * k) & ~mask) | (value & mask)
  }

  for k in 0..chunk_words {
    invariant every n: Int {
      bit(bytes, n)
        == if start <= n - 8 * at < min(end, 64 * k) { value != 0 } else { bit(old bytes, n) }
    }

    store_word(edit bytes, at + 8 * k, chunk[k])
  }
}

pub fn SlotSet.add_all(edit self, other: SlotSet) {
  require other.size == @size

  claim @size == old @size
  claim every slot: Int {
    @holds(slot) == ((old self).holds(slot) or other.holds(slot))
  }

  for at, byte in other.bytes { @bytes[at] |= byte }
}

pub fn SlotSet.remove_all(edit self, other: SlotSet) {
  require other.size == @size

  claim @size == old @size
  claim every slot: Int {
    @holds(slot) == ((old self).holds(slot) and not other.holds(slot))
  }

  for at, byte in other.bytes { @bytes[at] &= ~byte }
}

pub fn SlotSet.keep_only(edit self, other: SlotSet) {
  require other.size == @size

  claim @size == old @size
  claim every slot: Int {
    @holds(slot) == ((old self).holds(slot) and other.holds(slot))
  }

  for at, byte in other.bytes { @bytes[at] &= byte }
}

pub spec fn SlotSet.changes_at(self, slot: Int) -> Bool { @holds(slot) != @holds(slot - 1) }

// Adds each slot at which one of the other set's runs starts, and each that comes just after one.
// The other set can't have the last slot, since there's none after that.
pub simd fn SlotSet.add_changes(edit self, other: SlotSet) {
  require other.size == @size
  proved require not other.holds(@size - 1)

  claim @size == old @size
  claim every slot: Int {
    @holds(slot) == ((old self).holds(slot) or other.changes_at(slot))
  }

  proof changes_of_byte(other.bytes, 0, 0)
  add_to_byte(edit @bytes, 0, other.bytes[0] ^ (other.bytes[0] <<% 1))
  for at in 1..@bytes.size {
    invariant every n: Int {
      bit(@bytes, n) == (bit(old @bytes, n) or n < 8 * at and other.changes_at(n))
    }

    byte = other.bytes[at]
    proof changes_of_byte(other.bytes, at, other.bytes[at - 1])
    add_to_byte(edit @bytes, at, byte ^ ((byte <<% 1) | (other.bytes[at - 1] >> 7)))
  }
}

// Returns the set's first slot from `start` on, or `size` if it has none there.
pub inline fn SlotSet.first_from(self, start: Size) -> Size {
  claim result == @size or result >= start and @holds(result)
  claim every slot in start..result { not @holds(slot) }

  var at = start
  while at < @size {
    invariant at >= start and every slot in start..at { not @holds(slot) }

    word = load_word(@bytes, at / 8) >> (at % 8)
    if word != 0 { return at + word.trailing_zeros() }
    at += word_bits - at % 8
  }

  @size
}

pub fn SlotSet.has(self, slot: Int) -> Bool {
  claim result == @holds(slot)

  0 <= slot < @size and (@bytes[slot / 8] >> (slot % 8)) & 1 == 1
}

pub simd fn SlotSet.is_empty(self) -> Bool {
  claim result == every slot: Int { not @holds(slot) }

  var bits: u8 = 0
  for byte in @bytes { bits |= byte }
  bits == 0
}

spec fn is_lone_gap(bytes: [u8], n: Int) -> Bool {
  bit(bytes, n - 1) and not bit(bytes, n) and bit(bytes, n + 1)
}

// Returns the slots that aren't in the set, though both of their neighbors are.
pub simd fn SlotSet.lone_gaps(self) -> SlotSet {
  claim result.size == @size
  claim every slot: Int {
    result.holds(slot) == (@holds(slot - 1) and not @holds(slot) and @holds(slot + 1))
  }

  var gaps = SlotSet.empty(@size)
  first = @bytes[0]
  prove every i in 0..8 { bit(@bytes, i) == has_bit(first, i) }
    and bit(@bytes, 8) == has_bit(@bytes[1], 0)
  store_byte(edit gaps.bytes, 0, ~first & (first <<% 1) & ((first >> 1) | (@bytes[1] <<% 7)))

  // The rows begin at the second byte, so that each word has one before it.
  for at in 1..@bytes.size - row_bytes by row_bytes {
    invariant every n: Int {
      bit(gaps.bytes, n) == (n < 8 * at and is_lone_gap(@bytes, n))
    }

    var row = load_row(@bytes, at)
    earlier = load_row(@bytes, at - 1)
    later = load_row(@bytes, at + 1)
    for k in 0..row_words {
      invariant every n in 0..64 * k { row_bit(row, n) == is_lone_gap(@bytes, 8 * at + n) }

      proof gaps_of_word(@bytes, 8 * at + 64 * k, earlier[k], row[k], later[k])
      row[k] = ~row[k] & ((row[k] <<% 1) | (earlier[k] >> 7)) & ((row[k] >> 1) | (later[k] <<% 7))
    }

    store_row(edit gaps.bytes, at, row)
  }

  gaps
}
