// A set of slots, with one bit for each. Slot `n` is bit `n % 8` of byte `n / 8`. The bits are kept
// as bytes so that a word of 64 can be read from any byte on.

part slot_search, slot_runs, slot_packing, slot_tally

pub const word_bits = 64

// Sets are worked on a row at a time. A row is 512 slots, and fills one AVX-512 register or two
// AVX2 ones.
const row_words = 8
const row_bytes = 64

// Runs are painted and copied a chunk at a time. A chunk is 256 slots, which is most of a day.
const chunk_words = 4
const chunk_bytes = 32

type Row = [u64; row_words]
type BitIndex = Int where 0 <= it < word_bits

// The slots from `start` up to, but not including, `end`.
pub data Run { start: Size, end: Size } where start <= end

pub fn Run.is_empty(self) -> Bool { @start == @end }

// A set of the slots below `size`. Every bit from `size` on is zero, so that no run of slots can
// continue past the end of the calendar.
pub type SlotSet { pub readonly size: Size, bytes: List<u8> } where bytes.size == bytes_for(size)

// There's a spare row at the end, so that a loop can read a little past the last slot.
fn bytes_for(slots: Size) -> Size { (slots.ceil_div(row_bytes * 8) + 1) * row_bytes }

inline fn load_row(bytes: [u8], at: Size) -> Row {
  require at + row_bytes <= bytes.size

  var row: Row = [0; row_words]
  for k in 0..row_words { row[k] = bytes.load_le64(at + 8 * k) }
  row
}

inline fn store_row(edit bytes: [u8], at: Size, row: Row) {
  require at + row_bytes <= bytes.size

  for k in 0..row_words { bytes.store_le64(at + 8 * k, row[k]) }
}

pub fn SlotSet.empty(size: Size) -> SlotSet {
  SlotSet { size, bytes: List.filled(bytes_for(size), u8(0)) }
}

pub fn SlotSet.full(size: Size) -> SlotSet {
  var slots = SlotSet.empty(size)
  slots.add(Run { start: 0, end: size })
  slots
}

pub inline fn SlotSet.add(edit self, run: Run) {
  require run.end <= @size

  @paint(run, u64.max_value())
}

pub inline fn SlotSet.remove(edit self, run: Run) {
  require run.end <= @size

  @paint(run, 0)
}

// Row `n` of this table is a chunk whose first `n` bits are set.
const chunk_prefixes = List.filled_by((chunk_bytes * 8 + 1) * chunk_words, index => {
  count = index / chunk_words - index % chunk_words * word_bits
  if count >= word_bits { u64.max_value() } else { (u64(1) << max(count, 0)) - 1 }
})

// Gives the run's slots the bits of `value`. Most runs need only one chunk.
inline fn SlotSet.paint(edit self, run: Run, value: u64) {
  require run.end <= @size

  var at: Size = run.start / 8, skipped: Size = run.start % 8
  loop {
    reach: Size = run.end - 8 * at
    before = chunk_prefixes.chunk(skipped, chunk_words)
    upto = chunk_prefixes.chunk(min(reach, chunk_bytes * 8), chunk_words)

    var chunk = [u64(0); chunk_words]
    for k in 0..chunk_words {
      mask = upto[k] & ~before[k]
      chunk[k] = (@bytes.load_le64(at + 8 * k) & ~mask) | (value & mask)
    }

    for k in 0..chunk_words { @bytes.store_le64(at + 8 * k, chunk[k]) }
    if reach <= chunk_bytes * 8 { break }
    (at, skipped) = (at + chunk_bytes, 0)
  }
}

pub fn SlotSet.add_all(edit self, other: SlotSet) {
  require other.size == @size

  for at, byte in other.bytes { @bytes[at] |= byte }
}

pub fn SlotSet.remove_all(edit self, other: SlotSet) {
  require other.size == @size

  for at, byte in other.bytes { @bytes[at] &= ~byte }
}

pub fn SlotSet.has(self, slot: Int) -> Bool {
  0 <= slot < @size and (@bytes[slot / 8] >> (slot % 8)) & 1 == 1
}

pub simd fn SlotSet.is_empty(self) -> Bool {
  var bits: u8 = 0
  for byte in @bytes { bits |= byte }
  bits == 0
}

// Returns the slots that aren't in the set, though both of their neighbors are.
pub simd fn SlotSet.lone_gaps(self) -> SlotSet {
  var gaps = SlotSet.empty(@size)
  first = @bytes[0]
  gaps.bytes[0] = ~first & (first <<% 1) & ((first >> 1) | (@bytes[1] <<% 7))

  // The rows begin at the second byte, so that each word has one before it.
  for at in 1..@bytes.size - row_bytes by row_bytes {
    var row = load_row(@bytes, at)
    earlier = load_row(@bytes, at - 1)
    later = load_row(@bytes, at + 1)
    for k in 0..row_words {
      row[k] = ~row[k] & ((row[k] <<% 1) | (earlier[k] >> 7)) & ((row[k] >> 1) | (later[k] <<% 7))
    }

    store_row(edit gaps.bytes, at, row)
  }

  gaps
}
