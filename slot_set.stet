// A set of slots, with one bit for each. Slot `n` is bit `n % 8` of byte `n / 8`. The bits are kept
// as bytes so that a word of 64 can be read from any byte on.

import masks

pub const word_bits = 64

// Sets are worked on a row at a time. A row is 512 slots, and fills one AVX-512 register or two
// AVX2 ones.
const row_words = 8
const row_bytes = 64

// Runs are painted and copied a chunk at a time. A chunk is 256 slots, which is most of a day.
const chunk_words = 4
const chunk_bytes = 32

// A run of up to this many slots that begins in a word's lower half ends in the same word.
const short_run = 32

type Row = [u64; row_words]
type BitIndex = Int where 0 <= it < word_bits

// The slots from `start` up to, but not including, `end`.
pub data Run { start: Size, end: Size } where start <= end

pub fn Run.is_empty(self) -> Bool { @start == @end }

// A set of the slots below `size`. Every bit from `size` on is zero, so that no run of slots can
// continue past the end of the calendar.
pub type SlotSet { pub readonly size: Size, bytes: List<u8> } where bytes.size == bytes_for(size)

// There's a spare row at the end, so that a loop can read a little past the last slot.
fn bytes_for(slots: Size) -> Size { (slots.ceil_div(row_bytes * 8) + 1) * row_bytes }

inline fn load_row(bytes: [u8], at: Size) -> Row {
  require at + row_bytes <= bytes.size

  var row: Row = [0; row_words]
  for k in 0..row_words { row[k] = bytes.load_le64(at + 8 * k) }
  row
}

inline fn store_row(edit bytes: [u8], at: Size, row: Row) {
  require at + row_bytes <= bytes.size

  for k in 0..row_words { bytes.store_le64(at + 8 * k, row[k]) }
}

pub fn SlotSet.empty(size: Size) -> SlotSet {
  SlotSet { size, bytes: List.filled(bytes_for(size), u8(0)) }
}

pub fn SlotSet.full(size: Size) -> SlotSet {
  var slots = SlotSet.empty(size)
  slots.add(Run { start: 0, end: size })
  slots
}

pub inline fn SlotSet.add(edit self, run: Run) {
  require run.end <= @size

  @paint(run, u64.max_value())
}

pub inline fn SlotSet.remove(edit self, run: Run) {
  require run.end <= @size

  @paint(run, 0)
}

// Row `n` of this table is a chunk whose first `n` bits are set.
const chunk_prefixes = List.filled_by((chunk_bytes * 8 + 1) * chunk_words, index => {
  count = index / chunk_words - index % chunk_words * word_bits
  if count >= word_bits { u64.max_value() } else { (u64(1) << max(count, 0)) - 1 }
})

// Gives the run's slots the bits of `value`. Most runs need only one chunk.
inline fn SlotSet.paint(edit self, run: Run, value: u64) {
  require run.end <= @size

  var at: Size = run.start / 8, skipped: Size = run.start % 8
  loop {
    reach: Size = run.end - 8 * at
    before = chunk_prefixes.chunk(skipped, chunk_words)
    upto = chunk_prefixes.chunk(min(reach, chunk_bytes * 8), chunk_words)

    var chunk = [u64(0); chunk_words]
    for k in 0..chunk_words {
      mask = upto[k] & ~before[k]
      chunk[k] = (@bytes.load_le64(at + 8 * k) & ~mask) | (value & mask)
    }

    for k in 0..chunk_words { @bytes.store_le64(at + 8 * k, chunk[k]) }
    if reach <= chunk_bytes * 8 { break }
    (at, skipped) = (at + chunk_bytes, 0)
  }
}

pub fn SlotSet.add_all(edit self, other: SlotSet) {
  require other.size == @size

  for at, byte in other.bytes { @bytes[at] |= byte }
}

pub fn SlotSet.remove_all(edit self, other: SlotSet) {
  require other.size == @size

  for at, byte in other.bytes { @bytes[at] &= ~byte }
}

pub fn SlotSet.has(self, slot: Int) -> Bool {
  0 <= slot < @size and (@bytes[slot / 8] >> (slot % 8)) & 1 == 1
}

pub simd fn SlotSet.is_empty(self) -> Bool {
  var bits: u8 = 0
  for byte in @bytes { bits |= byte }
  bits == 0
}

// Returns the slots that aren't in the set, though both of their neighbors are.
pub simd fn SlotSet.lone_gaps(self) -> SlotSet {
  var gaps = SlotSet.empty(@size)
  first = @bytes[0]
  gaps.bytes[0] = ~first & (first <<% 1) & ((first >> 1) | (@bytes[1] <<% 7))

  // The rows begin at the second byte, so that each word has one before it.
  for at in 1..@bytes.size - row_bytes by row_bytes {
    var row = load_row(@bytes, at)
    earlier = load_row(@bytes, at - 1)
    later = load_row(@bytes, at + 1)
    for k in 0..row_words {
      row[k] = ~row[k] & ((row[k] <<% 1) | (earlier[k] >> 7)) & ((row[k] >> 1) | (later[k] <<% 7))
    }

    store_row(edit gaps.bytes, at, row)
  }

  gaps
}

// Returns each unbroken run of the set's slots, earliest first.
pub fn SlotSet.runs(self) -> List<Run> {
  edges = (copy self).into_edges()
  List.filled_by(edges.size / 2, n => Run { start: edges[2 * n], end: edges[2 * n + 1] })
}

// Returns the start and then the end of each unbroken run, earliest first. The numbers fit in 32
// bits, since the longest calendar that Moments can span has under four billion slots.
pub simd fn SlotSet.into_edges(take self) -> List<u32> {
  require @size <= 4_000_000_000

  // No slot comes before the first, so if it's in the set, the list begins with an extra 0.
  var bytes = take @bytes, done: Size = Int(bytes[0] & 1)

  // Each slot is replaced with a mark that says whether it differs from the next.
  var marked_words = flag_for_each_word(bytes)
  for number in 0..bytes.size / row_bytes - 1 {
    var row = load_row(bytes, number * row_bytes)
    next = load_row(bytes, number * row_bytes + 8)
    for k in 0..row_words { row[k] ^= bits_from(row[k], next[k], 1) }
    store_row(edit bytes, number * row_bytes, row)
    marked_words[number] = flags_of(k => row[k] != 0)
  }

  // A branch for each edge would be mispredicted too often. So each word has room for two, and
  // writes them whether or not it has that many. The next word overwrites the excess.
  var edges = List.filled(done + 2 * count_flags(marked_words), u32(0))
  each_flag(marked_words, word => {
    var marks = bytes.load_le64(8 * word), at = done
    done += marks.count_ones()
    loop {
      edit pair = edges[at..at + 2]
      for k in 0..2 {
        pair[k] = u32(word * word_bits + marks.trailing_zeros() + 1)
        marks &= marks -% 1
      }

      if marks == 0 { break }
      edges.grow_by(2, 0)
      at += 2
    }
  })

  edges.truncate(done)
  edges
}

// Returns the set without the words that have none of its slots, nor the slot after one, and the
// numbers of the words that are left. It returns none if that wouldn't save a quarter of them.
pub simd fn SlotSet.without_empty_words(self) -> (SlotSet, List<u32>)? {
  var needed = flag_for_each_word(@bytes), carry: u8 = 0
  for number in 0..@bytes.size / row_bytes {
    row = load_row(@bytes, number * row_bytes)
    with_last_slot = flags_of(k => row[k] >= 1 << 63)
    needed[number] = flags_of(k => row[k] != 0) | (with_last_slot <<% 1) | carry
    carry = with_last_slot >> 7
  }

  count = count_flags(needed)
  if count * word_bits > @size / 4 * 3 { return none }

  var kept = SlotSet.empty(count * word_bits), numbers = List<u32>()
  numbers.reserve_exact(count)
  each_flag(needed, word => {
    kept.bytes.store_le64(8 * numbers.size, @bytes.load_le64(8 * word))
    numbers.push(u32(word))
  })

  (kept, numbers)
}

// Returns a clear bit for each word. They're written a byte at a time, and read a word at a time.
inline fn flag_for_each_word(bytes: [u8]) -> List<u8> {
  List.filled(bytes.size / row_bytes + 7, u8(0))
}

// Returns a bit for each word of a row.
inline fn flags_of(is_set: fn(Int) -> Bool) -> u8 {
  var flags: u8 = 0
  for k in 0..row_words {
    flags |= if is_set(k) { u8(1) << k } else { 0 }
  }

  flags
}

inline fn count_flags(flags: [u8]) -> Size {
  var count: Size = 0
  for group in 0..flags.size / 8 { count += flags.load_le64(8 * group).count_ones() }
  count
}

inline fn each_flag(flags: [u8], visit: fn(Size)) {
  for group in 0..flags.size / 8 {
    var bits = flags.load_le64(8 * group)
    while bits != 0 {
      visit(group * word_bits + bits.trailing_zeros())
      bits &= bits - 1
    }
  }
}

// Returns the slots that are in every one of the sets, or none if there aren't any.
pub fn intersection(sets: [read SlotSet]) -> SlotSet? {
  require not sets.is_empty()

  var common = copy sets[0]
  last = sets.size - 1
  if last == 0 and common.is_empty() { return none }

  for next in 1..sets.size by 4 {
    // The last group may be short, and then it has its last set more than once.
    has_slots = and_four(
      edit common.bytes,
      sets[next].bytes,
      sets[min(next + 1, last)].bytes,
      sets[min(next + 2, last)].bytes,
      sets[min(next + 3, last)].bytes,
    )
    if not has_slots { return none }
  }

  common
}

// Keeps the bits that all four of the others have too, and says whether any are left.
simd fn and_four(edit common: [u8], a: [u8], b: [u8], c: [u8], d: [u8]) -> Bool {
  require a.size == common.size, b.size == common.size
  require c.size == common.size, d.size == common.size

  var left: Row = [0; row_words], at: Size = 0
  while at + row_bytes <= common.size {
    var row = load_row(common, at)
    for k in 0..row_words {
      word = at + 8 * k
      row[k] &= a.load_le64(word) & b.load_le64(word) & c.load_le64(word) & d.load_le64(word)
      left[k] |= row[k]
    }

    store_row(edit common, at, row)
    at += row_bytes
  }

  var bits: u64 = 0
  for k in 0..row_words { bits |= left[k] }
  bits != 0
}

// Keeps only the slots that begin `length` consecutive slots of the set. It takes about
// log2(length) shifts.
pub fn SlotSet.keep_run_starts(edit self, length: Size) {
  require length >= 1

  // Each slot that's left begins a run of `covered` slots. Two such runs, at most `covered` apart,
  // make one longer run. So the shift doubles, and the last one is shortened to land on `length`.
  var covered: Size = min(length, short_run)
  keep_short_run_starts(edit @bytes, covered)
  while covered < length {
    shift = min(covered, length - covered)
    and_shifted(edit @bytes, shift)
    covered += shift
  }
}

// Makes the first shifts in one pass, in registers. A short run that begins in a word's lower half
// lies within that word, and one that begins in its upper half lies within the word that's read
// from four bytes further on. So no bits have to be carried between lanes.
simd fn keep_short_run_starts(edit bytes: [u8], length: Size) {
  require 1 <= length <= short_run

  var at: Size = 0
  while at + 2 * row_bytes <= bytes.size {
    var lower = load_row(bytes, at), upper = load_row(bytes, at + 4)
    for k in 0..row_words {
      lower[k] =
        (run_starts(lower[k], length) & 0xffff_ffff) | (run_starts(upper[k], length) <<% 32)
    }

    store_row(edit bytes, at, lower)
    at += row_bytes
  }
}

// Returns the bits that begin `length` consecutive ones. Once `length` is reached, the shifts that
// are left are by 0, and change nothing.
inline fn run_starts(word: u64, length: Size) -> u64 {
  require 1 <= length <= short_run

  var starts = word
  starts &= starts >> (length - 1).clamp(0, 1)
  starts &= starts >> (length - 2).clamp(0, 2)
  starts &= starts >> (length - 4).clamp(0, 4)
  starts &= starts >> (length - 8).clamp(0, 8)
  starts & (starts >> (length - 16).clamp(0, 16))
}

// Keeps bit `n` only if bit `n + shift` is set too. Bits past the last word count as zero. This can
// work in place because it goes forward, and never reads a word that it has already written.
simd fn and_shifted(edit bytes: [u8], shift: Size) {
  skip = shift / word_bits * 8
  offset: BitIndex = shift % word_bits

  var at: Size = 0
  while at + skip + row_bytes + 8 <= bytes.size {
    var row = load_row(bytes, at)
    low = load_row(bytes, at + skip)
    high = load_row(bytes, at + skip + 8)
    for k in 0..row_words { row[k] &= bits_from(low[k], high[k], offset) }
    store_row(edit bytes, at, row)
    at += row_bytes
  }

  // Less than a row is left before the shifted copy runs out.
  while at + skip + 8 <= bytes.size {
    low = bytes.load_le64(at + skip)
    high = if at + skip + 16 <= bytes.size { bytes.load_le64(at + skip + 8) } else { 0 }
    bytes.store_le64(at, bytes.load_le64(at) & bits_from(low, high, offset))
    at += 8
  }

  bytes[at..].fill(0)
}

// Returns the 64 bits that begin at bit `offset` of `low`, and continue into `high`. The left shift
// takes two steps because it's by 64 when `offset` is 0.
inline fn bits_from(low: u64, high: u64, offset: BitIndex) -> u64 {
  (low >> offset) | ((high <<% 1) <<% (word_bits - 1 - offset))
}

// Slots are packed a cell at a time (layout.stet). A cell is one byte.
pub const cell_slots = 8

// Takes `count` cells from one position to another.
pub data Move { from: u32, to: u32, count: u32 }

// The count includes the cell of the slot after the last.
pub fn cells_for(slots: Size) -> Size { slots / cell_slots + 1 }

// Returns the numbers of the cells that have one of the set's slots, or the slot after one.
pub simd fn SlotSet.cells_needed(self) -> SlotSet {
  var cells = SlotSet.empty(cells_for(@size)), carry: u64 = 0
  for row in 0..@bytes.size / row_bytes {
    bytes = @bytes[row * row_bytes..(row + 1) * row_bytes]
    used = masks.bitmask_x64(k => bytes[k] != 0)
    with_last_slot = masks.bitmask_x64(k => bytes[k] >= 0x80)
    cells.bytes.store_le64(row * 8, used | (with_last_slot <<% 1) | carry)
    carry = with_last_slot >> 63
  }

  cells
}

// Returns a set of `size` slots that has only the moved cells. The moves have to be in order.
pub simd fn SlotSet.moved(self, moves: [Move], size: Size) -> SlotSet {
  var result = SlotSet.empty(size), end: Size = 0
  for move in moves {
    // Copying whole chunks is faster than copying an exact size. The excess has to be cleared,
    // unless the next move overwrites it.
    var from: Size = move.from, to: Size = move.to
    if to != end { result.bytes[end..end + chunk_bytes].fill(0) }

    end = to + move.count
    loop {
      result.bytes[to..to + chunk_bytes].copy_from(@bytes[from..from + chunk_bytes])
      (from, to) = (from + chunk_bytes, to + chunk_bytes)
      if to >= end { break }
    }
  }

  result.bytes[end..end + chunk_bytes].fill(0)
  result
}

// How many of a group of sets have each slot. It keeps the slots that they all share up to date as
// sets come and go, without reading the other sets again.
//
// The counts are in binary, and `digits[n]` has the slots whose count has bit `n` set.
pub type Tally { set_count: Size, digits: List<SlotSet>, pub readonly common: SlotSet }

// Returns the tally of no sets, which have all `size` slots in common.
pub fn Tally.new(size: Size) -> Tally {
  Tally { set_count: 0, digits: [], common: SlotSet.full(size) }
}

pub fn Tally.add(edit self, set: SlotSet) {
  @set_count += 1
  if @digits.size < @set_count.bit_width() { @digits.push(SlotSet.empty(set.size)) }
  @replace(SlotSet.empty(set.size), set)
}

pub fn Tally.remove(edit self, set: SlotSet) {
  @set_count -= 1
  @replace(set, SlotSet.empty(set.size))
  if @digits.size > @set_count.bit_width() { @digits.pop() }
  if @set_count == 0 { @common = SlotSet.full(set.size) }
}

// Counts `after` in place of `before`, which is one of the group's sets.
pub fn Tally.replace(edit self, before: SlotSet, after: SlotSet) {
  recount(edit @digits, edit @common.bytes, before.bytes, after.bytes, @set_count)
}

// Follows the group's sets, when each is replaced by what `moved` returns.
pub fn Tally.move(edit self, moves: [Move], size: Size) {
  for edit digit in @digits { digit = digit.moved(moves, size) }
  @common = if @set_count == 0 { SlotSet.full(size) } else { @common.moved(moves, size) }
}

// Adds 1 to the count of each slot that's gained, and takes 1 from each that's lost. Then `common`
// has the slots whose count is `total`.
simd fn recount(edit digits: [SlotSet], edit common: [u8], before: [u8], after: [u8], total: Size) {
  require before.size == common.size, after.size == common.size

  var at: Size = 0
  while at + row_bytes <= common.size {
    gained = load_row(after, at)
    var carry = load_row(before, at), is_total: Row = [u64.max_value(); row_words]
    for k in 0..row_words { carry[k] ^= gained[k] }

    for place, edit digit in digits {
      wanted = if (total >> place) & 1 == 1 { u64.max_value() } else { 0 }
      var row = load_row(digit.bytes, at)
      for k in 0..row_words {
        row[k] ^= carry[k]

        // Adding carries on past a digit that became 0, and subtracting past one that became 1.
        carry[k] &= row[k] ^ gained[k]
        is_total[k] &= ~(row[k] ^ wanted)
      }

      store_row(edit digit.bytes, at, row)
    }

    store_row(edit common, at, is_total)
    at += row_bytes
  }
}
