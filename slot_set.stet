// A set of slots, with one bit for each. Slot `n` is bit `n % 64` of word `n / 64`.

const word_bits = 64

// Sets are combined a block of words at a time. A block is 2,048 slots, or about a week, and fills
// eight of the sixteen AVX2 registers. Every set is padded to a whole number of blocks.
const block_words = 32

// A set is shifted a row of words at a time. A row is 512 slots, or two AVX2 registers.
const row_words = 8

type Block = [u64; block_words]
type BitIndex = Int where 0 <= it < word_bits

// The slots from `start` up to, but not including, `end`.
pub data Run { start: Size, end: Size } where start <= end

// A set of the slots below `size`. Every bit from `size` on is zero, so that no run of slots can
// continue past the end of the calendar.
pub type SlotSet { pub readonly size: Size, words: List<u64> } where words.size == words_for(size)

fn words_for(slots: Size) -> Size { slots.ceil_div(block_words * word_bits) * block_words }

pub fn SlotSet.empty(size: Size) -> SlotSet {
  SlotSet { size, words: List.filled(words_for(size), u64(0)) }
}

pub fn SlotSet.add(edit self, run: Run) {
  require run.end <= @size

  for at in run.start / word_bits..run.end.ceil_div(word_bits) { @words[at] |= run.mask(at) }
}

pub fn SlotSet.remove(edit self, run: Run) {
  require run.end <= @size

  for at in run.start / word_bits..run.end.ceil_div(word_bits) { @words[at] &= ~run.mask(at) }
}

// Returns the bits of word `at` that belong to the run.
fn Run.mask(self, at: Size) -> u64 {
  first_slot = at * word_bits
  bits_below(@end - first_slot) & ~bits_below(@start - first_slot)
}

fn bits_below(position: Int) -> u64 {
  if position <= 0 { return 0 }
  if position >= word_bits { return u64.max_value() }
  (u64(1) << position) - 1
}

// Returns each unbroken run of the set's slots, earliest first.
pub fn SlotSet.runs(self) -> List<Run> {
  var runs = List<Run>(), open_since: Size? = none, carry: u64 = 0
  for at, word in @words {
    // An edge is a slot that differs from the one before it, so it either opens a run or closes
    // one.
    var edges = word ^ ((word <<% 1) | carry)
    carry = word >> (word_bits - 1)

    while edges != 0 {
      slot = at * word_bits + edges.trailing_zeros()
      edges &= edges - 1
      if open_since.take() is some(start) {
        runs.push(Run { start, end: slot })
      } else {
        open_since = slot
      }
    }
  }

  if open_since is some(start) { runs.push(Run { start, end: @size }) }
  runs
}

// Returns the slots that are in every one of the sets. With no sets, that's all `size` of them.
pub fn intersection(size: Size, sets: [read SlotSet]) -> SlotSet {
  require sets.all(set => set.size == size)

  var common = SlotSet.empty(size)
  if sets.is_empty() {
    common.add(Run { start: 0, end: size })
  } else {
    intersect_words(sets.map(set => set.words[..]), edit common.words)
  }

  common
}

// Each block stays in registers while all the sets are combined into it, and is stored only once.
simd fn intersect_words(sets: [[u64]], edit out: [u64]) {
  for at in 0..out.size by block_words {
    var block: Block = [u64.max_value(); block_words]
    for index, words in sets {
      other = words[at..at + block_words]
      for k in 0..block_words { block[k] &= other[k] }

      // Once a block is empty, the other sets needn't be read. Asking after each costs too much.
      if index % 8 == 7 and is_all_zero(block) { break }
    }

    edit target = out[at..at + block_words]
    for k in 0..block_words { target[k] = block[k] }
  }
}

inline fn is_all_zero(block: Block) -> Bool {
  var bits: u64 = 0
  for k in 0..block_words { bits |= block[k] }
  bits == 0
}

// Keeps only the slots that begin `length` consecutive slots of the set. It takes about
// log2(length) passes over the words.
pub fn SlotSet.keep_run_starts(edit self, length: Size) {
  require length >= 1

  // Each slot that's left begins a run of `covered` slots. Two such runs, at most `covered` apart,
  // make one longer run. So the shift doubles, and the last one is shortened to land on `length`.
  var covered: Size = 1
  while covered < length {
    shift = min(covered, length - covered)
    and_shifted(edit @words, shift)
    covered += shift
  }
}

// Keeps bit `n` only if bit `n + shift` is set too. Bits past the last word count as zero. This can
// work in place because it goes forward, and never reads a word that it has already written.
simd fn and_shifted(edit words: [u64], shift: Size) {
  skip = shift / word_bits
  offset: BitIndex = shift % word_bits

  var at: Size = 0
  while at + skip + row_words < words.size {
    var row = [u64(0); row_words]
    for k in 0..row_words {
      row[k] = bits_from(words[at + skip + k], words[at + skip + k + 1], offset)
    }

    for k in 0..row_words { words[at + k] &= row[k] }
    at += row_words
  }

  // Less than a row is left before the shifted copy runs out.
  while at + skip < words.size {
    next = if at + skip + 1 < words.size { words[at + skip + 1] } else { 0 }
    words[at] &= bits_from(words[at + skip], next, offset)
    at += 1
  }

  words[at..].fill(0)
}

// Returns the 64 bits that begin at bit `offset` of `low`, and continue into `high`. The left shift
// takes two steps because it's by 64 when `offset` is 0.
inline fn bits_from(low: u64, high: u64, offset: BitIndex) -> u64 {
  (low >> offset) | ((high <<% 1) <<% (word_bits - 1 - offset))
}
