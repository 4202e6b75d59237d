// A set of slots, with one bit for each. Slot `n` is bit `n % 64` of word `n / 64`.

const word_bits = 64

// Sets are combined a block of words at a time. A block is 2,048 slots, or about a week, and fills
// eight of the sixteen AVX2 registers. Every set is padded to a whole number of blocks.
const block_words = 32

type Block = [u64; block_words]

// The slots from `start` up to, but not including, `end`.
pub data Run { start: Size, end: Size } where start <= end

// A set of the slots below `size`. Every bit from `size` on is zero, so that no run of slots can
// continue past the end of the calendar.
pub type SlotSet { pub readonly size: Size, words: List<u64> } where words.size == words_for(size)

fn words_for(slots: Size) -> Size { slots.ceil_div(block_words * word_bits) * block_words }

pub fn SlotSet.empty(size: Size) -> SlotSet {
  SlotSet { size, words: List.filled(words_for(size), u64(0)) }
}

pub fn SlotSet.add(edit self, run: Run) {
  require run.end <= @size

  for at in run.start / word_bits..run.end.ceil_div(word_bits) { @words[at] |= run.mask(at) }
}

pub fn SlotSet.remove(edit self, run: Run) {
  require run.end <= @size

  for at in run.start / word_bits..run.end.ceil_div(word_bits) { @words[at] &= ~run.mask(at) }
}

// Returns the bits of word `at` that belong to the run.
fn Run.mask(self, at: Size) -> u64 {
  first_slot = at * word_bits
  bits_below(@end - first_slot) & ~bits_below(@start - first_slot)
}

fn bits_below(position: Int) -> u64 {
  if position <= 0 { return 0 }
  if position >= word_bits { return u64.max_value() }
  (u64(1) << position) - 1
}

// Returns each unbroken run of the set's slots, earliest first.
pub fn SlotSet.runs(self) -> List<Run> {
  var runs = List<Run>(), open_since: Size? = none, carry: u64 = 0
  for at, word in @words {
    // An edge is a slot that differs from the one before it, so it either opens a run or closes
    // one.
    var edges = word ^ ((word <<% 1) | carry)
    carry = word >> (word_bits - 1)

    while edges != 0 {
      slot = at * word_bits + edges.trailing_zeros()
      edges &= edges - 1
      if open_since.take() is some(start) {
        runs.push(Run { start, end: slot })
      } else {
        open_since = slot
      }
    }
  }

  if open_since is some(start) { runs.push(Run { start, end: @size }) }
  runs
}

// Returns the slots that are in every one of the sets. With no sets, that's all `size` of them.
pub fn intersection(size: Size, sets: [read SlotSet]) -> SlotSet {
  require sets.all(set => set.size == size)

  var common = SlotSet.empty(size)
  if sets.is_empty() {
    common.add(Run { start: 0, end: size })
  } else {
    intersect_words(sets.map(set => set.words[..]), edit common.words)
  }

  common
}

// Each block stays in registers while all the sets are combined into it, and is stored only once.
simd fn intersect_words(sets: [[u64]], edit out: [u64]) {
  for at in 0..out.size by block_words {
    var block: Block = [u64.max_value(); block_words]
    for index, words in sets {
      other = words[at..at + block_words]
      for k in 0..block_words { block[k] &= other[k] }

      // Once a block is empty, the other sets needn't be read. Asking after each costs too much.
      if index % 8 == 7 and is_all_zero(block) { break }
    }

    edit target = out[at..at + block_words]
    for k in 0..block_words { target[k] = block[k] }
  }
}

inline fn is_all_zero(block: Block) -> Bool {
  var bits: u64 = 0
  for k in 0..block_words { bits |= block[k] }
  bits == 0
}
