// Counts who's free in each slot.

part of slot_set

// How many of a group of sets have each slot. It keeps the slots that they all share up to date as
// sets come and go, without reading the other sets again.
//
// The counts are in binary, and `digits[n]` has the slots whose count has bit `n` set.
pub type Tally { set_count: Size, digits: List<SlotSet>, pub readonly common: SlotSet }

// Returns the tally of no sets, which have all `size` slots in common.
pub fn Tally.new(size: Size) -> Tally {
  Tally { set_count: 0, digits: [], common: SlotSet.full(size) }
}

pub fn Tally.add(edit self, set: SlotSet) {
  @set_count += 1
  if @digits.size < @set_count.bit_width() { @digits.push(SlotSet.empty(set.size)) }
  @replace(SlotSet.empty(set.size), set)
}

pub fn Tally.remove(edit self, set: SlotSet) {
  @set_count -= 1
  @replace(set, SlotSet.empty(set.size))
  if @digits.size > @set_count.bit_width() { @digits.pop() }
  if @set_count == 0 { @common = SlotSet.full(set.size) }
}

// Counts `after` in place of `before`, which is one of the group's sets.
pub fn Tally.replace(edit self, before: SlotSet, after: SlotSet) {
  recount(edit @digits, edit @common.bytes, before.bytes, after.bytes, @set_count)
}

// Follows the group's sets, when each is replaced by what `moved` returns.
pub fn Tally.move(edit self, moves: [Move], size: Size) {
  for edit digit in @digits { digit = digit.moved(moves, size) }
  @common = if @set_count == 0 { SlotSet.full(size) } else { @common.moved(moves, size) }
}

// Adds 1 to the count of each slot that's gained, and takes 1 from each that's lost. Then `common`
// has the slots whose count is `total`.
simd fn recount(edit digits: [SlotSet], edit common: [u8], before: [u8], after: [u8], total: Size) {
  require before.size == common.size, after.size == common.size

  var at: Size = 0
  while at + row_bytes <= common.size {
    gained = load_row(after, at)
    var carry = load_row(before, at), is_total: Row = [u64.max_value(); row_words]
    for k in 0..row_words { carry[k] ^= gained[k] }

    for place, edit digit in digits {
      wanted = if (total >> place) & 1 == 1 { u64.max_value() } else { 0 }
      var row = load_row(digit.bytes, at)
      for k in 0..row_words {
        row[k] ^= carry[k]

        // Adding carries on past a digit that became 0, and subtracting past one that became 1.
        carry[k] &= row[k] ^ gained[k]
        is_total[k] &= ~(row[k] ^ wanted)
      }

      store_row(edit digit.bytes, at, row)
    }

    store_row(edit common, at, is_total)
    at += row_bytes
  }
}
