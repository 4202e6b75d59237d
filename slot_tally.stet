// Counts who's free in each slot.

part of slot_set

// How many of a group of sets have each slot. It keeps the slots that they all share up to date as
// sets come and go, without reading the other sets again.
//
// The counts are in binary, and `digits[power]` has the slots whose count has that bit set.
pub type Tally { pub readonly set_count: Size, digits: List<SlotSet>, pub readonly common: SlotSet }
  claim @digits.size == @set_count.bit_width()
  claim every digit in @digits { digit.size == @common.size }
  claim every slot: Int { count_from(@digits, 0, slot) <= @set_count }
  claim every slot in 0..@common.size {
    @common.holds(slot) == (count_from(@digits, 0, slot) == @set_count)
  }

// How many of the group's sets have this slot.
pub spec fn Tally.count(self, slot: Int) -> Int { count_from(@digits, 0, slot) }

// Whether the counts allow for this to be one of the group's sets.
pub spec fn Tally.may_include(self, set: SlotSet) -> Bool {
  set.size == @common.size
    and @set_count > 0
    and every slot: Int { 0 <= @count(slot) - Int(set.holds(slot)) < @set_count }
}

// Returns the tally of no sets, which have all `size` slots in common.
pub fn Tally.new(size: Size) -> Tally {
  claim result.set_count == 0 and result.common.size == size
  claim every slot: Int { result.count(slot) == 0 }

  Tally { set_count: 0, digits: [], common: SlotSet.full(size) }
}

pub fn Tally.add(edit self, set: SlotSet) {
  proved require set.size == @common.size and @set_count < 1 << 48

  claim @set_count == old @set_count + 1 and @common.size == old @common.size
  claim every slot: Int {
    @count(slot) == (old self).count(slot) + Int(set.holds(slot))
  }

  @set_count += 1
  if @digits.size < @set_count.bit_width() {
    @digits.push(SlotSet.empty(set.size))
    prove every slot: Int {
      count_from(@digits, 0, slot) == count_from(old @digits, 0, slot)
    }
  }

  recount(edit @digits, edit @common, SlotSet.empty(set.size), set, @set_count)
}

pub fn Tally.remove(edit self, set: SlotSet) {
  proved require @may_include(set)

  claim @set_count == old @set_count - 1 and @common.size == old @common.size
  claim every slot: Int {
    @count(slot) == (old self).count(slot) - Int(set.holds(slot))
  }

  if @set_count == 1 {
    self = Tally(set.size)
    return
  }

  @set_count -= 1
  recount(edit @digits, edit @common, set, SlotSet.empty(set.size), @set_count)
  spec with_top = @digits
  if @digits.size > @set_count.bit_width() {
    @digits.pop()
    prove every slot: Int {
      count_from(@digits, 0, slot) == count_from(with_top, 0, slot)
    } by {
      top_digit(with_top, 0, slot)
    }
  }
}

// Counts `after` in place of `before`, which is one of the group's sets.
pub fn Tally.replace(edit self, before: SlotSet, after: SlotSet) {
  proved require @may_include(before) and after.size == @common.size

  claim @set_count == old @set_count and @common.size == old @common.size
  claim every slot: Int {
    @count(slot) == (old self).count(slot) - Int(before.holds(slot)) + Int(after.holds(slot))
  }

  recount(edit @digits, edit @common, before, after, @set_count)
}

// Returns the slots that at least this many of the group's sets have.
pub fn Tally.at_least(self, least: Size) -> SlotSet {
  require least <= @set_count

  claim result.size == @common.size
  claim every slot in 0..@common.size { result.holds(slot) == (@count(slot) >= least) }

  // It compares from the lowest digit up. A digit that differs from `least`'s overrules the lower
  // ones, and one that's the same leaves the answer as it was.
  var enough = SlotSet.full(@common.size), rest = least
  for power, digit in @digits {
    invariant enough.size == @common.size and rest == least >> power
    invariant every slot in 0..@common.size {
      (@count(slot) >= least) == (count_from(@digits, power, slot) + Int(enough.holds(slot)) > rest)
    }

    if rest % 2 == 1 { enough.keep_only(digit) } else { enough.add_all(digit) }
    rest /= 2
  }

  enough
}

// Follows the group's sets, when each is replaced by what `moved` returns.
pub fn Tally.move(edit self, moves: [Move], size: Size) {
  proved require are_in_order(moves, size) and size <= max_set_slots
  proved require read_below(moves, @common.size)

  claim @set_count == old @set_count and @common.size == size
  claim every slot: Int { @count(slot) == (old self).count(source(moves, slot)) }

  for edit digit in @digits { digit = digit.moved(moves, size) }

  prove every slot: Int {
    count_from(@digits, 0, slot) == count_from(old @digits, 0, source(moves, slot))
  } by {
    same_digits(@digits, slot, old @digits, source(moves, slot), 0)
  }

  prove every slot in 0..size {
    0 <= source(moves, slot) < old @common.size
      or count_from(old @digits, 0, source(moves, slot)) == 0
  } by {
    no_digits(old @digits, 0, source(moves, slot))
  }

  @common = if @set_count == 0 { SlotSet.full(size) } else { @common.moved(moves, size) }
}

// Adds 1 to the count of each slot that's gained, and takes 1 from each that's lost. Then `common`
// has the slots whose count is `total`.
simd fn recount(
  edit digits: [SlotSet],
  edit common: SlotSet,
  before: SlotSet,
  after: SlotSet,
  total: Size,
) {
  require before.size == common.size, after.size == common.size
  proved require digits.size < 64 and 0 < total < 1 << digits.size
  proved require every digit in digits { digit.size == common.size }
  proved require every slot: Int {
    0 <= count_from(digits, 0, slot) + change(before, after, slot) <= total
  }

  claim common.size == old common.size and every digit in digits { digit.size == common.size }
  claim every slot: Int {
    count_from(digits, 0, slot) == count_from(old digits, 0, slot) + change(before, after, slot)
  }

  claim every slot: Int { common.holds(slot) == (count_from(digits, 0, slot) == total) }

  var at: Size = 0
  while at + row_bytes <= common.bytes.size {
    // Each digit is new in the rows below `at`, and old in the rest.
    invariant every power in 0..digits.size {
      is_recounted(digits[power], old digits, power, before, after, 8 * at)
    }

    invariant every n: Int {
      bit(common.bytes, n)
        == if n < 8 * at {
          n >= 0 and spells(old digits, digits.size, before, after, n, total)
        } else {
          bit(old common.bytes, n)
        }
    }

    gained = load_row(after.bytes, at)
    var carry = load_row(before.bytes, at), is_total: Row = [u64.max_value(); row_words]
    spec lost = carry
    for k in 0..row_words {
      invariant every j in 0..row_words {
        carry[j] == if j < k { lost[j] ^ gained[j] } else { lost[j] }
      }

      carry[k] ^= gained[k]
    }

    for power, edit digit in digits {
      invariant every other in 0..digits.size {
        is_recounted(
          digits[other],
          old digits,
          other,
          before,
          after,
          if other < power { 8 * at + 512 } else { 8 * at },
        )
      }

      invariant every n in 0..512 {
        row_bit(carry, n) == carries(old digits, power, before, after, 8 * at + n)
      }

      invariant every n in 0..512 {
        row_bit(is_total, n) == spells(old digits, power, before, after, 8 * at + n, total)
      }

      var row = load_row(digit.bytes, at)
      recount_row(edit row, edit carry, edit is_total, gained, (total >> power) & 1 == 1)
      prove every n in 8 * at..8 * at + 512 {
        row_bit(row, n - 8 * at) == new_digit(old digits, power, before, after, n)
      }

      store_row(edit digit.bytes, at, row)
    }

    store_row(edit common.bytes, at, is_total)
    at += row_bytes
  }

  proof recounted(old digits, digits, before, after, total)
}

// Adds the carries to one digit of a row's counts, and compares it with that digit of the total.
inline fn recount_row(
  edit row: Row,
  edit carry: Row,
  edit is_total: Row,
  gained: Row,
  total_digit: Bool,
) {
  claim every n in 0..512 {
    row_bit(row, n) == (row_bit(old row, n) != row_bit(old carry, n))
  }

  claim every n in 0..512 {
    row_bit(carry, n) == (row_bit(old carry, n) and row_bit(row, n) != row_bit(gained, n))
  }

  claim every n in 0..512 {
    row_bit(is_total, n) == (row_bit(old is_total, n) and row_bit(row, n) == total_digit)
  }

  wanted = if total_digit { u64.max_value() } else { 0 }
  for k in 0..row_words {
    invariant every j in 0..k {
      row[j] == (old row)[j] ^ (old carry)[j]
        and carry[j] == (old carry)[j] & (row[j] ^ gained[j])
        and is_total[j] == (old is_total)[j] & ~(row[j] ^ wanted)
    }

    row[k] ^= carry[k]

    // Adding carries on past a digit that became 0, and subtracting past one that became 1.
    carry[k] &= row[k] ^ gained[k]
    is_total[k] &= ~(row[k] ^ wanted)
  }
}
