// The binary arithmetic of a tally, for one slot at a time.

part of slot_set

// The number that a slot's digits make, from the one for 2^`power` up.
spec fn count_from(digits: [SlotSet], power: Int, slot: Int) -> Int {
  decreases digits.size - power
  claim result >= 0

  if not (0 <= power < digits.size) { return 0 }
  Int(digits[power].holds(slot)) + 2 * count_from(digits, power + 1, slot)
}

spec fn change(before: SlotSet, after: SlotSet, slot: Int) -> Int {
  Int(after.holds(slot)) - Int(before.holds(slot))
}

// Whether the change to a slot's count reaches this digit.
spec fn carries(digits: [SlotSet], power: Int, before: SlotSet, after: SlotSet, slot: Int) -> Bool {
  require 0 <= power <= digits.size
  claim if result { before.holds(slot) != after.holds(slot) }

  if power == 0 { return before.holds(slot) != after.holds(slot) }
  carries(digits, power - 1, before, after, slot)
    and digits[power - 1].holds(slot) == after.holds(slot)
}

spec fn new_digit(
  digits: [SlotSet],
  power: Int,
  before: SlotSet,
  after: SlotSet,
  slot: Int,
) -> Bool {
  require 0 <= power < digits.size

  digits[power].holds(slot) != carries(digits, power, before, after, slot)
}

// Whether a slot's first `count` new digits are those of the total.
spec fn spells(
  digits: [SlotSet],
  count: Int,
  before: SlotSet,
  after: SlotSet,
  slot: Int,
  total: Size,
) -> Bool {
  require 0 <= count <= digits.size < 64

  count == 0
    or spells(digits, count - 1, before, after, slot, total)
      and new_digit(digits, count - 1, before, after, slot) == ((total >> (count - 1)) & 1 == 1)
}

// Whether `recount` has done its work on a digit's slots below `done`, and left the rest alone.
spec fn is_recounted(
  digit: SlotSet,
  digits: [SlotSet],
  power: Int,
  before: SlotSet,
  after: SlotSet,
  done: Int,
) -> Bool {
  require 0 <= power < digits.size

  digit.size == digits[power].size and every n: Int {
    bit(digit.bytes, n)
      == if n < done { new_digit(digits, power, before, after, n) } else { digits[power].holds(n) }
  }
}

proof fn top_digit(digits: [SlotSet], power: Int, slot: Int) {
  require 0 <= power < digits.size
  decreases digits.size - power

  claim count_from(digits, power, slot)
    == count_from(digits[..digits.size - 1], power, slot)
      + if digits[digits.size - 1].holds(slot) { 1 << (digits.size - 1 - power) } else { 0 }

  if power + 1 < digits.size { top_digit(digits, power + 1, slot) }
}

proof fn same_digits(a: [SlotSet], slot_a: Int, b: [SlotSet], slot_b: Int, power: Int) {
  require a.size == b.size,
    0 <= power,
    every i in 0..a.size { a[i].holds(slot_a) == b[i].holds(slot_b) }
  decreases a.size - power

  claim count_from(a, power, slot_a) == count_from(b, power, slot_b)

  if power < a.size { same_digits(a, slot_a, b, slot_b, power + 1) }
}

proof fn no_digits(digits: [SlotSet], power: Int, slot: Int) {
  require 0 <= power
  decreases digits.size - power

  claim if every digit in digits { not digit.holds(slot) } { count_from(digits, power, slot) == 0 }

  if power < digits.size { no_digits(digits, power + 1, slot) }
}

// The carries add the change to the count, as long as the new count has room.
proof fn carries_add(
  was: [SlotSet],
  now: [SlotSet],
  before: SlotSet,
  after: SlotSet,
  slot: Int,
  power: Int,
) {
  spec sum = count_from(was, power, slot)
    + if carries(was, power, before, after, slot) { change(before, after, slot) } else { 0 }

  require 0 <= power <= was.size, now.size == was.size
  require every i in 0..was.size { now[i].holds(slot) == new_digit(was, i, before, after, slot) }
  require 0 <= sum < 1 << (was.size - power)
  decreases was.size - power

  claim count_from(now, power, slot) == sum

  if power < was.size { carries_add(was, now, before, after, slot, power + 1) }
}

proof fn digits_match(
  was: [SlotSet],
  now: [SlotSet],
  before: SlotSet,
  after: SlotSet,
  slot: Int,
  total: Size,
  power: Int,
) {
  require 0 <= power <= was.size < 64, now.size == was.size
  require every i in 0..was.size { now[i].holds(slot) == new_digit(was, i, before, after, slot) }

  claim (count_from(now, 0, slot) == total)
    == (spells(was, power, before, after, slot, total)
      and count_from(now, power, slot) == total >> power)

  if power > 0 {
    digits_match(was, now, before, after, slot, total, power - 1)
    prove total >> (power - 1) == 2 * (total >> power) + Int((total >> (power - 1)) & 1 == 1)
  }
}

proof fn recounted(was: [SlotSet], now: [SlotSet], before: SlotSet, after: SlotSet, total: Size) {
  require now.size == was.size < 64, 0 < total < 1 << was.size
  require every slot: Int {
    0 <= count_from(was, 0, slot) + change(before, after, slot) <= total
  }

  require every i in 0..was.size {
    every slot: Int { now[i].holds(slot) == new_digit(was, i, before, after, slot) }
  }

  claim every slot: Int {
    count_from(now, 0, slot) == count_from(was, 0, slot) + change(before, after, slot)
  } by {
    carries_add(was, now, before, after, slot, 0)
  }

  claim every slot: Int {
    spells(was, was.size, before, after, slot, total) == (count_from(now, 0, slot) == total)
  } by {
    digits_match(was, now, before, after, slot, total, was.size)
  }

  claim every slot: Int {
    (any digit in now { digit.holds(slot) }) or count_from(now, 0, slot) == 0
  } by {
    no_digits(now, 0, slot)
  }
}
