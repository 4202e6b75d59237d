// The binary arithmetic of a tally, for one slot at a time.

part of slot_set

// The number that a slot's digits make, from `place` up.
spec fn count_from(digits: [SlotSet], place: Int, slot: Int) -> Int {
  decreases digits.size - place
  claim result >= 0

  if not (0 <= place < digits.size) { return 0 }
  Int(digits[place].holds(slot)) + 2 * count_from(digits, place + 1, slot)
}

spec fn change(before: SlotSet, after: SlotSet, slot: Int) -> Int {
  Int(after.holds(slot)) - Int(before.holds(slot))
}

// Whether the change to a slot's count reaches this digit.
spec fn carries(digits: [SlotSet], place: Int, before: SlotSet, after: SlotSet, slot: Int) -> Bool {
  require 0 <= place <= digits.size
  claim if result { before.holds(slot) != after.holds(slot) }

  if place == 0 { return before.holds(slot) != after.holds(slot) }
  carries(digits, place - 1, before, after, slot)
    and digits[place - 1].holds(slot) == after.holds(slot)
}

spec fn new_digit(
  digits: [SlotSet],
  place: Int,
  before: SlotSet,
  after: SlotSet,
  slot: Int,
) -> Bool {
  require 0 <= place < digits.size

  digits[place].holds(slot) != carries(digits, place, before, after, slot)
}

// Whether a slot's first `count` new digits are those of the total.
spec fn spells(
  digits: [SlotSet],
  count: Int,
  before: SlotSet,
  after: SlotSet,
  slot: Int,
  total: Size,
) -> Bool {
  require 0 <= count <= digits.size < 64

  count == 0
    or spells(digits, count - 1, before, after, slot, total)
      and new_digit(digits, count - 1, before, after, slot) == ((total >> (count - 1)) & 1 == 1)
}

// Whether `recount` has done its work on a digit's slots below `done`, and left the rest alone.
spec fn is_recounted(
  digit: SlotSet,
  digits: [SlotSet],
  place: Int,
  before: SlotSet,
  after: SlotSet,
  done: Int,
) -> Bool {
  require 0 <= place < digits.size

  digit.size == digits[place].size and every n: Int {
    bit(digit.bytes, n)
      == if n < done { new_digit(digits, place, before, after, n) } else { digits[place].holds(n) }
  }
}

proof fn top_digit(digits: [SlotSet], place: Int, slot: Int) {
  require 0 <= place < digits.size
  decreases digits.size - place

  claim count_from(digits, place, slot)
    == count_from(digits[..digits.size - 1], place, slot)
      + if digits[digits.size - 1].holds(slot) { 1 << (digits.size - 1 - place) } else { 0 }

  if place + 1 < digits.size { top_digit(digits, place + 1, slot) }
}

proof fn same_digits(a: [SlotSet], slot_a: Int, b: [SlotSet], slot_b: Int, place: Int) {
  require a.size == b.size,
    0 <= place,
    every i in 0..a.size { a[i].holds(slot_a) == b[i].holds(slot_b) }
  decreases a.size - place

  claim count_from(a, place, slot_a) == count_from(b, place, slot_b)

  if place < a.size { same_digits(a, slot_a, b, slot_b, place + 1) }
}

proof fn no_digits(digits: [SlotSet], place: Int, slot: Int) {
  require 0 <= place
  decreases digits.size - place

  claim if every digit in digits { not digit.holds(slot) } { count_from(digits, place, slot) == 0 }

  if place < digits.size { no_digits(digits, place + 1, slot) }
}

// The carries add the change to the count, as long as the new count has room.
proof fn carries_add(
  was: [SlotSet],
  now: [SlotSet],
  before: SlotSet,
  after: SlotSet,
  slot: Int,
  place: Int,
) {
  spec sum = count_from(was, place, slot)
    + if carries(was, place, before, after, slot) { change(before, after, slot) } else { 0 }

  require 0 <= place <= was.size, now.size == was.size
  require every i in 0..was.size { now[i].holds(slot) == new_digit(was, i, before, after, slot) }
  require 0 <= sum < 1 << (was.size - place)
  decreases was.size - place

  claim count_from(now, place, slot) == sum

  if place < was.size { carries_add(was, now, before, after, slot, place + 1) }
}

proof fn digits_match(
  was: [SlotSet],
  now: [SlotSet],
  before: SlotSet,
  after: SlotSet,
  slot: Int,
  total: Size,
  place: Int,
) {
  require 0 <= place <= was.size < 64, now.size == was.size
  require every i in 0..was.size { now[i].holds(slot) == new_digit(was, i, before, after, slot) }

  claim (count_from(now, 0, slot) == total)
    == (spells(was, place, before, after, slot, total)
      and count_from(now, place, slot) == total >> place)

  if place > 0 {
    digits_match(was, now, before, after, slot, total, place - 1)
    prove total >> (place - 1) == 2 * (total >> place) + Int((total >> (place - 1)) & 1 == 1)
  }
}

proof fn recounted(was: [SlotSet], now: [SlotSet], before: SlotSet, after: SlotSet, total: Size) {
  require now.size == was.size < 64, 0 < total < 1 << was.size
  require every slot: Int {
    0 <= count_from(was, 0, slot) + change(before, after, slot) <= total
  }

  require every i in 0..was.size {
    every slot: Int { now[i].holds(slot) == new_digit(was, i, before, after, slot) }
  }

  claim every slot: Int {
    count_from(now, 0, slot) == count_from(was, 0, slot) + change(before, after, slot)
  } by {
    carries_add(was, now, before, after, slot, 0)
  }

  claim every slot: Int {
    spells(was, was.size, before, after, slot, total) == (count_from(now, 0, slot) == total)
  } by {
    digits_match(was, now, before, after, slot, total, was.size)
  }

  claim every slot: Int {
    (any digit in now { digit.holds(slot) }) or count_from(now, 0, slot) == 0
  } by {
    no_digits(now, 0, slot)
  }
}
