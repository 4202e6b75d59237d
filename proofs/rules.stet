// Goes from a choir's slots to the times that they stand for.

part of proved

proof fn open_slot_suits(made: Choir, calendar: Span, diaries: Diaries, only: [Text]?, slot: Int) {
  require stands_for(made, calendar, diaries), -(1 << 50) < slot < 1 << 50
  require if only is some(names) {
    every name in names { made.has_singer(name) }
  }

  claim made.is_open(slot, only)
    == suits(calendar, diaries, only, made.grid().begins(slot), made.grid().begins(slot + 1))
}

proof fn open_slots_suit(
  made: Choir,
  calendar: Span,
  diaries: Diaries,
  only: [Text]?,
  first: Int,
  count: Int,
) {
  spec grid = made.grid()

  require stands_for(made, calendar, diaries), -(1 << 40) < first < 1 << 40, 1 <= count < 1 << 40
  require if only is some(names) {
    every name in names { made.has_singer(name) }
  }

  claim made.are_open(first, count, only)
    == suits(calendar, diaries, only, grid.begins(first), grid.begins(first + count))

  last = first + count - 1
  open_slot_suits(made, calendar, diaries, only, last)
  if count > 1 {
    open_slots_suit(made, calendar, diaries, only, first, count - 1)
  }
}
