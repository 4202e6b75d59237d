// Times a few thousand bookings and cancellations for sixty singers over a year, and checks what
// they leave against the plain search. It does so twice: once spread over the choir, and once all
// for one singer.

import choir { Choir, Span }
import random
import ./harness { WrongAnswer, january, numbered, report, time_taken, year_from }
import /tests/plain { Singer }

const singer_count = 60
const booking_count = 3000
const time_allowed = 1s

data Booking { singer: Size, span: Span }

fn any_evening(edit rng: random.Rng, midnight: Moment, shortest: Duration) -> Span {
  start = midnight + 17h + rng.below(180) * 1m
  Span { start, end: start + shortest + rng.below(60) * 1m }
}

fn made_up_singer(edit rng: random.Rng, name: Str, year: Span) -> Singer {
  var free = List<Span>()
  for day in 0..365 {
    free.push(any_evening(edit rng, year.start + day * 24h, shortest: 6h))
  }

  Singer { name, free, busy: [] }
}

// Makes the bookings for the first `booking_singers` singers, and then cancels nine in ten of them.
fn run(booking_singers: Int) {
  year = year_from(january(1))
  var rng = random.new(2027), singers = List<Singer>(), made = Choir(year)
  for name in numbered("singer", singer_count) {
    singer = made_up_singer(edit rng, name, year)
    made.add_singer(singer.name, singer.free)
    singers.push(singer)
  }

  var bookings = List<Booking>()
  for _ in 0..booking_count {
    span = any_evening(edit rng, year.start + rng.below(365) * 24h, shortest: 15m)
    bookings.push(Booking { singer: rng.below(booking_singers), span })
  }

  var cancelled = List<Booking>()
  taken = time_taken(() => {
    for booking in bookings {
      made.book_appointment(singers[booking.singer].name, booking.span)
    }

    rng.shuffle(edit bookings)
    cancelled = bookings.split_off(booking_count / 10)
    for booking in cancelled {
      made.cancel_appointment(singers[booking.singer].name, booking.span)
    }
  })

  what = "{booking_count} bookings and {cancelled.size} cancellations for {booking_singers}"
  report(what, taken, time_allowed)

  for booking in bookings { singers[booking.singer].appointments.push(booking.span) }
  for singer in singers {
    expected = plain.stretches(plain.shared_slots(year, [singer]), 5m)
    if made.stretches(5m, only: [singer.name]) != expected {
      fail WrongAnswer { what: singer.name }
    }
  }

  if made.starts(30m) != plain.starts(plain.shared_slots(year, singers), 30m) {
    fail WrongAnswer { what: "everyone" }
  }
}

fn main() {
  run(booking_singers: singer_count)
  run(booking_singers: 1)
}
