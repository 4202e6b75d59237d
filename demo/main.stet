// Finds when a quartet can rehearse, in the first week of March 2027. Times are in UTC.

import choir { Choir, SectionLimit, Span }
import time
import zone

const first_of_march = time.Date { year: 2027, month: 3, day: 1 }

fn march(day: Int, hour: Int, minute: Int = 0) -> Moment {
  first_of_march.start_of_day() + (day - 1) * 24h + hour * 1h + minute * 1m
}

fn every_day(from_hour: Int, length: Duration) -> List<Span> {
  List.filled_by(7, i => Span {
    start: march(1 + i, from_hour),
    end: march(1 + i, from_hour) + length,
  })
}

fn describe(span: Span) -> Text {
  "{zone.format("%a %H:%M", span.start)} to {zone.format("%a %H:%M", span.end)}"
}

fn show(title: Str, stretches: [Span]) {
  Console.print(title)
  for span in stretches { Console.print("  {describe(span)}") }
}

fn main() {
  week = Span { start: march(1, 0), end: march(8, 0) }
  trip = Span { start: march(2, 8), end: march(4, 20, 30) }
  dentist = Span { start: march(1, 18), end: march(1, 19, 12) }
  late_shift = Span { start: march(5, 14), end: march(5, 22, 30) }

  var quartet = Choir(week)
  quartet.add_singer("Ann", free: every_day(18, 7h), busy: [dentist])
  quartet.add_singer("Bo", free: [week], busy: [trip], section: "tenor")
  quartet.add_singer("Cy", free: every_day(19, 6h), busy: [late_shift], section: "tenor")
  quartet.add_singer("Di", free: [Span { start: march(1, 0), end: march(6, 20) }])

  show("Everyone can spare two hours:", quartet.stretches(2h))
  show("Ann and Bo can spare six:", quartet.stretches(6h, only: ["Ann", "Bo"]))

  if quartet.starts(2h).first() is some(start) {
    Console.print("The first rehearsal can start on {zone.format("%A at %H:%M", start)}.")
  }

  Console.print("Ann and at least one tenor can spare six:")
  one_tenor = SectionLimit { section: "tenor", most_absent: 1 }
  for option in quartet.options(6h, most_absent: 2, required: ["Ann"], section_limits: [
    one_tenor,
  ]) {
    absent = if option.absent.is_empty() { "nobody" } else { option.absent.join(" and ") }
    Console.print("  {describe(option.span)}, with {absent} absent")
  }

  haircut = Span { start: march(4, 21), end: march(4, 21, 45) }
  quartet.book_appointment("Di", haircut)
  show("Once Di books a haircut, everyone can spare four hours:", quartet.stretches(4h))
  quartet.cancel_appointment("Di", haircut)
  show("Once it's cancelled:", quartet.stretches(4h))
}
