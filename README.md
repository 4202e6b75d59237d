# choir

A Stet package for calendar apps, which finds the times when every member of a choir is free to
rehearse, or nearly every member. Add it to your project with
`stet add PATH/TO/THIS/FOLDER local/choir`.

```stet
import local/choir { Choir, Span }

fn main() {
  monday = Moment.from_seconds(1_803_859_200)  // 1 March 2027, at midnight UTC
  week = Span { start: monday, end: monday + 7 * 24h }

  var duet = Choir(week)
  duet.add_singer("Ann", free: [Span { start: monday + 18h, end: monday + 25h }])
  duet.add_singer("Bo", free: [week], busy: [Span { start: monday + 9h, end: monday + 22h + 52m }])

  // Prints 22:55 and 23:00 on Monday.
  for start in duet.starts(2h) { Console.print("{start}") }

  // Prints 22:55 on Monday to 01:00 on Tuesday.
  for span in duet.stretches(2h) { Console.print("{span.start} to {span.end}") }
}
```

For a longer example, run `stet build demo/main.stet -o tmp/demo && tmp/demo`.

| Call | What it does |
|-|-|
| `Choir(span)` | Makes a choir with no singers, whose calendar covers the span. |
| `add_singer(name, free, busy, section)` | Adds a singer who's free in the `free` spans, except in the `busy` ones. `busy` and `section` are optional. |
| `update_singer(name, free, busy)` | Replaces all of a singer's availability, drops their appointments, and keeps their section. |
| `set_section(name, section)` | Moves a singer to a section, or with `none`, takes them out of theirs. |
| `remove_singer(name)` | Removes a singer, and forgets their section and appointments. |
| `book_appointment(name, span)` | Makes a singer busy for the span. |
| `cancel_appointment(name, span)` | Cancels an appointment, whose span has to be exactly as it was booked. |
| `starts(length)` | Returns every time at which a rehearsal can start, earliest first. |
| `stretches(length)` | Returns each whole stretch of shared free time that's long enough, earliest first. |
| `options(length, most_absent)` | Returns the times that nearly everyone can make, and who would be absent. |

- All three searches take `only: ["Ann", "Bo"]`, to ask about just those singers.
- **Asking about an empty list of singers finds the whole calendar open,** even times when nobody is
  free. So if you build `only` from a section or a filter, check that it has someone in it.
- A span includes its start and not its end. Spans may come in any order, overlap, and reach outside
  the calendar.
- Slots are five minutes long, and begin at :00, :05, :10 and so on. A slot counts only if it's wholly
  inside the calendar, and the singer is free for all of it. A length is rounded up to whole slots.
- Times are `Moment`s, so midnight and clock changes are nothing special. Convert local times before
  you pass them, as with Stet's `zone` library.
- Give a calendar the dates that you need, and not a far-off end. A singer can take 13 KB for each year
  of it, or twice that with appointments, and adds and updates take longer as it grows.
- **In a very long calendar, a singer who's always free makes calls slower, even after being removed.**
  Every singer's set grows to the whole calendar, and doesn't shrink again. Only a new `Choir` gets the
  speed and the memory back.
- A call fails with a `Problem` if a span ends before it starts, a length isn't positive, or a name
  is already taken or isn't known.

## Booking and cancelling
For one appointment, there's no need to send a singer's whole year again.

```stet
import local/choir { Choir, Span }

fn main() {
  monday = Moment.from_seconds(1_803_859_200)
  var solo = Choir(Span { start: monday, end: monday + 24h })
  solo.add_singer("Bo", [Span { start: monday + 18h, end: monday + 21h }])
  dentist = Span { start: monday + 19h + 30m, end: monday + 20h }

  // Prints 18:00 to 19:30, and 20:00 to 21:00.
  solo.book_appointment("Bo", dentist)
  for span in solo.stretches(1h) { Console.print("{span.start} to {span.end}") }

  // Prints 18:00 to 21:00.
  solo.cancel_appointment("Bo", dentist)
  for span in solo.stretches(1h) { Console.print("{span.start} to {span.end}") }
}
```

- An appointment counts as a busy span in all three searches. A singer may have any number, and they
  may overlap. Booking the same span twice makes two, and each needs its own cancellation.
- Cancelling gives the time back, except where another appointment still takes it or the singer's
  availability never left it free.
- `update_singer` and `remove_singer` drop a singer's appointments, and `set_section` keeps them.
- Both calls fail with a `Problem` if the name isn't known or the span ends before it starts.
  Cancelling fails with an `UnknownAppointment`, which has the name and the span, if the singer has no
  appointment with exactly that span. A `busy` span isn't an appointment.

## When not everyone can come
A real choir is almost never all free. `options` finds the rehearsals that only a few would miss.

```stet
import local/choir { Choir, SectionLimit, Span }

fn main() {
  monday = Moment.from_seconds(1_803_859_200)
  var trio = Choir(Span { start: monday, end: monday + 24h })
  trio.add_singer("Ann", [Span { start: monday + 18h, end: monday + 22h }], section: "soprano")
  trio.add_singer("Bo", [Span { start: monday + 18h, end: monday + 21h }], section: "tenor")
  trio.add_singer("Cy", [Span { start: monday + 19h, end: monday + 22h }], section: "tenor")

  // Prints 18:00 to 20:55 without Cy, 19:00 to 21:00 without anyone, and 19:05 to 22:00 without Bo.
  one_tenor = SectionLimit { section: "tenor", most_absent: 1 }
  for option in trio.options(2h, most_absent: 2, required: ["Ann"], section_limits: [one_tenor]) {
    Console.print("{option.span.start} to {option.span.end}, without {option.absent}")
  }
}
```

| Argument | What it says |
|-|-|
| `length` | How long the rehearsal is. It's rounded up to whole slots. |
| `most_absent` | The most singers who may be absent in all. A singer who's asked is absent unless they're free for the whole rehearsal. |
| `only` | Optional. The singers to ask. The others count toward nothing, and naming someone twice counts them once. |
| `required` | Optional. The singers who may not be absent. They're asked even if `only` leaves them out. |
| `section_limits` | Optional. The most who may be absent from a section. They count toward `most_absent` too, and if a section has two limits, both apply. |

- A start is acceptable if the rehearsal is inside the calendar, no required singer is absent, and
  every limit is met. So limits that let everyone be absent accept even times when nobody is free.
- An `Option` is a longest run of acceptable starts that have the same absent singers. Its `span` goes
  from the first start to the end of a rehearsal at the last, so options may overlap. They come
  earliest first. `absent` has each name once, in order of character code.
- The search fails with a `Problem` if the length isn't positive or a name isn't known. It fails with
  a `BadLimit` if a limit is negative, or is on a section that nobody in the choir is in. Section
  names are compared exactly, so a limit on "Tenor" is refused here.
- A limit on a section is also refused if anyone in the choir, asked or not, is in *another spelling* of
  it. That's a different name that would be the same if capitals A to Z were made small, and spaces at
  either end were dropped. The `BadLimit` is `:other_spelling(found)`, where `found.section` is the
  limit's spelling, and `found.singer` is someone who's in `found.other`. Put it right with
  `set_section`, which like `add_singer` never refuses a spelling.
- **Other slips aren't caught.** A singer in "tenors" or "tenor 2" doesn't count toward a limit on
  "tenor", and nothing warns you.

## How it works
Each singer's free time is a bit set with a bit for each slot. A search ANDs the sets together, and
then ANDs the result with shifted copies of itself, until only the starts of long enough runs are
left. For two hours, which is 24 slots, the shifts are 1, 2, 4, 8 and then 8 again. Both steps use
vector instructions, and are in slot_search.stet. Two things make them shorter:
- The sets leave out times at which nobody is free (layout.stet). A year of evenings and weekends
  takes about 6 KB for each singer, and a year with nothing left out takes 13 KB.
- Each edit keeps the slots that everyone shares up to date (slot_tally.stet), so a search for the
  whole choir begins at the shifts.

bench/choirs.stet loads 300 choirs of sixty singers, each with a year's calendar, and makes 3,000
searches and 150 updates in each. On one Xeon core, that took 3.5 s with AVX-512 and 4.0 s with AVX2,
and 125 MB. A search took about 3 microseconds, including reading its results, and an update about
12. To time yours, run `stet build bench/choirs.stet -o tmp/choirs && tmp/choirs`.

A search for options makes the same shifts on each singer's own set, and tallies the results to find
where enough of them can start: in all, of those who are required, and in each limited section. Only
there does it list who's absent (turnout.stet). For sixty singers over a year, bench/options.stet makes
3,000 searches with up to six absent in about 0.8 s. Each option in an answer adds about 0.4
microseconds, so an answer with 12,000 takes 4 ms.

So for no overall limit, just pass the choir's size. With only limits on sections, bench/limits.stet's
3,000 searches also take about 0.8 s. The choir keeps a count for each section and spelling
(sections.stet), so checking a limit takes under a microsecond, however large the choir is.

A booking clears bits in one singer's set. A singer with appointments also keeps the set that they'd
have without any, from which a cancellation restores the slots that no other appointment touches
(appointments.stet). For sixty singers over a year, bench/appointments.stet makes 3,000 bookings and
2,700 cancellations in about 15 ms, or 40 ms if they're all for one singer. A cancellation takes about
4 nanoseconds for each appointment that its singer has, and up to 500 for each that it overlaps.

## What's proved, and what's tested
These are proved for every calendar, every choir and every order of edits. A singer is *free* when
they're in one of their free spans, and in none of their busy spans or appointments.

The searches:
- **Nobody is expected when they aren't free.** Each singer who's asked is free for every moment of a
  suggested rehearsal, stretch or option, unless the option lists them as absent.
- **No suggestion begins before the calendar does, or runs past its end.**
- **No opening is missed.** `starts` returns exactly the five-minute marks from which the length,
  rounded up to whole slots, is inside the calendar and free for everyone who's asked.
- `stretches` returns exactly the whole stretches of shared slots that are long enough.
- **The options cover exactly the acceptable starts,** each once. So no option leaves out a required
  singer, or breaks a limit.
- **An option's list of absent singers is exact.** At each of the option's starts, the list has just
  the singers who are asked and aren't free for all of the rounded length.
- **A search is never answered while a section that it limits has another spelling in the choir.** So
  no option has more of a section absent than its limit allows, in all of its spellings together.
- Each option is as long as it can be with the same absent singers. When nobody may be absent, the
  options' spans are the stretches.
- Results come earliest first, and absent singers in order of name, with no repeats.

The edits:
- **Adding a singer or booking an appointment never creates an opening.** If you repeat a search
  afterward, `starts` and `options` offer no new start, and each stretch lies inside one from before.
  This doesn't apply to a search that was refused the first time.
- After an add, update, booking or cancellation, the singer can attend exactly the slots for which
  they're wholly free. After a removal, they're no longer in the choir.
- A booking adds one appointment, and a cancellation removes one that has exactly its span. An add or
  update leaves the singer with none.
- An add or `set_section` gives the singer the section that it names, and `set_section` changes nothing
  else. Updating, booking and cancelling keep their section.
- No edit changes the calendar, or anything about another singer.

Every call:
- A call is refused exactly when a span ends before it starts, a length isn't positive, a name is
  already taken or isn't known, a limit is negative or is on a section that nobody is in or that has
  another spelling, or a span to cancel isn't one of that singer's appointments.
- A refusal names something that really was wrong with the call, and leaves the choir as it was.
- Each of the ten calls ends, and doesn't panic.

The proofs cover all of the package's code that those calls run. They assume that the compiler and
Stet's standard library are right, and that memory doesn't run out. Nothing limits memory, and a
calendar with a far-off end can take gigabytes. The rules in bold are stated in proved.stet, in terms
of a caller's spans and sections, and the lemmas are in proofs/.

These are only tested:
- Which names count as spellings of one section. The code and the claims share `plain_spelling`.
- The text of a `Problem`, a `BadLimit` or an `UnknownAppointment`.
- That an optimized build gives the right answers on real vector instructions, with and without
  AVX-512 (test/year.sh, test/choirs.sh and test/options.sh).
- That the tally, the ANDs and the shifts use vector instructions, in the AVX2 build
  (test/vectors.sh), and that 5,000 searches of a year take under five seconds (test/year.sh).
  So do 3,000 searches for options (test/options.sh). 3,000 bookings and 2,700 cancellations take
  under one (test/appointments.sh).
- That limits which rule nothing more out don't change a search's speed much, on made-up searches of
  choirs of up to 10,000 singers (test/limits.sh).
- That the layout leaves out empty time, on a few examples, and on made-up choirs of up to about 300
  singers in calendars of up to eleven years. The program's whole memory isn't tested.

The searches are also compared with a plain slot-by-slot search that shares none of their code or
claims (tests/plain.stet). That's done on made-up choirs of up to 140 singers, through long runs of
edits, in calendars of up to a month, and for sixty singers over a year.
