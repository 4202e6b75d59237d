# choir

This Stet package finds the times when a choir can rehearse. It's for calendar apps. You tell it when
each singer is free, and it tells you when all of them, or nearly all, can spare the same two hours.

## Find a rehearsal
A real choir is almost never all free, so the main search is `options`. It finds the times that only
a few singers would miss, and says who they are.

Make a project, and add this package to it.

```sh
stet new rehearsals tool empty
cd rehearsals
stet add PATH/TO/THIS/FOLDER local/choir
```

Put this in src/main.stet. It looks for two hours that Ann and at least one tenor can make.

```stet
import local/choir { Choir, SectionLimit, Span }

fn main() {
  monday = Moment.from_seconds(1_803_859_200)  // 1 March 2027, at midnight UTC
  var trio = Choir(Span { start: monday, end: monday + 24h })
  trio.add_singer("Ann", [Span { start: monday + 18h, end: monday + 22h }], section: "soprano")
  trio.add_singer("Bo", [Span { start: monday + 18h, end: monday + 21h }], section: "tenor")
  trio.add_singer("Cy", [Span { start: monday + 19h, end: monday + 22h }], section: "tenor")

  one_tenor = SectionLimit { section: "tenor", most_absent: 1 }
  for option in trio.options(2h, most_absent: 2, required: ["Ann"], section_limits: [one_tenor]) {
    absent = if option.absent.is_empty() { "nobody" } else { option.absent.join(" and ") }
    Console.print("{option.span.start} to {option.span.end}, with {absent} absent")
  }
}
```

Then `stet run src/main.stet` prints three options. A rehearsal can start on any five-minute mark that
leaves room for it inside one of them.

```text
2027-03-01T18:00:00.000Z to 2027-03-01T20:55:00.000Z, with Cy absent
2027-03-01T19:00:00.000Z to 2027-03-01T21:00:00.000Z, with nobody absent
2027-03-01T19:05:00.000Z to 2027-03-01T22:00:00.000Z, with Bo absent
```

For a longer example, which also books an appointment, run `stet run demo/main.stet` in this folder.

## The searches
| Call | What it does |
|-|-|
| `options(length, most_absent, only, required, section_limits)` | It returns the times that nearly everyone can make, and who would be absent. |
| `starts(length, only)` | It returns every time at which a rehearsal can start with nobody absent. |
| `stretches(length, only)` | It returns each whole stretch of shared free time that's long enough. |

Results come earliest first. The arguments `only`, `required` and `section_limits` are optional.

| Argument | What it says |
|-|-|
| `length` | This is how long the rehearsal is. It's rounded up to whole five-minute slots. |
| `most_absent` | At most this many singers may be absent in all. For no overall limit, pass the choir's size. |
| `only` | Just these singers are asked, as in `only: ["Ann", "Bo"]`. The others count toward nothing, and naming someone twice counts them once. |
| `required` | These singers may not be absent. They're asked even if `only` leaves them out. |
| `section_limits` | At most this many may be absent from a section. They count toward `most_absent` too, and if a section has two limits, both apply. |

A singer who's asked is *absent* unless they're free for the whole rehearsal. A start is *acceptable*
if the rehearsal is inside the calendar, no required singer is absent, and every limit is met.

An `Option` is a longest run of acceptable starts that have the same absent singers. Its `span` goes
from the first start to the end of a rehearsal at the last, so options may overlap. Its `absent` has
each name once, in order of character code.

## The edits
| Call | What it does |
|-|-|
| `Choir(span)` | It makes a choir with no singers, whose calendar covers the span. |
| `add_singer(name, free, busy, section)` | It adds a singer who's free in the `free` spans, except in the `busy` ones. `busy` and `section` are optional. |
| `update_singer(name, free, busy)` | It replaces all of a singer's availability, drops their appointments, and keeps their section. |
| `set_section(name, section)` | It moves a singer to a section, or with `none`, takes them out of theirs. They keep their appointments. |
| `remove_singer(name)` | It removes a singer, and forgets their section and appointments. |
| `book_appointment(name, span)` | It makes a singer busy for the span, so you needn't send their whole year again. |
| `cancel_appointment(name, span)` | It cancels an appointment, whose span has to be exactly as it was booked. |

An appointment counts as a busy span in all three searches. A singer may have any number, and they may
overlap. Booking the same span twice makes two, and each needs its own cancellation. Cancelling gives
the time back, except where another appointment still takes it or the singer's availability never left
it free.

## Times
- A span includes its start and not its end. Spans may come in any order, overlap, and reach outside
  the calendar.
- Slots are five minutes long, and begin at :00, :05, :10 and so on. A slot counts only if it's wholly
  inside the calendar, and the singer is free for all of it.
- Times are `Moment`s, so midnight and clock changes are nothing special. Convert local times before
  you pass them, as with Stet's `zone` library.

## Warnings
- **Asking about an empty list of singers finds the whole calendar open,** even times when nobody is
  free. So if you build `only` from a section or a filter, check that it has someone in it.
- **Limits that let everyone be absent accept even times when nobody is free.**
- **Most slips in a section's name aren't caught.** Only capitals, and spaces at either end, are. A
  singer in "tenors" or "tenor 2" doesn't count toward a limit on "tenor", and nothing warns you.
- **Give a calendar the dates that you need, and not a far-off end.** A singer can take 13 KB for each
  year of it, or twice that with appointments, and adds and updates take longer as it grows. Nothing
  limits memory, so a calendar with a far-off end can take gigabytes.
- **In a very long calendar, a singer who's always free makes calls slower, even after being removed.**
  Every singer's set grows to the whole calendar, and doesn't shrink again. Only a new `Choir` gets the
  speed and the memory back.

## Refusals
A call that's refused fails with one of these, and changes nothing.

| Failure | When it happens |
|-|-|
| `Problem.backward_span` | A span ends before it starts. |
| `Problem.duplicate_singer` | A new singer's name is already taken. |
| `Problem.unknown_singer` | Any other call names someone who isn't in the choir. |
| `Problem.length_not_positive` | A search's length is zero or less. |
| `BadLimit.negative_limit` | `most_absent` is negative. |
| `BadLimit.negative_section_limit` | A section's limit is negative. |
| `BadLimit.unknown_section` | A limit is on a section that nobody in the choir is in. Names are compared exactly, so a limit on "Tenor" is refused if they're all in "tenor". |
| `BadLimit.other_spelling` | A limit is on a section, and someone in the choir, asked or not, is in another spelling of it. |
| `UnknownAppointment` | The singer has no appointment with exactly the span to cancel. A `busy` span isn't an appointment. The failure has the `name` and the `span`. |

*Another spelling* is a different name that would be the same if capitals A to Z were made small, and
spaces at either end were dropped. In `:other_spelling(found)`, `found.section` is the limit's
spelling, and `found.singer` is someone who's in `found.other`. Put it right with `set_section`, which
like `add_singer` never refuses a spelling.

## What's proved
These are proved for every calendar, every choir and every order of edits. A singer is *free* when
they're in one of their free spans, and in none of their busy spans or appointments.

These hold for the searches:
- **Nobody is expected when they aren't free.** Each singer who's asked is free for every moment of a
  suggested rehearsal, stretch or option, unless the option lists them as absent.
- **An option's list of absent singers is exact.** At each of the option's starts, the list has just
  the singers who are asked and aren't free for all of the rounded length.
- **No opening is missed.** `starts` returns exactly the five-minute marks from which the length,
  rounded up to whole slots, is inside the calendar and free for everyone who's asked.
- **The options cover exactly the acceptable starts,** each once. So no option leaves out a required
  singer, or breaks a limit.
- **No suggestion begins before the calendar does, or runs past its end.**
- **A search is never answered while a section that it limits has another spelling in the choir.** So
  no option has more of a section absent than its limit allows, in all of its spellings together.
- `stretches` returns exactly the whole stretches of shared slots that are long enough.
- Each option is as long as it can be with the same absent singers. When nobody may be absent, the
  options' spans are the stretches.
- Results come earliest first, and absent singers in order of name, with no repeats.

These hold for the edits:
- **Adding a singer or booking an appointment never creates an opening.** If you repeat a search
  afterward, `starts` and `options` offer no new start, and each stretch lies inside one from before.
  This doesn't apply to a search that was refused the first time.
- After an add, update, booking or cancellation, the singer can attend exactly the slots for which
  they're wholly free. After a removal, they're no longer in the choir.
- A booking adds one appointment, and a cancellation removes one that has exactly its span. An add or
  update leaves the singer with none.
- An add or `set_section` gives the singer the section that it names, and `set_section` changes nothing
  else. Updating, booking and cancelling keep their section.
- No edit changes the calendar, or anything about another singer.

These hold for every call:
- It's refused exactly when one of the reasons under Refusals applies.
- A refusal names something that really was wrong with the call, and leaves the choir as it was.
- It ends, and doesn't panic.

The proofs cover all of the package's code that the ten calls run. They assume that the compiler and
Stet's standard library are right, and that memory doesn't run out. The rules in bold are stated in
proved.stet, in terms of a caller's spans and sections, and the lemmas are in proofs/. To check them,
run `stet prove`.

## What's only tested
To run the tests, use `stet test --scripts`. They check these things, which aren't proved:
- The right names count as spellings of one section. The code and the claims share `plain_spelling`,
  so no proof would notice a slip in it.
- Each failure has the right text, and a call that's wrong in several ways gets the refusal that
  NOTES.md says.
- An optimized build gives the right answers on real vector instructions, with and without AVX-512
  (test/year.sh, test/choirs.sh and test/options.sh).
- The tally, the ANDs and the shifts use vector instructions in the AVX2 build (test/vectors.sh).
- 5,000 searches of a year take under five seconds (test/year.sh), and so do 3,000 searches for options
  (test/options.sh). 3,000 bookings and 2,700 cancellations take under one (test/appointments.sh).
- Limits that rule nothing more out don't change a search's speed much, on made-up searches of choirs
  of up to 10,000 singers (test/limits.sh).
- The sets leave out empty time, on a few examples, and on made-up choirs of up to about 300 singers in
  calendars of up to eleven years. The program's whole memory isn't tested.

The searches are also compared with a plain slot-by-slot search that shares none of their code or
claims (tests/plain.stet). That's done on made-up choirs of up to 140 singers, through long runs of
edits, in calendars of up to a month, and for sixty singers over a year.

## How it works
Each singer's free time is a bit set with a bit for each slot. The sets leave out times at which nobody
is free (layout.stet), so a year of evenings and weekends takes about 6 KB and not 13.

`starts` and `stretches` AND the sets together, and then AND the result with shifted copies of itself,
until only the starts of long enough runs are left. For two hours, which is 24 slots, the shifts are 1,
2, 4, 8 and then 8 again. Both steps use vector instructions (slot_search.stet). Each edit keeps the
slots that everyone shares up to date (everyone.stet), so a search for the whole choir begins at the
shifts.

`options` makes the same shifts on each singer's own set. It tallies the results to find where enough
of them can start: in all, of those who are required, and in each limited section. Only there does it
list who's absent (turnout.stet). The choir keeps a count for each section and spelling
(sections.stet), so checking a limit doesn't read every singer.

A booking clears bits in one singer's set. A singer with appointments also keeps the set that they'd
have without any, from which a cancellation restores the slots that no other appointment touches
(appointments.stet).

## How fast it is
These times are for choirs of sixty singers with a year's calendar, on one Xeon core. To take your own,
build a benchmark and run it, as in `stet build bench/options.stet -o tmp/options && tmp/options`.

| Benchmark | What it does | Time |
|-|-|-|
| bench/options.stet | It makes 3,000 searches for options, with up to six absent. | 0.8 s |
| bench/limits.stet | It makes 3,000 searches for options, with limits only on sections. | 0.8 s |
| bench/appointments.stet | It makes 3,000 bookings and 2,700 cancellations. | 15 ms, or 40 ms if they're all for one singer |
| bench/choirs.stet | It loads 300 choirs in 125 MB, and makes 3,000 searches for starts or stretches and 150 updates in each. | 3.5 s with AVX-512, or 4.0 s with AVX2 |

A search for starts or stretches takes about 3 microseconds, and an update about 12. Each option in an
answer adds about 0.4 microseconds, and checking a limit takes under one. A cancellation takes about 4
nanoseconds for each appointment that its singer has, and up to 500 for each that it overlaps.
