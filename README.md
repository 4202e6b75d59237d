# choir

A Stet package for calendar apps, which finds the times when every member of a choir is free to
rehearse. Add it to your project with `stet add PATH/TO/THIS/FOLDER local/choir`.

```stet
import local/choir { Choir, Span }

fn main() {
  monday = Moment.from_seconds(1_803_859_200)  // 1 March 2027, at midnight UTC
  week = Span { start: monday, end: monday + 7 * 24h }

  var duet = Choir(week)
  duet.add_singer("Ann", free: [Span { start: monday + 18h, end: monday + 25h }])
  duet.add_singer("Bo", free: [week], busy: [Span { start: monday + 9h, end: monday + 22h + 52m }])

  // Prints 22:55 and 23:00 on Monday.
  for start in duet.starts(2h) { Console.print("{start}") }

  // Prints 22:55 on Monday to 01:00 on Tuesday.
  for span in duet.stretches(2h) { Console.print("{span.start} to {span.end}") }
}
```

For a longer example, run `stet build demo/main.stet -o tmp/demo && tmp/demo`.

| Call | What it does |
|-|-|
| `Choir(span)` | Makes a choir with no singers, whose calendar covers the span. |
| `add_singer(name, free, busy)` | Adds a singer who's free in the `free` spans, except in the `busy` ones. `busy` is optional. |
| `update_singer(name, free, busy)` | Replaces all of a singer's availability. |
| `remove_singer(name)` | Removes a singer. |
| `starts(length)` | Returns every time at which a rehearsal can start, earliest first. |
| `stretches(length)` | Returns each whole stretch of shared free time that's long enough, earliest first. |

- Both searches take `only: ["Ann", "Bo"]`, to ask about just those singers.
- A span includes its start and not its end. Spans may come in any order, overlap, and reach outside
  the calendar.
- Slots are five minutes long, and begin at :00, :05, :10 and so on. A slot counts only if it's wholly
  inside the calendar, and the singer is free for all of it. A length is rounded up to whole slots.
- Times are `Moment`s, so midnight and clock changes are nothing special. Convert local times before
  you pass them, as with Stet's `zone` library.
- Give a calendar the dates that you need, and not a far-off end. A singer can take 13 KB for each year
  of it, and adds and updates take longer as it grows.
- A call fails with a `Problem` if a span ends before it starts, a length isn't positive, or a name
  is already taken or isn't known.

## How it works
Each singer's free time is a bit set with a bit for each slot. A search ANDs the sets together, and
then ANDs the result with shifted copies of itself, until only the starts of long enough runs are
left. For two hours, which is 24 slots, the shifts are 1, 2, 4, 8 and then 8 again. Both steps use
vector instructions, and are in slot_search.stet. Two things make them shorter:
- The sets leave out times at which nobody is free (layout.stet). A year of evenings and weekends
  takes about 6 KB for each singer, and a year with nothing left out takes 13 KB.
- Each edit keeps the slots that everyone shares up to date (slot_tally.stet), so a search for the
  whole choir begins at the shifts.

bench/choirs.stet loads 300 choirs of sixty singers, each with a year's calendar, and makes 3,000
searches and 150 updates in each. On one Xeon core, that took 3.5 s with AVX-512 and 4.0 s with AVX2,
and 125 MB. A search took about 3 microseconds, including reading its results, and an update about
12. To time yours, run `stet build bench/choirs.stet -o tmp/choirs && tmp/choirs`.

## What's proved, and what's tested
These are proved for every calendar, every choir and every order of edits. proved.stet states the
first three in terms of a caller's spans, and the rest are claims in choir.stet.
- **Nobody is asked when they aren't free.** For every moment of a suggested rehearsal or stretch,
  each singer who's asked is in one of their free spans and none of their busy ones. No suggestion
  begins before the calendar does, or runs past its end.
- **No opening is missed.** `starts` returns exactly the five-minute marks from which the length,
  rounded up to whole slots, is inside the calendar and free for everyone who's asked.
- **Adding a singer never creates a new opening.** Each start time was one before, and each stretch
  lies inside one from before.
- `stretches` returns exactly the whole stretches of shared slots that are long enough. Both searches
  list their results earliest first, with no repeats.
- An add or update gives that singer exactly the slots that their spans leave free, and a removal
  takes them out. None of these changes the calendar or another singer. After each, the kept copies of
  everyone's shared slots agree with the singers, if there are any.
- A call is refused exactly when a span ends before it starts, a length isn't positive, or a name is
  already taken or isn't known. Its `Problem` names a span, length or name of that call's that is
  wrong in that way. A refused call leaves the choir as it was.
- Each of the six calls ends, and doesn't panic.

The proofs go through all of the code that those calls run: joining spans, packing the sets, the
tally, the ANDs, the doubling shifts, and converting slots to times in batches. On the way they show
that no set has bits past its size, and that no run in a singer's packed set jumps a gap. Their
lemmas are in proofs/.

They stop at the source code, and assume that the compiler and Stet's standard library are right, and
that memory doesn't run out. Some indexes and sums are also checked at run time, though they're
proved never to fail.

These are only tested:
- A `Problem`'s text.
- That an optimized build gives the right answers on real vector instructions, with and without
  AVX-512 (test/year.sh and test/choirs.sh).
- That the tally, the ANDs and the shifts use vector instructions, in the AVX2 build
  (test/vectors.sh), and that 5,000 searches of a year take under five seconds (test/year.sh).
- That the layout leaves out empty time, on a few examples, and on made-up choirs of up to about 300
  singers in calendars of up to eleven years. The program's whole memory isn't tested.

The searches are also compared with a plain slot-by-slot search that shares none of their code or
claims (tests/plain.stet). That's done on made-up choirs of up to 140 singers, through long runs of
edits, in calendars of up to a month, and for sixty singers over a year.
