# choir

A Stet package for calendar apps, which finds the times when every member of a choir is free to
rehearse. Add it to your project with `stet add PATH/TO/THIS/FOLDER local/choir`.

```stet
import local/choir { Choir, Span }

fn main() {
  monday = Moment.from_seconds(1_803_859_200)  // 1 March 2027, at midnight UTC
  week = Span { start: monday, end: monday + 7 * 24h }

  var duet = Choir(week)
  duet.add_singer("Ann", free: [Span { start: monday + 18h, end: monday + 25h }])
  duet.add_singer("Bo", free: [week], busy: [Span { start: monday + 9h, end: monday + 22h + 52m }])

  // Prints 22:55 and 23:00 on Monday.
  for start in duet.starts(2h) { Console.print("{start}") }

  // Prints 22:55 on Monday to 01:00 on Tuesday.
  for span in duet.stretches(2h) { Console.print("{span.start} to {span.end}") }
}
```

For a longer example, run `stet build demo/main.stet -o tmp/demo && tmp/demo`.

| Call | What it does |
|-|-|
| `Choir(span)` | Makes a choir with no singers, whose calendar covers the span. |
| `add_singer(name, free, busy)` | Adds a singer who's free in the `free` spans, except in the `busy` ones. `busy` is optional. |
| `update_singer(name, free, busy)` | Replaces all of a singer's availability. |
| `remove_singer(name)` | Removes a singer. |
| `starts(length)` | Returns every time at which a rehearsal can start, earliest first. |
| `stretches(length)` | Returns each whole stretch of shared free time that's long enough, earliest first. |

- Both searches take `only: ["Ann", "Bo"]`, to ask about just those singers.
- A span includes its start and not its end. Spans may come in any order, overlap, and reach outside
  the calendar.
- Slots are five minutes long, and begin at :00, :05, :10 and so on. A slot counts only if it's wholly
  inside the calendar, and the singer is free for all of it. A length is rounded up to whole slots.
- Times are `Moment`s, so midnight and clock changes are nothing special. Convert local times before
  you pass them, as with Stet's `zone` library.
- A call fails with a `Problem` if a span ends before it starts, a length isn't positive, or a name
  is already taken or isn't known.

## How it works
Each singer's free time is a bit set with a bit for each slot. A search ANDs the sets together, and
then ANDs the result with shifted copies of itself, until only the starts of long enough runs are
left. For two hours, which is 24 slots, the shifts are 1, 2, 4, 8 and then 8 again. Both steps use
vector instructions, and are in slot_search.stet. Two things make them shorter:
- The sets leave out times at which nobody is free (layout.stet). A year of evenings and weekends
  takes about 6 KB for each singer, and a year with nothing left out takes 13 KB.
- Each edit keeps the slots that everyone shares up to date (slot_tally.stet), so a search for the
  whole choir begins at the shifts.

bench/choirs.stet loads 300 choirs of sixty singers, each with a year's calendar, and makes 3,000
searches and 150 updates in each. On one Xeon core, that took 3.5 s with AVX-512 and 4.0 s with AVX2,
and 125 MB. A search took about 3 microseconds, including reading its results, and an update about
12. To time yours, run `stet build bench/choirs.stet -o tmp/choirs && tmp/choirs`.

## What's proved, and what's tested
Proved, for calls that return:
- A calendar has exactly the slots that lie wholly inside its span, and one slot converts back to
  the right time. The ends of stretches are converted that way. Starts are converted in batches,
  which is only tested.
- A free span is turned into exactly the calendar's slots that it covers, and a busy span into
  exactly those that it touches.
- A length is turned into the fewest slots that hold it.
- A refused add, update or removal leaves the choir as it was.

The rest is only tested. That's joining a singer's spans, the bit sets and their packing, keeping the
shared slots up to date, the vector code, and so the searches' answers:
- Starts and stretches match a plain slot-by-slot search (tests/plain.stet) on made-up choirs, also
  after edits, and on a year for sixty singers in an optimized build. Other tests cover rehearsals
  that cross midnight or straddle storage words.
- No suggestion leaves the calendar, or meets anyone's busy time.
- Adding a singer never creates an opening.

Indexes and sizes that aren't proved to be in range are checked at run time.
