# Reviews
The owner has settled every question below. A limit on a section that has another spelling is now
refused, and loose limits or many limits no longer slow a search. The rest stays as it is.

## 6 January 2027, at 40bc578
**No bug was found.**

### What was tried
The callers were in a separate project that added the package with `stet add`, and aren't committed.
- About 40,000 made-up histories, with 3.5 million calls of all ten kinds, were compared with a new
  model in Python, in optimized builds with and without AVX-512. Every answer agreed, and the same
  calls were refused. They had:
  - Calendars from no slots to a year, across 1970, and at the first and last `Moment`.
  - Spans a microsecond either side of a slot's edge or a storage word's, spans of no length or of all
    time, and tiny shuffled spans that cover a slot only together.
  - Appointments that repeat, overlap, share a slot or equal a busy span, cancelled in any order among
    other edits. Some cancellations were a microsecond off, or for the wrong singer.
  - Choirs of up to about 260, copies of a choir that were then edited separately, and names that are
    empty, accented in two ways, an emoji, or have a NUL.
  - Lengths from a microsecond to the longest `Duration`, and limits from -1 to the largest `Int`.
- README.md's three examples print what it says. The demo and the four benchmarks run, the latter in no
  more than the times that it gives. Refusals read correctly, even at the ends of time.
- A year given as 525,600 shuffled minutes makes one stretch, in 50 ms. Adding 10,000 singers who each
  have their own two hours of a year takes 0.14 s. For 1,000 singers, booking and cancelling 3,000
  appointments takes 50 ms.
- Each thing that README.md calls proved was read against its claims, and none says more than they do.
  That part was reworded to be plainer.

### For the owner to decide
README.md or NOTES.md names each of these, or its cause, so none is counted as a bug. Each could hurt
a user.
1. **Should a calendar's length have a limit, and should a choir shrink again?** Take a calendar to the
   year 9999, and sixty singers with a year of evenings. Adding them takes 4 s and 113 MB. Then add one
   who's free for the whole calendar, as Bo is in the first example, and remove him again.
   `options(2h, 6)` goes from 1 ms to 10 s, a booking from 0.01 ms to 130 ms, and the peak to 8.3 GB.
   NOTES.md says that the memory isn't given back, but not that the calls stay slow. With no singers,
   `starts(2h)` on that calendar takes 6.4 GB.
2. **Should a repeated booking count twice?** Bo is free 18:00–21:00. Book 19:30–20:00 twice, as an app
   that retries would, and cancel it once. The call succeeds, and he's still busy. No call lists a
   singer's appointments, so the app can't see why. This is the open question in NOTES.md.
3. **Should an empty `only` be refused?** With `only: []`, the whole calendar is open, even when nobody
   in the choir is free. An app that asks about its basses, and has none, is offered 03:00.
4. **Should a limit on a section that isn't asked be refused?** With `only: ["Ann"]`, an alto, and a
   limit of no absent tenors, `options` offers 08:00–10:00, when the only tenor isn't free.
5. **Should an answer's size have a limit?** For 1,000 singers with a year of evenings, letting all of
   them be absent returns 30,674 options, and takes 0.8 s and 940 MB. For sixty, it's 35 MB.
6. **Is cancelling fast enough for "any number" of appointments?** For one singer, cancelling 3,000
   ordinary ones, newest first, takes 44 ms, 10,000 take 0.35 s and 100,000 take 39 s. Cancelling 3,000
   year-long ones that all overlap takes 1.5 s, which is over the ticket's second.

## 6 January 2027, at f88c590
**No bug was found.** The code hasn't changed since the review above, so this one looked elsewhere.

### What was tried
The callers were in a separate project, and aren't committed.
- Input built from a known answer, in a release, a `--min` build, a `--dev` build, and plain builds with
  and without AVX-512. Every answer was right:
  - One free run, at every position and of every length in 1,100 slots (605,550 cases), searched for at
    exactly its length and at a microsecond more. A sample of those was repeated at the last `Moment`.
  - 300 choirs whose free time repeats every 2 to 2,016 slots, with bookings, cancellations and a
    section limit, against a new slot-by-slot search. Their calendars end on or beside a multiple of 512
    slots, or last three years.
  - A choir that grows to 70,000 singers and loses them all, searched after every edit.
- 3,000 tasks, 200 at a time, booked, cancelled and abandoned updates on one choir in `shared_state`. It
  ended with the options of a choir given just the bookings that were kept. 3,000 searches through
  `parallel.map` gave the same answers as they did one at a time.
- A million rounds of edits, searches and refused calls took no more memory than 10,000 did.
- Options and spans come back unchanged from JSON, and a span that was read back still cancels its
  appointment, to the microsecond.
- Searches were timed while changing the length, the limits or the choir's size, and with one name
  given 100,000 times. Sixty singers who resend their next 90 days, daily for ten years, take 10 s in
  all. The slow cases are under 3 and 4 below.
- `stet release` passes for the package. A caller builds for JavaScript, Wasm and ARM Linux, but **those
  builds weren't run**. Mac and Windows builds couldn't be made here.

### For the owner to decide
These are in addition to the six above. NOTES.md names the first two, and the others give no wrong
answer, so none is counted as a bug.
1. **Should a misspelt section on a singer be caught?** Ann is free 18:00–22:00, Bo 18:00–20:00 and Cy
   20:00–22:00. Bo is in "tenor", and Cy is put in "Tenor". Three hours, with at most two absent and at
   most one "tenor", offers 18:00–22:00 without either of them. Spelt alike, there's no option. The
   options ticket asked for exact names, but also that a misspelling "mustn't quietly lose the tenors".
   Only one in a limit is refused, and no call lists the sections.
2. **Should an appointment of no length be refused?** Ann is free 18:00–22:00. Book her from 19:00 to
   19:00, as an app might for an event with no end time. The call succeeds, and she's still offered all
   of 18:00–22:00.
3. **Should a search with only section limits be as fast as one with an overall limit?** Take sixty
   singers with a year of evenings, in four sections, and allow one absent from each. 3,000 searches for
   two hours take 0.8 s with `most_absent: 4`. With `most_absent: 60`, which is how an app says that
   there's no overall limit, they take 24 s, for the same 157 options.
4. **Are these heavier uses fast enough?**
   - Sixty singers are free all year, but for 365 half-hour meetings each. 3,000 searches of 30 minutes
     to 4 hours, with up to six absent, take 6 to 7 s, and average 7,000 options each. README.md's
     "under five seconds" is for its own benchmark's choir.
   - For 1,000 singers in 500 sections, a search that lets everyone be absent takes 0.8 s. With a limit
     on each section that rules nothing out, it takes 15 s.
   - In a calendar of 100 years, adding a singer with 150,000 spans that all run past its end takes 7 s.
     In a calendar of one year, it takes 45 ms.
