# Notes

## Open questions
SPEC.md only speaks of a year. These matter in a calendar that's far longer, or a choir that's kept
for years.
1. Should a calendar's length have a limit? It has none. One singer who's free throughout gives every
   singer 13 KB for each year of it, so sixty in a calendar that runs to the year 9999 would need
   6 GB. A limit would refuse such a calendar, and with it the ones that are long but little used.
2. Should a choir give memory back when times go out of use? It doesn't, so an app has to build a new
   choir for that. Shrinking would make some updates and removals repack every singer.

## Rules that must always hold
1. Nobody is asked to a rehearsal during which they're busy, even for a moment.
2. No opening is missed: the start times are exactly those that a plain slot-by-slot search finds,
   even for a rehearsal that crosses midnight or straddles two storage words.
3. No suggestion begins before the calendar does, or runs past its end.
4. Adding a singer never creates a new opening.
5. A call that's refused changes nothing.

## Other rules
- A search with no singers, or with an empty `only`, finds the whole calendar open. Otherwise the
  first singer would create openings.
- A singer with no free spans is never free.
- Names are compared exactly, so "Ann" and "ann" are two singers. Naming one twice in `only` is allowed.
- A span of no length is allowed, and has no effect. A calendar with no whole slot has no openings.
- A rehearsal that's longer than the calendar has no openings, and isn't refused.
- A calendar's length has no limit. An add or update takes time in proportion to it, and briefly takes
  a bit for each of its slots, twice over.
- Every singer takes memory for about the times at which anyone in the choir has been free. Those can
  spread, an edit at a time, to the same hours of other weeks in which someone is free just before or
  after. A choir of more than 128 may take the whole calendar, once it uses a quarter of it.
- The choir's own tables can take as much memory as ten or twenty more singers. Memory for times that
  go out of use isn't given back.
