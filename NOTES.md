# Notes

## Open questions
None.

## Rules that must always hold
1. Nobody is asked to a rehearsal during which they're busy, even for a moment.
2. No opening is missed: the start times are exactly those that a plain slot-by-slot search finds,
   even for a rehearsal that crosses midnight or straddles two storage words.
3. No suggestion begins before the calendar does, or runs past its end.
4. Adding a singer never creates a new opening.
5. A call that's refused changes nothing.

## Other rules
- A search with no singers, or with an empty `only`, finds the whole calendar open. Otherwise the
  first singer would create openings.
- A singer with no free spans is never free.
- Names are compared exactly, so "Ann" and "ann" are two singers. Naming one twice in `only` is allowed.
- A span of no length is allowed, and has no effect. A calendar with no whole slot has no openings.
- A rehearsal that's longer than the calendar has no openings, and isn't refused.
- A calendar's length has no limit. Every singer takes memory for about the times at which anyone in
  the choir has been free, or up to four times that in a choir of more than 128.
  That memory doesn't shrink when those times go. An add or update briefly takes a bit for
  every slot of the calendar, twice over.
