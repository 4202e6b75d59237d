# Notes

## Rules that must always hold
1. Nobody is expected at a rehearsal during which they're busy, even for a moment. Only an option may
   suggest such a time, and its list of absent singers is exact. Wherever the rehearsal starts within
   it, everyone on the list misses some of its slots, and everyone else who's asked is free for all of it.
2. No opening is missed. The start times are exactly those that a plain slot-by-slot search finds, even
   for a rehearsal that crosses midnight or straddles two storage words. The options likewise cover
   exactly the acceptable starts, each once. A start is acceptable when the rehearsal lies inside the
   calendar, no required singer is absent, and every limit is met.
3. No suggestion begins before the calendar does, or runs past its end.
4. Adding a singer, in any section, or booking an appointment never creates an opening, or makes a
   start acceptable that the same search for options ruled out before. A search that's refused rules
   nothing out.
5. A call that's refused changes nothing.
6. Booking or cancelling changes no other singer, and nobody's section.
7. A search is never answered while a section that it limits has another spelling in the choir.
8. A search's speed doesn't depend much on an overall limit, or on limits for sections, that rule
   nothing more out.

## Other rules
- A choir with no singers has the whole calendar open. Otherwise the first singer would create openings.
- A singer with no free spans is never free.
- A span of no length is allowed, and makes nobody free or busy.
- A calendar with no whole slot, or one that's shorter than the rehearsal, has no openings or options.
  The search isn't refused.
- Singers' names are compared exactly, so "Ann" and "ann" are two singers.
- The empty name is a section like any other, and isn't the same as having none.
- A limit on a section is allowed if anyone in the choir is in it, even if none of them is asked.
- In a spelling, only the ordinary space counts as a space, and not a tab or a no-break space. A name
  that's all spaces is another spelling of the empty name.
- An edit that's wrong in several ways is refused for its singer first, then for a span that ends
  before it starts, and last for an appointment that isn't known.
- A search that's wrong in several ways is refused for its length first, then for a limit that's
  negative or on an unknown section, then for an unknown singer, and last for a spelling. That refusal
  is for the first limit that has another spelling, and names any one singer who's in one.
- An appointment that takes no free time, because it has no length, is outside the calendar or is when
  the singer is busy anyway, is still an appointment, and can be cancelled.
- A calendar's length has no limit. An add or update takes time in proportion to it, and briefly takes
  a bit for each of its slots, twice over.
- A booking or cancellation takes time in proportion to the times in use, and not to the calendar. A
  cancellation also looks through all of that singer's appointments, each of which is kept as a span.
- Every singer takes memory for about the times at which anyone in the choir has been free. Those can
  spread, an edit at a time, to the same hours of other weeks in which someone is free just before or
  after. A choir of more than 128 may take the whole calendar, once it uses a quarter of it.
- The choir's own tables can take as much memory as ten or twenty more singers. Memory for times that
  go out of use isn't given back.
- A search for options briefly takes as much memory again as the singers that it asks, and a few more.
