# Notes

## Open questions
None.

## Rules that must always hold
1. Nobody is asked to a rehearsal during which they're busy, even for a moment.
2. No opening is missed: the start times are exactly those that a plain slot-by-slot search finds,
   even for a rehearsal that crosses midnight or straddles two storage words.
3. No suggestion begins before the calendar does, or runs past its end.
4. Adding a singer never creates a new opening.
5. A call that's refused changes nothing.
