# Notes

## Open questions
- The spec doesn't say what a record looks like. Here it's a CSV row with `start` and `end` columns,
  and any others are carried along. Nothing but time is matched, so any antenna suits any satellite.
- "Long enough" is taken to include a window of exactly the minimum length.
- "Unusually long" is taken to mean that a record runs right across at least one whole slice.

## Rules that must always hold
1. Every combination of one record from each table that shares a long enough window is reported,
   with that window and those records, and nothing else is.
2. No combination is reported twice, however many slices it crosses.
3. Intervals that merely touch don't overlap.
4. A kill or a power cut loses no committed table or slice, and running the join again gives the
   same answer as if nothing had happened.
5. A long record isn't copied into each slice that it crosses.
6. An overfull slice is split only when that reduces its load.
7. An unfinished or damaged answer is never passed off as a whole one.
