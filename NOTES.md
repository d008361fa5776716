# Notes

## Open questions
- The spec doesn't say what a record looks like. Here it's a CSV row with `start` and `end` columns,
  and any others are carried along. Nothing but time is matched, so any antenna suits any satellite.
- "Long enough" is taken to include a window of exactly the minimum length.
- "Unusually long" is taken to mean that a record runs right across at least one whole slice.
- Should leap seconds count? Here every day has 86,400 seconds, so a time such as 23:59:60 is
  refused, and a window across one is measured a second short. Counting them would need a table of
  leap seconds that's kept up to date.
- Should a row have a size limit? It has none, so a quote that's never closed makes `load` hold the
  rest of its input in memory before refusing it. A limit would also refuse rows that load today.
- How many slices should a join cope with? Each commit saves the whole catalog, so that cost grows
  with the square of their number: 6,400 slices took 25 s. At the default size that's some 100 GB of
  records, and matters little. Far more would need a journal in place of one catalog.

## Rules that must always hold
1. Every combination of one record from each table that shares a long enough window is reported,
   with that window and those records, and nothing else is.
2. No combination is reported twice, however many slices it crosses.
3. Intervals that merely touch don't overlap.
4. A kill or a power cut loses no committed table or slice, and running the join again gives the
   same answer as if nothing had happened.
5. A long record isn't copied into each slice that it crosses.
6. An overfull slice is split only when that reduces its load.
7. An unfinished or damaged answer is never passed off as a whole one.

## Other rules
- An interval includes its start and excludes its end. An empty one is stored, and overlaps nothing.
- A time needs an offset, and one that's finer than a microsecond or in a leap second is refused.
  Windows are printed in UTC, and source cells as they were loaded.
- One bad row refuses a whole load. Rows that are alike count as different records.
- A join takes two or more different tables. A table and a join can't have the same name.
- Windows come in order of their start, except within a slice that took several passes.
- `show` refuses an unfinished join. If it meets damage, it stops there and exits with 3.
- Damage is bytes that were changed, moved, cut off or lost, or a data file that's been put in
  another's place. In a file from before checksums had a salt, moved frames can go unnoticed.
  A build from before then calls a catalog with a salt in it damaged, and changes nothing.
- Running a finished join again does nothing. If one of its tables has been loaded again, it starts
  over, finished or not, and until then `show` gives the old answer with a warning.
- A finished join keeps its windows when its tables are dropped.
- A join's name can't be reused with other tables or another `--min` until it's dropped. Its slice
  size may change from one run to the next.
- A split has to save more than a quarter of the slice size in every part. A slice in which some
  table has no records is never split, since it has no windows.
- Commands that change a store wait for each other, so a load waits for a running join. `show`,
  `explain` and `list` don't wait for them. What those three report counts as committed, so they
  sync the store's folder first, and exit with 3 if that fails.
