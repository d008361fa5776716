# Notes

## Rules that must always hold
1. Every combination of one record from each table that shares a long enough window is reported,
   with that window and those records, and nothing else is. A matched join gives exactly those
   windows of the same join without `--match` whose records agree, whatever the slice size and
   however often it's killed.
2. No combination is reported twice, however many slices it crosses, and however many values its
   records have in common.
3. Intervals that merely touch don't overlap.
4. A kill or a power cut loses no committed table or slice, and running the join again gives the
   same answer as if nothing had happened.
5. A long record isn't copied into each slice that it crosses.
6. An overfull slice is split only when that reduces its load.
7. An unfinished or damaged answer is never passed off as a whole one.
8. Each line shown for a period is a line of the whole plan, unchanged and in the same order.
9. A window that's open during the period is listed, however long before it began.
10. A command never changes or deletes anything in a store other than the one that it began with,
    even a copy of it.

## Other rules
- An interval includes its start and excludes its end. An empty one is stored, and overlaps nothing.
- A time needs an offset, and one that's finer than a microsecond or in a leap second is refused.
  Windows are printed in UTC, and source cells as they were loaded.
- One bad row refuses a whole load. Rows that are alike count as different records.
- A join takes two or more different tables. A table and a join can't have the same name.
- A window of exactly `--min` counts. A record is long if it runs right across a whole slice.
- Windows come in order of their start, except within a slice that took several passes. Matching
  only leaves some out: at the same slice size, the rest keep their order, ties included.
- Only the space character is ignored around a matched value, so a tab is part of it. `*` stands for
  every value even in a list such as `S;*`, but not inside a value such as `S*`.
- `join` prints its `matching` lines once it has accepted the request, before it does the work.
  `explain` prints them for the tables as they were when the join began.
- A join is refused, and nothing changes, if fewer than two of its tables have a matched column.
  That includes one that would start over, which keeps its old answer.
- `show` refuses an unfinished join, and prints nothing, unless the committed slices reach as far as
  its `--until`, so `--from` alone needs a finished join. If it meets damage, it stops there and
  exits with 3. It doesn't read the slices that start at or after `--until`, so it doesn't notice
  damage in those.
- Damage is bytes that were changed, moved, cut off or lost, or a data file that's been put in
  another's place. In a file from before checksums had a salt, moved frames can go unnoticed.
  A build from before then calls a catalog with a salt in it damaged, and changes nothing.
- A build from before `--match` calls a catalog damaged, and changes nothing, once a later build has
  saved it with any join in it.
- Running a finished join again does nothing. If one of its tables has been loaded again, it starts
  over, finished or not, and until then `show` gives the old answer with a warning. That goes for
  a period of an unfinished join too.
- A finished join keeps its windows when its tables are dropped.
- A join's name can't be reused with other tables, another `--min` or other matched columns until
  it's dropped. The columns' order and repeats don't matter, and the slice size may change from one
  run to the next.
- A split has to save more than a quarter of the slice size in every part. A slice in which some
  table has no records is never split, since it has no windows.
- STORE can be a link, and its `catalog` and `data` can be links to other names inside it. A data
  file can't be a link.
- Commands that change a store wait for each other, so a load waits for a running join. `show`,
  `explain` and `list` don't wait for them, except that `show` waits for the moment in which one is
  removing unused files. What those three report counts as committed, so they sync the store's
  folder first, and exit with 3 if that fails.
