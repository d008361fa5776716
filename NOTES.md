# Notes

## Rules that must always hold
1. Every combination of one record from each table that shares a long enough window, and agrees on
   the matched columns, is reported exactly once, with that window and those records. That holds
   whatever the slice size, and however many values they have in common. Nothing else is reported.
2. Intervals that merely touch don't overlap.
3. A kill or a power cut loses no committed table or slice, and running the join again gives the
   same answer as if nothing had happened.
4. A long record isn't copied into each slice that it crosses.
5. An overfull slice is split only when that reduces its load.
6. An unfinished or damaged answer is never passed off as a whole one.
7. A period shows every window that's open during it, however long before it began. Each is a line
   of the whole plan, unchanged and in the same order.
8. A command never changes or deletes anything in a store other than the one that it began with,
   even a copy of it.

## Other rules
### Tables
- An interval includes its start and excludes its end. An empty one is stored, and overlaps nothing.
- A time needs an offset. Windows are printed in UTC, and source cells as they were loaded.
- One bad record refuses a whole load. Records that are alike still count separately.

### Joins
- A join takes two or more different tables. A table and a join can't have the same name.
- A window of exactly `--min` counts.
- `*` stands for every value even in a list such as `S;*`, but not inside a value such as `S*`.
- At the same slice size, a matched join's windows are in the order that they have without
  `--match`, ties included.
- `join` prints its `matching` lines once it has accepted the request, before it does the work.
  `explain` prints them for the tables as they were when the join began.
- A join that's refused changes nothing, so one that would have started over keeps its old plan.
- Running a finished join again does nothing, unless its tables have changed.
- When a table is loaded again or dropped, its joins keep the windows that they have, finished or
  not. `show` gives those with a warning, until the join starts over.
- A join's name can't be reused with other tables, another `--min` or other matched columns until
  it's dropped. The columns' order and repeats don't matter, and the slice size may change from one
  run to the next.
- A split has to save more than a quarter of the slice size in every part. A slice in which some
  table has no records is never split, since it has no windows.

### Stores
- Damage is bytes that were changed, moved, cut off or lost, or a data file that's been put in
  another's place. If `show` meets any, it stops there, so it may have printed part of the plan.
- An older build calls a catalog damaged, and changes nothing, if it holds something newer. For a
  build from before salts that's any salt, and for one from before `--match` it's any join, once a
  later build has saved the catalog.
- `show`, `explain` and `list` don't wait for a command that's changing the store, except that `show`
  waits for the moment in which one is removing unused files. They exit with 3 if they can't sync
  the store's folder, since what they report counts as committed.
