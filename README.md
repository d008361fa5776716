# overlap

A storage engine for time intervals, and the command that drives it. It finds every period that one
record from each of several tables share, such as when a satellite is visible, an antenna is free
and someone is on duty. The tables can be much larger than memory.

## Using it
Build it with `stet build -o overlap`. A table is CSV with `start` and `end` columns, which hold
RFC 3339 times. Any other columns are carried along, and a join can match on them.

```sh
cat > passes.csv <<END
satellite,start,end
AQUA,2027-01-07T09:00:00Z,2027-01-07T09:12:00Z
TERRA,2027-01-07T11:55:00Z,2027-01-07T12:10:00Z
END
cat > antennas.csv <<END
antenna,start,end
north,2027-01-07T08:00:00Z,2027-01-07T12:00:00Z
END
cat > staff.csv <<END
name,start,end
Ann,2027-01-07T09:02:00Z,2027-01-07T17:00:00Z
END

./overlap station init
for table in passes antennas staff; do ./overlap station load $table $table.csv; done
./overlap station join plan passes antennas staff --min 10m
./overlap station show plan | cut -d, -f1-3,6,9
```
```
1 window from 1 slice
start,end,passes.satellite,antennas.antenna,staff.name
2027-01-07T09:02:00Z,2027-01-07T09:12:00Z,AQUA,north,Ann
```

| `overlap STORE …` | What it does |
|-|-|
| `init` | Makes an empty store in the folder STORE |
| `load TABLE FILE` | Makes or replaces a table. `-` reads standard input |
| `join NAME TABLE TABLE… [--match COLUMN]… [--min 10m] [--slice-size 32M]` | Runs a join. After a kill, the same command resumes it |
| `show NAME [--from TIME] [--until TIME]` | Prints each window as CSV, with every column of its source records |
| `explain NAME` | Prints a join's slices, with their loads and windows, even while it runs |
| `list`, `drop NAME` | Lists the tables and joins, or removes one |

It exits with 1 if a request or its input is refused, 2 for a wrong command line, and 3 if a file
can't be read or written, or is damaged, or if the store is removed or replaced as it's changed.

### Showing a period
`--from` and `--until` have `show` print only the windows that share some time with a period:
```sh
./overlap station show plan --from 2027-01-07T00:00:00Z --until 2027-01-08T00:00:00Z  # one day
./overlap station show plan --from 2027-01-07T10:10:00+01:00                          # from then on
```
- The period includes `--from` and excludes `--until`, so a window that only touches it is left out.
  With just one of them, it's open at the other end.
- Windows are printed whole and in their usual order, however long before the period they began. One
  that runs across midnight is listed on both days. A period with none gives the header alone.
- Times are written as in a table, and `--from` has to be before `--until`.
- It works on a join that's still running or was killed, as soon as the committed slices reach
  `--until`. Before that, or with no `--until`, windows could be missing, so it prints nothing and
  exits with 1. Once a slice is committed, the message gives the latest `--until` that works.

It reads every slice that starts before `--until`. For a month's plan of 1.4 million windows, the
first day takes about 0.1 s and the last about 0.6 s.

### Matching
A join matches on time alone unless it's given `--match`. With `--match site --match band`, it keeps
only the windows whose records also agree on both columns.
- Only the tables that have a column take part in it, and at least two have to. Names are exact, and
  `start` and `end` can't be matched.
- A cell lists values separated by `;`. Spaces around a value and empty values are ignored.
  Otherwise values are compared exactly, case included. The value `*` stands for every value.
- Records agree if there's one value that all of them have. So `S;X`, `X` and `*` agree, but `a;b`,
  `b;c` and `a;c` don't. A cell with no value agrees with nothing, not even `*`.
- The columns are part of the join, as `--min` is. To change them, drop it first.

`join` and `explain` first say which tables take part, so look there for a misspelled heading:
```
matching band: passes, antennas
matching site: passes, antennas, staff
```

### Commands at the same time
Commands that change a store wait for each other, in no promised order. A load reads the file that
has its name when its turn comes, and exits with 3 if there's none. Standard input can't be looked
up again, even after `< feed.csv`, and nor can a pipe. So if two such loads of one table are
waiting, the older rows may be the ones that stay. Give a file's name, or let one load end before
the next starts.

A command keeps to the store that it began with. If that's moved, or a link to it is switched, the
command finishes there. If it's removed, the command says so and exits with 3.

To restore a backup, move the store aside and put the backup in its place. If one is copied into a
busy store's own folder, a command that's changing that store notices before its next change, and
exits with 3. But it can't see a copy that's still under way and hasn't reached the catalog. A
command that's waiting notices only if the catalog couldn't have come from the one that it first
saw.

### Limits
- A time in a leap second, such as 23:59:60, is refused. Every day counts as 86,400 seconds.
- A row has no size limit, so a quote that's never closed makes `load` hold the rest of its input in
  memory before refusing it.
- Each commit saves the list of all a join's slices, so that cost grows with the square of their
  number: 6,400 slices took 25 s. A larger `--slice-size` makes fewer.

## How it works
- **Slices.** A join begins as one slice of all time. For a slice with more than `--slice-size` bytes
  of records, a sample suggests boundaries, and an exact count says what each part would hold. It's
  split only if every part would be clearly lighter, and the parts are then treated the same way.
- **Long records.** A split copies a record to the parts where it begins and ends. For all the parts
  between them it's stored once, apart from the others.
- **Exactly once.** A window belongs to the slice that it starts in. A sweep joins each slice in
  memory, in several passes if it's overfull and can't be split. Each of those passes is given only
  records that can share a window with the ones already in memory.
- **Matching.** The slices and passes are the same as without it. The sweep keeps an index of the
  records in progress, by value. For each table in turn, it looks up the values that the records
  chosen so far share, in whichever column has the fewest entries for them, and checks what it finds.
  Long rows have marks, so that a check goes straight to the matched cells.
- **Looking ahead.** If the next table has many records to try, or they keep leading to nothing, the
  sweep first reads cheaper tables that come later, and keeps only the values that they allow. The
  windows still come in the order of the join's tables, so none has to be held and sorted.
- **Commits.** Each load, split and finished slice writes one new checksummed file in STORE/data,
  syncs it, and then replaces STORE/catalog, which names the files that count.

A join takes up to about three times its slice size in memory, plus some 10 MB, provided that no
single row is near that size. On four cores, of which it uses one, three tables of 5 million records
took 10 s to join into 8 million windows, in 82 MB. Each slice reads all the long records that cross
it, so where very many records overlap at once, a larger slice size is faster.

A month at 200 sites, with 1.4 million passes, takes about 4 s and 50 MB to match on site and band.
It takes about 5 s on site and satellite, with 1,000 antennas that each list 200 satellites.
The order of the `--match` options makes no difference, and that of a table's columns very little.
The order of the tables can change the time by a few times: with 20,000 contracts and 2,000 leases
linking a month of passes to antennas, it was from 3 s to 9 s. These shapes of data are much slower:
- **Columns that only rule records out together.** If many records in progress agree on each column
  alone, they're checked one by one. 130,000 passes that each had 200 such contracts took 2 s to
  find nothing.
- **Crowded tables that only rule each other out.** If a record's own values narrow down none of the
  other tables, as when it has no matched column, at least one is read right through. That's slow if
  they all have many records in progress: 4,800 antenna slots took 140 s against 30,000 licenses and
  30,000 contracts. The same goes for a crowded table that's listed before a small one which has `*`
  in each of their shared columns, even in different records. List the small one first.
- **More records at one instant than fit in the slice size.** Each batch is still swept against
  every batch of the other tables, whatever their values. Two tables of a million such records took
  26 s. A larger `--slice-size` cures that.
- **Very many values, with no other column to rule records out.** The index has room for only about
  28,000 values and one more for each 18 bytes of a table's rows in the slice. Lists beyond that are
  searched one by one. Matching 47,000 passes on satellite alone took 5 s, against 1,000 antennas
  that each list 200. A cell is also read again each time that it's checked, so one with thousands
  of values is slow.

## What's proved, and what's tested
The proofs cover single steps, for all inputs. None says that a command succeeds, ends or doesn't
panic. Reading the command line, and all the messages, are only tested.

### Finding the windows
Proved of one sweep, which joins the records that are in memory:
- It reports a combination exactly once if its window is long enough and starts in the slice, and
  its records agree on every matched column, however many values they share.
- It reports nothing else, so records that merely touch are never combined.
- Each window has the right times, and they come in order of start. A slice that takes several
  passes has a sweep for each, so a whole plan can be out of order.

That covers splitting a cell into values, the index and looking ahead. The proof is about a list of
the reported windows, so it's only tested that each one on the list is really passed on.

Proved of the slices:
- Every instant is in exactly one of a join's slices, and a finished slice never changes.
- A split assigns a record, once, to each part in which a long enough window could start inside it,
  and to no other. One shared copy serves all the parts that it runs right across.
- Each part is given just the groups of records that were stored for it. A group of long records is
  given to every slice that it crosses, and kept until the last of those is finished.
- A split is accepted only if the slice is overfull and every part will hold fewer bytes. One that
  saves over a quarter of the slice size in every part is accepted. That a join looks for such a
  split, and finds it, is only tested.

**For a whole join, "exactly once" is only tested,** against trying every combination. The steps
in between aren't proved: reading CSV, storing each record where it was assigned, reading records
back, choosing those that a pass needs, and turning windows into CSV.

For matching, these are also only tested: finding a column's cell in a row, that windows which start
together keep the order that they have without `--match`, the refusals, and how long a join takes.

### Showing them
Proved:
- `show` succeeds only if it read each slice's windows once, in order, with no failure. It may leave
  out only the slices that start at or after `--until`.
- It reads no windows unless all the slices that it needs are finished. With no `--until`, that's
  the whole join.
- If a window is open during a period, the slice that it starts in is read, however early that is.
- Saved windows are cut into lines only at line breaks outside quotes. A period keeps exactly the
  lines whose times share some time with it, unchanged and in order.

Only tested: reading the times in a saved line, and that the kept lines are what's printed. Periods
are compared with a plain filter of the whole plan, including while a join is paused, killed or has
lost power at each of its file operations.

### Keeping them
These proofs are about which file operations a command makes, and in what order.

Proved:
- A command opens at most one folder to change, and never locks, writes or removes a file by a path,
  which could have come to lead to another store.
- A load opens its file only once it has the store to itself.
- A data file counts as finished only once it's been written in full, and it and its folder have
  been synced.
- No catalog is saved between beginning a data file and finishing one, and a change succeeds only
  once its catalog has been durably saved.
- Clearing up removes no file that the command's catalog needs, whether for a table, for windows or
  for a slice that's still to be joined. A commit that frees a file saves its catalog first.
- Every command syncs the store's folder after it reads the catalog and before it uses it. That
  includes `list`, `explain` and `show`.
- `init` saves an empty catalog only if it found no catalog and no data files.
- A slice counts as finished only with the result of joining what it was given.

Only tested:
- That a command finishes in its own store if that's moved or relinked, and that it notices if
  that's removed or has a backup restored into it.
- That those operations add up to recovery. That's tried under simulated kills, power cuts, disk
  errors and damage, including misplaced data, and by really killing a join of 600,000 records.
  Matched joins are tried under simulated kills and power cuts.
- That the catalog and the data read back as they were saved, that a new file never takes the number
  of one that's in use, that the locks keep commands apart, and that a join starts over when one of
  its tables is replaced.

### Checked as it runs
- Whatever is read has to match its checksum. That covers its bytes, its place in its file, and a
  random salt that the catalog keeps for that file. Files from early builds have no salt, so data
  that's been moved in one of those can go unnoticed.
- A split has to write just as many bytes as it counted.
- Slices and groups of long records have to line up, in each split and each catalog that's read.

### Measured
Peak memory is measured by hand, with `slow/memory.py ./overlap`, on sixteen shapes of data, eleven
of them matched, and six slice sizes. It fails if a join takes more than three times its slice size
plus 12 MB. The tests check only the sizes of batches, write buffers and the index.
