# overlap

`overlap` helps to plan a ground station's work. You give it tables of when satellites pass over,
when antennas are free and when staff are on duty. It finds every *window* in which one record from
each table coincide for long enough, and it can require them to be at the same site.

It keeps the tables and the resulting plans in a folder called a *store*. The tables can be much
larger than memory, because a join works through one *slice* of time after another. Each slice is
saved as it's finished, so a join that's killed carries on from there.

## Making a plan
Build the program with `stet build -o overlap`. This example has two sites, Kiruna and Troll. It
finds the windows of ten minutes or more in which a pass, an antenna and a person share a site.

```sh
cat > passes.csv <<END
satellite,site,start,end
AQUA,kiruna,2027-01-07T09:00:00Z,2027-01-07T09:12:00Z
NOAA,troll,2027-01-07T09:40:00Z,2027-01-07T09:55:00Z
TERRA,kiruna,2027-01-07T11:55:00Z,2027-01-07T12:10:00Z
END
cat > antennas.csv <<END
antenna,site,start,end
K1,kiruna,2027-01-07T08:00:00Z,2027-01-07T12:00:00Z
T1,troll,2027-01-07T08:00:00Z,2027-01-07T18:00:00Z
END
cat > staff.csv <<END
name,site,start,end
Ann,kiruna,2027-01-07T09:02:00Z,2027-01-07T17:00:00Z
Bo,troll,2027-01-07T08:00:00Z,2027-01-07T16:00:00Z
END

./overlap station init
for table in passes antennas staff; do ./overlap station load $table $table.csv; done
./overlap station join plan passes antennas staff --match site --min 10m
./overlap station show plan | cut -d, -f1-4,7,11
```
It prints this:
```text
matching site: passes, antennas, staff
2 windows from 1 slice
start,end,passes.satellite,passes.site,antennas.antenna,staff.name
2027-01-07T09:02:00Z,2027-01-07T09:12:00Z,AQUA,kiruna,K1,Ann
2027-01-07T09:40:00Z,2027-01-07T09:55:00Z,NOAA,troll,T1,Bo
```
TERRA has no window, because Kiruna's antenna is free for only five minutes of its pass. Without
`--match site`, the plan would wrongly offer it the antenna at Troll.

## Commands
| `overlap STORE …` | What it does |
|-|-|
| `init` | It makes an empty store in the folder STORE. |
| `load TABLE FILE` | It makes or replaces a table. If FILE is `-`, it reads standard input. |
| `join NAME TABLE TABLE… [--match COLUMN]… [--min 10m] [--slice-size 32M]` | It makes a plan. After a kill, the same command resumes it. |
| `show NAME [--from TIME] [--until TIME]` | It prints each window as CSV, with every column of its source records. |
| `explain NAME` | It prints a join's slices, with their sizes and windows, even while the join runs. |
| `list` | It lists the tables and joins. |
| `drop NAME` | It removes a table or a join. |

A table is CSV with `start` and `end` columns, which hold RFC 3339 times. Any other columns are
carried along. `--slice-size` says how many bytes of records a join may hold in memory at once.

A command exits with 1 if a request or its input is refused, and with 2 for a wrong command line. It
exits with 3 if a file is damaged or can't be read or written, or if the store is removed or replaced
while the command is changing it.

### Matching
A join matches on time alone unless it's given `--match`. With `--match site --match band`, it keeps
only the windows whose records also agree on both columns.
- Only the tables that have a column take part in it, and at least two have to. Names are exact, and
  `start` and `end` can't be matched.
- A cell lists values separated by `;`. Spaces around a value and empty values are ignored.
  Otherwise values are compared exactly, case included. The value `*` stands for every value.
- Records agree if there's one value that all of them have. So `S;X`, `X` and `*` agree, but `a;b`,
  `b;c` and `a;c` don't. A cell with no value agrees with nothing, not even `*`.

`join` and `explain` first say which tables take part in each column, so look there for a misspelled
heading.

### Showing a period
`--from` and `--until` have `show` print only the windows that share some time with a period:
```sh
./overlap station show plan --from 2027-01-07T00:00:00Z --until 2027-01-08T00:00:00Z  # one day
./overlap station show plan --from 2027-01-07T10:10:00+01:00                          # from then on
```
- The period includes `--from` and excludes `--until`, so a window that only touches it is left out.
  With just one of them, it's open at the other end.
- Windows are printed whole and in their usual order, however long before the period they began. One
  that runs across midnight is listed on both days. A period with none gives the header alone.
- Times are written as in a table, and `--from` has to be before `--until`.
- It works on a join that's still running or was killed, as soon as the finished slices reach
  `--until`. Before that, or with no `--until`, windows could be missing, so it prints nothing and
  exits with 1. Once a slice is finished, the message gives the latest `--until` that works.

### Commands at the same time
Commands that change a store wait for each other, in no promised order. A load opens its file once
its wait is over, and exits with 3 if the file isn't there then.

A command keeps to the store that it began with. If that's moved, or a link to it is switched, the
command finishes there. If it's removed, the command says so and exits with 3. So to restore a
backup safely, move the store aside and put the backup in its place.

## Limits
### Input
- **A `--slice-size` with no unit is in bytes.** `64` in place of `64M` makes a join very slow.
- **A line break, a tab or a no-break space is part of a matched value.** So `X` doesn't agree with a
  cell that has `S;` and `X` on two lines, though that looks right in a spreadsheet.
- **A time in a leap second is refused,** as is one that's finer than a microsecond. Every day counts
  as 86,400 seconds.
- **A record has no size limit.** A quote that's never closed makes `load` hold the rest of its input
  in memory before refusing it.

### Plans
- **A join that starts over gives up its old plan at once.** It starts over when it's run after one
  of its tables has been loaded again. To keep the old plan meanwhile, give the new one another name.
- **A plan isn't always in order of start.** It's in order except within a slice that took several
  sweeps (see "How it works"), and nothing warns of that.
- **`join`, `list` and `explain` don't notice a damaged plan.** `show` does, and the cure is to drop
  the plan and join again. `show` doesn't check the slices that start at or after its `--until`.

### Stores
- **Tables from before checksums had a salt should be loaded again.** Data that's been moved within
  one of those files can go unnoticed, and give a wrong plan. No command says which tables are so old.
- **A pipeline that changes the store that it's loading into can hang.** The load holds the store
  while it waits for its input, and the other command waits for the store. Save the input to a file
  first.
- **Two waiting loads from standard input can leave the older records in a table.** That goes for
  `< feed.csv` and named pipes too. Give a file's name, or let one load end before the next starts.
- **Copying a backup into a busy store's own folder isn't fully safe.** A command that's changing the
  store notices before its next change, and exits with 3. But it can't see a copy that hasn't reached
  the catalog yet. A command that's waiting notices only if the catalog couldn't have come from the
  one that it first saw.
- **A data file can't be a symbolic link.** STORE can, and its `catalog` and `data` can be links to
  other names inside it.

### Memory and speed
A join takes up to about three times its slice size in memory, plus some 10 MB, provided that no
single record is near that size. It uses one core, and most joins take seconds:
- Three tables of 5 million records took 10 s and 82 MB to join into 8 million windows.
- A month at 200 sites, with 1.4 million passes, takes about 4 s and 50 MB to match on site and band.
  It takes about 5 s on site and satellite, with 1,000 antennas that each list 200 satellites.
- The order of the tables can change the time by a few times. With 20,000 contracts and 2,000 leases
  linking a month of passes to antennas, it was from 3 s to 9 s. The order of the `--match` options
  makes no difference, and that of a table's columns makes very little.
- `show` reads every slice that starts before `--until`. For a month's plan of 1.4 million windows,
  the first day takes about 0.1 s and the last about 0.6 s.

**The slow shapes of data below can take minutes.** A larger `--slice-size` cures the first four.
- **There are many tables in a slice that's a little overfull.** Each table multiplies the number of
  sweeps. With 70,000 month-long records in each, six tables took 2 s and ten took 99 s. The ten took
  3 s with `--slice-size 64M`.
- **More records are in progress at one instant than fit in the slice size.** Each batch is swept
  against every batch of the other tables, whatever their values. Three tables of a million such
  records took 461 s, and 21 s with `--slice-size 256M`.
- **Very many records are long.** Each slice reads all the long records that cross it.
- **There are thousands of slices.** Each commit saves the list of them all, so that cost grows with
  the square of their number. A join of 6,400 slices took 25 s.
- **Two columns only rule records out together.** If many records in progress agree on each column
  alone, they're checked one by one. A month of 1.4 million passes took 68 s against 100,000
  contracts, one for each site and satellite that go together.
- **Crowded tables only rule each other out.** If a record's own values narrow down none of the other
  tables, as when it has no matched column, at least one is read right through. So 4,800 antenna
  slots took 140 s against 30,000 licenses and 30,000 contracts. The same goes for a crowded table
  that's listed before a small one which has `*` in each of their shared columns, even in different
  records. List the small one first.
- **There are very many values, and no other column rules records out.** The index has room for only
  about 28,000 values, and one more for each 18 bytes of a table's CSV in the slice. Lists beyond
  that are searched one by one. Matching one day's 47,000 passes on satellite alone took 5 s, against
  1,000 antennas that each list 200. A cell is also read again each time that it's checked, so one
  with thousands of values is slow.

## How it works
- **Slices.** A join begins as one slice of all time. A slice is *overfull* if it has more than
  `--slice-size` bytes of records. Then a sample suggests boundaries, and an exact count says what
  each part would hold. It's split only if every part would be clearly lighter, and the parts are
  treated the same way.
- **Long records.** A record is *long* if it runs right across a slice. A split copies a record to the
  parts where it begins and ends. For all the parts between, it's stored once, apart from the others.
- **Sweeps.** A *sweep* goes through a slice's records in memory, in order of start. It reports only
  the windows that start in that slice, so none is reported twice. An overfull slice that can't be
  split is read in batches, and takes several sweeps. `explain` counts the sweeps in its column
  `passes`, which has nothing to do with satellites.
- **Matching.** The sweep keeps an index of the records in progress, by value. For each table, it
  looks up the values that the records chosen so far share, and checks what it finds. The slices and
  sweeps are the same as without `--match`.
- **Looking ahead.** If the next table has many records to try, or they keep leading to nothing, the
  sweep first reads cheaper tables that come later, and keeps only the values that they allow. That
  changes only its speed.
- **Commits.** Each load, split and finished slice writes one new checksummed file in STORE/data,
  syncs it, and then replaces STORE/catalog, which names the files that count.

AGENTS.md says where each of these is in the code, and NOTES.md has the finer rules.

## What's proved, and what's only tested
`stet prove` checks the proofs, and `stet test --scripts` runs the tests, including the example
above. The proofs cover single steps, for all inputs. None says that a command succeeds, ends or
doesn't panic. Reading the command line, and all the messages, are only tested.

### Finding the windows
These things are proved of one sweep:
- It reports a combination exactly once if its window is long enough and starts in the slice, and
  its records agree on every matched column, however many values they share.
- It reports nothing else, so records that merely touch are never combined.
- Each window has the right times, and they come in order of start.

That covers splitting a cell into values, the index and looking ahead. The proof is about a list of
the reported windows, so it's only tested that each one on the list is really written out.

These things are proved of the slices:
- Every instant is in exactly one of a join's slices, and a finished slice never changes.
- A split assigns a record, once, to each part in which a long enough window could start inside it,
  and to no other. One shared copy serves all the parts that it runs right across.
- Each part is given just the groups of records that were stored for it. A group of long records is
  given to every slice that it crosses, and kept until the last of those is finished.
- A split is accepted only if the slice is overfull and every part will hold fewer bytes. One that
  saves over a quarter of the slice size in every part is accepted. It's only tested that a join
  looks for such a split, and finds it.

**For a whole join, "exactly once" is only tested,** against trying every combination. The steps
in between aren't proved: reading CSV, storing each record where it was assigned, reading records
back, choosing those that a sweep needs, and turning windows into CSV.

For matching, these are also only tested: finding a column's cell in a line of CSV, that windows
which start together keep the order that they have without `--match`, the refusals, and how long a
join takes.

### Showing them
These things are proved:
- `show` succeeds only if it read each slice's windows once, in order, with no failure. It may leave
  out only the slices that start at or after `--until`.
- It reads no windows unless all the slices that it needs are finished. With no `--until`, that's
  the whole join.
- If a window is open during a period, the slice that it starts in is read, however early that is.
- Saved windows are cut into lines only at line breaks outside quotes. A period keeps exactly the
  lines whose times share some time with it, unchanged and in order.

It's only tested that the times in a saved line are read rightly, and that the kept lines are what's
printed. The tests compare periods with a plain filter of the whole plan, including while a join is
paused, killed or has lost power at each of its file operations.

### Keeping them
These things are proved about which file operations a command makes, and in what order:
- A command opens at most one folder to change, and never locks, writes or removes a file by a path,
  which could have come to lead to another store.
- A load opens its file only once it has the store to itself.
- A data file counts as finished only once it's been written in full, and it and its folder have
  been synced.
- No catalog is saved between beginning a data file and finishing one.
- A change succeeds only once its catalog has been durably saved. A draft is first written and
  synced, and only then is it durably renamed into the catalog's place.
- Clearing up removes no file that the command's catalog needs, whether for a table, for windows or
  for a slice that's still to be joined. A commit that frees a file saves its catalog first.
- Every command syncs the store's folder after it reads the catalog and before it uses it. That
  includes `list`, `explain` and `show`.
- `init` saves an empty catalog only if it found no catalog and no data files.
- A slice counts as finished only with the result of joining what it was given.

These things are only tested:
- A command finishes in its own store if that's moved or relinked, and it notices if that's removed
  or has a backup restored into it.
- Those file operations add up to recovery. That's tried under simulated kills, power cuts, disk
  errors and damage, including misplaced data, and by really killing a join of 600,000 records.
  Matched joins are tried under simulated kills and power cuts.
- The catalog and the data read back as they were saved, and a new file never takes the number of
  one that's in use.
- The locks keep commands apart, and a join starts over when one of its tables is replaced.

### Checked as it runs
- Whatever is read has to match its checksum. In a data file, that covers its bytes, its place in
  the file, and a random *salt* that the catalog keeps for that file. Files from the earliest builds
  have no salt, so only their bytes are checked.
- A split has to write just as many bytes as it counted.
- Slices and groups of long records have to line up, in each split and each catalog that's read.

### Measured by hand
`slow/memory.py ./overlap` measures peak memory on sixteen shapes of data, eleven of them matched, at
six slice sizes. It fails if a join takes more than three times its slice size plus 12 MB. The tests
check only the sizes of batches, write buffers and the index.
