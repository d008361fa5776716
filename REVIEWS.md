# Reviews
Each is as it was written. Bugs 1 to 4 and item 7 have since been fixed, and item 1 is settled.

## 2027-01-07, at 3125dfc
Two bugs were found, and neither is fixed. No join gave a wrong window.

### What was tried
- 12,000 random joins of two to five tables against a separate model, with ties, repeated rows,
  quoted line breaks, `--min`, `--match`, periods and slice sizes down to one byte.
- Odd CSV, times, lengths and names, a row of 100 MB, and tables of up to 3 million records.
- Two joins at once, killed again and again while periods were shown. Signals during a load, writes
  that fail, and files that were cut short, zeroed or changed by a bit.
- Stores reached through links, nested in each other and replaced while in use, and `show` piped
  into `load`.

### Bug 1: a running command wipes out a store that takes its own store's place
```sh
printf 'start,end\n2027-01-07T09:00:00Z,2027-01-07T10:00:00Z\n' > t.csv
overlap station init
(cat t.csv; sleep 2) | overlap station load late - &    # a slow feed
sleep 1; mv station old; overlap station init           # put the store away, and start a new one
overlap station load a t.csv; overlap station load b t.csv; overlap station join plan a b
wait; overlap station list
```
**The right answer** has `a`, `b` and `plan`. They were committed and nobody dropped them, and
NOTES.md says that commands that change a store wait for each other. The slow load could finish in
`old`, or fail and change nothing.

**What it did,** every time: `list` gives only `table  late  1 record`. Both tables and the plan are
gone, and the files of `b` and `plan` are deleted. Every command exits with 0, with no warning.
`late` isn't in `old`, and its data file isn't in `station`.

It also happens through a link. With `overlap current load …` running, `ln -sfn B current` lost the
table and join that only B had, and `show` called B's other join damaged. With a join of 213 slices
running, the same switch put the first store's catalog over B's in two trials of three. That join
then exited with 3.

### Bug 2: a matched join takes minutes, with fewer values than README.md says there's room for
Here 1,000 antennas at 200 sites each list the 200 satellites that they serve, with a row a day.
```python
import random, time
t = lambda s: time.strftime("%Y-%m-%dT%H:%M:%SZ", time.gmtime(1798761600 + s))
random.seed(1); DAYS = 3; SATS = range(40000, 45000)
lists = [";".join(map(str, random.sample(SATS, 200))) for _ in range(1000)]
with open("antennas.csv", "w") as f:
    print("antenna,site,satellite,start,end", file=f)
    for day in range(0, DAYS * 86400, 86400):
        for a in range(1000): print(f"A{a},site{a % 200},{lists[a]},{t(day)},{t(day + 86400)}", file=f)
with open("passes.csv", "w") as f:
    print("satellite,site,start,end", file=f)
    for _ in range(47000 * DAYS):
        s = random.randrange(DAYS * 86400 - 600)
        print(f"{random.choice(SATS)},site{random.randrange(200)},{t(s)},{t(s + 600)}", file=f)
```
Load both, and run `overlap station join plan passes antennas --match site --match satellite`.

**The right answer** takes about 2 s. The records in progress never list more than 201,000 values,
and by README.md's rule the index has room for about 267,000, since the table is 3.76 MB. No cell has
thousands of values, and only five antennas share a site.

**What it did:** it took **153 s** to find 27,971 windows in one slice. The same join takes 1.8 s if
each antenna row is given an unused note of 500 bytes, and the larger one with `DAYS = 4` takes 2.5 s.
A month of such data, with 1.4 million passes, took 266 s.

### For the owner to decide
README.md or NOTES.md names or implies each of these. Each was tried, and could hurt a user. The
times were taken with other jobs running.
1. **`--from` alone never works on an unfinished join,** nor does a period past the committed slices.
   The ticket asks for either option to work. This is the open question in NOTES.md.
2. **A join that starts over gives up its old plan at once.** After a table was loaded again and the
   join was killed 0.4 s in, `show` had nothing in place of 98,923 windows. Should the old plan stay
   until the new one is finished?
3. **The slow shapes take minutes,** which README.md's figures don't suggest.
   - Three tables of a million records at one instant, matched on a key, took 461 s, against 21 s
     with `--slice-size 256M`.
   - 1.4 million passes took 68 s against 100,000 month-long contracts, one for each site and
     satellite that go together. Those are columns that only rule records out together.
   - One day of bug 2's data really is over the index's room. Its 47,000 passes took 35 s.
4. **A pipeline that changes the store that it's loading into can hang for good,** as in
   `{ sleep 1; overlap s join p a b >&2; overlap s show p; } | overlap s load t -`. The load waits for
   its input, and the join for the load. After 10 s the join says that it's waiting for the lock.
5. **A plan isn't always in order of start,** and nothing warns of it. Two tables of 100,000 records
   with `--slice-size 8K` came out unsorted. NOTES.md allows that in a slice that takes several passes.
6. **A table from before checksums had a salt can give a wrong plan with no warning.** With one record
   written over its neighbor, the first was joined twice and the second not at all. Nothing tells a
   user which tables are that old, and so should be loaded again.

## 2027-01-07, at 798c12e
This looked where the review above didn't, and its numbers carry on from there. Two more bugs were
found, both of minutes in place of seconds, and neither is fixed. No join gave a wrong window.

### What was tried
- 926 random joins against a separate model, with up to 3,000 records a table, 150 values a cell,
  open-ended records and times before 1970. Their periods and the order of matched windows were
  checked too. Two thirds were loaded and begun by one of four earlier builds, and over a third were
  killed and then finished by today's.
- The order of tables and of columns, chains of matched columns, 300 tables in a join, a table of
  5 GB, and peak memory with rows of 2 MB and cells of 20,000 values.
- Commands queued behind a join, stores copied as links, odd paths and option values, closed input
  and output, and CSV as spreadsheets save it.

The scripts for both bugs begin with this. The times were taken with other jobs running.
```python
import random, time
t = lambda s: time.strftime("%Y-%m-%dT%H:%M:%SZ", time.gmtime(1798761600 + s))
random.seed(1); pick = random.randrange; END = 90 * 86400
def table(name, columns, rows):
    with open(name + ".csv", "w") as f:
        print(f"{columns},start,end", file=f)
        for cells, start, end in rows: print(f"{cells},{t(start)},{t(end)}", file=f)
```

### Bug 3: a join on one column takes minutes if a table doesn't have that column
One station has ten antennas, and a license for each of 30,000 satellites. It's 6 MB of CSV in all.
```python
table("licenses", "satellite", ((s, 0, END) for s in range(30000)))
table("passes", "satellite", ((pick(30000), s, s + 600) for s in range(0, END, 120)))
table("antennas", "antenna", ((a, s, s + 1500) for a in range(10) for s in range(a * 180, END, 1800)))
```
Load them, and run `overlap station join plan licenses passes antennas --match satellite`.

**The right answer** takes about a second, since with `passes licenses antennas` the same windows take
0.5 s. It's none of README.md's slow shapes: there's one matched column, no linking table, one value
in each cell, and it all fits in one slice and one pass.

**What it did:** it took **172 s** to find those 734,344 windows.

With two linking tables, README.md's advice to list them first made things worse. A month of 86,400
passes (satellite), 20,000 contracts (satellite, customer), 2,000 leases (customer, site) and 43,200
antenna slots (site) took 183 s or 139 s with the two links first, and 19 s with them last.

### Bug 4: a join takes minutes if a long cell comes before the matched columns
Each of 1,000 antennas at 200 sites carries its horizon mask, a cell of 8 KB that isn't matched. The
tables `first` and `last` differ only in where that column is.
```python
mask = '"' + ",".join(f"{a / 2:.1f} {pick(900) / 100:.2f}" for a in range(720)) + '"'
cells = [f"{a % 200},{'S' if a % 200 < 2 else 'X'}" for a in range(1000)]
table("passes", "site,band", ((f"{pick(200)},S", s, s + 600) for s in range(0, END, 2)))
table("first", "mask,site,band", ((f"{mask},{c}", 0, END) for c in cells))
table("last", "site,band,mask", ((f"{c},{mask}", 0, END) for c in cells))
```
Load them, and run `overlap station join plan passes first --match site --match band`.

**The right answer** takes about 6 s, as it does with `last`. README.md says that other columns are
just carried along. Each matched cell has one value, and only five antennas share a site.

**What it did:** it took **179 s** to find the same 193,730 windows. One month of it took 56 s,
against 1.5 s.

### For the owner to decide
7. **An older load can overwrite a newer one, with no warning.** During a join, `load feed feed.csv`
   was started, the file was replaced by `mv`, and 3 s later the same load was started again. Both
   waited for the join. In 7 trials of 10 the table ended up with the *old* rows, which were no longer
   in the file. NOTES.md promises no order among commands that wait, but a feed that's loaded on a
   timer would meet this. Should the later load win?
8. **`join` reports success for a plan that can't be shown.** With one file of windows deleted, `show`
   exits with 3, but the same `join` prints "734,344 windows" and exits with 0, and `list` and
   `explain` see nothing wrong. Nothing says that the cure is to drop it and join again.
9. **Each table multiplies the time once a slice is a little overfull.** With 70,000 month-long records
   in each, matched on a key, six tables took 2 s, eight 10 s and ten 99 s. The ten took 3 s with
   `--slice-size 64M`.
10. **`--slice-size 64`, with the M forgotten, is taken as 64 bytes.** A join of 108,000 records, which
    takes about a second, was stopped after 150 s, at 18,845 slices.
11. **A list in a cell can silently match nothing.** `X` agrees with neither `S;` and `X` on two lines
    of a cell, nor `S; X` with a no-break space. Both look right in a spreadsheet.
