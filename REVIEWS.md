# Reviews

## 2027-01-07, at 3125dfc
Two bugs were found, and neither is fixed. No join gave a wrong window.

### What was tried
- 12,000 random joins of two to five tables against a separate model, with ties, repeated rows,
  quoted line breaks, `--min`, `--match`, periods and slice sizes down to one byte.
- Odd CSV, times, lengths and names, a row of 100 MB, and tables of up to 3 million records.
- Two joins at once, killed again and again while periods were shown. Signals during a load, writes
  that fail, and files that were cut short, zeroed or changed by a bit.
- Stores reached through links, nested in each other and replaced while in use, and `show` piped
  into `load`.

### Bug 1: a running command wipes out a store that takes its own store's place
```sh
printf 'start,end\n2027-01-07T09:00:00Z,2027-01-07T10:00:00Z\n' > t.csv
overlap station init
(cat t.csv; sleep 2) | overlap station load late - &    # a slow feed
sleep 1; mv station old; overlap station init           # put the store away, and start a new one
overlap station load a t.csv; overlap station load b t.csv; overlap station join plan a b
wait; overlap station list
```
**The right answer** has `a`, `b` and `plan`. They were committed and nobody dropped them, and
NOTES.md says that commands that change a store wait for each other. The slow load could finish in
`old`, or fail and change nothing.

**What it did,** every time: `list` gives only `table  late  1 record`. Both tables and the plan are
gone, and the files of `b` and `plan` are deleted. Every command exits with 0, with no warning.
`late` isn't in `old`, and its data file isn't in `station`.

It also happens through a link. With `overlap current load …` running, `ln -sfn B current` lost the
table and join that only B had, and `show` called B's other join damaged. With a join of 213 slices
running, the same switch put the first store's catalog over B's in two trials of three. That join
then exited with 3.

### Bug 2: a matched join takes minutes, with fewer values than README.md says there's room for
Here 1,000 antennas at 200 sites each list the 200 satellites that they serve, with a row a day.
```python
import random, time
t = lambda s: time.strftime("%Y-%m-%dT%H:%M:%SZ", time.gmtime(1798761600 + s))
random.seed(1); DAYS = 3; SATS = range(40000, 45000)
lists = [";".join(map(str, random.sample(SATS, 200))) for _ in range(1000)]
with open("antennas.csv", "w") as f:
    print("antenna,site,satellite,start,end", file=f)
    for day in range(0, DAYS * 86400, 86400):
        for a in range(1000): print(f"A{a},site{a % 200},{lists[a]},{t(day)},{t(day + 86400)}", file=f)
with open("passes.csv", "w") as f:
    print("satellite,site,start,end", file=f)
    for _ in range(47000 * DAYS):
        s = random.randrange(DAYS * 86400 - 600)
        print(f"{random.choice(SATS)},site{random.randrange(200)},{t(s)},{t(s + 600)}", file=f)
```
Load both, and run `overlap station join plan passes antennas --match site --match satellite`.

**The right answer** takes about 2 s. The records in progress never list more than 201,000 values,
and by README.md's rule the index has room for about 267,000, since the table is 3.76 MB. No cell has
thousands of values, and only five antennas share a site.

**What it did:** it took **153 s** to find 27,971 windows in one slice. The same join takes 1.8 s if
each antenna row is given an unused note of 500 bytes, and the larger one with `DAYS = 4` takes 2.5 s.
A month of such data, with 1.4 million passes, took 266 s.

### For the owner to decide
README.md or NOTES.md names or implies each of these. Each was tried, and could hurt a user. The
times were taken with other jobs running.
1. **`--from` alone never works on an unfinished join,** nor does a period past the committed slices.
   The ticket asks for either option to work. This is the open question in NOTES.md.
2. **A join that starts over gives up its old plan at once.** After a table was loaded again and the
   join was killed 0.4 s in, `show` had nothing in place of 98,923 windows. Should the old plan stay
   until the new one is finished?
3. **The slow shapes take minutes,** which README.md's figures don't suggest.
   - Three tables of a million records at one instant, matched on a key, took 461 s, against 21 s
     with `--slice-size 256M`.
   - 1.4 million passes took 68 s against 100,000 month-long contracts, one for each site and
     satellite that go together. Those are columns that only rule records out together.
   - One day of bug 2's data really is over the index's room. Its 47,000 passes took 35 s.
4. **A pipeline that changes the store that it's loading into can hang for good,** as in
   `{ sleep 1; overlap s join p a b >&2; overlap s show p; } | overlap s load t -`. The load waits for
   its input, and the join for the load. After 10 s the join says that it's waiting for the lock.
5. **A plan isn't always in order of start,** and nothing warns of it. Two tables of 100,000 records
   with `--slice-size 8K` came out unsorted. NOTES.md allows that in a slice that takes several passes.
6. **A table from before checksums had a salt can give a wrong plan with no warning.** With one record
   written over its neighbor, the first was joined twice and the second not at all. Nothing tells a
   user which tables are that old, and so should be loaded again.
