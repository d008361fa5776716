# overlap

A storage engine for time intervals, and the command that drives it. It finds every period that one
record from each of several tables share, such as when a satellite is visible, an antenna is free
and someone is on duty. The tables can be much larger than memory.

## Using it
Build it with `stet build -o overlap`. A table is CSV with `start` and `end` columns, which hold
RFC 3339 times. Any other columns are carried along.

```sh
cat > passes.csv <<END
satellite,start,end
AQUA,2027-01-07T09:00:00Z,2027-01-07T09:12:00Z
TERRA,2027-01-07T11:55:00Z,2027-01-07T12:10:00Z
END
cat > antennas.csv <<END
antenna,start,end
north,2027-01-07T08:00:00Z,2027-01-07T12:00:00Z
END
cat > staff.csv <<END
name,start,end
Ann,2027-01-07T09:02:00Z,2027-01-07T17:00:00Z
END

./overlap station init
for table in passes antennas staff; do ./overlap station load $table $table.csv; done
./overlap station join plan passes antennas staff --min 10m
./overlap station show plan | cut -d, -f1-3,6,9
```
```
1 window from 1 slice
start,end,passes.satellite,antennas.antenna,staff.name
2027-01-07T09:02:00Z,2027-01-07T09:12:00Z,AQUA,north,Ann
```

| `overlap STORE …` | What it does |
|-|-|
| `init` | Makes an empty store in the folder STORE |
| `load TABLE FILE` | Makes or replaces a table. `-` reads standard input |
| `join NAME TABLE TABLE… [--min 10m] [--slice-size 32M]` | Runs a join. After a kill, the same command resumes it |
| `show NAME` | Prints each window as CSV, with every column of its source records |
| `explain NAME` | Prints a join's slices, with their loads and windows, even while it runs |
| `list`, `drop NAME` | Lists the tables and joins, or removes one |

It exits with 1 if a request or its input is refused, 2 for a wrong command line, and 3 if a file
can't be read or written, or is damaged.

## How it works
- **Slices.** A join begins as one slice of all time. For a slice with more than `--slice-size` bytes
  of records, a sample suggests boundaries, and an exact count says what each part would hold. It's
  split only if every part would be clearly lighter, and the parts are then treated the same way.
- **Long records.** A split copies a record to the parts where it begins and ends. For all the parts
  between them it's stored once, apart from the others.
- **Exactly once.** A window belongs to the slice that it starts in. A sweep joins each slice in
  memory, in several passes if it's overfull and can't be split.
- **Commits.** Each load, split and finished slice writes one new checksummed file in STORE/data,
  syncs it, and then replaces STORE/catalog, which names the files that count.

A join takes about three times its slice size in memory, plus some 10 MB. On four cores, of which it
uses one, three tables of 5 million records took 3 s to load and 17 s to join into 16 million
windows, in 88 MB. Each slice reads all the long records that cross it, so where very many records
overlap at once, a larger slice size is faster.

## What's proved, and what's tested
Proved, for all inputs:
- The time that two intervals share is exactly the instants that are in both, so touching gives none.
- A record's *reach*, by which it's placed and matched, is exactly the instants at which a long
  enough window could start inside it.
- Every instant is in exactly one of a join's slices. Splitting or finishing a slice never changes
  one that's finished.
- A split's routing gives a record exactly once to each part that it reaches, and to no other. One
  shared copy serves all the parts that it runs right across.
- A split is accepted only if the slice is overfull and every part will have a smaller load. Adding
  up a slice's load, and that a useful split is found, are only tested.
- Finishing a data file succeeds only after syncs of the file and its folder have.

Checked as it runs: every checksum, and that a split writes just the bytes that it counted.

Only tested: that those pieces add up to each qualifying combination exactly once. That covers the
sweep, the passes, writing records where they were routed, and the choice of boundaries, which are
compared with trying every combination. Recovery is tested under simulated kills, power cuts, disk
errors, damage and concurrent commands, and by really killing a join of 600,000 records.
