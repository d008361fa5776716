#!/usr/bin/env python3
"""Kills a large join again and again, and compares its answer with one worked out here."""
import bisect
import random
import re
import subprocess
import sys
from datetime import datetime

sys.dont_write_bytecode = True
from commands import command_line, run, times

ROWS = 200_000
LONG_ROWS = 3
SHORT_LIMIT = 90
MIN_LENGTH = 10
KILLS = 12
JOIN = ["join", "plan", "a", "b", "c", "--min", f"{MIN_LENGTH}s", "--slice-size", "512K"]


class Table:
    def __init__(self, name):
        rng = random.Random(name)
        rows = []
        for number in range(ROWS):
            start = rng.randrange(ROWS * 60)
            end = start + rng.randrange(ROWS * 20 if number < LONG_ROWS else SHORT_LIMIT)
            rows.append((start, end, f"{name}{number},{times(start, end)}"))
        run("load", name, "-", input="id,start,end\n" + "\n".join(row[2] for row in rows))
        self.long, self.short = rows[:LONG_ROWS], sorted(rows[LONG_ROWS:])

    def shared_with(self, start, end):
        low = bisect.bisect(self.short, (start - SHORT_LIMIT,))
        high = bisect.bisect(self.short, (end,))
        for other_start, other_end, row in self.long + self.short[low:high]:
            shared_start, shared_end = max(start, other_start), min(end, other_end)
            if shared_end - shared_start >= MIN_LENGTH:
                yield shared_start, shared_end, row


def finished_slices():
    """Returns how many slices an unfinished join has committed, and 0 for any other."""
    found = re.search(r"unfinished, with .* from (\d+) of", run("list"))
    return int(found[1]) if found else 0


run("init")
a, b, c = Table("a"), Table("b"), Table("c")

committed = kills = 0
early_periods = []
for _ in range(KILLS):
    join = subprocess.Popen(command_line(*JOIN), stdout=subprocess.DEVNULL)
    while join.poll() is None and finished_slices() <= committed:
        pass
    join.kill()
    join.wait()
    if "unfinished" not in run("list"):
        break
    assert finished_slices() > committed, "a committed slice was lost"
    committed = finished_slices()
    kills += 1
    reached = re.search(r"^(\S+) .* pending$", run("explain", "plan"), re.MULTILINE)[1]
    early_periods.append((reached, run("show", "plan", "--until", reached)))

assert kills > 0, "the join was never interrupted"
print(f"{run(*JOIN).strip()}, after {kills} kills")

expected = [
    f"{times(start, end)},{a_row},{b_row},{c_row}"
    for a_start, a_end, a_row in a.long + a.short
    for pair_start, pair_end, b_row in b.shared_with(a_start, a_end)
    for start, end, c_row in c.shared_with(pair_start, pair_end)
]
header, *whole = run("show", "plan").splitlines()
assert sorted(whole) == sorted(expected), "the windows differ"

starts = [datetime.fromisoformat(line.partition("Z")[0]) for line in whole]
for reached, shown in early_periods:
    until = datetime.fromisoformat(reached.rstrip("Z"))
    before = [line for start, line in zip(starts, whole) if start < until]
    assert shown.splitlines() == [header, *before], f"the windows before {reached} differ"
