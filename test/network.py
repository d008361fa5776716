#!/usr/bin/env python3
"""Plans a month for 200 sites, and compares the answer with one worked out here."""
import random
import subprocess
import sys
import time

sys.dont_write_bytecode = True
from commands import DAY, MONTH, command_line, run, times

SITES = [f"site{number}" for number in range(200)]
PASSES = 1_400_000
SHIFT = 8 * 3600
DAY_START, DAY_END = 20 * DAY + 3600, 21 * DAY + 3600  # Windows run across both of these.
ANTENNA_BANDS = ["S;X", "Ka"]
TIME_LIMIT = 60  # It takes a few seconds. Trying every combination would take hours.

rng = random.Random(1)


def random_sites():
    """Returns a cell, and the sites that it stands for."""
    chance = rng.random()
    if chance < 0.0002:
        return "*", SITES
    sites = rng.sample(SITES, 2 if chance < 0.005 else 1)
    return ";".join(sites), sites


antennas = {
    (site, bands): f"{bands},{site},{times(0, MONTH)}" for site in SITES for bands in ANTENNA_BANDS
}
shifts = [
    {site: f"{site},{times(start, start + SHIFT)}" for site in SITES + ["*"] * (start % 7 == 0)}
    for start in range(0, MONTH, SHIFT)
]

# The windows are too many to keep, so they're compared by their number and the sum of their hashes.
count = checksum = day_checksum = 0
with open("passes.csv", "w") as file:
    file.write("site,band,start,end\n")
    for _ in range(PASSES):
        start = rng.randrange(MONTH - 900)
        end = start + rng.randrange(300, 900)
        cell, sites = random_sites()
        band = rng.choice(["S", "X", "Ka", "X;S", "L"])
        row = f"{cell},{band},{times(start, end)}"
        file.write(row + "\n")
        if band == "L":
            continue
        for shift in range(start // SHIFT, (end - 1) // SHIFT + 1):
            opens, closes = max(start, shift * SHIFT), min(end, (shift + 1) * SHIFT)
            window = times(opens, closes)
            for site in sites:
                antenna = antennas[site, "Ka" if band == "Ka" else "S;X"]
                for person in filter(None, [shifts[shift][site], shifts[shift].get("*")]):
                    count += 1
                    line_hash = hash(f"{window},{row},{antenna},{person}\n")
                    checksum += line_hash
                    if opens < DAY_END and closes > DAY_START:
                        day_checksum += line_hash

with open("antennas.csv", "w") as file:
    file.write("band,site,start,end\n" + "\n".join(antennas.values()))
with open("staff.csv", "w") as file:
    file.write("site,start,end\n" + "\n".join(row for shift in shifts for row in shift.values()))

run("init", timeout=TIME_LIMIT)
for table in ["passes", "antennas", "staff"]:
    run("load", table, f"{table}.csv", timeout=TIME_LIMIT)

for name, tables, columns in [
    ("plan", ["passes", "antennas", "staff"], ["site", "band"]),
    ("reversed", ["staff", "antennas", "passes"], ["band", "site"]),
]:
    began = time.monotonic()
    matches = [f"--match={column}" for column in columns]
    summary = run("join", name, *tables, *matches, timeout=TIME_LIMIT)
    print(f"{summary.splitlines()[-1]}, in {time.monotonic() - began:.1f} s")
    assert summary.splitlines()[-1].startswith(f"{count:,} windows"), f"expected {count:,}"

day_from, day_until = times(DAY_START, DAY_END).split(",")
for options, expected in [([], checksum), (["--from", day_from, "--until", day_until], day_checksum)]:
    command = command_line("show", "plan", *options)
    with subprocess.Popen(command, text=True, stdout=subprocess.PIPE) as show:
        next(show.stdout)
        assert sum(map(hash, show.stdout)) == expected, f"the windows differ, given {options}"
    assert show.returncode == 0
