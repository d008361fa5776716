#!/usr/bin/env python3
"""Antennas that each list 200 satellites, with a row a day, are matched in seconds."""
import random
import sys

sys.dont_write_bytecode = True
from commands import DAY, load
from timed import join

rng = random.Random(1)
SATELLITES = range(40_000, 45_000)
served = [rng.sample(SATELLITES, 200) for _ in range(1000)]
antennas = [f"A{a},site{a % 200},{';'.join(map(str, served[a]))}" for a in range(1000)]
antenna_counts = [[0] * len(SATELLITES) for _ in range(200)]
for number, satellites in enumerate(served):
    for satellite in satellites:
        antenna_counts[number % 200][satellite - SATELLITES.start] += 1

for days, limit in [(1, 5), (3, 5), (30, 40)]:
    rows = ((cells, day * DAY, (day + 1) * DAY) for day in range(days) for cells in antennas)
    load("antennas", "antenna,site,satellite", rows)

    passes, expected = [], 0
    for _ in range(47_000 * days):
        satellite, site = rng.choice(SATELLITES), rng.randrange(200)
        start = rng.randrange(days * DAY - 600)
        passes.append((f"{satellite},site{site}", start, start + 600))
        days_crossed = 1 + (start + 599) // DAY - start // DAY
        expected += days_crossed * antenna_counts[site][satellite - SATELLITES.start]

    load("passes", "satellite,site", passes)
    assert join(["passes", "antennas"], ["site", "satellite"], limit)[0] == expected
