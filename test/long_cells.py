#!/usr/bin/env python3
"""A join takes about as long wherever the cells are that it doesn't match."""
import random
import sys

sys.dont_write_bytecode = True
from commands import DAY, load
from timed import expect_alike

rng = random.Random(1)
END = 10 * DAY
sites = [rng.randrange(200) for _ in range(0, END, 2)]
load("passes", "site,band", ((f"{site},S", 2 * at, 2 * at + 600) for at, site in enumerate(sites)))

# Of 1,000 antennas at 200 sites, only those at one site have the passes' band.
antennas = [(number % 200, "X" if number % 200 else "S") for number in range(1000)]
mask = '"' + ",".join(f"{step / 2:.1f} {rng.randrange(900) / 100:.2f}" for step in range(720)) + '"'
load("last", "site,band,mask", ((f"{site},{band},{mask}", 0, END) for site, band in antennas))
load("first", "mask,site,band", ((f"{mask},{site},{band}", 0, END) for site, band in antennas))
joins = [["passes", "last"], ["passes", "first"]]
assert expect_alike(joins, ["site", "band"]) == 5 * sites.count(0)


def ballast(kind):
    """Returns the names and cells of some 8 KB that isn't matched."""
    if kind == "many cells":
        return [f"note{number}" for number in range(2000)], ["abc"] * 2000
    cell = {"plain": "x" * 8000, "quoted": mask, "quotes": '"' + 'a,""\n' * 1600 + '"'}[kind]
    return ["note"], [cell]


def line(site, band, others, places):
    cells = list(others)
    cells.insert(places[0], site)
    cells.insert(places[1] + (places[1] >= places[0]), band)
    return ",".join(cells)


# At least one matched cell comes after all the rest. Most of a table's rows may have short notes.
for kind in ["plain", "quoted", "quotes", "many cells"]:
    names, cells = ballast(kind)
    for short_row_count in [0, 100_000 // len(names)]:
        drawn = rng.sample([rng.randint(0, len(names)), len(names)], 2)
        for table, places in [("last", [0, 0]), ("drawn", drawn)]:
            rows = [(line(f"{site}", band, cells, places), 0, END) for site, band in antennas]
            short_row = line("0", "X", [""] * len(names), places)
            rows += [(short_row, second, second + 1) for second in range(short_row_count)]
            load(table, line("site", "band", names, places), rows)

        print(f"{kind}, with {short_row_count} short rows")
        joins = [["passes", "last"], ["passes", "drawn"]]
        assert expect_alike(joins, ["site", "band"]) == 5 * sites.count(0)
