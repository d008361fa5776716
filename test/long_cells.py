#!/usr/bin/env python3
"""A join takes about as long wherever the cells are that it doesn't match."""
import random
import sys

sys.dont_write_bytecode = True
from timed import DAY, expect_alike, load

rng = random.Random(1)
END = 10 * DAY
sites = [rng.randrange(200) for _ in range(0, END, 2)]
load("passes", "site,band", ((f"{site},S", 2 * at, 2 * at + 600) for at, site in enumerate(sites)))

# Of 1,000 antennas at 200 sites, only those at one site have the passes' band.
antennas = [(number % 200, "X" if number % 200 else "S") for number in range(1000)]
mask = '"' + ",".join(f"{step / 2:.1f} {rng.randrange(900) / 100:.2f}" for step in range(720)) + '"'
load("last", "site,band,mask", ((f"{site},{band},{mask}", 0, END) for site, band in antennas))
load("first", "mask,site,band", ((f"{mask},{site},{band}", 0, END) for site, band in antennas))
joins = [["passes", "last"], ["passes", "first"]]
assert expect_alike(joins, ["site", "band"]) == 5 * sites.count(0)
