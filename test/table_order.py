#!/usr/bin/env python3
"""A join takes seconds in every order of its tables."""
import itertools
import random
import sys

sys.dont_write_bytecode = True
from timed import DAY, MONTH, expect_alike, load

pick = random.Random(1).randrange


def slots(cell, count, end):
    return ((cell(a), s, s + 1500) for a in range(count) for s in range(a * 1800 // count, end, 1800))


# The antennas don't have the matched column.
END = 3 * MONTH
load("licenses", "satellite", ((satellite, 0, END) for satellite in range(30_000)))
load("passes", "satellite", ((pick(30_000), s, s + 600) for s in range(0, END, 120)))
load("antennas", "antenna", slots(lambda antenna: antenna, 10, END))
orders = list(itertools.permutations(["passes", "licenses", "antennas"]))
assert expect_alike(orders, ["satellite"]) == 734_344

# Two tables link the passes to the antennas.
END = 2 * DAY
load("passes", "satellite", ((pick(20_000), s, s + 600) for s in range(0, END, 30)))
load("contracts", "satellite,customer", ((f"{pick(20_000)},{pick(2000)}", 0, END) for _ in range(20_000)))
load("leases", "customer,site", ((f"{pick(2000)},{pick(30)}", 0, END) for _ in range(2000)))
load("antennas", "site", slots(lambda antenna: antenna, 30, END))
orders = list(itertools.permutations(["passes", "contracts", "leases", "antennas"]))
assert expect_alike(orders, ["satellite", "customer", "site"]) > 0
