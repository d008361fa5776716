#!/usr/bin/env python3
"""A join takes seconds in every order of its tables."""
import itertools
import random
import sys

sys.dont_write_bytecode = True
from commands import DAY, MONTH, load
from timed import expect_alike, join

pick = random.Random(1).randrange


def slots(count, end):
    return ((a, s, s + 1500) for a in range(count) for s in range(a * 1800 // count, end, 1800))


def lasting_pairs(count, first_limit, second_limit, end):
    return ((f"{pick(first_limit)},{pick(second_limit)}", 0, end) for _ in range(count))


# The antennas don't have the matched column.
END = 3 * MONTH
load("licenses", "satellite", ((satellite, 0, END) for satellite in range(30_000)))
load("passes", "satellite", ((pick(30_000), s, s + 600) for s in range(0, END, 120)))
load("antennas", "antenna", slots(10, END))
orders = list(itertools.permutations(["passes", "licenses", "antennas"]))
assert expect_alike(orders, ["satellite"]) == 734_344

# A burst of passes that have ended doesn't make the few that are left seem too many to look at.
burst = [(30_000 + satellite, 0, 1) for satellite in range(200_000)]
load("passes", "satellite", burst + [(satellite, 0, END) for satellite in range(3)])
assert expect_alike(orders, ["satellite"]) == 3 * 43_200

# Between them these passes rule out no contract, so reading the contracts first would take minutes.
END = 5 * DAY
cells = [f"*,{pick(10**6)}" if pick(2) else f"{pick(10**6)},*" for _ in range(0, END, 60)]
load("passes", "site,satellite", ((cell, 60 * at, 60 * at + 3000) for at, cell in enumerate(cells)))
load("contracts", "site,satellite", lasting_pairs(100_000, 10**6, 10**6, END))
load("staff", "name", (("Ann", start, start + 30) for start in range(0, END, 60)))
join(["staff", "passes", "contracts"], ["site", "satellite"], limit=10)

# Two tables link the passes to the antennas.
END = 2 * DAY
load("passes", "satellite", ((pick(20_000), s, s + 600) for s in range(0, END, 30)))
load("contracts", "satellite,customer", lasting_pairs(20_000, 20_000, 2000, END))
load("leases", "customer,site", lasting_pairs(2000, 2000, 30, END))
load("antennas", "site", slots(30, END))
orders = list(itertools.permutations(["passes", "contracts", "leases", "antennas"]))
assert expect_alike(orders, ["satellite", "customer", "site"]) > 0


def draw_tables(rng, end):
    """Loads tables that are linked in a tree, and maybe some with no matched column."""
    linked_count = rng.randint(2, 4)
    columns = [[] for _ in range(linked_count + rng.randint(4 - linked_count, 5 - linked_count))]
    for table in range(1, linked_count):
        columns[table].append(f"c{table}")
        columns[rng.randrange(table)].append(f"c{table}")

    # One linked table has a few records in progress, and the others have a row for each value.
    short = rng.randrange(linked_count)
    value_count = rng.choice([2000, 10_000])
    for table, names in enumerate(columns):
        if table == short or not names:
            spans = [(start, start + 400) for start in range(rng.randrange(100), end, 100)]
        else:
            spans = [(0, end)] * value_count
        values = [rng.sample(range(value_count), len(spans)) for _ in names]
        rows = zip(map(str, range(len(spans))), *(map(str, column) for column in values))
        records = ((",".join(row), *span) for row, span in zip(rows, spans))
        load(f"t{table}", ",".join(["id", *names]), records)

    matched = [f"c{number}" for number in range(1, linked_count)]
    return [f"t{table}" for table in range(len(columns))], f"t{short}", matched


for seed in range(10):
    rng = random.Random(seed)
    tables, short, matched = draw_tables(rng, 2 * DAY)
    orders = [rng.sample(tables, len(tables)) for _ in range(8)]
    orders.insert(0, sorted(tables, key=lambda table: table != short))
    assert expect_alike(orders, matched) > 0
