#!/usr/bin/env python3
"""Measures peak memory against the README's figure. Run it by hand: slow/memory.py ./overlap

The peak depends on the machine and its allocator, so the gate doesn't run this.
"""
import os
import random
import string
import subprocess
import sys
import tempfile
import time

PROGRAM = os.path.abspath(sys.argv[1])
MB = 1 << 20
OVERHEAD = 12 * MB
SLICE_MEGABYTES = [2, 8, 16, 17, 32, 64]  # The worst are those at which a list has just doubled.
MANY = 2_000_000


def timestamp(second):
    return time.strftime("%Y-%m-%dT%H:%M:%SZ", time.gmtime(1_800_000_000 + second))


def scattered(count, seed):
    rng = random.Random(seed)
    for _ in range(count):
        start = rng.randrange(count * 60)
        yield start, start + rng.randrange(90)


def alike(count):
    return ((0, 10) for _ in range(count))


def nested(count):
    return ((start, 2 * count - start) for start in range(count))


# Each has three tables, and the width of a note in each row. The shortest rows cost the most for
# their size. Rows are generated as they're needed, since a child's peak starts from this script's.
SHAPES = {
    "scattered": ([scattered(MANY // 3, seed) for seed in range(3)], 0),
    "wide rows": ([scattered(25_000, seed) for seed in range(3)], 2000),
    "one crowded instant": ([alike(MANY), alike(1), alike(1)], 0),
    "nested": ([nested(MANY), [(MANY, MANY + 1)], [(0, 2 * MANY)]], 0),
    "many windows": ([alike(150), alike(150), alike(150)], 0),
}


def crowd(count):
    """Tables in which every record of the first is active when the second's arrives."""
    return [nested(count), [(count, count + 1)], [(0, 2 * count)]]


def many_values(row):
    return ";".join(f"{row * 50 + value:x}" for value in range(50))


# These are joined with --match on every column. Each has three tables, and for each column, a
# function from a row's number to its cell.
MATCHED_SHAPES = {
    "200 sites": ([scattered(MANY // 3, seed) for seed in range(3)], [lambda row: row % 200]),
    "one value": (crowd(MANY), [lambda row: "a"]),
    "a few values": (crowd(MANY), [lambda row: "aaaaaa*b"[row % 8]]),
    "different values": (crowd(MANY), [lambda row: f"{row:x}"] * 2),
    "many values": (crowd(MANY // 3), [lambda row: ";".join(string.ascii_letters)]),
    "three columns": (crowd(MANY), [lambda row: "aaaaaa*b"[row % 8]] * 3),
    "many columns": (crowd(MANY // 2), [lambda row: "a"] * 20),
    "lists and a site": (crowd(MANY // 10), [many_values, lambda row: row % 200]),
    "long cells": (crowd(MANY // 5), [lambda row: f"{row:128}"] * 2),
    "looking ahead": (
        [alike(MANY // 2), alike(MANY // 10), [(1, 2)]], [lambda row: f"{row:x}" if row else "*"]
    ),
    "many matches": ([alike(150), alike(150), alike(150)], [lambda row: "a"]),
}


def peak_of(*arguments):
    child = subprocess.Popen([PROGRAM, "db", *arguments], stdout=subprocess.DEVNULL)
    _, status, usage = os.wait4(child.pid, 0)
    assert status == 0, f"{arguments} failed"
    return usage.ru_maxrss * (1 if sys.platform == "darwin" else 1024)


def measure(tables, columns, is_matched):
    """Yields each command's name, its peak and the most that it may take."""
    peak_of("init")
    headings = [f"c{number}" for number in range(len(columns))]
    options = [f"--match={heading}" for heading in headings if is_matched]
    for name, rows in zip("abc", tables):
        with open("table.csv", "w") as file:
            file.write(f"start,end,{','.join(headings)}\n")
            for row, (start, end) in enumerate(rows):
                cells = ",".join(str(cell(row)) for cell in columns)
                file.write(f"{timestamp(start)},{timestamp(end)},{cells}\n")
        yield f"load {name}", peak_of("load", name, "table.csv"), 2 * OVERHEAD

    for megabytes in SLICE_MEGABYTES:
        peak = peak_of("join", "plan", "a", "b", "c", "--slice-size", f"{megabytes}M", *options)
        yield f"join at {megabytes}M", peak, 3 * megabytes * MB + OVERHEAD
        if megabytes == SLICE_MEGABYTES[-1]:
            yield "show", peak_of("show", "plan"), 2 * OVERHEAD
        peak_of("drop", "plan")


def all_shapes():
    for shape, (tables, note_width) in SHAPES.items():
        yield shape, measure(tables, [lambda row: "x" * note_width], is_matched=False)
    for shape, (tables, columns) in MATCHED_SHAPES.items():
        yield shape, measure(tables, columns, is_matched=True)


is_over = False
for shape, peaks in all_shapes():
    with tempfile.TemporaryDirectory() as folder:
        os.chdir(folder)
        for command, peak, limit in peaks:
            verdict = "  TOO MUCH" if peak > limit else ""
            print(f"{shape:20} {command:12} {peak // MB:4} MB of {limit // MB:4}{verdict}")
            is_over |= peak > limit

sys.exit(is_over)
