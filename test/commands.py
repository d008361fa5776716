"""Helpers for the scripts that run the built program on a store named db."""
import functools
import os
import subprocess
import time

PROGRAM = os.environ["PROGRAM"]
DAY = 86_400
MONTH = 30 * DAY


@functools.lru_cache(maxsize=None)
def minute(number):
    return time.strftime("%Y-%m-%dT%H:%M", time.gmtime(1_798_761_600 + 60 * number))


def timestamp(second):
    """The scripts count seconds from the start of 2027."""
    return f"{minute(second // 60)}:{second % 60:02}Z"


def times(start, end):
    return f"{timestamp(start)},{timestamp(end)}"


def command_line(*arguments):
    return [PROGRAM, "db", *arguments]


def run(*arguments, **options):
    """Runs a command that has to succeed, and returns what it printed."""
    command = command_line(*arguments)
    return subprocess.run(command, text=True, stdout=subprocess.PIPE, check=True, **options).stdout


def load(name, columns, rows):
    """Each row is its cells as CSV, and its start and end in seconds."""
    lines = (f"{cells},{times(start, end)}\n" for cells, start, end in rows)
    run("init")
    run("load", name, "-", input=f"{columns},start,end\n" + "".join(lines))
