"""Helpers for the scripts that time joins. They count only the processor's time."""
import resource

from commands import run


def seconds_used():
    return resource.getrusage(resource.RUSAGE_CHILDREN).ru_utime


def join(tables, matched, limit=30):
    """Returns the number of windows and the seconds taken, and fails if that's over `limit`."""
    began = seconds_used()
    options = [f"--match={column}" for column in matched]
    summary = run("join", "plan", *tables, *options, timeout=60 + limit).splitlines()[-1]
    seconds = seconds_used() - began
    run("drop", "plan")
    print(f"{' '.join(tables)}: {summary}, in {seconds:.2f} s", flush=True)
    assert seconds <= limit, f"that's over the limit of {limit:.1f} s"
    return int(summary.split()[0].replace(",", "")), seconds


def expect_alike(joins, matched):
    """Every join has to give as many windows as the first, in not much more time."""
    window_count, seconds = join(joins[0], matched)
    for tables in joins[1:]:
        assert join(tables, matched, limit=1 + 4 * seconds)[0] == window_count, "the windows differ"
    return window_count
