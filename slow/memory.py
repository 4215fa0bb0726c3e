#!/usr/bin/env python3
"""Checks that a run's peak memory is in proportion to its input, whatever holds the records up.

Run it by hand on Linux, after `stet build`, as `slow/memory.py tmp/main`.
"""
import itertools
import os
import subprocess
import sys

COUNT = 20_000
MAX_KB_PER_LINE = 2
NODES = ["w0", "displays", "clicks", "collector"]
WAITS = "keep 30\nwait-for-displays 100\nwait-for-clicks 100"

# What's added to the line of each change, display and click, or as a line of its own.
HOLDUPS = [
    {},
    {"change": f"display-lag {COUNT}"},
    {"change": f"click-lag {COUNT}"},
    {"display": f"delay {COUNT}"},
    {"click": f"delay {COUNT}"},
    {"outage": f"0 cut w0 w1 for {COUNT}"},
    *({"outage": f"0 crash {node} for {COUNT}"} for node in NODES),
    {"change": f"display-lag {COUNT}", "outage": f"{COUNT} retire w1"},
]


def scenario(partitions, changes, names, keep, change="", display="", click="", outage=""):
    """Every change moves all the partitions, to the next of `names` workers."""
    yield from ["window 30", "workers w0", f"partitions {partitions}", keep, outage]
    for number in range(1, changes + 1):
        yield f"{number * COUNT // changes} workers w{number % names} {change}"
    for time in range(COUNT):
        yield f"{time} display d{time} {display}"
        yield f"{time + time % 60} click c{time} d{time} {click}"


def peak_kb(lines):
    run = subprocess.Popen([sys.argv[1]], stdin=subprocess.PIPE, stdout=subprocess.DEVNULL)
    with run.stdin:
        run.stdin.write("\n".join(lines).encode())
    _, status, usage = os.wait4(run.pid, 0)
    assert status == 0, status
    return usage.ru_maxrss


failures = 0
for (partitions, changes), names, keep, holdup in itertools.product(
    [(16, 100), (1024, 2)], [2, 1000], ["", "keep 30", WAITS], HOLDUPS
):
    lines = list(scenario(partitions, changes, names, keep, **holdup))
    used = peak_kb(lines)
    is_too_much = used > MAX_KB_PER_LINE * len(lines)
    failures += is_too_much
    shape = f"{partitions} partitions, {names} names, {' '.join(keep.split()) or 'no keep'}, {holdup}"
    print(f"{'FAILED' if is_too_much else 'ok':6} {used // 1024:5} MB  {shape}", flush=True)

sys.exit(1 if failures else 0)
