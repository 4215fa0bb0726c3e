#!/usr/bin/env python3
"""Checks that a run's peak memory is in proportion to its input, whatever holds the records up.

Run it by hand on Linux, after `stet build`, as `slow/memory.py tmp/main`.
"""
import itertools
import os
import re
import subprocess
import sys
from dataclasses import dataclass

COUNT = 20_000
MAX_KB_PER_LINE = 2
NODES = ["w0", "displays", "clicks", "collector"]
WAITS = "keep 30\nwait-for-displays 100\nwait-for-clicks 100"


@dataclass
class Holdup:
    lag: str = ""  # added to the line of each worker change
    display_delay: int = 0
    click_delay: int = 0
    outage: str = ""  # a crash or a cut, which lasts as long as the records do
    retired: str = ""  # a worker that's booked to go at the end, before it has handed over

    def __str__(self):
        return ", ".join(f"{name}: {value}" for name, value in vars(self).items() if value) or "calm"


HOLDUPS = [
    Holdup(),
    Holdup(lag=f"display-lag {COUNT}"),
    Holdup(lag=f"click-lag {COUNT}"),
    Holdup(display_delay=COUNT),
    Holdup(click_delay=COUNT),
    Holdup(outage="cut w0 w1"),
    *(Holdup(outage=f"crash {node}") for node in NODES),
    Holdup(lag=f"display-lag {COUNT}", retired="w1"),
]


def scenario(partitions, changes, names, keep, holdup):
    """Every change moves all the partitions, to the next of `names` workers."""
    yield from ["window 30", "workers w0", f"partitions {partitions}", keep]
    if holdup.outage:
        yield f"0 {holdup.outage} for {COUNT}"
    if holdup.retired:
        yield f"{COUNT} retire {holdup.retired}"
    for number in range(1, changes + 1):
        yield f"{number * COUNT // changes} workers w{number % names} {holdup.lag}"
    for time in range(COUNT):
        yield f"{time} display d{time} delay {holdup.display_delay}"
        yield f"{time + time % 60} click c{time} d{time} delay {holdup.click_delay}"


def expected_warnings(holdup):
    """A pattern for all of standard error."""
    if not holdup.retired:
        return ""
    return rf"clickjoin: {holdup.retired} hadn't handed over at {COUNT}, so it ran until \d+\n"


def run_program(lines):
    """Returns its peak memory in KB, and its warnings."""
    run = subprocess.Popen(
        sys.argv[1], stdin=subprocess.PIPE, stdout=subprocess.DEVNULL, stderr=subprocess.PIPE
    )
    with run.stdin:
        run.stdin.write("\n".join(lines).encode())
    with run.stderr:
        warnings = run.stderr.read().decode()
    _, status, usage = os.wait4(run.pid, 0)
    assert status == 0, (status, warnings)
    return usage.ru_maxrss, warnings


failures = 0
for (partitions, changes), names, keep, holdup in itertools.product(
    [(16, 100), (1024, 2)], [2, 1000], ["", "keep 30", WAITS], HOLDUPS
):
    shape = f"{partitions} partitions, {names} names, {' '.join(keep.split()) or 'no keep'}, {holdup}"
    lines = list(scenario(partitions, changes, names, keep, holdup))
    used, warnings = run_program(lines)
    assert re.fullmatch(expected_warnings(holdup), warnings), f"{shape}: warned {warnings!r}"

    is_too_much = used > MAX_KB_PER_LINE * len(lines)
    failures += is_too_much
    print(f"{'FAILED' if is_too_much else 'ok':6} {used // 1024:5} MB  {shape}", flush=True)

sys.exit(1 if failures else 0)
