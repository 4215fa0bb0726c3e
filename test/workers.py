#!/usr/bin/env python3
"""Checks that workers which have come and gone don't slow down the rest of a run."""
import os
import subprocess

CHANGES = 40_000


def cpu_seconds(names):
    lines = ["window 30", "workers w0", "partitions 1"]
    for number in range(CHANGES):
        lines += [f"{number * 20} workers w{number % names}", f"{number * 20} click c{number} d"]

    scenario = "\n".join(lines).encode()
    before = os.times().children_user
    run = subprocess.run(os.environ["PROGRAM"], input=scenario, capture_output=True)
    assert run.returncode == 0 and run.stdout.count(b"no-display") == CHANGES, run.stderr
    return os.times().children_user - before


reused, fresh = cpu_seconds(2), cpu_seconds(CHANGES)
assert fresh < 10 * reused, f"{fresh:.1f} s with new workers, and {reused:.1f} s with the same two"
