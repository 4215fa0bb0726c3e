#!/usr/bin/env python3
"""Checks that workers which have come and gone don't slow down the rest of a run."""
import os
import subprocess

CHANGES = 40_000


def cpu_seconds(names, grace=None):
    """With a grace, each worker is to be retired that many ticks after it's removed."""
    lines = ["window 30", "workers w0", "partitions 1"]
    for number in range(CHANGES):
        lines += [f"{number * 20} workers w{number % names}", f"{number * 20} click c{number} d"]
        if grace is not None and number > 0:
            lines.append(f"{number * 20 + grace} retire w{number - 1}")

    scenario = "\n".join(lines).encode()
    before = os.times().children_user
    run = subprocess.run(os.environ["PROGRAM"], input=scenario, capture_output=True)
    assert run.returncode == 0 and run.stdout.count(b"no-display") == CHANGES, run.stderr
    assert run.stderr.count(b"hadn't handed over") == (CHANGES - 1 if grace == 0 else 0)
    return os.times().children_user - before


reused, fresh = cpu_seconds(2), cpu_seconds(CHANGES)
assert fresh < 10 * reused, f"{fresh:.1f} s with new workers, and {reused:.1f} s with the same two"

# The first of these puts off every retirement, and the second none.
for grace in [0, 10**9]:
    retiring = cpu_seconds(CHANGES, grace)
    assert retiring < 20 * reused, f"{retiring:.1f} s with grace {grace}, against {reused:.1f} s"
