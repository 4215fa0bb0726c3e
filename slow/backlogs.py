#!/usr/bin/env python3
"""Checks that neither a backlog nor a fault that keeps recurring makes a long run slow.

Run it by hand, after `stet build`, as `slow/backlogs.py tmp/main`. It takes a few minutes.
"""
import os
import subprocess
import sys

MAX_RATIO = 1.5


def cpu_seconds(pairs, lines, start=0):
    """Runs the lines with a display every 10 ticks, and a click on each 3 ticks later."""
    scenario = ["window 30", *lines]
    for n in range(pairs):
        scenario += [f"{start + 10 * n} display d{n}", f"{start + 10 * n + 3} click c{n} d{n}"]

    before = os.times().children_user
    run = subprocess.run(sys.argv[1], input="\n".join(scenario).encode(), capture_output=True)
    assert run.returncode == 0 and run.stdout.count(b"matched c") == pairs, run.stderr
    return os.times().children_user - before


def burst(tick):
    displays = [f"{tick} display unclicked{n}" for n in range(500_000)]
    return cpu_seconds(500_000, ["keep 30", "workers ann", *displays], start=1000)


def flapping(pairs, fault, period, duration):
    outages = [f"{tick} {fault} for {duration}" for tick in range(0, 10 * pairs, period)]
    return cpu_seconds(pairs, ["workers ann,bo", *outages])


def comparisons():
    """Yields each run's name, its time, and the time that it should be close to."""
    setup = ["keep 30", "workers ann,bo"]
    plain = cpu_seconds(1_000_000, setup)
    for holdup in ["0 crash clicks for 4000000", "0 click slow d0 delay 4000000"]:
        yield holdup, cpu_seconds(1_000_000, [*setup, holdup]), plain
    yield "a burst at tick 0", burst(0), burst(9_000_000)

    for fault, period, durations in [
        ("cut displays ann", 100, [98, 95]),
        ("cut ann collector", 100, [98]),
        ("crash ann", 1000, [995, 990]),
        ("crash displays", 1000, [995]),
    ]:
        unbroken = flapping(250_000, fault, period, period)
        for duration in durations:
            name = f"{fault} for {duration}"
            short = flapping(250_000, fault, period, duration)
            yield name, short, unbroken
            yield f"{name}, twice as long", flapping(500_000, fault, period, duration), 2 * short


failures = 0
for name, used, expected in comparisons():
    is_too_slow = used > MAX_RATIO * expected
    failures += is_too_slow
    print(f"{'FAILED' if is_too_slow else 'ok':6} {used:5.1f} s against {expected:5.1f} s  {name}", flush=True)

sys.exit(1 if failures else 0)
