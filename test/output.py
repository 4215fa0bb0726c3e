#!/usr/bin/env python3
"""Checks what only separate runs of the built program can show about its output."""
import os
import signal
import subprocess

CRASHING = ["ann", "clicks", "bo", "di"] * 3
LINES = ["window 30", "keep 30", "workers ann,bo,cy", "80 workers bo,di click-lag 40"]
LINES += [f"{n} display d{n} delay {n % 17}" for n in range(200)]
LINES += [f"{n + n % 70} click c{n} d{n // 4 * 4}" for n in range(200)]
LINES += [f"{n * 20} crash {node} for 9" for n, node in enumerate(CRASHING)]


def run(stdout, options=("--trace", "--seed", "7")):
    command = [os.environ["PROGRAM"], *options]
    return subprocess.run(
        command, input="\n".join(LINES), stdout=stdout, stderr=subprocess.PIPE, text=True
    )


# Each process has its own addresses and hash seeds, and neither may change a run.
first, second = run(subprocess.PIPE), run(subprocess.PIPE)
assert (first.returncode, first.stderr) == (0, ""), first.stderr
assert "crashes" in first.stdout and first.stdout == second.stdout, "a seed gave two different runs"

with open("/dev/full", "w") as full:
    for lost in [run(full), run(full, options=())]:
        assert lost.returncode == 3 and "the output is incomplete" in lost.stderr, lost

# As after `| head`. A shell shows this as 141.
reader, writer = os.pipe()
os.close(reader)
closed = run(writer)
assert (closed.returncode, closed.stderr) == (-signal.SIGPIPE, ""), closed
