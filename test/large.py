#!/usr/bin/env python3
"""Runs the built program on large scenarios, and compares each report with a plain join's."""
import os
import random
import re
import subprocess

WINDOW = 500
WORKERS = [f"w{number}" for number in range(8)]


def wait_needed(display, click, keep, waits):
    """Each record is (time, delay). Returns the wait that's too short for them to meet, if any."""
    if "displays" in waits and sum(display) > max(click[0] + waits["displays"], sum(click)):
        return f"wait-for-displays {sum(display) - click[0]}"
    if "clicks" in waits and keep is not None:
        kept_until = display[0] + WINDOW + keep
        if sum(click) > max(kept_until + waits["clicks"], sum(display)):
            return f"wait-for-clicks {sum(click) - kept_until}"
    return None


def check(name, displays, clicks, keep=None, partitions=16, options=(), waits={}, grace=None):
    """displays holds (time, id, delay), and clicks holds (time, id, display's id, delay).

    With a grace, all the workers are replaced at the end, and retired that many ticks later.
    """
    rng = random.Random(name)
    span = 1 + max(click[0] for click in clicks)
    lines = [f"window {WINDOW}", "workers " + ",".join(WORKERS), f"partitions {partitions}"]
    if keep is not None:
        lines.append(f"keep {keep}")
    lines += [f"wait-for-{stream} {ticks}" for stream, ticks in waits.items()]

    nodes = WORKERS + ["displays", "clicks", "collector"]
    for _ in range(30):
        workers = ",".join(rng.sample(WORKERS, rng.randint(1, len(WORKERS))))
        lags = f"display-lag {rng.randrange(2000)} click-lag {rng.randrange(2000)}"
        lines.append(f"{rng.randrange(span)} workers {workers} {lags}")
        lines.append(f"{rng.randrange(span)} crash {rng.choice(nodes)} for {rng.randrange(300)}")
        lines.append(f"{rng.randrange(span)} cut {' '.join(rng.sample(nodes, 2))} for 300")

    if grace is not None:
        lines.append(f"{span} workers last")
        lines += [f"{span + grace} retire {worker}" for worker in WORKERS]

    lines += [f"{time} display {id} delay {delay}" for time, id, delay in displays]
    lines += [f"{time} click {id} {display} delay {delay}" for time, id, display, delay in clicks]
    rng.shuffle(lines)

    shown = {id: (time, delay) for time, id, delay in displays}
    matched, late, no_display, missed = [], [], [], []
    for time, id, display, delay in sorted(clicks):
        gap = time - shown[display][0] if display in shown else -1
        if gap >= 0 and (needed := wait_needed(shown[display], (time, delay), keep, waits)):
            no_display.append(f"no-display {id} {display}\n")
            if gap <= WINDOW:
                missed.append(f"missed {id} {display} {needed}\n")
        elif 0 <= gap <= WINDOW:
            matched.append(f"matched {id} {display}\n")
        elif gap > WINDOW and (keep is None or gap <= WINDOW + keep):
            late.append(f"late {id} {display}\n")
        else:
            no_display.append(f"no-display {id} {display}\n")

    command = [os.environ["PROGRAM"], *options, *(["--missed"] if waits else [])]
    run = subprocess.run(command, input="\n".join(lines), capture_output=True, text=True)
    if grace == 0:
        warning = rf"(clickjoin: w\d hadn't handed over at {span}, so it ran until \d+\n)+"
        assert run.returncode == 0 and re.fullmatch(warning, run.stderr), f"{name}: {run.stderr}"
    else:
        assert (run.returncode, run.stderr) == (0, ""), f"{name}: {run.returncode} {run.stderr}"
    assert run.stdout == "".join(matched + late + no_display + missed), f"{name}: the report is wrong"


def streams(count):
    rng = random.Random(count)
    displays = [(n + 50, f"d{n}", rng.randrange(100)) for n in range(count) if rng.random() < 0.9]
    clicks = [(n + rng.randrange(1200), f"c{n}", f"d{n}", rng.randrange(100)) for n in range(count)]
    return displays, clicks


check("long streams", *streams(200_000), keep=500)
check("displays kept for ever", *streams(50_000))
check("the most partitions", *streams(5_000), keep=0, partitions=4096)
check("the worst network", *streams(20_000), options=["--loss", "99", "--repeat", "100"])
check(
    "every click waits for one display",
    [(1000, "hot", 10**18)],
    [(n // 20, f"c{n}", "hot", 0) for n in range(50_000)],
    keep=500,
)
check("short waits", *streams(100_000), keep=0, waits={"displays": 20, "clicks": 20})
check("the longest waits", *streams(20_000), keep=500, waits={"displays": 10**18, "clicks": 10**18})
check(
    "one display is kept for all its late clicks",
    [(1000, "hot", 0)],
    [(n // 10, f"c{n}", "hot", 0) for n in range(50_000)],
    keep=2000,
    waits={"displays": 10**17, "clicks": 0},
)
check("workers retired in good time", *streams(50_000), grace=10**17)
check("workers retired too soon", *streams(50_000), grace=0)
