#!/usr/bin/env python3
"""Runs the built program on large scenarios, and compares each report with a plain join's."""
import os
import random
import re
import subprocess
from collections import namedtuple
from dataclasses import dataclass, field
from typing import Optional

WINDOW = 500
WORKERS = [f"w{number}" for number in range(8)]

Display = namedtuple("Display", "time id delay")
Click = namedtuple("Click", "time id display_id delay")


@dataclass
class Case:
    name: str
    displays: list
    clicks: list
    keep: Optional[int] = None
    waits: dict = field(default_factory=dict)  # ticks, by the stream that's waited for
    partitions: int = 16
    options: tuple = ()

    # With a grace, all the workers are replaced at the end, and retired that many ticks later.
    grace: Optional[int] = None

    def end(self):
        return 1 + max(click.time for click in self.clicks)


def changes_and_faults(rng, end):
    nodes = WORKERS + ["displays", "clicks", "collector"]
    for _ in range(30):
        workers = ",".join(rng.sample(WORKERS, rng.randint(1, len(WORKERS))))
        lags = f"display-lag {rng.randrange(2000)} click-lag {rng.randrange(2000)}"
        yield f"{rng.randrange(end)} workers {workers} {lags}"
        yield f"{rng.randrange(end)} crash {rng.choice(nodes)} for {rng.randrange(300)}"
        yield f"{rng.randrange(end)} cut {' '.join(rng.sample(nodes, 2))} for 300"


def scenario(case):
    rng, end = random.Random(case.name), case.end()
    lines = [f"window {WINDOW}", "workers " + ",".join(WORKERS), f"partitions {case.partitions}"]
    if case.keep is not None:
        lines.append(f"keep {case.keep}")
    lines += [f"wait-for-{stream} {ticks}" for stream, ticks in case.waits.items()]
    lines += changes_and_faults(rng, end)
    if case.grace is not None:
        lines.append(f"{end} workers last")
        lines += [f"{end + case.grace} retire {worker}" for worker in WORKERS]

    lines += [f"{time} display {id} delay {delay}" for time, id, delay in case.displays]
    lines += [f"{time} click {id} {shown} delay {delay}" for time, id, shown, delay in case.clicks]
    rng.shuffle(lines)
    return "\n".join(lines)


def wait_needed(case, display, click):
    """Returns the wait that's too short for the two records to meet, if any."""
    display_arrival, click_arrival = display.time + display.delay, click.time + click.delay
    if "displays" in case.waits:
        if display_arrival > max(click.time + case.waits["displays"], click_arrival):
            return f"wait-for-displays {display_arrival - click.time}"
    if "clicks" in case.waits and case.keep is not None:
        kept_until = display.time + WINDOW + case.keep
        if click_arrival > max(kept_until + case.waits["clicks"], display_arrival):
            return f"wait-for-clicks {click_arrival - kept_until}"
    return None


def expected_output(case):
    """The plain join's report, and then the matches that the waits lost."""
    displays = {display.id: display for display in case.displays}
    matched, late, no_display, missed = [], [], [], []
    for click in sorted(case.clicks):
        ids = f"{click.id} {click.display_id}"
        display = displays.get(click.display_id)
        gap = click.time - display.time if display else -1
        if gap >= 0 and (needed := wait_needed(case, display, click)):
            no_display.append(f"no-display {ids}\n")
            if gap <= WINDOW:
                missed.append(f"missed {ids} {needed}\n")
        elif 0 <= gap <= WINDOW:
            matched.append(f"matched {ids}\n")
        elif gap > WINDOW and (case.keep is None or gap <= WINDOW + case.keep):
            late.append(f"late {ids}\n")
        else:
            no_display.append(f"no-display {ids}\n")

    return "".join(matched + late + no_display + missed)


def expected_warnings(case):
    """A pattern for all of standard error. Only a retirement with no grace is put off."""
    if case.grace != 0:
        return ""
    return rf"(clickjoin: w\d hadn't handed over at {case.end()}, so it ran until \d+\n)+"


def run_program(case):
    command = [os.environ["PROGRAM"], *case.options, *(["--missed"] if case.waits else [])]
    return subprocess.run(command, input=scenario(case), capture_output=True, text=True)


def check(case):
    run = run_program(case)
    assert run.returncode == 0, f"{case.name}: exit code {run.returncode}, {run.stderr}"
    assert re.fullmatch(expected_warnings(case), run.stderr), f"{case.name}: warned {run.stderr!r}"
    assert run.stdout == expected_output(case), f"{case.name}: the report is wrong"


def streams(count):
    """Returns `count` clicks, and displays for most of them."""
    rng = random.Random(count)
    displays = [
        Display(n + 50, f"d{n}", rng.randrange(100)) for n in range(count) if rng.random() < 0.9
    ]
    clicks = [
        Click(n + rng.randrange(1200), f"c{n}", f"d{n}", rng.randrange(100)) for n in range(count)
    ]
    return displays, clicks


def hot_display(delay, clicks_per_tick):
    clicks = [Click(n // clicks_per_tick, f"c{n}", "hot", 0) for n in range(50_000)]
    return [Display(1000, "hot", delay)], clicks


def cases():
    yield Case("long streams", *streams(200_000), keep=500)
    yield Case("displays kept for ever", *streams(50_000))
    yield Case("the most partitions", *streams(5_000), keep=0, partitions=4096)
    yield Case("the worst network", *streams(20_000), options=("--loss", "99", "--repeat", "100"))
    yield Case(
        "every click waits for one display", *hot_display(delay=10**18, clicks_per_tick=20), keep=500
    )
    yield Case("short waits", *streams(100_000), keep=0, waits={"displays": 20, "clicks": 20})
    yield Case(
        "the longest waits", *streams(20_000), keep=500, waits={"displays": 10**18, "clicks": 10**18}
    )
    yield Case(
        "one display is kept for all its late clicks",
        *hot_display(delay=0, clicks_per_tick=10),
        keep=2000,
        waits={"displays": 10**17, "clicks": 0},
    )
    yield Case("workers retired in good time", *streams(50_000), grace=10**17)
    yield Case("workers retired too soon", *streams(50_000), grace=0)


for case in cases():
    check(case)
