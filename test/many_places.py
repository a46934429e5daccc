#!/usr/bin/env python3
"""Checks that a lock that's taken at 100 places takes seconds, and not minutes.

There are 300 runs of 16 workers, and 3 million events. src/costs.tests has a tighter limit on
smaller logs, which doesn't depend on the machine.
"""
import random

from harness import run, write_logs

WORKERS = range(1, 17)
START = "0 new m big @ main.c:1\n" + "".join(f"0 spawn {w} w @ main.c:3\n" for w in WORKERS)
TURNS = [f"{w} lock m @ w.c:{2 * k}\n{w} unlock m @ w.c:{2 * k + 1}\n" for w in WORKERS for k in range(100)]


def one_run(rng, fails):
    return START + "".join(rng.choices(TURNS, k=5000)) + ("fail\n" if fails else "pass\n")


rng = random.Random(1)
write_logs(one_run(rng, fails=number % 10 == 0) for number in range(300))

report, _, cpu_seconds = run("runs")
print(f"{cpu_seconds:.1f} s, adding up all the cores")

assert report.startswith("300 runs: 30 failing, 270 passing.\n10,000 suspect orderings"), report
assert cpu_seconds < 60
