#!/usr/bin/env python3
"""Checks that a lock that's taken at 100 places takes seconds, and not minutes.

There are 300 runs of 16 workers, and 3 million events. src/costs.tests has a tighter limit on
smaller logs, which doesn't depend on the machine.
"""
import os
import random
import subprocess

WORKERS = range(1, 17)
START = "0 new m big @ main.c:1\n" + "".join(f"0 spawn {w} w @ main.c:3\n" for w in WORKERS)
TURNS = [f"{w} lock m @ w.c:{2 * k}\n{w} unlock m @ w.c:{2 * k + 1}\n" for w in WORKERS for k in range(100)]

rng = random.Random(1)
os.makedirs("runs")
for number in range(300):
    with open(f"runs/{number}.log", "w") as log:
        log.write(START + "".join(rng.choices(TURNS, k=5000)) + ("pass\n" if number % 10 else "fail\n"))

report = subprocess.run([os.environ["PROGRAM"], "runs"], check=True, stdout=subprocess.PIPE, text=True).stdout
cpu_seconds = os.times().children_user
print(f"{cpu_seconds:.1f} s, adding up all the cores")

assert report.startswith("300 runs: 30 failing, 270 passing.\n10,000 suspect orderings"), report
assert cpu_seconds < 60
