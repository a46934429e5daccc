#!/usr/bin/env python3
"""Times a lock that's taken at 100 places, against one that's taken as often at one place.

Both sets have 300 runs of 16 workers, and 3 million events.
"""
import os
import random
import shutil
import subprocess

WORKERS = range(1, 17)
START = "0 new m big @ main.c:1\n" + "".join(f"0 spawn {w} w @ main.c:3\n" for w in WORKERS)


def cpu_seconds(places):
    rng = random.Random(1)
    turns = [f"{w} lock m @ w.c:{2 * k}\n{w} unlock m @ w.c:{2 * k + 1}\n" for w in WORKERS for k in range(places)]
    os.makedirs("runs")
    for number in range(300):
        with open(f"runs/{number}.log", "w") as log:
            log.write(START + "".join(rng.choices(turns, k=5000)) + ("pass\n" if number % 10 else "fail\n"))

    before = os.times().children_user
    report = subprocess.run([os.environ["PROGRAM"], "runs"], check=True, stdout=subprocess.PIPE, text=True).stdout
    assert report.startswith(f"300 runs: 30 failing, 270 passing.\n{places * places:,} suspect ordering"), report
    shutil.rmtree("runs")
    return os.times().children_user - before


one, many = cpu_seconds(1), cpu_seconds(100)
print(f"{one:.1f} s at one place, and {many:.1f} s at 100")
assert many < 30 * one
