#!/usr/bin/env python3
"""Checks that one long run among short ones takes about as long as runs of equal length do.

Both sets have 500 runs of 32 workers, and 14 million events.
"""
import random

from harness import run, write_logs

WORKERS = range(1, 33)
START = "0 new m m @ main.c:1\n0 new x x @ main.c:2\n" + "".join(f"0 spawn {w} w @ main.c:3\n" for w in WORKERS)
TURNS = [f"{w} lock m @ w.c:1\n{w} read x @ w.c:2\n{w} write x @ w.c:3\n{w} unlock m @ w.c:4\n" for w in WORKERS]


def one_run(rng, length, fails):
    turns = TURNS * length
    rng.shuffle(turns)
    return START + "".join(turns) + ("fail\n" if fails else "pass\n")


def cpu_seconds(lengths):
    rng = random.Random(1)
    write_logs(one_run(rng, length, fails=number % 10 == 0) for number, length in enumerate(lengths))
    result = run("runs")
    assert result.report.startswith("500 runs: 50 failing, 450 passing.\n4 suspect orderings.\n"), result.report
    return result.cpu_seconds


even = cpu_seconds([220] * 500)
uneven = cpu_seconds([100_000] + [20] * 499)
print(f"{even:.1f} s with equal runs, and {uneven:.1f} s with a long one")
assert uneven < 3 * even
