#!/usr/bin/env python3
"""Hides two order bugs in hundreds of busy runs, and checks that --failure ranks each one first.

Three threads bump a counter in ever-changing orders, which doesn't matter. A run fails once for
each of cfg and db that main read before it was written, so some runs fail in both ways.

usage: two_failures.py [RUNS STEPS]
"""
import random
import sys

from harness import run, write_logs

RUNS, STEPS = map(int, sys.argv[1:] or (300, 1000))
WRITERS = {"cfg": 2, "db": 3}


def one_run(rng):
    work = []
    for _ in range(STEPS):
        thread = rng.randint(1, 3)
        work += [f"{thread} read counter @ work.c:1", f"{thread} write counter @ work.c:2"]
    failures = []
    for name, writer in WRITERS.items():
        write, read = f"{writer} write {name} @ {name}.c:5", f"1 read {name} @ {name}.c:9"
        for event in write, read:
            work.insert(rng.randrange(len(work)), event)
        if work.index(read) < work.index(write):
            failures.append(f"fail no {name}")
    start = [f"1 new {name} {name} @ main.c:1" for name in ["counter", *WRITERS]]
    start += [f"1 spawn {writer} {name}_writer @ main.c:2" for name, writer in WRITERS.items()]
    return start + work + (failures or ["pass"])


rng = random.Random(1)
logs = ["\n".join(one_run(rng)) + "\n" for _ in range(RUNS)]
endings = {path: log.splitlines()[-2:] for path, log in zip(write_logs(logs), logs)}

passing = [path for path, ending in endings.items() if "pass" in ending]
for name in WRITERS:
    failing = [path for path, ending in endings.items() if f"fail no {name}" in ending]
    kept = failing + passing
    report, seconds, _ = run("runs", "--failure", f"no {name}")
    counts, left_out, *rest = report.splitlines()
    print(f"no {name}: {seconds:.1f} s")

    assert counts == f"{len(kept):,} runs: {len(failing):,} failing, {len(passing):,} passing.", counts
    assert left_out == f"Left out {RUNS - len(kept):,} runs that failed in another way.", left_out
    assert rest[2:5] == [
        "1. A with no earlier B: separation 100.0%",
        f"   A: main reads {name} at {name}.c:9",
        f"   B: main/{name}_writer writes {name} at {name}.c:5",
    ], rest
    assert [counts, *rest] == run(*kept, "--failure", f"no {name}").report.splitlines()
