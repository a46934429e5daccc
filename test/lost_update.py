#!/usr/bin/env python3
"""Hides a lost update in 9 million events, and checks that --between ranks it first.

Eight workers read and write one counter, in ever-changing orders. A run fails if, on some turn, one
worker's update comes between another's read and its write.
"""
import random

from harness import run, write_logs

RUNS, WORKERS, STEPS = 300, 8, 1875


def update(worker):
    return f"{worker} read c @ bank.c:14\n{worker} write c @ bank.c:15\n"


def one_run(rng, fails):
    workers = rng.sample(range(1, 100_000), WORKERS)
    turns = [worker for worker in workers for _ in range(STEPS // 25)]
    rng.shuffle(turns)
    pieces = [update(worker) * 25 for worker in turns]
    if fails:
        victim, intruder = rng.sample(workers, 2)
        lost = update(victim).replace("\n", "\n" + update(intruder), 1)
        pieces.insert(rng.randrange(len(pieces)), lost)
    start = ["0 new c balance @ main.c:2\n"] + [f"0 spawn {worker} worker @ main.c:3\n" for worker in workers]
    return "".join(start + pieces + ["fail\n" if fails else "pass\n"])


rng = random.Random(1)
write_logs(one_run(rng, fails=number % 3 == 0) for number in range(RUNS))

report, seconds, _ = run("--between", "runs")
print(f"{RUNS * WORKERS * STEPS * 2:,} events in {seconds:.1f} s")

assert """
1. B between A and C: separation 100.0%
   A: a thread reads balance at bank.c:14
   B: another thread writes it at bank.c:15
   C: A's thread writes it at bank.c:15

                 failing  passing
   A, B, then C      100        0
   no B between        0      200
""" in report, report
