#!/usr/bin/env python3
"""Hides one order bug in hundreds of busy runs, and checks that the built program ranks it first.

Workers bump a counter under a lock and send results to main, in ever-changing orders. None of that
matters. A run fails if the last worker reads the config before the first has reloaded it.

usage: large.py [RUNS WORKERS STEPS]
"""
import random
import sys

from harness import run, write_logs

RUNS, WORKERS, STEPS = map(int, sys.argv[1:] or (300, 4, 500))


def one_run(rng):
    main, *workers = rng.sample(range(1, 100_000), WORKERS + 1)
    config, mutex, counter, results = map(hex, rng.sample(range(1 << 32), 4))
    lines = [
        f"{main} new {config} config @ main.c:3",
        f"{main} new {mutex} mutex @ main.c:4",
        f"{main} new {counter} counter @ main.c:5",
    ]
    lines += [f"{main} spawn {worker} worker @ main.c:9" for worker in workers]
    done = dict.fromkeys(workers, 0)
    running = list(workers)
    is_reloaded = False
    while running:
        worker = rng.choice(running)
        for step in range(done[worker], min(done[worker] + rng.randint(1, 40), STEPS)):
            if worker == workers[0] and step == STEPS // 2:
                lines.append(f"{worker} write {config} @ reload.c:7")
                is_reloaded = True
            if worker == workers[-1] and step == STEPS * 2 // 3:
                lines.append(f"{worker} read {config} @ work.c:30")
                if not is_reloaded:
                    return lines + ["fail stale config"]
            lines += [
                f"{worker} lock {mutex} @ work.c:10",
                f"{worker} read {counter} @ work.c:11",
                f"{worker} write {counter} @ work.c:11",
                f"{worker} unlock {mutex} @ work.c:12",
                f"{worker} send {results} @ work.c:13",
                f"{main} recv {results} @ main.c:12",
            ]
            done[worker] += 1
        if done[worker] == STEPS:
            running.remove(worker)
    return lines + [f"{main} join {worker} @ main.c:14" for worker in workers] + ["pass"]


rng = random.Random(1)
logs = ["\n".join(one_run(rng)) + "\n" for _ in range(RUNS)]
failing = sum(not log.endswith("pass\n") for log in logs)
events = sum(log.count("\n") - 1 for log in logs)
write_logs(logs)

report, seconds, _ = run("runs")
print(f"{events:,} events in {seconds:.1f} s")

assert report.startswith(f"{RUNS:,} runs: {failing:,} failing, {RUNS - failing:,} passing.\n"), report
assert f"""
1. A with no earlier B: separation 100.0%
   A: main/worker#{WORKERS} reads config at work.c:30
   B: main/worker writes config at reload.c:7
""" in report, report
