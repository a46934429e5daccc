"""What the Python scripts share: writing logs, and running the built program on them.

This file has no #! line, so it isn't run as a script itself.
"""
import os
import shutil
import subprocess
import time
from typing import NamedTuple


class Result(NamedTuple):
    report: str
    seconds: float
    cpu_seconds: float  # adding up all the cores


def write_logs(logs):
    """Makes these texts the only logs in the folder runs/, and returns their paths."""
    if os.path.exists("runs"):
        shutil.rmtree("runs")
    os.makedirs("runs")
    paths = []
    for number, text in enumerate(logs):
        paths.append(f"runs/{number}.log")
        with open(paths[-1], "w") as log:
            log.write(text)
    return paths


def run(*arguments):
    """Runs the program, which has to print a report."""
    start, cpu_start = time.monotonic(), os.times().children_user
    process = subprocess.run([os.environ["PROGRAM"], *arguments], check=True, stdout=subprocess.PIPE, text=True)
    return Result(process.stdout, time.monotonic() - start, os.times().children_user - cpu_start)
