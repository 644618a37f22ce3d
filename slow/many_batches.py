#!/usr/bin/env python3
"""Times small commands on a store of 50,000 named batches, 1,000 of them withdrawn.

It takes a few minutes. Run it as `slow/many_batches.py tmp/apradix`.
"""
import random
import statistics
import subprocess
import sys
import tempfile
import time

PROGRAM = sys.argv[1]
rng = random.Random(1)


def run(*args, lines=""):
    return subprocess.run(
        [PROGRAM, *args], input=lines, check=True, stdout=subprocess.PIPE, text=True
    ).stdout


def milliseconds(*args, lines=""):
    start = time.perf_counter()
    run(*args, lines=lines)
    return (time.perf_counter() - start) * 1000


def new_line():
    return f"{rng.getrandbits(48):012x} 1700000000 -50\n"


with tempfile.TemporaryDirectory() as folder:
    small, large = f"{folder}/small", f"{folder}/large"
    run("add", small, lines=new_line() * 9)
    for number in range(1, 50_001):
        run("add", large, "--name", f"{number}-".ljust(64, "x"), lines=new_line())
    for number in rng.sample(range(1, 50_001), 1000):
        run("withdraw", large, str(number))

    listing = run("batches", large)
    assert (listing.count(" kept\n"), listing.count(" withdrawn\n")) == (49_000, 1000)
    assert run("scan", large).count("\n") == 49_000
    assert run("check", large).startswith("batches 50000\nobservations 49000\n")

    cursors = {store: run("scan", store, "-n", "0").split()[1] for store in (small, large)}
    times = {}
    for turn in range(100):
        for store, cursor in cursors.items():
            name, line = f"timed-{turn}", new_line()
            for label, args in {
                "add": ["add", store],
                "named add": ["add", store, "--name", name],
                "retry": ["add", store, "--name", name],
                "lookup in a batch": ["lookup", store, line[:12], "--batch", name],
                "withdraw": ["withdraw", store, name],
                "lookup": ["lookup", store, line[:12]],
                "resume": ["resume", store, cursor, "-n", "5"],
            }.items():
                taken = milliseconds(*args, lines=line)
                times.setdefault(label, {}).setdefault(store, []).append(taken)

    for label, taken in times.items():
        few, many = statistics.median(taken[small]), statistics.median(taken[large])
        print(f"{label}: {few:.1f} ms with few batches, {many:.1f} ms with 50,000")
        assert many < 2 * few
