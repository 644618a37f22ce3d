#!/usr/bin/env python3
"""Kills the built program while it writes a batch, and compares the store with a plain list."""
import os
import random
import subprocess
import time

PROGRAM = os.environ["PROGRAM"]
rng = random.Random(1)
vendors = [rng.getrandbits(32) for _ in range(50)]


def run(*args):
    return subprocess.run([PROGRAM, *args], check=True, stdout=subprocess.PIPE, text=True).stdout


def write_batch(number):
    lines = []
    for _ in range(8000):
        address = rng.choice(vendors) << 16 | rng.getrandbits(rng.choice([1, 16]))
        lines.append(f"{address.to_bytes(6, 'big').hex(':')} {number} {-rng.randrange(100)}")
    with open("batch", "w") as file:
        file.write("\n".join(lines) + "\n")
    return lines


def by_address(lines):
    return sorted(lines, key=lambda line: line[:17])


stored = write_batch(0)
run("add", "store", "batch")
*head, cursor = run("scan", "store", "--limit", "3000").splitlines()
at_start = by_address(stored)

interrupted = 0
for number in range(1, 31):
    batch = write_batch(number)
    modified = os.stat("store/pages").st_mtime_ns
    writer = subprocess.Popen([PROGRAM, "add", "store", "batch"], stdout=subprocess.PIPE)

    # The kill comes soon after the file first changes, so that it often lands among the splits.
    while writer.poll() is None and os.stat("store/pages").st_mtime_ns == modified:
        pass
    time.sleep(rng.random() ** 2 * 0.02)
    writer.kill()
    acknowledged = writer.communicate()[0] != b""

    found = run("scan", "store").splitlines()
    if acknowledged or len(found) != len(stored):
        stored += batch
    else:
        interrupted += 1
    assert found == by_address(stored), f"batch {number} is torn, or an earlier one is lost"
    assert f"observations {len(stored)}\n" in run("check", "store")
    assert head + run("resume", "store", cursor.split()[1]).splitlines() == at_start

print(f"{interrupted} of 30 batches were killed before they committed")
