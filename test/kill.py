#!/usr/bin/env python3
"""Kills the built program while it writes a batch, and compares the store with a plain list."""
import random

from program import by_address, kill_as_it_writes, run, scan, write_batch

rng = random.Random(1)
vendors = [rng.getrandbits(32) for _ in range(50)]


def new_batch(number):
    lines = []
    for _ in range(8000):
        address = rng.choice(vendors) << 16 | rng.getrandbits(rng.choice([1, 16]))
        lines.append(f"{address.to_bytes(6, 'big').hex(':')} {number} {-rng.randrange(100)}")
    write_batch(lines)
    return lines


stored = new_batch(0)
run("add", "store", "batch")
*head, cursor = run("scan", "store", "--limit", "3000").splitlines()
at_start = by_address(stored)

interrupted = 0
for number in range(1, 31):
    batch = new_batch(number)
    acknowledged = kill_as_it_writes(["add", "store", "batch"], rng.random() ** 2 * 0.02)

    found = scan()
    if acknowledged or len(found) != len(stored):
        stored += batch
    else:
        interrupted += 1
    assert found == by_address(stored), f"batch {number} is torn, or an earlier one is lost"
    assert f"observations {len(stored)}\n" in run("check", "store")
    assert head + run("resume", "store", cursor.split()[1]).splitlines() == at_start

print(f"{interrupted} of 30 batches were killed before they committed")
