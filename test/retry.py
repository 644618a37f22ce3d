#!/usr/bin/env python3
"""Kills and races named adds and withdrawals, and then runs them again, as a user would."""
import random

from program import by_address, kill_as_it_writes, run, scan, start, write_batch

rng = random.Random(1)


def scan_of(batches):
    return by_address(line for batch in batches for line in batch)


def kill_and_retry(args, report, before, after):
    acknowledged = kill_as_it_writes(args, rng.random() ** 2 * 0.004)
    found = scan()
    assert found == after or (found == before and not acknowledged), f"{args} is torn or lost"

    # Of several retries at once, one does the work, unless the killed run did.
    retries = [start(*args) for _ in range(4)]
    reports = sorted(retry.communicate()[0] for retry in retries)
    last = report if found == before else f"already {report}"
    assert reports == [f"already {report}"] * 3 + [last], reports
    assert scan() == after


run("add", "store", "/dev/null")
kept, scans = {}, []
for number in range(2, 22):
    lines = [f"00:00:00:00:{rng.randbytes(2).hex(':')} {number} -50" for _ in range(2000)]
    write_batch(lines)

    before = scan_of(kept.values())
    kept[number] = lines
    after = scan_of(kept.values())
    add = ["add", "--name", f"survey-{number}", "store", "batch"]
    kill_and_retry(add, f"committed batch {number}: 2000 added\n", before, after)

    if number % 2 == 0:
        scans.append((run("scan", "store", "--limit", "0").split()[1], after))
        wrong = rng.choice(list(kept))
        del kept[wrong]
        report = f"withdrew batch {wrong}: 2000 removed\n"
        withdraw = ["withdraw", "store", f"survey-{wrong}"]
        kill_and_retry(withdraw, report, after, scan_of(kept.values()))

for cursor, at_start in scans:
    assert run("resume", "store", cursor).splitlines() == at_start
assert run("check", "store").startswith("batches 21\nobservations 20000\n")
