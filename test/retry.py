#!/usr/bin/env python3
"""Kills and races named adds and withdrawals, and then runs them again, as a user would."""
import os
import random
import subprocess
import time

PROGRAM = os.environ["PROGRAM"]
rng = random.Random(1)


def run(*args):
    return subprocess.run([PROGRAM, *args], check=True, stdout=subprocess.PIPE, text=True).stdout


def scan():
    return run("scan", "store").splitlines()


def by_address(batches):
    return sorted((line for batch in batches for line in batch), key=lambda line: line[:17])


def kill_and_retry(args, report, before, after):
    modified = os.stat("store/pages").st_mtime_ns
    writer = subprocess.Popen([PROGRAM, *args], stdout=subprocess.PIPE)
    while writer.poll() is None and os.stat("store/pages").st_mtime_ns == modified:
        pass
    time.sleep(rng.random() ** 2 * 0.004)
    writer.kill()
    acknowledged = writer.communicate()[0] != b""

    found = scan()
    assert found == after or (found == before and not acknowledged), f"{args} is torn or lost"

    # Of several retries at once, one does the work, unless the killed run did.
    retries = [subprocess.Popen([PROGRAM, *args], stdout=subprocess.PIPE) for _ in range(4)]
    reports = sorted(retry.communicate()[0].decode() for retry in retries)
    last = report if found == before else f"already {report}"
    assert reports == [f"already {report}"] * 3 + [last], reports
    assert scan() == after


run("add", "store", "/dev/null")
kept, scans = {}, []
for number in range(2, 22):
    lines = [f"00:00:00:00:{rng.randbytes(2).hex(':')} {number} -50" for _ in range(2000)]
    with open("batch", "w") as file:
        file.write("\n".join(lines) + "\n")

    before = by_address(kept.values())
    kept[number] = lines
    after = by_address(kept.values())
    add = ["add", "--name", f"survey-{number}", "store", "batch"]
    kill_and_retry(add, f"committed batch {number}: 2000 added\n", before, after)

    if number % 2 == 0:
        scans.append((run("scan", "store", "--limit", "0").split()[1], after))
        wrong = rng.choice(list(kept))
        del kept[wrong]
        report = f"withdrew batch {wrong}: 2000 removed\n"
        withdraw = ["withdraw", "store", f"survey-{wrong}"]
        kill_and_retry(withdraw, report, after, by_address(kept.values()))

for cursor, at_start in scans:
    assert run("resume", "store", cursor).splitlines() == at_start
assert run("check", "store").startswith("batches 21\nobservations 20000\n")
