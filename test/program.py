"""How kill.py and retry.py run the built program, and kill it."""
import os
import subprocess
import time

PROGRAM = os.environ["PROGRAM"]


def run(*args):
    return subprocess.run([PROGRAM, *args], check=True, stdout=subprocess.PIPE, text=True).stdout


def start(*args):
    return subprocess.Popen([PROGRAM, *args], stdout=subprocess.PIPE, text=True)


def kill_as_it_writes(args, delay):
    """Kills a writer `delay` seconds after it first changes store/pages, so that the kill often
    lands among the splits. Returns whether it had reported success."""
    modified = os.stat("store/pages").st_mtime_ns
    writer = start(*args)
    while writer.poll() is None and os.stat("store/pages").st_mtime_ns == modified:
        pass
    time.sleep(delay)
    writer.kill()
    return writer.communicate()[0] != ""


def write_batch(lines):
    with open("batch", "w") as file:
        file.write("\n".join(lines) + "\n")


def scan():
    return run("scan", "store").splitlines()


def by_address(lines):
    return sorted(lines, key=lambda line: line[:17])
