#!/usr/bin/env python3
"""Follows README.md's instructions for backups, with the commands just as it shows them."""
import fcntl
import os
import random
import shutil
import subprocess
import time
from pathlib import Path

PROGRAM = os.environ["PROGRAM"]
README = (Path(__file__).resolve().parent.parent / "README.md").read_text()
rng = random.Random(1)


def section(title):
    return README.split(f"\n## {title}\n")[1].split("\n## ")[0]


def start(*args):
    return subprocess.Popen(args, stdout=subprocess.PIPE, stderr=subprocess.PIPE, text=True)


def start_shown(title):
    command = "\n".join(line for line in section(title).splitlines() if line.startswith("    "))
    assert command, f"README.md shows no command under {title}"
    return start("sh", "-c", command)


def back_up():
    return start_shown("Backing up")


def restore():
    return start_shown("Restoring")


def succeeds(process):
    output, error = process.communicate()
    assert process.returncode == 0, (process.args, error)
    return output


def fails(process):
    _, error = process.communicate()
    assert process.returncode != 0 and error, f"{process.args} reported no failure"
    return error


def run(*args):
    return succeeds(start(PROGRAM, *args))


def survey(number, count=3):
    """Writes a file of observations that have this number as their time, and returns its name."""
    addresses = ((index * 0x9E3779B97F4B + number) % 2**48 for index in range(count))
    path = Path(f"survey-{number}")
    path.write_text("".join(f"{address:012x} {number} -50\n" for address in addresses))
    return path.name


def files():
    return {path: path.is_file() and path.read_bytes() for path in Path().rglob("*")}


def contents(store):
    run("check", store)
    return run("batches", store), run("scan", store)


def test_a_second_backup_is_refused():
    run("add", "city", survey(1))
    succeeds(back_up())
    run("add", "city", survey(2))
    before = files()
    assert "exists" in fails(back_up())
    assert files() == before


def test_a_backup_changes_nothing_that_has_its_name():
    run("add", "city", survey(1))
    for setup in [
        "mkdir backup",
        "mkdir backup && echo mine > backup/head",
        "echo mine > backup",
        "mkdir elsewhere && ln -s elsewhere backup",
        "ln -s nowhere backup",
        "ln -s city backup",
    ]:
        succeeds(start("sh", "-c", f"rm -rf backup && {setup}"))
        before = files()
        assert "exists" in fails(back_up()), setup
        assert files() == before, setup


def test_a_backup_of_a_missing_or_damaged_store_fails():
    fails(back_up())
    assert files() == {}

    run("add", "city", survey(1))
    os.truncate("city/pages", 100)
    assert "damaged" in fails(back_up())


def test_a_backup_through_a_link_is_a_real_copy():
    run("add", "elsewhere", survey(1))
    os.symlink("elsewhere", "city")
    saved = contents("city")
    succeeds(back_up())
    run("add", "city", survey(2))
    assert contents("backup") == saved


def test_a_backup_beside_a_writer_has_all_of_its_work_or_none():
    run("add", "city", survey(1, 20_000))
    for number in range(2, 12):
        for args in [("add", "city", survey(number, 2000)), ("withdraw", "city", str(number))]:
            before = contents("city")
            writer = start(PROGRAM, *args)
            time.sleep(rng.random() * 0.005)
            succeeds(back_up())
            succeeds(writer)
            assert contents("backup") in (before, contents("city"))
            shutil.rmtree("backup")


def backed_up_and_changed():
    """Makes a store that has moved on since its backup, and returns what it had then."""
    run("add", "city", survey(1, 20_000), "--name", "north")
    run("add", "city", survey(2))
    run("withdraw", "city", "2")
    saved = contents("city")
    succeeds(back_up())
    run("add", "city", survey(3, 20_000))
    return saved


def test_a_restore_waits_for_the_writer_whose_turn_it_is():
    saved = backed_up_and_changed()
    before = files()
    turn = os.open("city", os.O_RDONLY)
    fcntl.flock(turn, fcntl.LOCK_EX)
    restoring = restore()
    time.sleep(1)
    assert restoring.poll() is None and files() == before, "it didn't wait"

    os.close(turn)
    succeeds(restoring)
    assert contents("city") == saved


def test_a_writer_comes_wholly_before_a_restore_or_wholly_after():
    saved = backed_up_and_changed()
    for verb, operand in [("add", survey(4, 20_000)), ("withdraw", "north")]:
        shutil.copytree("backup", verb)
        report_if_after = run(verb, verb, operand)
        if_after = contents(verb)
        for _ in range(30):
            # An add that comes first then gets another number, so its report tells the order.
            succeeds(restore())
            run("add", "city", survey(5, 2000))

            delay = rng.random() ** 2 * 0.02
            if rng.random() < 0.5:
                restoring = restore()
                time.sleep(delay)
                writer = start(PROGRAM, verb, "city", operand)
            else:
                writer = start(PROGRAM, verb, "city", operand)
                time.sleep(delay)
                restoring = restore()

            succeeds(restoring)
            report, found = succeeds(writer), contents("city")
            if verb == "add":
                assert found == (if_after if report == report_if_after else saved), report
            else:
                assert found in (saved, if_after) and report == report_if_after, report


def test_a_restore_mends_a_store_in_any_state():
    saved = backed_up_and_changed()
    for harm in ["rm city/head", "rm city/pages", "echo junk | tee city/*", "rm -r city"]:
        succeeds(start("sh", "-c", harm))
        succeeds(restore())
        assert contents("city") == saved, harm
        assert run("add", "city", survey(4)) == "committed batch 3: 3 added\n"
        assert contents("backup") == saved, harm


def test_a_bad_backup_is_not_restored():
    backed_up_and_changed()
    for harm in ["truncate -s 5000 backup/pages", "rm backup/head", "rm -r backup"]:
        succeeds(start("sh", "-c", harm))
        before = files()
        fails(restore())
        assert files() == before, harm


def test_a_restore_spares_a_running_scan_and_a_copy_by_links():
    saved = backed_up_and_changed()
    later = contents("city")
    succeeds(start("cp", "-al", "city", "twin"))
    with start(PROGRAM, "scan", "city") as scan:
        first_line = scan.stdout.readline()  # The rest overfills the pipe, so the scan stalls.
        succeeds(restore())
        assert first_line + scan.stdout.read() == later[1] and scan.wait() == 0

    assert contents("city") == saved and contents("twin") == later


def test_the_rule_for_repeating_withdrawals_spares_a_later_survey():
    words = " ".join(section("Restoring").split())
    assert "repeat a withdrawal only for a batch that `batches` lists in the backup itself" in words
    assert "numbers and names of later batches can be given out again" in words

    run("add", "city", survey(1), "--name", "north")
    succeeds(back_up())
    run("add", "city", survey(2), "--name", "south")
    withdrawn = ["1", "north", "2", "south"]
    for batch in withdrawn:
        run("withdraw", "city", batch)

    succeeds(restore())
    assert run("add", "city", survey(3), "--name", "south") == "committed batch 2: 3 added\n"
    listed = [word for line in run("batches", "backup").splitlines() for word in line.split()[:2]]
    for batch in withdrawn:
        if batch in listed:
            run("withdraw", "city", batch)

    assert run("batches", "city") == "1 north 3 1 1 withdrawn\n2 south 3 3 3 kept\n"


top = Path.cwd()
(top / "apradix").symlink_to(PROGRAM)
os.environ.update(PATH=f"{top}:{os.environ['PATH']}", LC_ALL="C")
for name, test in list(globals().items()):
    if name.startswith("test_"):
        (top / name).mkdir()
        os.chdir(top / name)
        test()
