#!/usr/bin/env python3
"""Runs README.md's examples in order, just as it shows them, and compares what they print."""
import os
import re
import subprocess
from pathlib import Path

README = (Path(__file__).resolve().parent.parent / "README.md").read_text()

# A command follows "$ ", with any here-document. Its output is the rest of the indented lines.
EXAMPLE = re.compile(r"^    \$ (.*<<END\n(?:.*\n)*?    END\n|.*\n)((?:    (?!\$ ).*\n)*)", re.M)


def unindented(lines):
    return re.sub(r"(?m)^    ", "", lines)


Path("apradix").symlink_to(os.environ["PROGRAM"])
os.environ["PATH"] = f"{Path.cwd()}:{os.environ['PATH']}"

examples = EXAMPLE.findall(README)
assert len(examples) == README.count("    $ ") > 0
for command, shown in examples:
    done = subprocess.run(["sh", "-c", unindented(command)], capture_output=True, text=True)

    # A cursor has random ids in it, so README.md doesn't spell one out.
    printed = re.sub(r"(?m)^cursor [0-9a-f]+$", "cursor ...", done.stdout)
    assert (done.returncode, printed, done.stderr) == (0, unindented(shown), ""), done
