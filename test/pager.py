#!/usr/bin/env python3
"""Runs the built program on a terminal, to see that the almanac goes through the user's pager."""
import os
import pathlib
import pty
import select
import shutil
import subprocess

EXAMPLE = pathlib.Path(__file__).resolve().parent.parent / "examples" / "sundered-coast.json"


def run(days, pager, on_terminal=True):
    keyboard, terminal = pty.openpty()
    try:
        return subprocess.run(
            [os.environ["PROGRAM"], EXAMPLE, "--days", str(days)],
            env={**os.environ, "TERM": "xterm", "PAGER": pager},
            stdin=terminal,
            stdout=terminal if on_terminal else subprocess.PIPE,
            stderr=subprocess.PIPE,
            timeout=60,
        )
    finally:
        os.close(keyboard)
        os.close(terminal)


# A pipe gets the almanac directly.
piped = run(1000, "cat > paged", on_terminal=False)
assert piped.returncode == 0 and b"(day 1000)" in piped.stdout, piped.stderr
assert not os.path.exists("paged")

# On a terminal, the pager gets the same bytes.
paged = run(1000, "cat > paged")
assert (paged.returncode, paged.stderr) == (0, b""), paged
assert pathlib.Path("paged").read_bytes() == piped.stdout

# Quitting the pager ends even the longest almanac at once, and isn't an error.
stopped = run(1_000_000_000, "head -n 1 > first")
assert (stopped.returncode, stopped.stderr) == (0, b""), stopped
assert pathlib.Path("first").read_text() == "The Sundered Coast, seed 20\n"

# A pager that fails is reported.
failed = run(7, "cat > /dev/null; exit 5")
assert failed.returncode == 3 and b"the almanac is incomplete" in failed.stderr, failed

# With no PAGER and no less, the whole almanac is printed on the terminal.
os.mkdir("programs")
for program in ["sh", "cat"]:
    os.symlink(shutil.which(program), f"programs/{program}")

keyboard, terminal = pty.openpty()
command = [os.environ["PROGRAM"], EXAMPLE, "--days", "1"]
bare = {"TERM": "xterm", "PATH": os.path.abspath("programs")}
subprocess.run(command, env=bare, stdin=terminal, stdout=terminal, timeout=60, check=True)
expected = subprocess.check_output(command).replace(b"\n", b"\r\n")
shown = b""
while len(shown) < len(expected) and select.select([keyboard], [], [], 10)[0]:
    shown += os.read(keyboard, 4096)
assert shown == expected, shown
