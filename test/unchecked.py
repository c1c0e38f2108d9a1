#!/usr/bin/env python3
"""Runs the built program, $PROGRAM, where it can't finish its job, which must be exit code 2."""
import contextlib
import os
import subprocess

MIB = 1 << 20
LIMIT = 1 << 30


def check(name, message, output=subprocess.PIPE):
    run = subprocess.run(
        [os.environ["PROGRAM"], name], stdout=output, stderr=subprocess.PIPE, text=True, timeout=120
    )
    assert run.returncode == 2 and not run.stdout and message in run.stderr, run


os.mkdir("folder")
check("folder", "folder")

with open("huge", "w") as file:
    file.truncate(LIMIT)  # It's sparse, so it takes no room on the disk.
check("huge", "can't check a file of 1 GiB or more")
os.remove("huge")

# Whatever comes after the limit isn't read, and the next file is still checked.
with open("small", "w") as file:
    file.write("{}")
pipes = {name: subprocess.PIPE for name in ["stdin", "stdout", "stderr"]}
with subprocess.Popen([os.environ["PROGRAM"], "-", "small"], bufsize=0, **pipes) as process:
    sent = 0
    with contextlib.suppress(BrokenPipeError):
        while sent < LIMIT + 64 * MIB:
            sent += process.stdin.write(b" " * MIB)
    output, errors = process.communicate(timeout=120)
assert LIMIT <= sent < LIMIT + 8 * MIB, f"it took {sent // MIB} MiB"
assert process.returncode == 2 and b"can't check a file of 1 GiB or more" in errors, errors
assert output.endswith(b"small: invalid, 1 error\n"), output

if os.path.exists("/dev/full"):
    with open("/dev/full", "w") as full:
        check("small", "output was lost", full)
