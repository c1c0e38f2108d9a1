#!/usr/bin/env python3
"""Runs the built program, $PROGRAM, where it can't finish its job, which must be exit code 2."""
import os
import subprocess


def check(name, message, output=subprocess.PIPE):
    run = subprocess.run(
        [os.environ["PROGRAM"], name], stdout=output, stderr=subprocess.PIPE, text=True, timeout=120
    )
    assert run.returncode == 2 and not run.stdout and message in run.stderr, run


os.mkdir("folder")
check("folder", "folder")

with open("huge", "w") as file:
    file.truncate(1 << 30)  # It's sparse, so it takes no room on the disk.
check("huge", "can't check a file of 1 GiB or more")
os.remove("huge")

if os.path.exists("/dev/full"):
    with open("small", "w") as file:
        file.write("{}")
    with open("/dev/full", "w") as full:
        check("small", "output was lost", full)
