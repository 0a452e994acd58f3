#!/usr/bin/env python3
"""An add that has saved its job exits with 0, whatever becomes of its output."""
import os
import subprocess

PROGRAM = os.environ["PROGRAM"]
ADD = [PROGRAM, "add", "crane", "crane.svg", "--paper", "150x150", "--sheets", "2"]

with open("crane.svg", "w") as file:
    file.write("<svg/>")
full_disk = os.open("/dev/full", os.O_WRONLY)
reader, closed_pipe = os.pipe()
os.close(reader)

jobs = 0
for stdout in [full_disk, closed_pipe]:
    for stderr in [subprocess.PIPE, full_disk, closed_pipe]:
        added = subprocess.run(ADD, stdout=stdout, stderr=stderr, text=True, timeout=60)
        jobs += 1
        assert subprocess.check_output([PROGRAM, "list"]).count(b"2 of 2 to plot") == jobs
        assert added.returncode == 0, added
        if stderr == subprocess.PIPE:
            assert added.stderr == f"added job {jobs}\n", added
