#!/usr/bin/env -S python3 -B
"""An add that has saved its job exits with 0, whatever becomes of its output."""
import os
import subprocess

from studio import Studio

ADD = ["add", "crane", "crane.svg", "--paper", "150x150", "--sheets", "2"]

studio = Studio()
studio.write("crane.svg", b"<svg/>")
full_disk = os.open("/dev/full", os.O_WRONLY)
reader, closed_pipe = os.pipe()
os.close(reader)

jobs = 0
for stdout in [full_disk, closed_pipe]:
    for stderr in [subprocess.PIPE, full_disk, closed_pipe]:
        added = studio.run(*ADD, stdout=stdout, stderr=stderr)
        jobs += 1
        assert studio.output("list").count("2 of 2 to plot") == jobs
        assert added.returncode == 0, added
        if stderr == subprocess.PIPE:
            assert added.stderr == f"added job {jobs}\n", added
