#!/usr/bin/env python3
"""Each Ctrl-C counts, even if it comes while the drain is held up."""
import fcntl
import json
import os
import queue
import signal
import subprocess
import sys
import tempfile
import threading
import time

sys.dont_write_bytecode = True
from stand_in import StandIn

PROGRAM = os.environ["PROGRAM"]
PATIENCE = 60  # seconds, for anything that should happen at once


class Studio:
    def __init__(self):
        self.folder = tempfile.mkdtemp(dir=".")
        self.plotters = []
        self.sent = queue.Queue()

    def add_plotter(self, name, paper, may_finish=None):
        def score(job, _):
            self.sent.put(job)
            if may_finish:
                may_finish.wait(PATIENCE)

        port = StandIn(name, 0, score).start().server_address[1]
        self.plotters.append({"name": name, "address": f"127.0.0.1:{port}", "largest_paper": paper})
        with open(f"{self.folder}/plotters.json", "w") as file:
            json.dump(self.plotters, file)

    def add_job(self, name, paper, sheets, pattern=b"<svg/>"):
        command = [PROGRAM, "add", name, "/dev/stdin", "--paper", paper, "--sheets", str(sheets)]
        subprocess.run(command, cwd=self.folder, input=pattern, stdout=subprocess.DEVNULL, check=True)

    def drain(self, stderr):
        return subprocess.Popen(
            [PROGRAM, "drain"], cwd=self.folder, stdout=subprocess.PIPE, stderr=stderr, text=True
        )

    def drain_to_full_pipe(self):
        """Returns the drain, which blocks at its first line of progress, and that pipe's reader."""
        reader, writer = os.pipe()
        os.write(writer, b"\n" * fcntl.fcntl(writer, fcntl.F_GETPIPE_SZ))
        drain = self.drain(writer)
        os.close(writer)
        return drain, os.fdopen(reader)


def send(drain, signals, apart):
    for each in signals:
        drain.send_signal(each)
        time.sleep(apart)


def blocked_progress():
    studio = Studio()
    studio.add_plotter("ada", "150x150")
    studio.add_job("a", "150x150", 5)
    studio.add_job("b", "150x150", 2)
    drain, progress = studio.drain_to_full_pipe()
    studio.sent.get(timeout=PATIENCE)
    time.sleep(1)
    send(drain, [signal.SIGINT] * 2, apart=2)
    progress.read()
    assert drain.wait(PATIENCE) == 1 and studio.sent.empty()
    assert drain.stdout.read() == "job 1 a 150x150: 4 of 5 to plot\njob 2 b 150x150: 2 of 2 to plot\n"


def large_pattern():
    """The Ctrl-Cs come while the second sheet's pattern is being read and checked."""
    studio = Studio()
    studio.add_plotter("ada", "150x150")
    studio.add_job("a", "150x150", 5, b"fold\n" * 60_000_000)
    drain = studio.drain(subprocess.PIPE)
    assert "plotted a sheet" in drain.stderr.readline()
    time.sleep(0.2)
    send(drain, [signal.SIGINT] * 2, apart=0.15)
    assert drain.wait(PATIENCE) == 1 and studio.sent.qsize() <= 2


blocked_progress()
large_pattern()
