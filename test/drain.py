#!/usr/bin/env python3
"""Drains with the built program, $PROGRAM, over real sockets and with real signals."""
import json
import os
import queue
import shutil
import signal
import subprocess
import sys
import threading

sys.dont_write_bytecode = True
from stand_in import StandIn

PROGRAM = os.environ["PROGRAM"]
PATIENCE = 60  # seconds, for anything that should happen at once


class Studio:
    """Two plotters, each of which holds its sheet until the test lets it finish."""

    def __init__(self, folder):
        os.mkdir(folder)
        self.folder = folder
        self.started = queue.Queue()
        self.may_finish = threading.Event()
        self.scored = []
        plotters = []
        for name, paper in [("small", "200x200"), ("large", "400x400")]:
            port = StandIn(name, 0, self.score).start().server_address[1]
            plotters.append({"name": name, "address": f"127.0.0.1:{port}", "largest_paper": paper})
        self.write("plotters.json", json.dumps(plotters).encode())

    def score(self, job, pattern):
        self.scored.append((job, pattern))
        self.started.put(job)
        self.may_finish.wait(PATIENCE)

    def write(self, name, contents):
        with open(f"{self.folder}/{name}", "wb") as file:
            file.write(contents)

    def run(self, *arguments):
        return subprocess.run(
            [PROGRAM, *arguments], cwd=self.folder, capture_output=True, text=True, timeout=PATIENCE
        )

    def add(self, name, paper, sheets, pattern=b"<svg/>"):
        self.write("pattern", pattern)
        assert self.run("add", name, "pattern", "--paper", paper, "--sheets", sheets).returncode == 0

    def start_three_kits(self):
        self.add("dragon", "300x300", "3")
        self.add("crane", "150x150", "2")
        self.add("frog", "150x150", "2")
        pipe = subprocess.PIPE
        drain = subprocess.Popen([PROGRAM, "drain"], cwd=self.folder, stdout=pipe, stderr=pipe)
        assert {self.started.get(timeout=PATIENCE) for _ in range(2)} == {"dragon", "crane"}
        return drain

    def finish_three_kits(self):
        assert self.run("drain").returncode == 0
        assert sorted(job for job, _ in self.scored) == ["crane"] * 2 + ["dragon"] * 3 + ["frog"] * 2


AFTER_FIRST_SHEETS = """\
job 1 dragon 300x300: 2 of 3 to plot
job 2 crane 150x150: 1 of 2 to plot
job 3 frog 150x150: 2 of 2 to plot
"""


def interrupts(count, expected):
    studio = Studio(f"interrupts-{count}")
    drain = studio.start_three_kits()
    for notice in [b"finishing the jobs", b"stopping each plotter"][:count]:
        drain.send_signal(signal.SIGINT)
        assert drain.stderr.readline().startswith(notice)
    studio.may_finish.set()
    assert drain.wait(PATIENCE) == 1
    assert studio.run("list").stdout == expected
    studio.finish_three_kits()


def closed_output():
    """Ctrl-C also ends the tee in `crease drain 2>&1 | tee log`."""
    studio = Studio("closed-output")
    drain = studio.start_three_kits()
    drain.stdout.close()
    drain.stderr.close()
    drain.send_signal(signal.SIGINT)
    threading.Timer(1, studio.may_finish.set).start()
    drain.wait(PATIENCE)
    assert studio.run("list").stdout == "job 3 frog 150x150: 2 of 2 to plot\n"


def kill():
    studio = Studio("kill")
    drain = studio.start_three_kits()
    drain.kill()
    drain.wait(PATIENCE)
    assert studio.run("list").stdout.count("UNCONFIRMED") == 2
    studio.may_finish.set()
    studio.finish_three_kits()


def replaced_folder(is_deleted):
    """Someone deletes the queue's folder or moves it away, and begins a new queue at its name."""
    studio = Studio("deleted" if is_deleted else "moved")
    drain = studio.start_three_kits()
    if is_deleted:
        shutil.rmtree(f"{studio.folder}/queue")
    else:
        os.rename(f"{studio.folder}/queue", f"{studio.folder}/monday")
    studio.add("lion", "150x150", "1", b"<lion/>")
    studio.may_finish.set()
    exit_code = drain.wait(PATIENCE)

    assert {pattern for _, pattern in studio.scored} == {b"<svg/>"}
    assert studio.run("list").stdout == "job 1 lion 150x150: 1 of 1 to plot\n"
    assert (exit_code, len(studio.scored)) == ((2, 2) if is_deleted else (0, 7))
    if not is_deleted:
        assert studio.run("list", "--queue", "monday").stdout == "the queue is empty\n"
    assert studio.run("drain").returncode == 0 and studio.scored[-1] == ("lion", b"<lion/>")


def large_queue():
    """A 50 MB pattern, and then 50 sheets behind 10,000 jobs that fit no plotter."""
    studio = Studio("large")
    studio.may_finish.set()
    pattern = bytes(range(256)) * 200_000
    studio.add("tessellation", "300x300", "2", pattern)
    assert studio.run("drain").returncode == 0
    assert studio.scored == [("tessellation", pattern)] * 2

    counts = {"ordered": 1, "plotted": 0, "waiting": 1, "unconfirmed": []}
    jobs = [{"id": n, "name": "banner", "paper": "900x900", **counts} for n in range(1, 10_001)]
    studio.write("queue/queue.json", json.dumps({"last_id": 10_000, "jobs": jobs}).encode())
    studio.add("crane", "150x150", "50")
    drain = studio.run("drain")
    assert drain.returncode == 1 and drain.stdout.count("no plotter takes") == 10_000
    assert len(studio.scored) == 52 and "crane" not in drain.stdout


interrupts(1, "job 3 frog 150x150: 2 of 2 to plot\n")
interrupts(2, AFTER_FIRST_SHEETS)
closed_output()
kill()
replaced_folder(is_deleted=True)
replaced_folder(is_deleted=False)
large_queue()
