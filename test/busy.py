#!/usr/bin/env python3
"""Changes a queue while quick plotters keep the built program, $PROGRAM, saving it."""
import collections
import contextlib
import fcntl
import json
import os
import subprocess
import sys
import threading
import time

sys.dont_write_bytecode = True
from stand_in import StandIn

PROGRAM = os.environ["PROGRAM"]
PATIENCE = 60  # seconds, for anything that should happen at once

scored = collections.defaultdict(threading.Event)


def crease(*arguments):
    return subprocess.run([PROGRAM, *arguments], capture_output=True, text=True, timeout=PATIENCE)


def change(*arguments):
    done = crease(*arguments)
    assert (done.returncode, done.stderr) == (0, ""), (arguments, done)
    return done.stdout


def add(name, sheets, *options, pattern=b"<svg/>"):
    with open("pattern", "wb") as file:
        file.write(pattern)
    return change("add", name, "pattern", "--paper", "9x9", "--sheets", str(sheets), *options).split()[2]


def set_up(folder, plotters, held_jobs):
    os.makedirs(f"{folder}/queue")
    os.chdir(folder)
    entries = []
    for name in [f"p{n}" for n in range(plotters)]:
        port = StandIn(name, 0, lambda job, _: scored[job].set()).start().server_address[1]
        entries.append({"name": name, "address": f"127.0.0.1:{port}", "largest_paper": "9x9"})
    with open("plotters.json", "w") as file:
        json.dump(entries, file)

    counts = {"ordered": 1, "plotted": 0, "waiting": 1, "unconfirmed": []}
    jobs = [{"id": n + 1, "name": "banner", "paper": "900x900", **counts} for n in range(held_jobs)]
    with open("queue/queue.json", "w") as file:
        json.dump({"last_id": held_jobs, "jobs": jobs}, file)


@contextlib.contextmanager
def endless_drain(folder, plotters=6, held_jobs=0, pattern=b"<svg/>", stderr=subprocess.DEVNULL):
    """Yields the drain and its endless job's id. Removing that job afterwards has to end it."""
    set_up(folder, plotters, held_jobs)
    endless = add(folder, 1_000_000, pattern=pattern)
    started = scored[folder]
    drain = subprocess.Popen([PROGRAM, "drain"], stdout=subprocess.DEVNULL, stderr=stderr, pipesize=4096)
    try:
        assert started.wait(PATIENCE)
        yield drain, endless
        change("remove", endless)
        drain.communicate(timeout=PATIENCE)
        assert drain.returncode == (1 if held_jobs else 0)
    finally:
        drain.kill()
    assert crease("list").stdout.count("job ") == held_jobs
    os.chdir("..")


def plot_rush_job(name):
    plotted = scored[name]
    add(name, 1, "--rush")
    assert plotted.wait(PATIENCE)


def changes_get_through(folder, **load):
    with endless_drain(folder, **load) as (_, endless):
        for n in range(3):
            change("unrush", endless)
            plot_rush_job(f"{folder}-{n}")


def take_lock(path):
    file = os.open(path, os.O_RDONLY)
    fcntl.flock(file, fcntl.LOCK_EX)
    return file


def stuck_command():
    """The drain lets a waiting command go first, and waits for it however long it takes."""
    with endless_drain("stuck") as (_, endless):
        locks = [take_lock("queue/next.lock")]
        os.close(take_lock("queue"))  # The save that was under way has ended.
        before = crease("list").stdout
        time.sleep(0.5)
        assert crease("list").stdout == before

        locks.append(take_lock("queue"))
        os.close(locks.pop(0))
        refusal = crease("remove", endless)
        assert refusal.returncode == 2 and "in use" in refusal.stderr
        time.sleep(0.5)
        os.close(locks.pop())
        plot_rush_job("after-stuck")


def blocked_progress():
    """Nobody reads the drain's progress, as under a pager, so it stalls at some line or other."""
    with endless_drain("blocked", stderr=subprocess.PIPE) as (drain, endless):
        for _ in range(3):
            earlier = None
            while earlier != (earlier := crease("list").stdout):
                time.sleep(0.1)
            change("rush", endless)
            os.read(drain.stderr.fileno(), 4096)


changes_get_through("many-jobs", held_jobs=10_000)
changes_get_through("large-pattern", pattern=b"fold\n" * 4_000_000)
stuck_command()
blocked_progress()
