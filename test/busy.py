#!/usr/bin/env python3
"""Changes a queue while quick plotters keep the built program, $PROGRAM, saving it."""
import collections
import concurrent.futures
import contextlib
import fcntl
import json
import os
import re
import signal
import subprocess
import sys
import threading
import time

sys.dont_write_bytecode = True
from stand_in import StandIn

PROGRAM = os.environ["PROGRAM"]
PATIENCE = 60  # seconds, for anything that should happen at once

scored = collections.defaultdict(threading.Event)
patterns = collections.defaultdict(list)  # of each job's sheets


def score(job, pattern):
    patterns[job].append(pattern[:100])
    scored[job].set()


def crease(*arguments):
    return subprocess.run([PROGRAM, *arguments], capture_output=True, text=True, timeout=PATIENCE)


def change(*arguments):
    done = crease(*arguments)
    assert (done.returncode, done.stderr) == (0, ""), (arguments, done)
    return done.stdout


def add(name, sheets, *options, pattern=b"<svg/>"):
    with open(name, "wb") as file:
        file.write(pattern)
    return change("add", name, name, "--paper", "9x9", "--sheets", str(sheets), *options).split()[2]


def set_up(folder, plotters, held_jobs):
    os.makedirs(f"{folder}/queue")
    os.chdir(folder)
    entries = []
    for name in [f"p{n}" for n in range(plotters)]:
        port = StandIn(name, 0, score).start().server_address[1]
        entries.append({"name": name, "address": f"127.0.0.1:{port}", "largest_paper": "9x9"})
    with open("plotters.json", "w") as file:
        json.dump(entries, file)

    counts = {"ordered": 1, "plotted": 0, "waiting": 1, "unconfirmed": []}
    jobs = [{"id": n + 1, "name": "banner", "paper": "900x900", **counts} for n in range(held_jobs)]
    with open("queue/queue.json", "w") as file:
        json.dump({"last_id": held_jobs, "jobs": jobs}, file)


@contextlib.contextmanager
def endless_drain(folder, plotters=6, held_jobs=0, pattern=b"<svg/>", stderr=subprocess.DEVNULL):
    """Yields the drain and its endless job's id. Removing that job afterwards has to end it."""
    set_up(folder, plotters, held_jobs)
    endless = add(folder, 1_000_000, pattern=pattern)
    started = scored[folder]
    drain = subprocess.Popen([PROGRAM, "drain"], stdout=subprocess.DEVNULL, stderr=stderr, pipesize=4096)
    try:
        assert started.wait(PATIENCE)
        yield drain, endless
        change("remove", endless)
        drain.communicate(timeout=PATIENCE)
        assert drain.returncode == (1 if held_jobs else 0)
    finally:
        drain.kill()
    assert crease("list").stdout.count("job ") == held_jobs
    os.chdir("..")


def plot_rush_job(name):
    plotted = scored[name]
    add(name, 1, "--rush")
    assert plotted.wait(PATIENCE)


def changes_get_through(folder, **load):
    with endless_drain(folder, **load) as (_, endless):
        for n in range(3):
            change("unrush", endless)
            change("sheets", endless, str(2_000_000 + n))
            plot_rush_job(f"{folder}-{n}")


def many_at_once():
    """Twenty adds, and someone who tries to settle each sheet that's on a plotter as unplotted."""
    def meddle():
        for ticket in re.findall(r"ticket (\S+)", crease("list").stdout):
            assert crease("settle", ticket, "unplotted").returncode == 2

    names = [f"kit{n}" for n in range(20)]
    with endless_drain("many") as (_, endless), concurrent.futures.ThreadPoolExecutor(24) as pool:
        meddlers = [pool.submit(lambda: [meddle() for _ in range(10)]) for _ in range(2)]
        events = [scored[name] for name in names]
        ids = pool.map(lambda name: add(name, 3, "--rush", pattern=name.encode()), names)
        assert sorted(map(int, ids)) == list(range(2, 22))
        assert all(event.wait(PATIENCE) for event in events)
        for meddler in meddlers:
            meddler.result()
    for name in names:
        assert patterns[name] == [name.encode()] * 3


def changing_orders():
    """Each kit comes out at the last order that was accepted, however near to its end that came."""
    def haggle(name):
        order = 100
        job = add(name, order, "--rush")
        for margin in [50, 20, 8, 8, 6, 4, 2, 0, 6, 3, 0]:
            wanted = max(len(patterns[name]) + margin, 1)
            answer = crease("sheets", job, str(wanted))
            if answer.returncode == 0:
                order = wanted
            else:
                assert answer.returncode == 2 and f"job {job} " in answer.stderr, answer
        return order

    names = [f"class{n}" for n in range(12)]
    with endless_drain("orders"), concurrent.futures.ThreadPoolExecutor(4) as pool:
        orders = list(pool.map(haggle, names))
    assert [len(patterns[name]) for name in names] == orders


def take_lock(path):
    file = os.open(path, os.O_RDONLY)
    fcntl.flock(file, fcntl.LOCK_EX)
    return file


def stuck_command():
    """The drain lets a waiting command go first, and waits for it however long it takes."""
    with endless_drain("stuck") as (_, endless):
        locks = [take_lock("queue/next.lock")]
        os.close(take_lock("queue"))  # The save that was under way has ended.
        before = crease("list").stdout
        time.sleep(0.5)
        assert crease("list").stdout == before

        locks.append(take_lock("queue"))
        os.close(locks.pop(0))
        refusal = crease("remove", endless)
        assert refusal.returncode == 2 and "in use" in refusal.stderr
        time.sleep(0.5)
        os.close(locks.pop())
        plot_rush_job("after-stuck")


def next_too_late():
    """Each of these commands gets to be next just as its own two seconds run out."""
    set_up("late", plotters=0, held_jobs=1)
    assert crease("drain").returncode == 1
    lock = take_lock("queue")
    commands = []
    for _ in range(24):
        commands.append(subprocess.Popen([PROGRAM, "remove", "1"], stderr=subprocess.PIPE))
        time.sleep(0.01)
    for command in commands:
        refusal = command.communicate(timeout=PATIENCE)[1]
        assert command.returncode == 2 and b"in use" in refusal, refusal
    os.close(lock)
    assert crease("list").stdout.startswith("job 1 ")
    os.chdir("..")


def quit_while_stuck():
    set_up("quit", plotters=1, held_jobs=0)
    add("quit", 1_000_000)
    started = scored["quit"]
    drain = subprocess.Popen([PROGRAM, "drain"], stderr=subprocess.DEVNULL)
    try:
        assert started.wait(PATIENCE)
        locks = [take_lock("queue/next.lock"), take_lock("queue")]
        for stop in [signal.SIGTERM, signal.SIGINT]:
            drain.send_signal(stop)
            time.sleep(0.5)
        assert drain.wait(20) == 2
    finally:
        drain.kill()
    for lock in locks:
        os.close(lock)
    os.chdir("..")


def blocked_progress():
    """Nobody reads the drain's progress, as under a pager, so it stalls at some line or other."""
    with endless_drain("blocked", stderr=subprocess.PIPE) as (drain, endless):
        for _ in range(3):
            earlier = None
            while earlier != (earlier := crease("list").stdout):
                time.sleep(0.1)
            change("rush", endless)
            os.read(drain.stderr.fileno(), 4096)


changes_get_through("many-jobs", held_jobs=10_000)
changes_get_through("large-pattern", pattern=b"fold\n" * 4_000_000)
many_at_once()
changing_orders()
stuck_command()
next_too_late()
quit_while_stuck()
blocked_progress()
