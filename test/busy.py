#!/usr/bin/env -S python3 -B
"""Changes a queue while quick plotters keep the built program, $PROGRAM, saving it."""
import concurrent.futures
import contextlib
import fcntl
import os
import re
import signal
import subprocess
import time

from studio import PATIENCE, Studio, huge_pattern


def set_up(plotters, held_jobs):
    studio = Studio()
    for n in range(plotters):
        studio.add_stand_in(f"p{n}", "9x9")
    studio.write_held_jobs(held_jobs)
    return studio


@contextlib.contextmanager
def endless_drain(held_jobs=0, pattern=b"<svg/>", stderr=subprocess.DEVNULL):
    """Yields the studio, the drain and its endless job's id. Removing that job has to end it."""
    studio = set_up(6, held_jobs)
    endless = studio.add_job("endless", "9x9", 1_000_000, pattern=pattern)
    drain = studio.start("drain", stdout=subprocess.DEVNULL, stderr=stderr, pipesize=4096)
    try:
        studio.wait_until(lambda: studio.scored)
        yield studio, drain, endless
        studio.output("remove", endless)
        drain.communicate(timeout=PATIENCE)
        assert drain.returncode == (1 if held_jobs else 0)
    finally:
        drain.kill()
    assert studio.output("list").count("job ") == held_jobs


def plot_rush_job(studio, name):
    studio.add_job(name, "9x9", 1, "--rush")
    studio.wait_until(lambda: name in studio.scored)


def changes_get_through(**load):
    with endless_drain(**load) as (studio, _, endless):
        for n in range(3):
            studio.output("unrush", endless)
            studio.output("sheets", endless, str(2_000_000 + n))
            plot_rush_job(studio, f"rush{n}")


def many_at_once():
    """Twenty adds, and someone who tries to settle each sheet that's on a plotter as unplotted."""
    def meddle():
        for ticket in re.findall(r"ticket (\S+)", studio.output("list")):
            assert studio.run("settle", ticket, "unplotted").returncode == 2

    def add(name):
        return studio.add_job(name, "9x9", 3, "--rush", pattern=name.encode())

    names = [f"kit{n}" for n in range(20)]
    with endless_drain() as (studio, _, _), concurrent.futures.ThreadPoolExecutor(24) as pool:
        meddlers = [pool.submit(lambda: [meddle() for _ in range(10)]) for _ in range(2)]
        assert sorted(map(int, pool.map(add, names))) == list(range(2, 22))
        studio.wait_until(lambda: set(names) <= set(studio.scored))
        for meddler in meddlers:
            meddler.result()
    assert sorted(job for job in studio.scored if job != "endless") == sorted(names * 3)


def changing_orders():
    """Each kit comes out at the last order that was accepted, however near to its end that came."""
    def haggle(name):
        order = 100
        job = studio.add_job(name, "9x9", order, "--rush")
        for margin in [50, 20, 8, 8, 6, 4, 2, 0, 6, 3, 0]:
            wanted = max(studio.scored.count(name) + margin, 1)
            answer = studio.run("sheets", job, str(wanted))
            if answer.returncode == 0:
                order = wanted
            else:
                assert answer.returncode == 2 and f"job {job} " in answer.stderr, answer
        return order

    names = [f"class{n}" for n in range(12)]
    with endless_drain() as (studio, _, _), concurrent.futures.ThreadPoolExecutor(4) as pool:
        orders = list(pool.map(haggle, names))
    assert [studio.scored.count(name) for name in names] == orders


def take_lock(studio, name):
    file = os.open(studio.path(name), os.O_RDONLY)
    fcntl.flock(file, fcntl.LOCK_EX)
    return file


def stuck_command():
    """The drain lets a waiting command go first, and waits for it however long it takes."""
    with endless_drain() as (studio, _, endless):
        locks = [take_lock(studio, "queue/next.lock")]
        os.close(take_lock(studio, "queue"))  # The save that was under way has ended.
        before = studio.output("list")
        time.sleep(0.5)
        assert studio.output("list") == before

        locks.append(take_lock(studio, "queue"))
        os.close(locks.pop(0))
        refusal = studio.run("remove", endless)
        assert refusal.returncode == 2 and "in use" in refusal.stderr
        time.sleep(0.5)
        os.close(locks.pop())
        plot_rush_job(studio, "after-stuck")


def next_too_late():
    """Each of these commands gets to be next just as its own two seconds run out."""
    studio = set_up(plotters=0, held_jobs=1)
    assert studio.run("drain").returncode == 1
    lock = take_lock(studio, "queue")
    commands = []
    for _ in range(24):
        commands.append(studio.start("remove", "1", stderr=subprocess.PIPE))
        time.sleep(0.01)
    for command in commands:
        refusal = command.communicate(timeout=PATIENCE)[1]
        assert command.returncode == 2 and "in use" in refusal, refusal
    os.close(lock)
    assert studio.output("list").startswith("job 1 ")


def quit_while_stuck():
    studio = set_up(plotters=1, held_jobs=0)
    studio.add_job("endless", "9x9", 1_000_000)
    drain = studio.start("drain", stderr=subprocess.DEVNULL)
    try:
        studio.wait_until(lambda: studio.scored)
        locks = [take_lock(studio, "queue/next.lock"), take_lock(studio, "queue")]
        for stop in [signal.SIGTERM, signal.SIGINT]:
            drain.send_signal(stop)
            time.sleep(0.5)
        assert drain.wait(20) == 2
    finally:
        drain.kill()
    for lock in locks:
        os.close(lock)


def blocked_progress():
    """Nobody reads the drain's progress, as under a pager, so it stalls at some line or other."""
    with endless_drain(stderr=subprocess.PIPE) as (studio, drain, endless):
        for _ in range(3):
            earlier = None
            while earlier != (earlier := studio.output("list")):
                time.sleep(0.1)
            studio.output("rush", endless)
            os.read(drain.stderr.fileno(), 4096)


changes_get_through(held_jobs=10_000)
changes_get_through(pattern=huge_pattern(megabytes=20))
many_at_once()
changing_orders()
stuck_command()
next_too_late()
quit_while_stuck()
blocked_progress()
