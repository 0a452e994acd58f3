#!/usr/bin/env -S python3 -B
"""Each Ctrl-C counts, even if it comes while the drain is held up."""
import concurrent.futures
import fcntl
import itertools
import os
import signal
import subprocess
import threading
import time

from studio import PATIENCE, Studio, huge_pattern


def drain_to_full_pipe(studio):
    """Returns the drain, which blocks at its first line of progress, and that pipe's reader."""
    reader, writer = os.pipe()
    os.write(writer, b"\n" * fcntl.fcntl(writer, fcntl.F_GETPIPE_SZ))
    drain = studio.start("drain", stderr=writer)
    os.close(writer)
    return drain, os.fdopen(reader)


def send(drain, signals, apart):
    for each in signals:
        drain.send_signal(each)
        time.sleep(apart)


def blocked_progress():
    studio = Studio()
    studio.add_stand_in("ada", "150x150")
    studio.add_job("a", "150x150", 5)
    studio.add_job("b", "150x150", 2)
    drain, progress = drain_to_full_pipe(studio)
    studio.wait_until(lambda: studio.scored)
    time.sleep(1)
    send(drain, [signal.SIGINT] * 2, apart=2)
    progress.read()
    assert drain.wait(PATIENCE) == 1 and studio.scored == ["a"]
    assert drain.stdout.read() == "job 1 a 150x150: 4 of 5 to plot\njob 2 b 150x150: 2 of 2 to plot\n"


def large_pattern():
    """The Ctrl-Cs come while the second sheet's pattern is being read and checked."""
    studio = Studio()
    studio.add_stand_in("ada", "150x150")
    studio.add_job("a", "150x150", 5, pattern=huge_pattern(megabytes=300), is_piped=True)
    drain = studio.start("drain", stderr=subprocess.PIPE)
    assert "plotted a sheet" in drain.stderr.readline()
    time.sleep(0.2)
    send(drain, [signal.SIGINT] * 2, apart=0.15)
    assert drain.wait(PATIENCE) == 1 and len(studio.scored) <= 2


def held_up_through(signals):
    """bo is on a sheet of c, and the drain is blocked on its line about ada's first sheet of a."""
    studio = Studio()
    ada, bo = threading.Event(), threading.Event()
    studio.add_stand_in("ada", "9x9", ada)
    studio.add_stand_in("bo", "99x99", bo)
    for name, paper in [("c", "99x99"), ("a", "9x9"), ("b", "9x9")]:
        studio.add_job(name, paper, 2)
    drain, progress = drain_to_full_pipe(studio)
    studio.wait_until(lambda: len(studio.scored) == 2)
    assert sorted(studio.scored) == ["a", "c"]
    ada.set()
    while studio.output("list").count("UNCONFIRMED") != 1:
        time.sleep(0.05)
    time.sleep(0.3)
    send(drain, signals, apart=0.1)
    threading.Thread(target=progress.read, daemon=True).start()

    stops = [n for n, each in enumerate(signals) if n > 0 or each != signal.SIGINT]
    quits = bool(stops) and signal.SIGINT in signals[stops[0] + 1:]
    if not quits:
        threading.Timer(0.3, bo.set).start()
    left = drain.communicate(timeout=PATIENCE)[0]
    bo.set()
    assert len(studio.scored) == (2 if stops else 4), (signals, left)
    assert left.count("UNCONFIRMED") == quits, (signals, left)


def any_signals():
    """Signals mean the same to a drain that's held up as to one that takes each as it comes."""
    kinds = [signal.SIGINT, signal.SIGTERM, signal.SIGHUP]
    orders = [each for size in [1, 2, 3] for each in itertools.product(kinds, repeat=size)]
    with concurrent.futures.ThreadPoolExecutor(4) as pool:
        list(pool.map(held_up_through, orders))


signal.signal(signal.SIGHUP, signal.SIG_DFL)  # Under nohup, the drains would ignore it too.
any_signals()
blocked_progress()
large_pattern()
