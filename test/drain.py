#!/usr/bin/env -S python3 -B
"""Drains with the built program, $PROGRAM, over real sockets and with real signals."""
import os
import shutil
import signal
import subprocess
import threading

from studio import PATIENCE, Studio

THREE_KITS = ["crane"] * 2 + ["dragon"] * 3 + ["frog"] * 2

AFTER_FIRST_SHEETS = """\
job 1 dragon 300x300: 2 of 3 to plot
job 2 crane 150x150: 1 of 2 to plot
job 3 frog 150x150: 2 of 2 to plot
"""


def two_plotters(may_finish=None):
    studio = Studio()
    studio.add_stand_in("small", "200x200", may_finish)
    studio.add_stand_in("large", "400x400", may_finish)
    return studio


def start_three_kits():
    """Returns once each plotter has a sheet, which it keeps until the event is set."""
    may_finish = threading.Event()
    studio = two_plotters(may_finish)
    studio.add_job("dragon", "300x300", 3)
    studio.add_job("crane", "150x150", 2)
    studio.add_job("frog", "150x150", 2)
    drain = studio.start("drain", stderr=subprocess.PIPE)
    studio.wait_until(lambda: len(studio.scored) == 2)
    assert sorted(studio.scored) == ["crane", "dragon"]
    return studio, drain, may_finish


def finish_three_kits(studio):
    assert studio.run("drain").returncode == 0
    assert sorted(studio.scored) == THREE_KITS


def interrupts(count, expected):
    studio, drain, may_finish = start_three_kits()
    for notice in ["finishing the jobs", "stopping each plotter"][:count]:
        drain.send_signal(signal.SIGINT)
        assert drain.stderr.readline().startswith(notice)
    may_finish.set()
    assert drain.wait(PATIENCE) == 1
    assert studio.output("list") == expected
    finish_three_kits(studio)


def closed_output():
    """Ctrl-C also ends the tee in `crease drain 2>&1 | tee log`."""
    studio, drain, may_finish = start_three_kits()
    drain.stdout.close()
    drain.stderr.close()
    drain.send_signal(signal.SIGINT)
    threading.Timer(1, may_finish.set).start()
    drain.wait(PATIENCE)
    assert studio.output("list") == "job 3 frog 150x150: 2 of 2 to plot\n"


def kill():
    studio, drain, may_finish = start_three_kits()
    drain.kill()
    drain.wait(PATIENCE)
    assert studio.output("list").count("UNCONFIRMED") == 2
    may_finish.set()
    finish_three_kits(studio)


def replaced_folder(is_deleted):
    """Someone deletes the queue's folder or moves it away, and begins a new queue at its name."""
    studio, drain, may_finish = start_three_kits()
    if is_deleted:
        shutil.rmtree(studio.path("queue"))
    else:
        os.rename(studio.path("queue"), studio.path("monday"))
    studio.add_job("lion", "150x150", 1, pattern=b"<lion/>")
    may_finish.set()
    exit_code = drain.wait(PATIENCE)

    assert studio.output("list") == "job 1 lion 150x150: 1 of 1 to plot\n"
    expected = (2, ["crane", "dragon"]) if is_deleted else (0, THREE_KITS)
    assert (exit_code, sorted(studio.scored)) == expected
    if not is_deleted:
        assert studio.output("list", "--queue", "monday") == "the queue is empty\n"
    assert studio.run("drain").returncode == 0 and studio.scored[-1] == "lion"


def large_queue():
    """A 50 MB pattern, and then 50 sheets behind 10,000 jobs that fit no plotter."""
    studio = two_plotters()
    studio.add_job("tessellation", "300x300", 2, pattern=bytes(range(256)) * 200_000)
    assert studio.run("drain").returncode == 0
    assert studio.scored == ["tessellation"] * 2

    studio.write_held_jobs(10_000)
    studio.add_job("crane", "150x150", 50)
    drain = studio.run("drain")
    assert drain.returncode == 1 and drain.stdout.count("no plotter takes") == 10_000
    assert len(studio.scored) == 52 and "crane" not in drain.stdout


interrupts(1, "job 3 frog 150x150: 2 of 2 to plot\n")
interrupts(2, AFTER_FIRST_SHEETS)
closed_output()
kill()
replaced_folder(is_deleted=True)
replaced_folder(is_deleted=False)
large_queue()
