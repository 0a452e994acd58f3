#!/usr/bin/env -S python3 -B
"""Three Ctrl-Cs end a drain whose plotter has stopped reading partway through a pattern."""
import signal
import subprocess
import time

from studio import Studio, huge_pattern

for has_answered in [False, True]:
    studio = Studio("--queue", "kits")
    ada = studio.add_puppet()
    studio.add_job("kit", "9x9", 3, pattern=huge_pattern())
    drain = studio.start("drain", "--retries", "0", stderr=subprocess.PIPE)
    sheet = ada.next_sheet()
    if has_answered:
        sheet.answer("DONE")
        time.sleep(1)  # crease shows no sign of having read it.

    for notice in ["finishing the jobs", "stopping each plotter", "quitting"]:
        drain.send_signal(signal.SIGINT)
        assert drain.stderr.readline().startswith(notice)
    assert drain.wait(20) == 1

    remark = ", pattern cut short" if has_answered else ""
    left = f"job 1 kit 9x9: 2 of 3 to plot\n  and 1 UNCONFIRMED on ada, ticket {sheet.ticket}{remark}\n"
    assert drain.stdout.read() == left
    assert studio.output("list") == left
