#!/usr/bin/env python3
"""Three Ctrl-Cs end a drain whose plotter has stopped reading partway through a pattern."""
import json
import os
import signal
import socket
import subprocess
import time

PROGRAM = os.environ["PROGRAM"]
HUGE = b"fold\n" * 10_000_000  # This is more than the sockets can buffer.

listener = socket.create_server(("127.0.0.1", 0))
listener.settimeout(60)
address = f"127.0.0.1:{listener.getsockname()[1]}"
with open("plotters.json", "w") as file:
    json.dump([{"name": "ada", "address": address, "largest_paper": "200x200"}], file)
with open("pattern", "wb") as file:
    file.write(HUGE)

for queue in ["silent", "answered"]:
    crease = [PROGRAM, "--queue", queue]
    subprocess.run([*crease, "add", "kit", "pattern", "--paper", "9x9", "--sheets", "3"], check=True)
    pipe = subprocess.PIPE
    drain = subprocess.Popen([*crease, "drain", "--retries", "0"], stdout=pipe, stderr=pipe)
    with listener.accept()[0] as connection:
        connection.sendall(b"READY ada\n")
        ticket = connection.makefile("rb").readline().split()[1]
        expected = b"job 1 kit 9x9: 2 of 3 to plot\n  and 1 UNCONFIRMED on ada, ticket " + ticket
        if queue == "answered":
            connection.sendall(b"DONE " + ticket + b"\n")
            time.sleep(1)  # crease shows no sign of having read it.
            expected += b", pattern cut short"
        expected += b"\n"

        for notice in [b"finishing the jobs", b"stopping each plotter", b"quitting"]:
            drain.send_signal(signal.SIGINT)
            assert drain.stderr.readline().startswith(notice)
        assert drain.wait(20) == 1
    assert drain.stdout.read() == expected
    assert subprocess.check_output([*crease, "list"]) == expected
