#!/usr/bin/env python3
"""A DONE only counts if crease could send the whole pattern."""
import json
import os
import socket
import subprocess

PROGRAM = os.environ["PROGRAM"]
HUGE = b"fold\n" * 10_000_000  # This is more than the sockets can buffer.

listener = socket.create_server(("127.0.0.1", 0))
listener.settimeout(60)
address = f"127.0.0.1:{listener.getsockname()[1]}"
with open("plotters.json", "w") as file:
    json.dump([{"name": "ada", "address": address, "largest_paper": "200x200"}], file)
with open("pattern", "wb") as file:
    file.write(HUGE)


def answer_early():
    """Takes a PLOT and answers DONE. Returns its ticket, and the pattern to read or close."""
    with listener.accept()[0] as connection:
        connection.sendall(b"READY ada\n")
        incoming = connection.makefile("rb")
        verb, ticket, *_ = incoming.readline().split()
        assert verb == b"PLOT"
        connection.sendall(b"DONE " + ticket + b"\n")
        return ticket.decode(), incoming


for queue in ["stalls", "hangs-up"]:
    def crease(*arguments):
        command = [PROGRAM, "--queue", queue, *arguments]
        return subprocess.Popen(command, stdout=subprocess.PIPE, text=True)

    def expect(process, exit_code, output):
        printed = process.communicate(timeout=60)[0]
        assert (process.returncode, printed) == (exit_code, output), (process.returncode, printed)

    expect(crease("add", "crane", "pattern", "--paper", "150x150", "--sheets", "3"), 0, "added job 1\n")
    drain = crease("drain", "--timeout", "2s", "--retries", "1", "--pause", "10ms")
    sheets = {}
    for _ in range(2):
        ticket, sheets[ticket] = answer_early()
        if queue == "hangs-up":
            sheets[ticket].close()
    flags = "".join(f"  and 1 UNCONFIRMED on ada, ticket {ticket}, pattern cut short\n" for ticket in sheets)
    expect(drain, 1, f"job 1 crane 150x150: 1 of 3 to plot\n{flags}  held: ada: its pattern was cut short\n")

    drain = crease("drain")
    assert answer_early()[1].read() == HUGE
    expect(drain, 1, f"job 1 crane 150x150: 0 of 3 to plot\n{flags}")

    for ticket in sheets:
        expect(crease("settle", ticket, "unplotted"), 0, "")
    expect(crease("list"), 0, "job 1 crane 150x150: 2 of 3 to plot\n")
