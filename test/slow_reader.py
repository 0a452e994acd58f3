#!/usr/bin/env python3
"""A plotter may stall partway through a pattern for as long as --timeout allows.

This one stalls for longer than the 30 seconds that a socket write gets by default.
"""
import json
import os
import socket
import subprocess
import time

PROGRAM = os.environ["PROGRAM"]
PATTERN = b"fold\n" * 10_000_000  # This is more than the sockets can buffer.

listener = socket.create_server(("127.0.0.1", 0))
listener.settimeout(60)
address = f"127.0.0.1:{listener.getsockname()[1]}"
with open("plotters.json", "w") as file:
    json.dump([{"name": "ada", "address": address, "largest_paper": "200x200"}], file)
with open("pattern", "wb") as file:
    file.write(PATTERN)
subprocess.run([PROGRAM, "add", "kit", "pattern", "--paper", "9x9", "--sheets", "1"], check=True)

drain = subprocess.Popen([PROGRAM, "drain", "--timeout", "2m", "--retries", "0"])
with listener.accept()[0] as connection:
    connection.sendall(b"READY ada\n")
    incoming = connection.makefile("rb")
    ticket = incoming.readline().split()[1]
    time.sleep(33)
    assert incoming.read(len(PATTERN)) == PATTERN
    connection.sendall(b"DONE " + ticket + b"\n")
    assert drain.wait(60) == 0
