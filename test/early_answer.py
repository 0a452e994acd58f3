#!/usr/bin/env python3
"""A plotter may refuse a sheet from the request's first line, and leave the pattern unread."""
import json
import os
import socket
import subprocess
import threading

PROGRAM = os.environ["PROGRAM"]
HUGE = b"fold\n" * 10_000_000  # This is more than the sockets can buffer.

listener = socket.create_server(("127.0.0.1", 0))
address = f"127.0.0.1:{listener.getsockname()[1]}"
with open("plotters.json", "w") as file:
    json.dump([{"name": "ada", "address": address, "largest_paper": "200x200"}], file)
for job, pattern in [("hang-up", HUGE), ("hold", HUGE), ("crane", b"<svg/>")]:
    with open("pattern", "wb") as file:
        file.write(pattern)
    subprocess.run([PROGRAM, "add", job, "pattern", "--paper", "9x9", "--sheets", "1"], check=True)


def serve():
    held = []
    while True:
        connection = listener.accept()[0]
        connection.sendall(b"READY ada\n")
        with connection.makefile("rb") as incoming:
            _, ticket, job, _, size = incoming.readline().split()
            if job == b"crane":
                incoming.read(int(size))
                connection.sendall(b"DONE " + ticket + b"\n")
            else:
                connection.sendall(b"REJECTED " + ticket + b" too large\n")
        if job == b"hold":
            held.append(connection)
        else:
            connection.close()


threading.Thread(target=serve, daemon=True).start()
command = [PROGRAM, "drain", "--retries", "0"]
drain = subprocess.run(command, stdout=subprocess.PIPE, text=True, timeout=60)
assert drain.returncode == 1
assert drain.stdout == """\
job 1 hang-up 9x9: 1 of 1 to plot
  held: ada: too large
job 2 hold 9x9: 1 of 1 to plot
  held: ada: too large
""", drain.stdout
