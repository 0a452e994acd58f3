"""A pretend plotter, for trying crease without a machine, and for the scripts beside this file.

usage: python3 stand_in.py NAME PORT [SECONDS_PER_SHEET]
"""
import socketserver
import sys
import threading
import time


class StandIn(socketserver.TCPServer):
    """Takes one connection at a time, so a question waits for the sheet that's being plotted."""

    allow_reuse_address = True

    def __init__(self, name, port, score):
        super().__init__(("127.0.0.1", port), Request)
        self.name = name
        self.score = score  # This is called with the job's name and the pattern.
        self.answers = {}

    def start(self):
        threading.Thread(target=self.serve_forever, daemon=True).start()
        return self


class Request(socketserver.StreamRequestHandler):
    def handle(self):
        try:
            self.wfile.write(f"READY {self.server.name}\n".encode())
            words = self.rfile.readline().decode().split()
            if words:
                self.wfile.write(f"{self.answer(*words)}\n".encode())
        except ConnectionError:
            pass  # crease has gone, and will ask later.

    def answer(self, verb, ticket, job=None, paper=None, size=None):
        answers = self.server.answers
        if verb == "PLOT" and ticket not in answers:
            pattern = self.rfile.read(int(size))
            if len(pattern) == int(size):
                self.server.score(job, pattern)
                answers[ticket] = f"DONE {ticket}"
        return answers.setdefault(ticket, f"FAILED {ticket} never received")


if __name__ == "__main__":
    seconds = float(sys.argv[3]) if len(sys.argv) > 3 else 2
    plotter = StandIn(sys.argv[1], int(sys.argv[2]), lambda job, pattern: time.sleep(seconds))
    print(f"{plotter.name} is listening", flush=True)  # README.md's example waits for this.
    plotter.serve_forever()
