"""What the scripts beside this file share: the built program, $PROGRAM, and plotters for it."""
import json
import os
import socket
import subprocess
import tempfile
import threading

from stand_in import StandIn

PROGRAM = os.environ["PROGRAM"]
PATIENCE = 60  # seconds, for anything that should happen at once


def huge_pattern(megabytes=50):
    """By default, this is more than the sockets can buffer."""
    return b"fold\n" * (megabytes * 200_000)


class Studio:
    """A new folder in which to run crease, with a list of plotters that begins empty."""

    def __init__(self, *options):
        self.command = [PROGRAM, *options]
        self.folder = tempfile.mkdtemp(dir=".")
        self.plotters = []
        self.patterns = {}  # by their jobs' names
        self.scored = []  # the job of each sheet that a stand-in has begun, if its pattern was right
        self.changed = threading.Condition()
        self.write("plotters.json", b"[]")

    def path(self, name):
        return f"{self.folder}/{name}"

    def write(self, name, contents):
        with open(self.path(name), "wb") as file:
            file.write(contents)

    def start(self, *arguments, stdout=subprocess.PIPE, **options):
        command = [*self.command, *arguments]
        return subprocess.Popen(command, cwd=self.folder, stdout=stdout, text=True, **options)

    def run(self, *arguments, stdout=subprocess.PIPE, stderr=subprocess.PIPE, **options):
        return subprocess.run(
            [*self.command, *arguments],
            cwd=self.folder, stdout=stdout, stderr=stderr, text=True, timeout=PATIENCE, **options
        )

    def output(self, *arguments, **options):
        """Returns what a command prints. It has to succeed, without a word on standard error."""
        done = self.run(*arguments, **options)
        assert (done.returncode, done.stderr) == (0, ""), done
        return done.stdout

    def add_job(self, name, paper, sheets, *options, pattern=b"<svg/>", is_piped=False):
        """Returns the job's id."""
        self.patterns[name] = pattern
        order = ["--paper", paper, "--sheets", str(sheets), *options]
        if is_piped:
            added = self.output("add", name, "/dev/stdin", *order, input=pattern.decode())
        else:
            self.write(f"{name}.svg", pattern)
            added = self.output("add", name, f"{name}.svg", *order)
        job = added.split()[-1]
        assert added == f"added job {job}\n", added
        return job

    def write_held_jobs(self, count):
        """Replaces the queue with one whose jobs fit no plotter."""
        counts = {"ordered": 1, "plotted": 0, "waiting": 1, "unconfirmed": []}
        jobs = [{"id": n + 1, "name": "banner", "paper": "900x900", **counts} for n in range(count)]
        os.makedirs(self.path("queue"), exist_ok=True)
        self.write("queue/queue.json", json.dumps({"last_id": count, "jobs": jobs}).encode())

    def add_stand_in(self, name, paper, may_finish=None):
        """Adds a plotter that scores every sheet. If it's given an event, each sheet waits for that."""
        def score(job, pattern):
            with self.changed:
                is_right = pattern == self.patterns.get(job)
                self.scored.append(job if is_right else f"{job} with the wrong pattern")
                self.changed.notify_all()
            if may_finish:
                may_finish.wait(PATIENCE)

        self.list_plotter(name, paper, StandIn(name, 0, score).start().server_address[1])

    def add_puppet(self):
        """Adds a plotter named ada, which does nothing until the script plays it."""
        puppet = Puppet("ada")
        self.list_plotter(puppet.name, "200x200", puppet.listener.getsockname()[1])
        return puppet

    def list_plotter(self, name, paper, port):
        self.plotters.append({"name": name, "address": f"127.0.0.1:{port}", "largest_paper": paper})
        self.write("plotters.json", json.dumps(self.plotters).encode())

    def wait_until(self, condition):
        """Waits for something to be true of the sheets that have been scored."""
        with self.changed:
            assert self.changed.wait_for(condition, PATIENCE), self.scored[-10:]


class Puppet:
    def __init__(self, name):
        self.name = name
        self.listener = socket.create_server(("127.0.0.1", 0))
        self.listener.settimeout(PATIENCE)

    def next_sheet(self):
        """Greets crease, and reads the first line of its PLOT."""
        connection = self.listener.accept()[0]
        connection.sendall(f"READY {self.name}\n".encode())
        return Sheet(connection)


class Sheet:
    """A PLOT whose pattern is still to be read. It's connected until it hangs up, or is dropped."""

    def __init__(self, connection):
        self.connection = connection
        self.incoming = connection.makefile("rb")
        verb, self.ticket, _, _, size = self.incoming.readline().decode().split()
        assert verb == "PLOT"
        self.size = int(size)

    def read_pattern(self):
        return self.incoming.read(self.size)

    def answer(self, verb, *why):
        self.connection.sendall(f"{' '.join([verb, self.ticket, *why])}\n".encode())

    def hang_up(self):
        self.incoming.close()
        self.connection.close()


def expect_exit(process, exit_code, output):
    printed = process.communicate(timeout=PATIENCE)[0]
    assert (process.returncode, printed) == (exit_code, output), (process.returncode, printed)
