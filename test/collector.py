"""Starts the built collector for the scripts in test/ and slow/, and talks to it."""
import itertools
import math
import os
import shutil
import socket
import subprocess
import tempfile
import time
from contextlib import contextmanager
from pathlib import Path

ADDRESS = ("127.0.0.1", int(os.environ["PORT"]))
PATIENCE = 60  # seconds
WINDOW = 2000  # how many reports are sent before their replies are read


# The collector's process


class Collector:
    def __init__(self, folder, memory):
        self.command = [os.environ["PROGRAM"], "--listen", "%s:%d" % ADDRESS, "--data", folder]
        self.environment = {**os.environ, "STET_MEMORY": memory} if memory else os.environ
        self.process = None

    def start(self):
        self.process = subprocess.Popen(
            self.command, env=self.environment, stdout=subprocess.PIPE, text=True
        )
        assert self.process.stdout.readline().startswith("listening")

    def kill(self):
        if self.process:
            self.process.kill()
            self.process.wait()

    def kill_and_restart(self):
        self.kill()
        self.start()

    def shut_down(self):
        """Returns the exit code."""
        self.process.terminate()
        return self.process.wait(30)

    def seconds_used(self):
        """The collector's own time, since scripts run side by side."""
        fields = Path(f"/proc/{self.process.pid}/stat").read_text().rsplit(")", 1)[1].split()
        user_ticks, system_ticks = int(fields[11]), int(fields[12])
        return (user_ticks + system_ticks) / os.sysconf("SC_CLK_TCK")


@contextmanager
def running_collector(memory=None, archive=None):
    """Runs a collector on an empty folder, or on the data in an archive."""
    with tempfile.TemporaryDirectory(dir=".") as folder:
        if archive:
            shutil.unpack_archive(archive, folder)
        collector = Collector(folder, memory)
        try:
            collector.start()
            yield collector
        finally:
            collector.kill()


def connect():
    return socket.create_connection(ADDRESS, timeout=PATIENCE)


def send_lines(connection, lines):
    connection.sendall("".join(f"{line}\n" for line in lines).encode())


# Engineers


def ask(*commands):
    """Sends the commands on a new connection, and returns the lines that come back."""
    with connect() as connection:
        send_lines(connection, commands)
        connection.shutdown(socket.SHUT_WR)  # as nc does when its input ends
        return connection.makefile().read().splitlines()


def do(*commands):
    replies = ask(*commands)
    assert replies == ["OK"] * len(commands), f"{commands[0]}: {replies[-1:]}"


def await_reply(command, expected):
    """Repeats the command until its reply has this line."""
    deadline = time.monotonic() + PATIENCE
    while expected not in (reply := ask(command)):
        assert time.monotonic() < deadline, f"{command} is stuck at {reply}, and not {expected}"
        time.sleep(0.1)


# Test clients


class Session:
    """A client's connection. `saved` is how many reports the collector last said that it has."""

    def __init__(self, run, client):
        self.connection = connect()
        self.replies = self.connection.makefile()
        send_lines(self.connection, [f"JOIN {run} {client}"])
        reply = self.replies.readline()
        assert reply.startswith("OK "), reply
        self.saved = int(reply.split()[1])

    def __enter__(self):
        return self

    def __exit__(self, *_):
        self.replies.close()
        self.connection.close()

    def send(self, lines, until_saved=math.inf):
        """Sends reports until they end or the collector is full, and returns how many it took.
        If it stops at `until_saved`, the rest of that window is still on its way."""
        lines, before = iter(lines), self.saved
        while window := list(itertools.islice(lines, WINDOW)):
            send_lines(self.connection, window)
            for _ in window:
                if self.saved >= until_saved or not self._read_acknowledgment():
                    return self.saved - before
        return self.saved - before

    def _read_acknowledgment(self):
        reply = self.replies.readline()
        if reply.startswith("ERR down"):
            return False
        self.saved += 1
        assert reply == f"OK {self.saved}\n", reply
        return True


def report(run, client, lines):
    """Joins and sends reports, and returns how many were taken before the collector was full."""
    with Session(run, client) as session:
        return session.send(lines)


def report_all(run, client, lines):
    lines = list(lines)
    taken = report(run, client, lines)
    assert taken == len(lines), f"only {taken} of {client}'s {len(lines)} reports were taken"


class Client:
    """Keeps the reports that are refused, and resumes with them."""

    BATCH = 10_000  # how many it sends on one connection

    def __init__(self, run, name, lines):
        self.run, self.name, self.lines = run, name, iter(lines)
        self.refused, self.taken, self.last_taken = [], 0, None

    def send(self, goal=math.inf):
        """Goes on until it's refused or this many are taken, and returns how many more that is."""
        before = self.taken
        while True:
            size = min(self.BATCH, goal - self.taken)
            self.refused += itertools.islice(self.lines, max(0, size - len(self.refused)))
            batch = self.refused[:size]
            taken = report(self.run, self.name, batch)
            if taken:
                self.taken, self.last_taken = self.taken + taken, batch[taken - 1]
                del self.refused[:taken]
            if taken < self.BATCH:
                return self.taken - before


def send_until_stuck(*clients):
    """Returns once none has got any further in ten tries."""
    tries = 0
    while tries < 10:
        tries = 0 if sum(client.send() for client in clients) else tries + 1
        time.sleep(0.05)


def await_progress(client, goal, beside=()):
    """Resumes until this many of its reports have been taken. The others keep trying too."""
    deadline = time.monotonic() + PATIENCE
    while client.taken < goal:
        assert time.monotonic() < deadline, f"{client.name} is stuck at {client.taken} of {goal}"
        for other in beside:
            other.send()
        if not client.send(goal):
            time.sleep(0.05)


# Histories that never end


def writes(block=None, first=0):
    """Writes that follow one another from time 10, to 1,000 blocks in turn or to just one."""
    for i in itertools.count(first):
        yield f"WRITE {2 * i + 10} {i} {i % 1000 if block is None else block}"
        yield f"WROTE {2 * i + 11} {i}"


def stale_reads(client):
    """Two writes to a block, and then reads that all see the first."""
    yield from ["WRITE 0 0 0", "WROTE 1 0", "WRITE 2 1 0", "WROTE 3 1"]
    for i in itertools.count(2):
        yield from [f"READ {2 * i} {i} 0", f"SAW {2 * i + 1} {i} {client}:0"]
