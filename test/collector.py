"""Starts the built collector for the scripts beside this file, and talks to it."""
import itertools
import math
import os
import shutil
import socket
import subprocess
import tempfile
import time
from contextlib import contextmanager

ADDRESS = ("127.0.0.1", int(os.environ["PORT"]))
PATIENCE = 60  # seconds


@contextmanager
def collector_with(memory, archive=None):
    with tempfile.TemporaryDirectory(dir=".") as folder:
        if archive:
            shutil.unpack_archive(archive, folder)
        command = [os.environ["PROGRAM"], "--listen", "%s:%d" % ADDRESS, "--data", folder]
        environment = {**os.environ, "STET_MEMORY": memory}
        collector = subprocess.Popen(command, env=environment, stdout=subprocess.PIPE, text=True)
        try:
            assert collector.stdout.readline().startswith("listening")
            yield collector
        finally:
            collector.kill()
            collector.wait()


def ask(command):
    """Returns the lines of the reply."""
    with socket.create_connection(ADDRESS, timeout=PATIENCE) as connection:
        connection.sendall(f"{command}\n".encode())
        connection.shutdown(socket.SHUT_WR)
        return connection.makefile().read().splitlines()


def do(command):
    reply = ask(command)
    assert reply == ["OK"], f"{command}: {reply}"


def report(run, client, lines):
    """Sends reports until they end or the collector is full, and returns how many it took."""
    lines, taken = iter(lines), 0
    with socket.create_connection(ADDRESS, timeout=PATIENCE) as connection:
        replies = connection.makefile()
        connection.sendall(f"JOIN {run} {client}\n".encode())
        assert replies.readline().startswith("OK")
        while window := list(itertools.islice(lines, 2000)):
            connection.sendall("".join(f"{line}\n" for line in window).encode())
            for _ in window:
                reply = replies.readline()
                if reply.startswith("ERR down"):
                    return taken
                assert reply.startswith("OK"), reply
                taken += 1
    return taken


def await_reply(command, expected):
    """Repeats the command until its reply has this line."""
    deadline = time.monotonic() + PATIENCE
    while expected not in (reply := ask(command)):
        assert time.monotonic() < deadline, f"{command} is stuck at {reply}, and not {expected}"
        time.sleep(0.1)


def writes(_client):
    for i in itertools.count():
        yield from [f"WRITE {2 * i} {i} {i % 1000}", f"WROTE {2 * i + 1} {i}"]


def stale_reads(client):
    yield from ["WRITE 0 0 0", "WROTE 1 0", "WRITE 2 1 0", "WROTE 3 1"]
    for i in itertools.count(2):
        yield from [f"READ {2 * i} {i} 0", f"SAW {2 * i + 1} {i} {client}:0"]


def stream(block=None, first=0):
    """Writes that follow one another from time 10, to 1,000 blocks in turn or to just one."""
    for i in itertools.count(first):
        yield f"WRITE {2 * i + 10} {i} {i % 1000 if block is None else block}"
        yield f"WROTE {2 * i + 11} {i}"


class Client:
    """Keeps the reports that are refused, and resumes with them."""

    def __init__(self, run, name, lines):
        self.run, self.name, self.lines = run, name, iter(lines)
        self.refused, self.taken, self.last_taken = [], 0, None

    def send(self, goal=math.inf):
        """Goes on until it's refused or this many are taken, and returns how many more that is."""
        before = self.taken
        while True:
            size = min(10_000, goal - self.taken)
            self.refused += itertools.islice(self.lines, max(0, size - len(self.refused)))
            window = self.refused[:size]
            taken = report(self.run, self.name, window)
            if taken:
                self.taken, self.last_taken = self.taken + taken, window[taken - 1]
                del self.refused[:taken]
            if taken < 10_000:
                return self.taken - before


def send_until_stuck(*clients):
    """Returns once none has got any further in ten tries."""
    tries = 0
    while tries < 10:
        tries = 0 if sum(client.send() for client in clients) else tries + 1
        time.sleep(0.05)


def await_progress(client, goal, beside=()):
    """Resumes until this many of its reports have been taken. The others keep trying too."""
    deadline = time.monotonic() + PATIENCE
    while client.taken < goal:
        assert time.monotonic() < deadline, f"{client.name} is stuck at {client.taken} of {goal}"
        for other in beside:
            other.send()
        if not client.send(goal):
            time.sleep(0.05)
