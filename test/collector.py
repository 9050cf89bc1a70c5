"""Starts the built collector for the scripts beside this file, and talks to it."""
import itertools
import os
import socket
import subprocess
import tempfile
import time
from contextlib import contextmanager

ADDRESS = ("127.0.0.1", int(os.environ["PORT"]))
PATIENCE = 60  # seconds


@contextmanager
def collector_with(memory):
    with tempfile.TemporaryDirectory(dir=".") as folder:
        command = [os.environ["PROGRAM"], "--listen", "%s:%d" % ADDRESS, "--data", folder]
        environment = {**os.environ, "STET_MEMORY": memory}
        collector = subprocess.Popen(command, env=environment, stdout=subprocess.PIPE, text=True)
        try:
            assert collector.stdout.readline().startswith("listening")
            yield
        finally:
            collector.kill()
            collector.wait()


def ask(command):
    """Returns the lines of the reply."""
    with socket.create_connection(ADDRESS, timeout=PATIENCE) as connection:
        connection.sendall(f"{command}\n".encode())
        connection.shutdown(socket.SHUT_WR)
        return connection.makefile().read().splitlines()


def do(command):
    reply = ask(command)
    assert reply == ["OK"], f"{command}: {reply}"


def report(run, client, lines):
    """Sends reports until they end or the collector is full, and returns how many it took."""
    lines, taken = iter(lines), 0
    with socket.create_connection(ADDRESS, timeout=PATIENCE) as connection:
        replies = connection.makefile()
        connection.sendall(f"JOIN {run} {client}\n".encode())
        assert replies.readline().startswith("OK")
        while window := list(itertools.islice(lines, 2000)):
            connection.sendall("".join(f"{line}\n" for line in window).encode())
            for _ in window:
                reply = replies.readline()
                if reply.startswith("ERR down"):
                    return taken
                assert reply.startswith("OK"), reply
                taken += 1
    return taken


def await_reply(command, expected):
    """Repeats the command until its reply has this line."""
    deadline = time.monotonic() + PATIENCE
    while expected not in (reply := ask(command)):
        assert time.monotonic() < deadline, f"{command} is stuck at {reply}, and not {expected}"
        time.sleep(0.1)


def writes(_client):
    for i in itertools.count():
        yield from [f"WRITE {2 * i} {i} {i % 1000}", f"WROTE {2 * i + 1} {i}"]


def stale_reads(client):
    yield from ["WRITE 0 0 0", "WROTE 1 0", "WRITE 2 1 0", "WROTE 3 1"]
    for i in itertools.count(2):
        yield from [f"READ {2 * i} {i} 0", f"SAW {2 * i + 1} {i} {client}:0"]
