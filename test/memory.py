#!/usr/bin/env python3
"""Fills the built collector's memory with reports that wait for a silent client, and expects an
engineer to be able to get it going again."""
import itertools
import os
import socket
import subprocess
import tempfile
import time
from contextlib import contextmanager

ADDRESS = ("127.0.0.1", int(os.environ["PORT"]))
PATIENCE = 60  # seconds


@contextmanager
def small_collector():
    with tempfile.TemporaryDirectory(dir=".") as folder:
        command = [os.environ["PROGRAM"], "--listen", "%s:%d" % ADDRESS, "--data", folder]
        environment = {**os.environ, "STET_MEMORY": "64M"}
        collector = subprocess.Popen(command, env=environment, stdout=subprocess.PIPE, text=True)
        try:
            assert collector.stdout.readline().startswith("listening")
            yield
        finally:
            collector.kill()
            collector.wait()


def ask(command):
    """Returns the lines of the reply."""
    with socket.create_connection(ADDRESS, timeout=PATIENCE) as connection:
        connection.sendall(f"{command}\n".encode())
        connection.shutdown(socket.SHUT_WR)
        return connection.makefile().read().splitlines()


def do(command):
    reply = ask(command)
    assert reply == ["OK"], f"{command}: {reply}"


def report(run, client, lines):
    """Sends reports until they end or the collector is full, and returns how many it took."""
    lines, taken = iter(lines), 0
    with socket.create_connection(ADDRESS, timeout=PATIENCE) as connection:
        replies = connection.makefile()
        connection.sendall(f"JOIN {run} {client}\n".encode())
        assert replies.readline().startswith("OK")
        while window := list(itertools.islice(lines, 2000)):
            connection.sendall("".join(f"{line}\n" for line in window).encode())
            for _ in window:
                reply = replies.readline()
                if reply.startswith("ERR down"):
                    return taken
                assert reply.startswith("OK"), reply
                taken += 1
    return taken


def await_reply(command, expected):
    """Repeats the command until its reply has this line."""
    deadline = time.monotonic() + PATIENCE
    while expected not in (reply := ask(command)):
        assert time.monotonic() < deadline, f"{command} is stuck at {reply}, and not {expected}"
        time.sleep(0.1)


def writes(_client):
    for i in itertools.count():
        yield from [f"WRITE {2 * i} {i} {i % 1000}", f"WROTE {2 * i + 1} {i}"]


def stale_reads(client):
    yield from ["WRITE 0 0 0", "WROTE 1 0", "WRITE 2 1 0", "WROTE 3 1"]
    for i in itertools.count(2):
        yield from [f"READ {2 * i} {i} 0", f"SAW {2 * i + 1} {i} {client}:0"]


def dropping_a_run_makes_room_for_one_that_is_stuck():
    ann = "a" * 63  # The longest names make the largest violations.
    do(f"CREATE stuck {ann} bob")
    assert report("stuck", ann, itertools.islice(stale_reads(ann), 40_004)) == 40_004
    do("CREATE hog ann bob")
    report("hog", "ann", writes("ann"))

    do(f"ABANDON stuck {ann}")
    do("ABANDON stuck bob")
    do("DROP hog")
    await_reply("STATUS stuck", "DONE checked=20000 violations=20000")
    await_reply("CREATE next ann", "OK")  # The dropped run is removed in the background.


def a_run_that_filled_the_collector_gets_its_verdicts(ann, history):
    do(f"CREATE t {ann} bob")
    taken = report("t", ann, history(ann))
    assert taken > 100_000, f"the collector was full after only {taken} reports"
    do(f"ABANDON t {ann}")
    do("ABANDON t bob")
    reads = sum(line.startswith("SAW") for line in itertools.islice(history(ann), taken))
    await_reply("STATUS t", f"DONE checked={reads} violations={reads}")


def the_silent_client_can_still_catch_up():
    do("CREATE t ann bob")
    report("t", "ann", writes("ann"))
    blank_reads = [line for i in range(5000) for line in [f"READ 0 {i} 0", f"SAW 0 {i} -"]]
    assert report("t", "bob", blank_reads + ["END"]) == 10_001
    do("ABANDON t ann")
    await_reply("STATUS t", "DONE checked=5000 violations=0")


def a_survey_that_does_not_fit_is_refused_until_there_is_room():
    do("CREATE t ann")
    do("PULL t p 1000000")
    assert report("t", "ann", itertools.islice(writes("ann"), 300_000)) == 300_000
    do("ABANDON t ann")
    answer = "p time=1000000 damaged=0 survived=0 unknown=0 unread=1000"
    await_reply("PULLS t", answer)

    do("CREATE hog ann")
    report("hog", "ann", writes("ann"))
    assert ask("PULLS t") == ["ERR down the collector's memory is nearly full"]
    do("DROP hog")
    await_reply("PULLS t", answer)


with small_collector():
    dropping_a_run_makes_room_for_one_that_is_stuck()
for name, history in itertools.product(["ann", "a" * 24], [writes, stale_reads]):
    with small_collector():
        a_run_that_filled_the_collector_gets_its_verdicts(name, history)
with small_collector():
    the_silent_client_can_still_catch_up()
with small_collector():
    a_survey_that_does_not_fit_is_refused_until_there_is_room()
