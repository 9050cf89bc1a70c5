#!/usr/bin/env python3
"""Streams a large history with planted stale reads at the built collector, kills it partway, and
expects exactly the planted reads to be reported. To try another size, set OPERATIONS."""
import os
import random
import socket
import subprocess
import time
from concurrent.futures import ThreadPoolExecutor

ADDRESS = ("127.0.0.1", int(os.environ["PORT"]))
OPERATIONS = int(os.environ.get("OPERATIONS", 200_000))
CLIENTS = [f"c{i}" for i in range(16)]
BLOCKS = 100


def start_collector():
    command = [os.environ["PROGRAM"], "--listen", "%s:%d" % ADDRESS]
    collector = subprocess.Popen(command, stdout=subprocess.PIPE, text=True)
    assert collector.stdout.readline().startswith("listening")
    return collector


def connect(first_line):
    connection = socket.create_connection(ADDRESS, timeout=120)
    connection.sendall(f"{first_line}\n".encode())
    replies = connection.makefile()
    reply = replies.readline()
    assert reply.startswith("OK"), reply
    return connection, replies, reply.split()[1:]


def make_history():
    """Returns each client's reports, and the reads that were made stale."""
    rng = random.Random(1)
    events = {client: [] for client in CLIENTS}
    contents = ["-"] * BLOCKS
    planted = []

    def add(number, now, kind, block, outcome, value="", slack=2000):
        client = rng.choice(CLIENTS)
        # Starts have to rise with the numbers, and ends are anywhere after the effect.
        start, end = now - slack, now + rng.randrange(slack + 1)
        events[client].append((start, f"{kind} {start} {number} {block}"))
        events[client].append((end, f"{outcome} {end} {number} {value}"))
        return f"{client}:{number}"

    now = 2000
    for number in range(0, OPERATIONS):
        now += 10
        block = rng.randrange(BLOCKS)
        if number % 1000 < 3:  # Two writes and a read of the first, on a block of their own.
            now += 5000
            if number % 1000 == 0:
                older = add(number, now, "WRITE", BLOCKS, "WROTE")
            elif number % 1000 == 1:
                add(number, now, "WRITE", BLOCKS, "WROTE")
            else:
                planted.append(add(number, now, "READ", BLOCKS, "SAW", older))
        elif rng.random() < 0.5:
            add(number, now, "READ", block, "SAW", contents[block])
        else:
            outcome = rng.choices(["WROTE", "TIMEOUT", "FAILED"], [8, 1, 1])[0]
            tag = add(number, now, "WRITE", block, outcome)
            if outcome == "WROTE" or (outcome == "TIMEOUT" and rng.random() < 0.5):
                contents[block] = tag

    by_time = lambda client: sorted(events[client], key=lambda event: event[0])
    return {client: [line for _, line in by_time(client)] + ["END"] for client in CLIENTS}, planted


def report(client, lines, at_least, share):
    """Resumes the client's reports, and returns once this share of them is acknowledged."""
    connection, replies, [saved] = connect(f"JOIN load {client}")
    assert int(saved) >= at_least, "acknowledged reports were lost"
    goal = int(len(lines) * share)
    for sent in range(int(saved), goal, 2000):
        window = lines[sent : sent + 2000]
        connection.sendall("".join(f"{line}\n" for line in window).encode())
        for count in range(sent + 1, min(sent + len(window), goal) + 1):
            reply = replies.readline()
            assert reply == f"OK {count}\n", reply
    return goal


def main():
    streams, planted = make_history()
    began = time.monotonic()
    collector = start_collector()
    try:
        connect("CREATE load " + " ".join(CLIENTS))
        with ThreadPoolExecutor(len(CLIENTS)) as pool:
            saved = list(pool.map(lambda c: report(c, streams[c], 0, 0.5), CLIENTS))
            collector.kill()
            collector.wait()
            collector = start_collector()
            list(pool.map(lambda c, count: report(c, streams[c], count, 1), CLIENTS, saved))

        connection, replies, _ = connect("WATCH load")
        connection.shutdown(socket.SHUT_WR)  # as nc does when its input ends
        lines = replies.read().splitlines()
        accused = [line.split()[4] for line in lines if line.startswith("VIOLATION")]
        assert accused == planted, f"{len(accused)} reads were accused, and {len(planted)} planted"
        reads = sum(line.startswith("SAW") for stream in streams.values() for line in stream)
        assert lines[-1] == f"DONE checked={reads} violations={len(planted)}", lines[-1]
        print(f"{OPERATIONS} operations took {time.monotonic() - began:.1f} s")

        connect("DROP load")
        collector.terminate()
        assert collector.wait(30) == 0
    finally:
        collector.kill()


main()
