#!/usr/bin/env python3
"""Streams a large history with planted stale reads at the built collector, kills it partway, and
expects exactly the planted reads to be reported. To try another size, set OPERATIONS."""
import os
import random
import sys
import time
from concurrent.futures import ThreadPoolExecutor

sys.dont_write_bytecode = True
from collector import Session, ask, do, running_collector

OPERATIONS = int(os.environ.get("OPERATIONS", 200_000))
CLIENTS = [f"c{i}" for i in range(16)]
BLOCKS = 100


def make_history():
    """Returns each client's reports, and the reads that were made stale."""
    rng = random.Random(1)
    events = {client: [] for client in CLIENTS}
    contents = ["-"] * BLOCKS
    planted = []

    def add(number, now, kind, block, outcome, value="", slack=2000):
        client = rng.choice(CLIENTS)
        # Starts have to rise with the numbers, and ends are anywhere after the effect.
        start, end = now - slack, now + rng.randrange(slack + 1)
        events[client].append((start, f"{kind} {start} {number} {block}"))
        events[client].append((end, f"{outcome} {end} {number} {value}"))
        return f"{client}:{number}"

    now = 2000
    for number in range(0, OPERATIONS):
        now += 10
        block = rng.randrange(BLOCKS)
        if number % 1000 < 3:  # Two writes and a read of the first, on a block of their own.
            now += 5000
            if number % 1000 == 0:
                older = add(number, now, "WRITE", BLOCKS, "WROTE")
            elif number % 1000 == 1:
                add(number, now, "WRITE", BLOCKS, "WROTE")
            else:
                planted.append(add(number, now, "READ", BLOCKS, "SAW", older))
        elif rng.random() < 0.5:
            add(number, now, "READ", block, "SAW", contents[block])
        else:
            outcome = rng.choices(["WROTE", "TIMEOUT", "FAILED"], [8, 1, 1])[0]
            tag = add(number, now, "WRITE", block, outcome)
            if outcome == "WROTE" or (outcome == "TIMEOUT" and rng.random() < 0.5):
                contents[block] = tag

    by_time = lambda client: sorted(events[client], key=lambda event: event[0])
    return {client: [line for _, line in by_time(client)] + ["END"] for client in CLIENTS}, planted


def resume(client, lines, acknowledged, share):
    """Resumes the client's reports, and returns once this share of them is acknowledged."""
    goal = int(len(lines) * share)
    with Session("load", client) as session:
        assert session.saved >= acknowledged, "acknowledged reports were lost"
        session.send(lines[session.saved :], until_saved=goal)
        assert session.saved == goal, f"{client} was refused after {session.saved} reports"
    return goal


def main():
    streams, planted = make_history()
    began = time.monotonic()
    with running_collector() as collector:
        do("CREATE load " + " ".join(CLIENTS))
        with ThreadPoolExecutor(len(CLIENTS)) as pool:
            saved = list(pool.map(lambda c: resume(c, streams[c], 0, 0.5), CLIENTS))
            collector.kill_and_restart()
            list(pool.map(lambda c, count: resume(c, streams[c], count, 1), CLIENTS, saved))

        lines = ask("WATCH load")
        assert lines[0] == "OK", lines[0]
        accused = [line.split()[4] for line in lines if line.startswith("VIOLATION")]
        assert accused == planted, f"{len(accused)} reads were accused, and {len(planted)} planted"
        reads = sum(line.startswith("SAW") for stream in streams.values() for line in stream)
        assert lines[-1] == f"DONE checked={reads} violations={len(planted)}", lines[-1]
        print(f"{OPERATIONS} operations took {time.monotonic() - began:.1f} s")

        do("DROP load")
        assert collector.shut_down() == 0


main()
