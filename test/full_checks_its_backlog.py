#!/usr/bin/env python3
"""Fills the built collector with reports that wait for a silent client, and expects it to have room
to check them all, even if every violation is as large as it can be."""
import itertools
import sys

sys.dont_write_bytecode = True
from collector import Client, await_reply, do, report, running_collector, send_until_stuck
from collector import stale_reads, writes

BIG = 1 << 62


def a_run_that_filled_the_collector_gets_its_verdicts(ann, history):
    do(f"CREATE t {ann} bob")
    taken = report("t", ann, history())
    assert taken > 100_000, f"the collector was full after only {taken} reports"
    do(f"ABANDON t {ann}")
    do("ABANDON t bob")
    reads = sum(line.startswith("SAW") for line in itertools.islice(history(), taken))
    await_reply("STATUS t", f"DONE checked={reads} violations={reads}")


def stale_reads_of_timed_out_writes(name):
    """Each violation keeps two writes, and two reads of each."""
    for i in itertools.count(BIG):
        if i in (BIG, BIG + 2):
            yield from [f"WRITE {i} {i} {BIG}", f"TIMEOUT {i} {i}"]
        else:
            yield f"READ {i} {i} {BIG}"
            yield f"SAW {i} {i} {name}:{BIG + 2 if i == BIG + 3 else BIG}"


def the_largest_violations_all_fit(name):
    do(f"CREATE t {name} bob")
    client = Client("t", name, stale_reads_of_timed_out_writes(name))
    send_until_stuck(client)
    do(f"ABANDON t {name}")
    do("ABANDON t bob")
    reads = client.taken // 2 - 2
    assert reads > 15_000
    await_reply("STATUS t", f"DONE checked={reads} violations={reads - 2}")


for name in ["ann", "a" * 24]:
    for history in [writes, lambda: stale_reads(name)]:
        with running_collector("64M"):
            a_run_that_filled_the_collector_gets_its_verdicts(name, history)
for size in [24, 40, 63]:
    with running_collector("64M"):
        the_largest_violations_all_fit("a" * size)
