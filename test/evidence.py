#!/usr/bin/env python3
"""Fills the built collector with reads whose violations are as large as they can be, and expects it
to have room for every one."""
import itertools
import sys

sys.dont_write_bytecode = True
from collector import Client, await_reply, running_collector, do, send_until_stuck

BIG = 1 << 62


def stale_reads_of_timed_out_writes(name):
    """Each violation keeps two writes, and two reads of each."""
    for i in itertools.count(BIG):
        if i in (BIG, BIG + 2):
            yield from [f"WRITE {i} {i} {BIG}", f"TIMEOUT {i} {i}"]
        else:
            yield f"READ {i} {i} {BIG}"
            yield f"SAW {i} {i} {name}:{BIG + 2 if i == BIG + 3 else BIG}"


def all_that_was_acknowledged_is_checked(name):
    do(f"CREATE t {name} bob")
    client = Client("t", name, stale_reads_of_timed_out_writes(name))
    send_until_stuck(client)
    do(f"ABANDON t {name}")
    do("ABANDON t bob")
    reads = client.taken // 2 - 2
    assert reads > 15_000
    await_reply("STATUS t", f"DONE checked={reads} violations={reads - 2}")


for size in [24, 40, 63]:
    with running_collector("64M"):
        all_that_was_acknowledged_is_checked("a" * size)
