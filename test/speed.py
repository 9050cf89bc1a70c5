#!/usr/bin/env python3
"""Gives the built collector histories that are awkward to check, and ten seconds for each."""
import sys
from contextlib import contextmanager

sys.dont_write_bytecode = True
from collector import ask, await_reply, do, report_all, running_collector


@contextmanager
def in_ten_seconds(collector, what):
    began = collector.seconds_used()
    yield
    seconds = collector.seconds_used() - began
    print(f"{what} took {seconds:.1f} s")
    assert seconds < 10


def a_test_on_far_apart_blocks_is_as_fast_the_second_time(collector):
    lines = []
    for i in range(50_000):
        block, now = (i % 16) << 40, 4 * i
        lines += [f"WRITE {now} {2 * i} {block}", f"WROTE {now + 1} {2 * i}"]
        lines += [f"READ {now + 2} {2 * i + 1} {block}", f"SAW {now + 3} {2 * i + 1} ann:{2 * i}"]

    for run in "ab":
        with in_ten_seconds(collector, f"run {run}"):
            do(f"CREATE {run} ann")
            report_all(run, "ann", lines + ["END"])
            await_reply(f"STATUS {run}", "DONE checked=50000 violations=0")


def operations_that_hang_on_one_block_are_checked_quickly(collector):
    clients = [f"c{i}" for i in range(16)]
    starts = [f"{'WRITE' if q % 2 else 'READ'} {10 + q} {q} 7" for q in range(2000)]
    ends = [f"WROTE {30000 + q} {q}" if q % 2 else f"SAW {30000 + q} {q} ann:1" for q in range(2000)]

    with in_ten_seconds(collector, "the outage"):
        do("CREATE t ann dee " + " ".join(clients))
        report_all("t", "ann", ["WRITE 0 1 7", "WROTE 1 1", "END"])
        for client in clients:
            report_all("t", client, starts + ends + ["END"])
        report_all("t", "dee", ["READ 40000 1 7", "SAW 40010 1 ann:1", "END"])
        await_reply("STATUS t", "DONE checked=16001 violations=1")
    heading = "VIOLATION 1 stale operations=3 dee:1 saw ann:1 in block 7, after c0:1 had replaced it"
    assert ask("WATCH t")[1] == heading


def main():
    with running_collector("1G") as collector:
        a_test_on_far_apart_blocks_is_as_fast_the_second_time(collector)
        operations_that_hang_on_one_block_are_checked_quickly(collector)


main()
