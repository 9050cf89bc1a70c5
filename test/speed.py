#!/usr/bin/env python3
"""Gives the built collector histories that are awkward to check, and ten seconds for each."""
import os
import sys
from contextlib import contextmanager
from pathlib import Path

sys.dont_write_bytecode = True
from collector import await_reply, collector_with, do, report


def seconds_used():
    """The collector's own time, since other scripts run beside this one."""
    fields = Path(f"/proc/{collector.pid}/stat").read_text().rsplit(")", 1)[1].split()
    return (int(fields[11]) + int(fields[12])) / os.sysconf("SC_CLK_TCK")


@contextmanager
def in_ten_seconds(what):
    began = seconds_used()
    yield
    seconds = seconds_used() - began
    print(f"{what} took {seconds:.1f} s")
    assert seconds < 10


def report_all(run, client, lines):
    assert report(run, client, lines) == len(lines)


def a_test_on_far_apart_blocks_is_as_fast_the_second_time():
    lines = []
    for i in range(50_000):
        block, now = (i % 16) << 40, 4 * i
        lines += [f"WRITE {now} {2 * i} {block}", f"WROTE {now + 1} {2 * i}"]
        lines += [f"READ {now + 2} {2 * i + 1} {block}", f"SAW {now + 3} {2 * i + 1} ann:{2 * i}"]

    for run in "ab":
        with in_ten_seconds(f"run {run}"):
            do(f"CREATE {run} ann")
            report_all(run, "ann", lines + ["END"])
            await_reply(f"STATUS {run}", "DONE checked=50000 violations=0")


with collector_with("1G") as collector:
    a_test_on_far_apart_blocks_is_as_fast_the_second_time()
