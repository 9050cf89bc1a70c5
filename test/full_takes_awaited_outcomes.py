#!/usr/bin/env python3
"""Fills the built collector while a run waits for a write's outcome, and expects it to take that
outcome."""
import sys

sys.dont_write_bytecode = True
from collector import Client, ask, await_progress, await_reply, do, report_all
from collector import running_collector, send_until_stuck, writes


def a_hung_write_can_be_given_its_outcome(outcome):
    do("CREATE t ann")
    report_all("t", "ann", ["WRITE 1 0 5000", "READ 2 1 5000", "SAW 3 1 ann:0"])
    ann = Client("t", "ann", writes(first=2))
    send_until_stuck(ann)
    assert ask("STATUS t")[1] == "RUNNING checked=0 violations=0 waiting_for=ann:0"

    if outcome != "END":
        report_all("t", "ann", [f"{outcome} {ann.last_taken.split()[1]} 0"])
        await_progress(ann, max(400_000, ann.taken + 2000))
    report_all("t", "ann", ["END"])
    await_reply("STATUS t", "DONE checked=1 violations=0")


for outcome in ["TIMEOUT", "WROTE", "END"]:
    with running_collector("128M"):
        a_hung_write_can_be_given_its_outcome(outcome)
