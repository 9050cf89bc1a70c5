#!/usr/bin/env python3
"""Fills the built collector while a client is silent, and expects it to take that client's reports
when it's back, with no help from an engineer."""
import itertools
import sys

sys.dont_write_bytecode = True
from collector import Client, await_progress, await_reply, do, report, report_all
from collector import running_collector, send_until_stuck, writes


def a_silent_client_catches_up_in_one_try():
    do("CREATE t ann bob")
    report("t", "ann", writes())
    blank_reads = [line for i in range(5000) for line in [f"READ 10 {i} 0", f"SAW 10 {i} -"]]
    report_all("t", "bob", blank_reads + ["END"])
    do("ABANDON t ann")
    await_reply("STATUS t", "DONE checked=5000 violations=0")


def a_silent_client_catches_up_while_another_run_keeps_trying(count):
    do("CREATE a ann bob")
    do("CREATE b cy")
    ann, cy = Client("a", "ann", writes()), Client("b", "cy", writes())
    send_until_stuck(ann)
    send_until_stuck(ann, cy)
    stuck_at = ann.taken, cy.taken

    bob = Client("a", "bob", [*itertools.islice(writes(5000), 2 * count), "END"])
    await_progress(bob, 2 * count + 1, beside=[ann, cy])
    await_progress(ann, stuck_at[0] + 1)
    await_progress(cy, stuck_at[1] + 1)


with running_collector("64M"):
    a_silent_client_catches_up_in_one_try()
for count in [0, 1000]:
    with running_collector("128M"):
        a_silent_client_catches_up_while_another_run_keeps_trying(count)
