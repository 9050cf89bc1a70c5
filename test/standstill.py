#!/usr/bin/env python3
"""Fills the built collector's memory, and expects it to take the reports that a run is waiting for,
with no help from an engineer."""
import itertools
import sys

sys.dont_write_bytecode = True
from collector import Client, await_progress, running_collector, do, send_until_stuck, writes


def a_client_that_was_cut_off_catches_up(count):
    do("CREATE a ann bob")
    do("CREATE b cy")
    ann, cy = Client("a", "ann", writes()), Client("b", "cy", writes())
    send_until_stuck(ann)
    send_until_stuck(ann, cy)
    stuck_at = ann.taken, cy.taken

    bob = Client("a", "bob", [*itertools.islice(writes(5000), 2 * count), "END"])
    await_progress(bob, 2 * count + 1, beside=[ann, cy])
    await_progress(ann, stuck_at[0] + 1)
    await_progress(cy, stuck_at[1] + 1)


for count in [0, 1000]:
    with running_collector("128M"):
        a_client_that_was_cut_off_catches_up(count)
