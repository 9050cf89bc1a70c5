#!/usr/bin/env python3
"""Fills the built collector's memory, and expects it to take the reports that a run is waiting for,
with no help from an engineer."""
import itertools
import sys

sys.dont_write_bytecode = True
from collector import Client, await_progress, collector_with, do, send_until_stuck, stream


def a_client_that_was_cut_off_catches_up(writes):
    do("CREATE a ann bob")
    do("CREATE b cy")
    ann, cy = Client("a", "ann", stream()), Client("b", "cy", stream())
    send_until_stuck(ann)
    send_until_stuck(ann, cy)
    stuck_at = ann.taken, cy.taken

    bob = Client("a", "bob", [*itertools.islice(stream(5000), 2 * writes), "END"])
    await_progress(bob, 2 * writes + 1, beside=[ann, cy])
    await_progress(ann, stuck_at[0] + 1)
    await_progress(cy, stuck_at[1] + 1)


for writes in [0, 1000]:
    with collector_with("128M"):
        a_client_that_was_cut_off_catches_up(writes)
