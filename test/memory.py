#!/usr/bin/env python3
"""Fills the built collector's memory with reports that wait for a silent client, and expects an
engineer to be able to get it going again."""
import itertools
import sys

sys.dont_write_bytecode = True
from collector import ask, await_reply, running_collector, do, report, stale_reads, writes


def dropping_a_run_makes_room_for_one_that_is_stuck():
    ann = "a" * 63  # The longest names make the largest violations.
    do(f"CREATE stuck {ann} bob")
    assert report("stuck", ann, itertools.islice(stale_reads(ann), 40_004)) == 40_004
    do("CREATE hog ann bob")
    report("hog", "ann", writes())

    do(f"ABANDON stuck {ann}")
    do("ABANDON stuck bob")
    do("DROP hog")
    await_reply("STATUS stuck", "DONE checked=20000 violations=20000")
    await_reply("CREATE next ann", "OK")  # The dropped run is removed in the background.


def a_run_that_filled_the_collector_gets_its_verdicts(ann, history):
    do(f"CREATE t {ann} bob")
    taken = report("t", ann, history())
    assert taken > 100_000, f"the collector was full after only {taken} reports"
    do(f"ABANDON t {ann}")
    do("ABANDON t bob")
    reads = sum(line.startswith("SAW") for line in itertools.islice(history(), taken))
    await_reply("STATUS t", f"DONE checked={reads} violations={reads}")


def the_silent_client_can_still_catch_up():
    do("CREATE t ann bob")
    report("t", "ann", writes())
    blank_reads = [line for i in range(5000) for line in [f"READ 10 {i} 0", f"SAW 10 {i} -"]]
    assert report("t", "bob", blank_reads + ["END"]) == 10_001
    do("ABANDON t ann")
    await_reply("STATUS t", "DONE checked=5000 violations=0")


def a_survey_that_does_not_fit_is_refused_until_there_is_room():
    do("CREATE t ann")
    do("PULL t p 1000000")
    assert report("t", "ann", itertools.islice(writes(), 300_000)) == 300_000
    do("ABANDON t ann")
    answer = "p time=1000000 damaged=0 survived=0 unknown=0 unread=1000"
    await_reply("PULLS t", answer)

    do("CREATE hog ann")
    report("hog", "ann", writes())
    assert ask("PULLS t") == ["ERR down the collector's memory is nearly full"]
    do("DROP hog")
    await_reply("PULLS t", answer)


with running_collector("64M"):
    dropping_a_run_makes_room_for_one_that_is_stuck()
for name in ["ann", "a" * 24]:
    for history in [writes, lambda: stale_reads(name)]:
        with running_collector("64M"):
            a_run_that_filled_the_collector_gets_its_verdicts(name, history)
with running_collector("64M"):
    the_silent_client_can_still_catch_up()
with running_collector("64M"):
    a_survey_that_does_not_fit_is_refused_until_there_is_room()
