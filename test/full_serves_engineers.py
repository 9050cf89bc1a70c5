#!/usr/bin/env python3
"""Fills the built collector, and expects an engineer to be able to work with it and make room."""
import itertools
import sys

sys.dont_write_bytecode = True
from collector import Client, ask, await_reply, do, report, report_all, running_collector
from collector import send_until_stuck, stale_reads, writes


def commands_are_still_taken_once_reports_are_refused():
    do("CREATE t ann bob")
    send_until_stuck(Client("t", "ann", writes()))
    do("PULL t p 5", "ADD t cy 5", "CREATE u dee")
    assert ask("JOIN u dee", "TICK 1") == ["OK 0", "OK 1"]


def dropping_a_run_makes_room_for_one_that_is_stuck():
    ann = "a" * 63  # The longest names make the largest violations.
    do(f"CREATE stuck {ann} bob")
    report_all("stuck", ann, itertools.islice(stale_reads(ann), 40_004))
    do("CREATE hog ann bob")
    report("hog", "ann", writes())

    do(f"ABANDON stuck {ann}")
    do("ABANDON stuck bob")
    do("DROP hog")
    await_reply("STATUS stuck", "DONE checked=20000 violations=20000")
    await_reply("CREATE next ann", "OK")  # The dropped run is removed in the background.


def a_survey_that_does_not_fit_is_refused_until_there_is_room():
    do("CREATE t ann")
    do("PULL t p 1000000")
    report_all("t", "ann", itertools.islice(writes(), 300_000))
    do("ABANDON t ann")
    answer = "p time=1000000 damaged=0 survived=0 unknown=0 unread=1000"
    await_reply("PULLS t", answer)

    do("CREATE hog ann")
    report("hog", "ann", writes())
    assert ask("PULLS t") == ["ERR down the collector's memory is nearly full"]
    do("DROP hog")
    await_reply("PULLS t", answer)


with running_collector("128M"):
    commands_are_still_taken_once_reports_are_refused()
with running_collector("64M"):
    dropping_a_run_makes_room_for_one_that_is_stuck()
with running_collector("64M"):
    a_survey_that_does_not_fit_is_refused_until_there_is_room()
