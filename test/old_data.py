#!/usr/bin/env python3
"""Starts the built collector on data that earlier builds saved. Each archive in saved_by/ is named
for its build's commit, and has the run that `begin_run` makes."""
import sys
from pathlib import Path

sys.dont_write_bytecode = True
from collector import ask, await_reply, do, report_all, running_collector

ARCHIVES = Path(__file__).parent / "saved_by"
SUMMARY = "DONE checked=0 violations=0 unjudged=1"


def begin_run():
    do("CREATE t ann bob")
    report_all("t", "ann", ["READ 10 1 7", "SAW 20 1 bob:1", "END"])
    do("ABANDON t bob")
    await_reply("STATUS t", SUMMARY)


def expect_too_old(command):
    reply = ask(command)
    assert reply[0].startswith("ERR too_old "), f"{command}: {reply}"


def the_loss_is_caught():
    do("PULL t p1 100")
    assert ask("PULLS t")[2] == "p1 time=100 damaged=0 survived=0 unknown=0 unread=1"
    assert ask("UNREAD t p1") == ["OK 1", "7"]
    do("ADD t cy 200")
    report_all("t", "cy", ["READ 200 1 7", "SAW 210 1 -", "END"])
    assert ask("WATCH t")[1].startswith("VIOLATION 1 vanished operations=3 cy:1 ")


def too_old_comes_before_other_refusals():
    """In any other run, these would get client_exists, too_late and no_pull."""
    for command in ["ADD t ann 200", "ADD t cy 5", "UNREAD t nope"]:
        expect_too_old(command)


def the_run_is_too_old():
    do("PULL t p1 100")
    for command in ["PULLS t", "UNREAD t p1", "ADD t cy 200"]:
        expect_too_old(command)
    assert ask("STATUS t")[:2] == ["OK 3", SUMMARY]
    assert ask("WATCH t") == ["OK", SUMMARY]
    assert ask("LOSSES t") == ["OK 0"]
    do("DROP t")


with running_collector("64M", ARCHIVES / "3e80767.tar.gz"):
    the_loss_is_caught()
with running_collector("64M", ARCHIVES / "cff57a4.tar.gz") as collector:
    too_old_comes_before_other_refusals()
    collector.kill_and_restart()
    too_old_comes_before_other_refusals()
with running_collector("64M", ARCHIVES / "cff57a4.tar.gz"):
    the_run_is_too_old()
    begin_run()
    the_loss_is_caught()
