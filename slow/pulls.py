#!/usr/bin/env python3
"""Gives the built collector a million writes and 1,000 pulls, kills it, and expects exact answers
about the pulls within ten seconds each. To try other shapes, set BLOCKS and READS. This takes over
a minute, so the gate doesn't run it. Run it in an empty folder, with PROGRAM and PORT set."""
import os
import sys
import time
from concurrent.futures import ThreadPoolExecutor
from pathlib import Path

sys.dont_write_bytecode = True
sys.path.insert(0, str(Path(__file__).resolve().parent.parent / "test"))
from collector import ask, do, report_all, running_collector

WRITES, PULLS = 1_000_000, 1_000
BLOCKS = int(os.environ.get("BLOCKS", WRITES))
READS = int(os.environ.get("READS", 20_000))  # of the first blocks, which turn out to be blank
WRITES_PER_PULL = WRITES // PULLS


def block_of(write):
    """The blocks are far apart, and aren't written in order."""
    return write % BLOCKS * 0x9E3779B97F4A7C15 % 2**63


def pull_time(pull):
    return 4 * WRITES_PER_PULL * (pull + 1) - 1


def reports():
    for i in range(WRITES):
        yield from [f"WRITE {4 * i} {i} {block_of(i)}", f"WROTE {4 * i + 1} {i}"]
    for i in range(WRITES, WRITES + READS):
        yield from [f"READ {4 * i} {i} {block_of(i - WRITES)}", f"SAW {4 * i + 1} {i} -"]
    yield "END"


def expected_line(pull):
    """Each block's last write is among the last BLOCKS, and the reads come after the last pull."""
    written = WRITES_PER_PULL * (pull + 1)
    old = min(written, BLOCKS)
    unread = max(0, written - (WRITES - BLOCKS) - READS)
    damaged = READS if pull == PULLS - 1 else 0
    counts = f"damaged={damaged} survived=0 unknown={old - unread - damaged} unread={unread}"
    return f"p{pull} time={pull_time(pull)} {counts}"


def timed_ask(command):
    """Returns the lines of the reply, and how long it took."""
    began = time.monotonic()
    return ask(command), time.monotonic() - began


def expect(command, lines):
    """Meanwhile, other connections have to be served."""
    with ThreadPoolExecutor(1) as pool:
        answer, longest_wait = pool.submit(timed_ask, command), 0
        while not answer.done():
            longest_wait = max(longest_wait, timed_ask("RUNS")[1])
            time.sleep(0.01)
    reply, seconds = answer.result()
    print(f"{command} took {seconds:.2f} s, and held up others for at most {longest_wait:.2f} s")
    assert reply == [f"OK {len(lines)}"] + lines, reply[:5]
    assert seconds < 10 and longest_wait < 1


def main():
    assert WRITES % BLOCKS == 0 and READS <= BLOCKS
    with running_collector() as collector:
        do("CREATE t ann")
        report_all("t", "ann", reports())
        summary = ask(f"WATCH t {READS}")[-1]
        assert summary == f"DONE checked={READS} violations={READS}", summary
        do(*(f"PULL t p{pull} {pull_time(pull)}" for pull in reversed(range(PULLS))))
        collector.kill_and_restart()

        last = f"p{PULLS - 1}"
        expect("PULLS t", [summary] + [expected_line(pull) for pull in range(PULLS)])
        expect(f"UNREAD t {last}", [str(b) for b in sorted(map(block_of, range(READS, BLOCKS)))])
        loss = "ann:{} block={} violations=1 first={} after=" + last
        expect("LOSSES t", [loss.format(i, block_of(i), i + 1) for i in range(READS)])


main()
