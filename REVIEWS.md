# Reviews

## 2027-01-07, at 7d27e33

One bug, which is of speed. No wrong verdict, lost report or panic was seen.

### Bug: the same test takes minutes the second time that it's run

**Input.** On a new collector, `CREATE a ann`, and send this history of working storage. It writes
and reads back 16 blocks that are 2^40 apart, as when a block's number is a byte offset at each TiB,
or has a volume's number in its top bits. Then `CREATE b ann`, and send the same history to `b`.

```python
for i in range(100_000):
    block, t = (i % 16) << 40, 4 * i
    print(f"WRITE {t} {2*i} {block}\nWROTE {t+1} {2*i}")
    print(f"READ {t+2} {2*i+1} {block}\nSAW {t+3} {2*i+1} ann:{2*i}")
print("END")
```

**Right answer.** Both runs reach `DONE checked=100000 violations=0` in about five seconds. README.md
allows any block up to 2^63 - 1 and any clock, and gives 50,000 operations a second. No operations
overlap, and run `a` is done before `b` begins.

**What it did.** Run `a` took 4.6 s and run `b` took 268 s, of which 172 s went by before its last
report was acknowledged. The verdicts were right. With 25,000 rounds the times were 1.9 s and 15.6 s,
so it grows faster than the history does. A run of 25,000 rounds after one of 100,000 took 152 s.

The second run was as fast as the first when the blocks were 2^30 apart, when its times all came
after the first run's, or when the earlier runs had been dropped.

### For the owner to decide

Each of these is a gap that README.md or NOTES.md names. Each was tried, and could hurt a user.

1. **Should `ADD` be able to get `ERR too_late`?** This is the open question in NOTES.md. Ann reports
   `READ 130 1 7` / `SAW 140 1 cy:1` / `END`, and then `ADD t cy 100` is refused, so the read stays
   `impossible`. Had the `ADD` arrived first, it would have been taken, and cy could have reported
   the write.
2. **Should `LOSSES` name the last write that a block lost?** With `ann:1`, `ann:2` and `ann:3`
   acknowledged in turn on a block that's then read blank, it lists only `ann:1`. That write had
   been overwritten, and the data that the block should hold, `ann:3`, appears nowhere.
3. **Should `LOSSES` mark a write that nobody reported?** Bob is abandoned without ever joining. Ann
   writes `ann:1`, reads a corrupt `bob:999`, and then reads `ann:1` again. The corrupt read is
   `unjudged`, the right one is called stale, and `LOSSES` lists `bob:999` like any lost write. Only
   `WATCH` says `UNREPORTED`.
4. **Should a tag name its run?** If the blocks aren't blanked, an earlier run's `ann:5` is called
   `impossible`. Worse, a repeat of the same test puts the same tags in the same blocks, so a write
   that's lost can read back as right. NOTES.md warns of old tags, but README.md says only that
   blocks are taken to be blank.
5. **Should a client be kept out of a new run with its old run's name?** After `DROP` and `CREATE`,
   it's told `OK 0`, and the old reports that it resends are taken without warning.
6. **Should a loss be listed after a pull that may not have caused it?** A write at 20, pulls at 100
   and 200, and a blank read at 210 give `after=p2`, and `damaged=0 unknown=1` for `p1`.
7. **Should one hung write hold up every block?** While a write that has been read stays open, a
   later garbage read of another block isn't reported. The summary does say `waiting_for`.
8. **Should a run that fills the collector still get `PULLS`?** With `STET_MEMORY=128M`, one that took
   720,000 writes was checked to the end, but `PULLS` got `ERR down`. With no other run to drop,
   the only way out is a restart with more memory.

### What else was tried

- About 35,000 small random runs through the built program, against a new model that tries every
  order. They had ties, failed, timed-out and open operations, abandoned and added clients, pulls
  and `kill -9`. The accused reads, the counts, `PULLS` and `UNREAD` all matched. Each was sent again
  in another order with its `ADD`s late, and gave the same `WATCH` and `LOSSES` unless one was refused.
- 0 and 2^63 - 1 as times, numbers and blocks; odd names; CR LF; empty, long and cut-off lines; 3 MB
  sent behind a refused report; a watched run dropped and created again; five minutes of silence.
- A million operations on one block, with 10,000 open at once or 20,000 on each tick of the clock, in
  under 30 s. A million beside 9,999 idle runs took 55 s. 1,000 clients at once with 100 watchers,
  and 200 `PULLS` at once.
- Filling 128 MB with eight kinds of history, and then restarting, adding, abandoning and dropping.
- A second collector on the same data through a link, and a data file damaged or cut short. These
  are refused, except that a log cut short after a kill is taken as torn, with a warning.
- `ADD` on a run that the build before `ADD` had saved.

## 2027-01-07, second review, at 4a4a582

Three more bugs: a standstill, a missed violation in a run from an early build, and one of speed. The
code hasn't changed since the first review. No panic or lost report was seen, and no wrong verdict
in a run that this build checked from the start.

### Bug 1: a client that was cut off comes back, and the collector stays stuck

**Input.** With `STET_MEMORY=128M`, `CREATE a ann bob` and `CREATE b cy`. Bob is cut off, and sends
nothing. Ann streams the reports below until she gets `ERR down`, and then Cy starts on the same
ones in run `b`. After each `ERR down`, they wait a second, join again and resume. Three minutes
later Bob is back, and sends `JOIN a bob` / `END`.

```python
for i in itertools.count():
    print(f"WRITE {2*i + 10} {i} {i % 1000}\nWROTE {2*i + 11} {i}")
```

**Right answer.** Bob gets `OK 1`, Ann's backlog is checked, and both runs go on. NOTES.md says that
the others have to keep their reports "until it's back or abandoned". There's room for them: after
`ABANDON a bob`, Ann and Cy each went on from about 250,000 reports to over 750,000.

**What it did.** Bob's `END` got `ERR down the collector's memory is nearly full` on all 240 tries
over four minutes, while the process held 34 MB. Ann and Cy got no further, and a new run's first
report was refused too. With 512M, and tries five times a second, Bob was refused for as long, at
107 MB. Without run `b`, he's taken at once.

It took an engineer to end it. `ABANDON` did, but that gives up whatever Bob had to report. So did
stopping Ann and Cy, and restarting the collector.

### Bug 2: in a run from an early build, a lost write is neither listed as unread nor caught

**Input.** On the build at cff57a4, `CREATE t ann bob`. Ann reports `READ 10 1 7` / `SAW 20 1 bob:1` /
`END`, and then `ABANDON t bob` gives `DONE checked=0 violations=0 unjudged=1`. Start today's build
on that data, and send `PULL t p1 100`, `PULLS t`, `UNREAD t p1` and `ADD t cy 200`. Cy reports
`READ 200 1 7` / `SAW 210 1 -` / `END`.

**Right answer.** The pull has `unread=1`, `UNREAD` lists block 7, and Cy's read is `vanished`. An
`unjudged` read is a good one, so `bob:1` is an old write (rule 7), and no order explains a blank
after it (rule 2). Both tickets say that their commands work on runs saved earlier. These are the
answers when the run is begun on today's build, or on the one at 3e80767.

**What it did.** All four of the pull's counts were 0, `UNREAD` gave `OK 0`, and the run ended
`DONE checked=1 violations=0 unjudged=1`, with no warning. This matters only if somebody still holds
a run with `unjudged` reads from a build that early.

### Bug 3: 64,000 operations that hang on one block take over four minutes to check

**Input.** Sixteen clients keep issuing operations on one block through a 30-second outage. All are
answered when it ends, and the reads return what the block held before it. `CREATE t ann` with `c0`
to `c15` as well. Ann reports `WRITE 0 1 7` / `WROTE 1 1` / `END`, and each of the others reports:

```python
for q in range(4000):
    print(f"WRITE {10 + q} {q} 7" if q % 2 else f"READ {10 + q} {q} 7")
for q in range(4000):
    print(f"WROTE {30000 + q} {q}" if q % 2 else f"SAW {30000 + q} {q} ann:1")
print("END")
```

**Right answer.** `DONE checked=32000 violations=0` in a second or two. README.md gives 50,000
operations a second, and NOTES.md lets each client have 10,000 open.

**What it did.** It gave that verdict after 264 s. With 1,000 operations for each client it took
15 s, and with 2,000 it took 75 s. 1,000 clients with 64 open each weren't done after 200 s. When
the reads saw the write issued just before them, in place of `ann:1`, the same 64,000 took 1.3 s.

### For the owner to decide

These follow from rules that NOTES.md gives, and are numbered on from the first review's.

9. **Should one hung write be able to stop a run for good?** Ann, the only client, opens a write,
   reads its tag, makes 200,000 other writes, and then reports that the first timed out. With 128M
   she gets `ERR down` about three quarters of the way through, at 18 MB, and so can never send the
   outcome that the run is waiting for. Retrying for 90 s, with a restart, didn't get her there. If
   the read sees a blank, the same history is taken at once. This is item 7 at its worst.
10. **Should one run's silent client be able to stop the other runs?** In bug 1, before Bob was back,
    run `b` was refused after 130,000 writes though it was waiting for nobody. Alone it takes
    720,000. NOTES.md says that "the others" get `ERR down`, but not that this reaches other runs,
    and the error doesn't say which run to abandon or drop.

### What else was tried

- Four million writes with the longest names, then `ADD` and two million lost blocks. `LOSSES`,
  `PULLS`, `UNREAD` and `WATCH` each gave the right count in under 10 s, and a restart took 28 s.
- 1.2 million operations through nine `SIGTERM`s and `SIGKILL`s and five rewrites of the log. No
  acknowledged report was lost, and a watcher that resumed each time got every violation once.
- A disk that refuses writes and then recovers, by a limit on the size of files.
- 400 random runs, half of them unfinished, saved by each of three early builds and carried on by
  today's, with `ADD` and pulls. All matched runs begun on today's build, but for one with
  `unjudged` reads, on the two earliest builds.
- Up to 100 clients retrying against a full collector in one run, with and without one cut off. All
  their reports were taken in the end.
- 120 `PULLS` and `UNREAD`, 40 at a time, beside a reporting client in 256M. While four engineers
  left large replies unread, further `UNREAD`s got `ERR down`, but reports were still taken.
- A client that waits for each reply, beside 1,000 stalled runs, 100 stalled runs of 1,000 clients,
  or 9,990 idle ones. It's 8 to 16 times slower than on an empty collector.
- Names such as `GET`, `END` and `..`, and abandoning a client with 10,000 open writes.
