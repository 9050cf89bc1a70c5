# Reviews

## 2027-01-07, at 7d27e33

One bug, which is of speed. No wrong verdict, lost report or panic was seen.

### Bug: the same test takes minutes the second time that it's run

**Input.** On a new collector, `CREATE a ann`, and send this history of working storage. It writes
and reads back 16 blocks that are 2^40 apart, as when a block's number is a byte offset at each TiB,
or has a volume's number in its top bits. Then `CREATE b ann`, and send the same history to `b`.

```python
for i in range(100_000):
    block, t = (i % 16) << 40, 4 * i
    print(f"WRITE {t} {2*i} {block}\nWROTE {t+1} {2*i}")
    print(f"READ {t+2} {2*i+1} {block}\nSAW {t+3} {2*i+1} ann:{2*i}")
print("END")
```

**Right answer.** Both runs reach `DONE checked=100000 violations=0` in about five seconds. README.md
allows any block up to 2^63 - 1 and any clock, and gives 50,000 operations a second. No operations
overlap, and run `a` is done before `b` begins.

**What it did.** Run `a` took 4.6 s and run `b` took 268 s, of which 172 s went by before its last
report was acknowledged. The verdicts were right. With 25,000 rounds the times were 1.9 s and 15.6 s,
so it grows faster than the history does. A run of 25,000 rounds after one of 100,000 took 152 s.

The second run was as fast as the first when the blocks were 2^30 apart, when its times all came
after the first run's, or when the earlier runs had been dropped.

### For the owner to decide

Each of these is a gap that README.md or NOTES.md names. Each was tried, and could hurt a user.

1. **Should `ADD` be able to get `ERR too_late`?** This is the open question in NOTES.md. Ann reports
   `READ 130 1 7` / `SAW 140 1 cy:1` / `END`, and then `ADD t cy 100` is refused, so the read stays
   `impossible`. Had the `ADD` arrived first, it would have been taken, and cy could have reported
   the write.
2. **Should `LOSSES` name the last write that a block lost?** With `ann:1`, `ann:2` and `ann:3`
   acknowledged in turn on a block that's then read blank, it lists only `ann:1`. That write had
   been overwritten, and the data that the block should hold, `ann:3`, appears nowhere.
3. **Should `LOSSES` mark a write that nobody reported?** Bob is abandoned without ever joining. Ann
   writes `ann:1`, reads a corrupt `bob:999`, and then reads `ann:1` again. The corrupt read is
   `unjudged`, the right one is called stale, and `LOSSES` lists `bob:999` like any lost write. Only
   `WATCH` says `UNREPORTED`.
4. **Should a tag name its run?** If the blocks aren't blanked, an earlier run's `ann:5` is called
   `impossible`. Worse, a repeat of the same test puts the same tags in the same blocks, so a write
   that's lost can read back as right. NOTES.md warns of old tags, but README.md says only that
   blocks are taken to be blank.
5. **Should a client be kept out of a new run with its old run's name?** After `DROP` and `CREATE`,
   it's told `OK 0`, and the old reports that it resends are taken without warning.
6. **Should a loss be listed after a pull that may not have caused it?** A write at 20, pulls at 100
   and 200, and a blank read at 210 give `after=p2`, and `damaged=0 unknown=1` for `p1`.
7. **Should one hung write hold up every block?** While a write that has been read stays open, a
   later garbage read of another block isn't reported. The summary does say `waiting_for`.
8. **Should a run that fills the collector still get `PULLS`?** With `STET_MEMORY=128M`, one that took
   720,000 writes was checked to the end, but `PULLS` got `ERR down`. With no other run to drop,
   the only way out is a restart with more memory.

### What else was tried

- About 35,000 small random runs through the built program, against a new model that tries every
  order. They had ties, failed, timed-out and open operations, abandoned and added clients, pulls
  and `kill -9`. The accused reads, the counts, `PULLS` and `UNREAD` all matched. Each was sent again
  in another order with its `ADD`s late, and gave the same `WATCH` and `LOSSES` unless one was refused.
- 0 and 2^63 - 1 as times, numbers and blocks; odd names; CR LF; empty, long and cut-off lines; 3 MB
  sent behind a refused report; a watched run dropped and created again; five minutes of silence.
- A million operations on one block, with 10,000 open at once or 20,000 on each tick of the clock, in
  under 30 s. A million beside 9,999 idle runs took 55 s. 1,000 clients at once with 100 watchers,
  and 200 `PULLS` at once.
- Filling 128 MB with eight kinds of history, and then restarting, adding, abandoning and dropping.
- A second collector on the same data through a link, and a data file damaged or cut short. These
  are refused, except that a log cut short after a kill is taken as torn, with a warning.
- `ADD` on a run that the build before `ADD` had saved.
