# Notes

## Rules that must always hold
1. Storage that works is never accused. Reading a write that timed out is never a violation in
   itself, however late it shows up.
2. No bad read gets through. If no order of the operations explains what was read, there's a
   violation. An abandoned client is allowed any write that it could have gone on to report, and
   reads of that write are checked like reads of one that timed out.
   - *Limit:* `unjudged` reads that an early build counted are forgotten, so a loss that only they
     could show isn't reported. Such a run is `too_old`, unless it counted more of them under a
     build from d6c1f41 to 4a4a582. Then it can't be told from a sound run, and gets no warning.
3. The few operations that come with a violation prove it by themselves.
4. No read is judged until every client has reported past the moment that it ended.
5. No verdict depends on which client's reports arrived first, and none is ever changed. Nor does
   one depend on how long after its last accepted report a client was abandoned.
6. A report that was acknowledged is never lost or counted twice, whatever happens to the
   connection or the collector.
7. A block counts as having survived a pull only if a good read that began after the pull saw an
   old write there. Every block with an old write is counted exactly once, apart from what's
   forgotten under rule 2.
8. Pulls change no verdict, and a finished run's answers don't depend on when its pulls or reports
   arrived.
9. A pull or an `ADD` that was acknowledged survives a crash.
10. A run never loses a client, and `ADD` changes none that it already has.
11. The reports that a run's backlog is waiting for are never shut out by that backlog, or by another
    run's reports.
    - *Limit:* rule 12 comes first. A client with more to catch up on than fits in its part of the
      reserve is refused, until checking or a `DROP` frees more.
12. A full collector can still check all that it has acknowledged.
    - *Limit:* memory may run out if a read's evidence has much longer names than the read itself.
      That run then pauses until another is dropped, or the collector is restarted with more.

## Other rules
- A tag that an earlier run left on a block is mistaken for this run's, so blank the blocks first.
- A run waits for a silent client until an engineer abandons it. There's no timeout, which would
  make verdicts depend on the network.
- One operation is before another only if it ended strictly before the other started. A client is
  past a moment only once it has reported a later time, or has ended or been abandoned.
- Reads are judged in the order that they ended, and ties go by client name and then by number. If
  two reads contradict each other, the later in that order is accused.
- An accused read is never evidence against another. Each bad read is a violation of its own, even
  if one lost write caused many.
- A read of a write that is still open waits for that write's outcome, and so do the run's later
  reads, on every block.
- A read that saw a tag before its write began lists only itself as evidence, since that write may
  not have been reported yet.
- A read that failed or timed out is ignored, and isn't counted as checked.
- An operation has one outcome. An acknowledgment that comes after `TIMEOUT` is refused.
- An abandoned client's open operations have timed out, and its later reports are refused.
- Once a client has joined, a `JOIN` or a report for it is refused on any connection that the
  collector accepted earlier.
- A client that reconnects after `DROP` and `CREATE` joins the new run, and is told `OK 0`. If it
  resends its old reports, they're taken.
- Anyone who can reach the port may do anything.
- A refused report changes nothing, and those before it are kept.
- There can be 10,000 runs, 1,000 clients in a run and 10,000 open operations for each client. A
  line can have 64 KiB. A connection that's silent for five minutes is closed, unless it's watching,
  and so is one that takes over 30 seconds to finish a line.
- `ERR down` has three causes. Checking, watching, `ABANDON` and `DROP` go on when memory is short.
  - The collector is *full*: what's left of its memory is needed to check the reports that it has
    taken, or is the reserve for catching up. This refuses only reports, but in every run, so one
    client that's cut off eventually stops the others. `CREATE`, `PULL`, `ADD` and `JOIN` still work.
  - A change can't be saved, because the disk fails or is full, or memory is *exhausted*, with even
    what a full collector keeps free used up. Only this refuses `CREATE`, `PULL`, `ADD` and `JOIN`.
    Reports that got no reply may have been saved, and joining again says how many.
  - The answer to `LOSSES`, `PULLS` or `UNREAD` doesn't fit in the memory that's left. They work
    again once another run is dropped, or the collector is restarted with more.
- A client may use the reserve until it's past the backlog that its run had when it began to. The
  more it takes, the more it has to leave for other runs, and, unless it's the furthest behind,
  for its own run's other clients. What it took is forgotten once that much has been freed.
- A violation is on the block that its accused read was of, even if the value belongs in another.
- A write that was never reported is old for a pull, or not, by the `unjudged` reads that saw it.
- A pull can be moved even when its run has 1,000. A 1,001st at another pull's time gets
  `ERR same_time`.
- Each reply to `LOSSES`, `PULLS` or `UNREAD` describes the run at one moment. A pull's counts can
  still change once it's no longer pending, as later operations are checked or pulls are recorded.
- `ADD` gets `ERR too_late` if a read that ended at or after its time has been judged, and it has
  no other reason to be refused. Other clients' times, checked writes and pulls don't stand in its
  way.
- Builds without `ADD` didn't save where a run's last judged read ended. If such a run has judged
  any, then until it judges another, `ADD` takes that to be the latest moment that it can have been.
- `ERR too_old` comes before any other reason to refuse `ADD` or `UNREAD`, and is for good.
- A pull at or after a newcomer's time is pending again until the newcomer is past it. Writes that
  were checked before the `ADD` stay checked.
