# Notes

## Rules that must always hold
1. Storage that works is never accused. Reading a write that timed out is never a violation in
   itself, however late it shows up.
2. No bad read gets through. If no order of the operations explains what was read, there's a
   violation. An abandoned client is allowed any write that it could have gone on to report, and
   reads of that write are checked like reads of one that timed out.
   - *Limit:* `unjudged` reads that an early build counted are forgotten, so a loss that only they
     could show isn't reported. Such a run is `too_old`, unless it counted more of them under a
     build from d6c1f41 to 4a4a582. Then it can't be told from a sound run, and gets no warning.
3. The few operations that come with a violation prove it by themselves.
4. No read is judged until every client has reported past the moment that it ended.
5. No verdict depends on which client's reports arrived first, and none is ever changed. Nor does
   one depend on how long after its last accepted report a client was abandoned.
6. A report, a pull or an `ADD` that was acknowledged is never lost, and no report is counted twice,
   whatever happens to the connection or the collector.
7. A block counts as having survived a pull only if a good read that began after the pull saw an
   old write there. Every block with an old write is counted exactly once, apart from what's
   forgotten under rule 2.
8. Pulls change no verdict, and a finished run's answers don't depend on when its pulls or reports
   arrived.
9. A run never loses a client, and `ADD` changes none that it already has.
10. The reports that a run's backlog is waiting for are never shut out by that backlog, or by another
    run's reports.
    - *Limit:* rule 11 comes first. A client with more to catch up on than fits in its part of the
      reserve is refused, until checking or a `DROP` frees more.
11. A full collector can still check all that it has acknowledged.
    - *Limit:* memory may run out if a read's evidence has much longer names than the read itself.
      That run then pauses until another is dropped, or the collector is restarted with more.

## Other rules

### Verdicts
- One operation is before another only if it ended strictly before the other started.
- Reads are judged in the order that they ended. Ties go by the bytes of the client's name, and then
  by number. If two reads contradict each other, the later in that order is accused.
- An accused read is never evidence against another. Each bad read is a violation of its own, even
  if one lost write caused many.
- A read of a write that is still open waits for that write's outcome, and so do the run's later
  reads, on every block.
- A read that saw a tag before its write began lists only itself as evidence, since that write may
  not have been reported yet.
- A read that failed or timed out is ignored, and isn't counted as checked.

### Clients and connections
- A run waits for a silent client until an engineer abandons it. There's no timeout, which would
  make verdicts depend on the network.
- An operation has one outcome. An acknowledgment that comes after `TIMEOUT` is refused.
- When a report is refused, those that came before it are kept.
- Once a client has joined, a `JOIN` or a report for it is refused on any connection that the
  collector accepted earlier.
- There can be 10,000 runs, and each client can have 10,000 open operations.
- A line can have 64 KiB. A connection that takes over 30 seconds to finish one is closed, and so is
  one that's silent for five minutes, unless it's watching.

### Memory
- `ERR down` has three causes. Checking, watching, `ABANDON` and `DROP` go on when memory is short.
  - The collector is *full*, as README.md defines that. This refuses only reports, but in every run,
    so one client that's cut off eventually stops the others. `CREATE`, `PULL`, `ADD` and `JOIN`
    still work.
  - A change can't be saved, because the disk fails or has no space, or because memory is
    *exhausted*, with even what a full collector keeps free used up. Only this refuses `CREATE`,
    `PULL`, `ADD` and `JOIN`. Reports that got no reply may have been saved, and joining again says
    how many.
  - The answer to `LOSSES`, `PULLS` or `UNREAD` doesn't fit in the memory that's left. They work
    again once another run is dropped, or the collector is restarted with more.
- A client may use the reserve until it's past the backlog that its run had when it began to. The
  more it takes, the more it has to leave for other runs, and, unless it's the furthest behind,
  for its own run's other clients. What it took is forgotten once that much has been freed.

### Pulls
- A violation is on the block that its accused read was of, even if the value belongs in another.
- A run that can have no more pulls can still move one. A new one at another's time gets
  `ERR same_time`, and not `ERR too_many`.
- Each reply to `LOSSES`, `PULLS` or `UNREAD` describes the run at one moment. A pull's counts can
  still change once it's no longer pending, as later operations are checked or pulls are recorded.
- A pull at or after a newcomer's time is pending again until the newcomer is past it.
