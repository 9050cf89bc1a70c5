# Notes

## Open questions
- **Who chooses a tag?** If any client could use any tag, two could use the same one, and refusing
  the second to arrive would make verdicts depend on arrival. So a tag is the client's name and its
  number for the operation, as in `ann:17`, which no other client can use.
- **What's on a block before a run?** It's taken to be blank. A tag left by an earlier run would be
  mistaken for this run's, so blank the blocks first.
- **Where does "stale" end and "vanished" begin?** Reading an older tag is stale. Reading a blank
  block after a write has taken effect is a vanished write.
- **What if a client never comes back?** The run waits for it until an engineer abandons it. A
  timeout would make verdicts depend on the network.
- **Who may connect?** The spec has no users, so anyone who can reach the port may do anything.

## Rules that must always hold
1. Storage that works is never accused. Reading a write that timed out is never a violation in
   itself, however late it shows up.
2. No bad read gets through. If no order of the operations explains what was read, there's a
   violation.
3. The few operations that come with a violation prove it by themselves.
4. No read is judged until every client has reported past the moment that it ended.
5. No verdict depends on which client's reports arrived first, and none is ever changed.
6. A report that was acknowledged is never lost or counted twice, whatever happens to the
   connection or the collector.
