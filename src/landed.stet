// What's known about a write that has definitely taken effect. However many operations have shown
// its tag, two of them say all that matters about when it was on its block.
import server/store
import ./history { Operation, Time }

pub type Landed {
  pub readonly write: Operation,
  pub readonly first: Operation,  // the one that ended first
  pub readonly last: Operation,   // the one that started last
}
  // A write that timed out doesn't show its own tag, so it counts only once a read has seen it.
  claim confirms(@first, @write) and confirms(@last, @write)

pub Landed is store.Row, Equal

// Whether `witness` shows that `write` took effect. An acknowledged write is its own witness.
pub fn confirms(witness: Operation, write: Operation) -> Bool {
  write.is_write() and witness.block == write.block and witness.shows() == some(:tag(write.id))
}

pub fn Landed.new(write: Operation, witness: Operation) -> Landed {
  require confirms(witness, write)

  Landed { write, first: witness, last: witness }
}

// Witnesses mostly come in the order that they ended. But a client that's added to a run may read a
// write that has already been checked, and finish first.
pub fn Landed.add_witness(edit self, witness: Operation) {
  require confirms(witness, @write)
  claim @landed_by() == min(old @landed_by(), witness.end)
  claim @held_until() == max(old @held_until(), witness.start)

  if (witness.end, witness.id) < (@first.end, @first.id) { @first = witness }
  if witness.start > @last.start { @last = witness }
}

// The write took effect at this time or earlier.
pub fn Landed.landed_by(self) -> Time { @first.end }

// The tag was on the block at this time or later.
pub fn Landed.held_until(self) -> Time { max(@write.start, @last.start) }

// Whether the tag was still there after the write had landed. No other was in between, so a block's
// lasting tags follow one another. Any number of its brief ones may overlap.
pub fn Landed.is_lasting(self) -> Bool { @held_until() > @landed_by() }
