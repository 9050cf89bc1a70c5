// The rules that convict a read. Two operations are in a known order only if one ended strictly
// before the other started, so a tie on the clock goes in the storage's favor.
import server/store
import ./history { Operation }
import ./landed { Landed }

pub type Reason =
  | never_written  // No write of the value had begun when the read ended.
  | wrong_block(write: Operation)  // The value was written to another block.
  | two_blocks(seen: Landed)  // Its write wasn't reported, but it was seen in another block.
  | failed_write(write: Operation)  // The value's write was reported to have failed.
  | vanished(lost: Landed)  // The block was blank after a write had taken effect.
  | stale(seen: Landed, newer: Landed)  // The value had been replaced.

pub type Violation { pub readonly read: Operation, pub readonly reason: Reason }
  claim convicts(@reason, @read)

pub Violation is store.Row, Equal

fn convicts(reason: Reason, read: Operation) -> Bool {
  :saw(value) = read.outcome else return false
  match reason {
    :never_written => value is not :blank
    :wrong_block(write) => is_source(write, read)
      and write.block != read.block
      and write.outcome is not :write_unreported
    :two_blocks(seen) => is_source(seen.write, read) and seen.write.block != read.block
    :failed_write(write) => is_source(write, read) and write.outcome is :write_failed
    :vanished(lost) => value is :blank and landed_before(lost, read)
    :stale(seen, newer) =>
      landed.confirms(read, seen.write) and landed_before(newer, read) and replaces(newer, seen)
  }
}

fn is_source(write: Operation, read: Operation) -> Bool {
  write.is_write() and read.outcome == :saw(:tag(write.id))
}

fn landed_before(earlier: Landed, read: Operation) -> Bool {
  earlier.write.block == read.block and earlier.landed_by() < read.start
}

// A tag is written once and never comes back. So one that was on the block after another had
// landed is the later of the two, even if their writes overlapped.
fn replaces(newer: Landed, seen: Landed) -> Bool {
  newer.write.id != seen.write.id and newer.held_until() > seen.landed_by()
}

// Judges a read that didn't find its block blank. `write` is the reported one whose tag it saw.
pub fn impossible_value(read: Operation, write: Operation?) -> Violation? {
  require read.outcome is :saw(value) and value is not :blank
  require if write is some(source) {
    is_source(source, read) and source.outcome is not :write_unreported
  }

  // A write that timed out may be read, just as an acknowledged one may.
  claim (result is none)
    == (write is some(source)
      and source.block == read.block
      and source.start <= read.end
      and source.outcome is :written | :write_timed_out)

  // A write that began later may not have been reported yet, so it mustn't change the verdict.
  claim if write is none or (write is some(source) and source.start > read.end) {
    result is some(found) and found.read == read and found.reason is :never_written
  }

  source = write else return Violation { read, reason: :never_written }
  if source.start > read.end { return Violation { read, reason: :never_written } }
  if source.block != read.block { return Violation { read, reason: :wrong_block(source) } }
  if source.outcome is :write_failed { return Violation { read, reason: :failed_write(source) } }
  none
}

// Judges a read of a tag whose write wasn't reported, so that only other reads give its block.
pub fn second_block(read: Operation, seen: Landed) -> Violation? {
  require is_source(seen.write, read)

  if seen.write.block == read.block { none } else { Violation { read, reason: :two_blocks(seen) } }
}

// Whether the read saw `seen`, or else a blank, although `newer` had replaced that before it began.
pub spec fn is_overtaken(read: Operation, seen: Landed?, newer: Landed) -> Bool {
  if newer.write.block != read.block or newer.first.end >= read.start { return false }
  older = seen else return read.outcome is :saw(:blank)
  read.outcome == :saw(:tag(older.write.id))
    and older.write.block == read.block
    and older.write.id != newer.write.id
    and (older.first.end < newer.write.start or older.first.end < newer.last.start)
}

// Judges a read against one write that took effect. `seen` is none if the read found a blank.
pub fn missed_write(read: Operation, seen: Landed?, newer: Landed) -> Violation? {
  claim (result is not none) == is_overtaken(read, seen, newer)
  claim if result is some(found) {
    found.read == read
      and found.reason == if seen is some(older) { :stale(older, newer) } else { :vanished(newer) }
  }

  reason: Reason = if seen is some(older) { :stale(older, newer) } else { :vanished(newer) }
  if convicts(reason, read) { Violation { read, reason } } else { none }
}

// The operations that prove the violation, in the order that they started.
pub fn Violation.evidence(self) -> List<Operation> {
  claim result.size <= 6 and result.has(@read)

  var operations = List<Operation>()
  match @reason {
    :never_written => {}
    :wrong_block(write) | :failed_write(write) => operations.push(write)
    :two_blocks(landing) | :vanished(landing) => add_landing(edit operations, landing)
    :stale(seen, newer) => {
      add_landing(edit operations, seen)
      add_landing(edit operations, newer)
      is_order_shown = max(newer.write.start, newer.first.start) > seen.landed_by()
      if not is_order_shown { operations.push(newer.last) }
    }
  }

  operations.push(@read)
  operations.sorted_by(operation => operation.start)
}

fn add_landing(edit operations: List<Operation>, landing: Landed) {
  operations.push(landing.write)
  if landing.first != landing.write { operations.push(landing.first) }
}
