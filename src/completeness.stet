// Proves that a read of a value that had definitely been replaced doesn't get through. Each
// operation that's checked is accepted or accused, and the lemmas show what can't be
// accepted. This doesn't use the rules in violation.stet. Nothing here runs.
import ./history { Operation, OperationId, Time }
import ./state { RunId, State }
import ./timing
import ./validity { is_dropped, is_valid }

// While its run exists, an operation stays in the queue until it has been dealt with.
pub spec fn skips_nothing(before: State, after: State) -> Bool {
  every key: (RunId, Time, OperationId) {
    if before.queue.row(key) is some(operation)
        and after.queue.row(key) != some(operation)
        and not is_dropped(before, key.0) {
      is_dealt_with(after, key.0, operation)
    }
  }
}

pub spec fn is_dealt_with(state: State, run: RunId, operation: Operation) -> Bool {
  is_accepted(state, run, operation) or is_accused(state, run, operation)
}

// What was accepted stays so, and counts against every later read.
pub spec fn keeps_accepted(before: State, after: State) -> Bool {
  every run: RunId {
    every operation: Operation {
      if is_accepted(before, run, operation) and not is_dropped(before, run) {
        is_accepted(after, run, operation)
      }
    }
  }
}

// Whether what's known to have landed takes in all that the operation shows.
pub spec fn is_accepted(state: State, run: RunId, operation: Operation) -> Bool {
  match operation.shows() {
    some(:tag(tag)) => state.landed.row((run, tag)) is some(row)
      and row.write.block == operation.block
      and row.landed_by() <= operation.end
      and row.held_until() >= operation.start
    some(:blank) => timing.is_closed(state, run, operation.start)
      and every key: (RunId, OperationId) {
        if key.0 == run
            and state.landed.row(key) is some(row)
            and row.write.block == operation.block {
          row.landed_by() >= operation.start
        }
      }
    some(:garbage(_)) | none => false
  }
}

spec fn is_accused(state: State, run: RunId, read: Operation) -> Bool {
  any number: Size {
    state.violations.row((run, number)) is some(found) and found.read == read
  }
}

// Whether it saw a tag that an abandoned client may have written without reporting it.
pub spec fn saw_unreported(state: State, run: RunId, read: Operation) -> Bool {
  read.outcome is :saw(:tag(tag))
    and state.clients.row((run, tag.client)) is some(writer)
    and writer.status is :abandoned
    and writer.time <= read.end
    and not (writer.last_started is some(last) and tag.number <= last)
}

pub proof fn acknowledged_write_is_accepted(state: State, run: RunId, write: Operation) {
  require write.outcome is :written, is_dealt_with(state, run, write)

  claim is_accepted(state, run, write)
}

// Once a block has shown one value and then another, the first is never accepted again. The
// operations that showed them may be acknowledged writes, or reads of writes that timed out.
pub proof fn stale_read_is_not_accepted(
  state: State,
  run: RunId,
  older: Operation,
  newer: Operation,
  read: Operation,
) {
  require is_valid(state), not is_dropped(state, run)
  require is_accepted(state, run, older), is_accepted(state, run, newer)
  require older.block == read.block, newer.block == read.block
  require older.end < newer.start, newer.end < read.start

  claim if read.shows() == older.shows() and newer.shows() != older.shows() {
    not is_accepted(state, run, read)
  }
}

pub proof fn vanished_write_is_not_accepted(
  state: State,
  run: RunId,
  earlier: Operation,
  read: Operation,
) {
  require is_accepted(state, run, earlier), earlier.shows() is some(:tag(_))
  require earlier.block == read.block, earlier.end < read.start

  claim if read.outcome is :saw(:blank) { not is_accepted(state, run, read) }
}

pub proof fn impossible_value_is_not_accepted(state: State, run: RunId, read: Operation) {
  require is_valid(state), not is_dropped(state, run), is_accepted(state, run, read)

  claim read.outcome is not :saw(:garbage(_))
  claim if read.outcome is :saw(:tag(tag)) and not saw_unreported(state, run, read) {
    state.writes.row((run, tag)) is some(write)
      and write.block == read.block
      and write.start <= read.end
      and write.outcome is :written | :write_timed_out
  }
}

// This holds even if the tag's write was never reported.
pub proof fn tag_is_accepted_in_one_block(
  state: State,
  run: RunId,
  one: Operation,
  other: Operation,
) {
  require is_accepted(state, run, one), is_accepted(state, run, other)

  claim if one.shows() is some(:tag(_)) and one.shows() == other.shows() {
    one.block == other.block
  }
}
