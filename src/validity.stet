// What's true of the saved data at all times. A new collector starts out that way, and
// change_rules.stet has it proved that every change keeps it so. Nothing here runs.
import ./history { Name, Operation, OperationId, OperationNumber, Time }
import ./state { RunId, State }
import ./timing
import ./violation { Violation }

pub spec fn is_valid(state: State) -> Bool {
  has_sound_ids(state)
    and is_filed_right(state)
    and has_only_started_operations(state)
    and has_settled_reads(state)
    and has_grounded_violations(state)
    and has_grounded_landings(state)
    and every run: RunId { is_dropped(state, run) or has_no_contradiction(state, run) }
}

pub proof fn new_state_is_valid() { claim is_valid(State {}) }

// Each run has an id of its own, which no earlier run had.
spec fn has_sound_ids(state: State) -> Bool {
  (every name: Name {
    if state.runs.row(name) is some(run) {
      was_created(state, run.id) and not is_dropped(state, run.id)
    }
  })
    and (every one: Name {
      every other: Name {
        if state.runs.row(one) is some(a) and state.runs.row(other) is some(b) and a.id == b.id {
          one == other
        }
      }
    })
    and (every key: (RunId, Name) {
      if state.clients.row(key) is not none { was_created(state, key.0) }
    })
    and every run: RunId {
      if is_dropped(state, run) { was_created(state, run) }
    }
}

pub spec fn was_created(state: State, run: RunId) -> Bool { Int(run) <= state.runs_created }

pub spec fn is_dropped(state: State, run: RunId) -> Bool { state.dropped.row(run) is not none }

// Each operation is kept under its own id, and in the queue under its own end.
spec fn is_filed_right(state: State) -> Bool {
  (every key: (RunId, OperationId) {
    if state.writes.row(key) is some(write) {
      write.id == key.1 and write.outcome is :written | :write_failed | :write_timed_out
    }
  })
    and every key: (RunId, Time, OperationId) {
      if state.queue.row(key) is some(operation) {
        operation.end == key.1
          and operation.id == key.2
          and was_created(state, key.0)
          and (is_dropped(state, key.0) or is_on_record(state, key.0, operation))
      }
    }
}

// No operation on record has a number that its client could still use.
spec fn has_only_started_operations(state: State) -> Bool {
  (every key: (RunId, Name, OperationNumber) {
    if state.open.row(key) is not none { was_started(state, key.0, key.1, key.2) }
  })
    and every key: (RunId, OperationId) {
      if state.writes.row(key) is not none { was_started(state, key.0, key.1.client, key.1.number) }
    }
}

spec fn was_started(state: State, run: RunId, name: Name, number: OperationNumber) -> Bool {
  was_created(state, run)
    and if state.clients.row((run, name)) is some(client) {
      client.has_reached(number)
    } else {
      is_dropped(state, run)
    }
}

spec fn is_on_record(state: State, run: RunId, operation: Operation) -> Bool {
  if operation.is_write() { state.writes.row((run, operation.id)) == some(operation) }
}

// Every client, whenever it was added, is past all the reads that have been judged.
spec fn has_settled_reads(state: State) -> Bool {
  every run: RunId {
    if state.judged_through.row(run) is some(end) { is_settled(state, run, end) }
  }
}

spec fn has_grounded_violations(state: State) -> Bool {
  every key: (RunId, Size) {
    if state.violations.row(key) is some(found) {
      was_created(state, key.0)
        and (is_dropped(state, key.0)
          or (is_grounded(state, key.0, found) and timing.is_closed(state, key.0, found.read.end)))
    }
  }
}

// What a violation says about an impossible value agrees with all that has been reported, and with
// all that still could be.
pub spec fn is_grounded(state: State, run: RunId, found: Violation) -> Bool {
  match found.reason {
    :never_written => if found.read.outcome is :saw(:tag(tag)) {
      not may_have_begun(state, run, tag, found.read.end)
    } else {
      true
    }
    :wrong_block(write) | :failed_write(write) => state.writes.row((run, write.id)) == some(write)
    :two_blocks(seen) =>
      seen.write.outcome is :write_unreported and is_accounted_for(state, run, seen.write)
    :vanished(_) | :stale(_, _) => true
  }
}

// Whether this write may have begun by the moment. Either its client has said so, or that client
// hasn't ended and has reported nothing that rules it out.
pub spec fn may_have_begun(state: State, run: RunId, tag: OperationId, moment: Time) -> Bool {
  has_begun(state, run, tag, moment)
    or (state.clients.row((run, tag.client)) is some(writer)
      and writer.status is not :ended
      and writer.time <= moment
      and not (writer.last_started is some(last) and tag.number <= last))
}

// Whether this write was reported to have begun by the moment, whatever came of it.
pub spec fn has_begun(state: State, run: RunId, tag: OperationId, moment: Time) -> Bool {
  (state.writes.row((run, tag)) is some(write) and write.start <= moment)
    or (state.open.row((run, tag.client, tag.number)) is some(started)
      and started.kind is :write
      and started.start <= moment)
}

// A write counts as having taken effect only if it could have. Only a read that has been judged
// shows that it was still there after its start.
spec fn has_grounded_landings(state: State) -> Bool {
  every key: (RunId, OperationId) {
    if state.landed.row(key) is some(row) {
      was_created(state, key.0)
        and (is_dropped(state, key.0)
          or (row.write.id == key.1
            and is_accounted_for(state, key.0, row.write)
            and row.write.outcome is not :write_failed
            and row.write.start <= row.landed_by()
            and (row.held_until() == row.write.start
              or timing.is_closed(state, key.0, row.held_until()))))
    }
  }
}

// Whether the write was reported, or is one that an abandoned client could have gone on to make.
pub spec fn is_accounted_for(state: State, run: RunId, write: Operation) -> Bool {
  if state.writes.row((run, write.id)) is some(reported) { return reported == write }
  write.outcome is :write_unreported
    and state.clients.row((run, write.id.client)) is some(writer)
    and writer.status is :abandoned
    and not (writer.last_started is some(last) and write.id.number <= last)
    and write.start == writer.time
    and write.end == writer.time
}

// Whether all that ended before the moment has been reported and checked.
pub spec fn is_settled(state: State, run: RunId, moment: Time) -> Bool {
  was_created(state, run)
    and timing.all_are_past(state, run, moment)
    and every key: (RunId, Time, OperationId) {
      if key.0 == run and state.queue.row(key) is not none { key.1 >= moment }
    }
}

// No two of a run's writes each have to be on their block before the other.
pub spec fn has_no_contradiction(state: State, run: RunId) -> Bool {
  every one: (RunId, OperationId) {
    every other: (RunId, OperationId) {
      if one.0 == run
          and other.0 == run
          and one != other
          and state.landed.row(one) is some(a)
          and state.landed.row(other) is some(b)
          and a.write.block == b.write.block {
        a.held_until() <= b.landed_by() or b.held_until() <= a.landed_by()
      }
    }
  }
}

// While its run exists, a write that has been reported is never forgotten, or moved to a later
// start.
pub spec fn forgets_no_write(before: State, after: State) -> Bool {
  every key: (RunId, Name, OperationNumber) {
    if before.open.row(key) is some(started)
        and started.kind is :write
        and not is_dropped(before, key.0) {
      after.open.row(key) == some(started)
        or (after.writes.row((key.0, OperationId { client: key.1, number: key.2 })) is some(write)
          and write.start == started.start
          and write.block == started.block)
    }
  }
}
