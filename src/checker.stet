// Checks a run's operations one at a time, in the order that they ended. Ties go by their ids. One
// is checked only when nothing that's still to be reported could affect it, so the verdicts and
// their order depend on the history alone. A client that's added later may go back before writes
// that have been checked, which changes no verdict, but never before a read.
import ./client
import ./completeness { is_accepted, is_dealt_with, keeps_accepted, skips_nothing }
import ./early_builds
import ./history { Name, Operation, OperationId, Time }
import ./landed { Landed }
import ./search { find_missed_write }
import ./state { Run, RunId, State }
import ./timing
import ./validity { is_valid }
import ./violation { Violation }

// A bad read may have missed very many writes, and overlap very many more. Choosing the one to name
// is then slow, so a call of `check` stops early.
const max_comparisons = 100_000

pub fn has_work(state: State, run: RunId) -> Bool {
  next_in_queue(state, run) is some(next) and is_ready(state, run, next, horizon(state, run))
}

// The names of the runs that have something ready to be checked.
pub fn runs_with_work(state: State) -> List<Name> {
  state.runs.all().filter_map(row => if has_work(state, row.value().id) { row.key() } else { none })
}

// Whether every client has ended, and all that they reported has been checked.
pub fn is_done(state: State, run: RunId) -> Bool {
  claim result
    == (is_queue_empty(state, run) and every key: (RunId, Name) {
      if key.0 == run and state.clients.row(key) is some(client) { client.status is not :reporting }
    })

  next_in_queue(state, run) is none and horizon(state, run) is none
}

// Whether every client is past the moment, and all that ended by then has been checked.
pub fn has_checked_through(state: State, run: RunId, moment: Time) -> Bool {
  claim if is_valid(state) {
    result
      == (timing.all_are_past(state, run, moment) and every key: (RunId, Time, OperationId) {
        if key.0 == run and state.queue.row(key) is not none { key.1 > moment }
      })
  }

  client.is_before(moment, horizon(state, run))
    and client.is_before(moment, next_in_queue(state, run)?.end)
}

// Returns the end of the last read that has been judged. No client can be added at or before it.
pub fn cutoff(state: State, run: Run) -> Time? {
  claim if state.judged_through.row(run.id) is some(end) { result == end }
  claim if is_valid(state) and validity.was_created(state, run.id) and result is some(end) {
    validity.is_settled(state, run.id, end)
  }

  state.judged_through.get(run.id) else early_builds.estimate_cutoff(state, run)
}

// The open write, if there is one, whose outcome the next check needs.
pub fn waiting_for(state: State, run: RunId) -> OperationId? {
  awaited_write(state, run, try next_in_queue(state, run))
}

// Checks at most `limit` operations, since other changes have to wait meanwhile.
pub fn check(edit state: State, name: Name, limit: Size) {
  claim only_checks(old state, state)
  claim if is_valid(old state) { checks_in_full(old state, state) }

  // It waits for nothing but the clients, and the outcome of a write that was read.
  claim if succeeds
      and limit > 0
      and (old state).runs.row(name) is some(run)
      and next_in_queue(old state, run.id) is some(next)
      and is_checkable(old state, run.id, next) {
    state.queue.row((run.id, next.end, next.id)) is none
  }

  var run = state.run(name), comparisons = 0
  spec id = run.id
  early_builds.mark_if_too_old(state, edit run)
  reported_until = horizon(state, run.id)
  for done in 0..limit {
    invariant if done == 0 {
      identical(state, old state)
    } else {
      next_in_queue(old state, id) is some(first)
        and state.queue.row((id, first.end, first.id)) is none
    }

    invariant only_checks(old state, state) and run.id == id
    invariant if is_valid(old state) { checks_in_full(old state, state) }

    next = next_in_queue(state, run.id) else break
    if not is_ready(state, run.id, next, reported_until) { break }
    check_operation(edit state, edit run, next, edit comparisons)
    state.queue.remove((run.id, next.end, next.id))
    if comparisons >= max_comparisons { break }
  }

  state.runs.put(name, run)
}

spec fn is_checkable(state: State, run: RunId, operation: Operation) -> Bool {
  timing.all_are_past(state, run, operation.end)
    and not (operation.outcome is :saw(:tag(tag))
      and state.open.row((run, tag.client, tag.number)) is not none)
}

// What any number of checks may do to the state.
spec fn only_checks(before: State, after: State) -> Bool {
  after.extends(before)
    and timing.checks_nothing_early(before, after)
    and identical(after.clients, before.clients)
    and identical(after.open, before.open)
    and identical(after.writes, before.writes)
    and every key: (RunId, Time, OperationId) {
      after.queue.row(key) is none or after.queue.row(key) == before.queue.row(key)
    }
}

// What they leave behind, if the state was valid.
spec fn checks_in_full(before: State, after: State) -> Bool {
  is_valid(after)
    and skips_nothing(before, after)
    and keeps_accepted(before, after)
    and timing.closes_judged_reads(before, after)
}

// Returns the first moment that some client hasn't reported past, or none if all have ended.
pub fn horizon(state: State, run: RunId) -> Time? {
  claim every moment: Time {
    client.is_before(moment, result) == timing.all_are_past(state, run, moment)
  }

  client.horizon(state.clients.all().under(run).values())
}

spec fn is_queue_empty(state: State, run: RunId) -> Bool {
  every key: (RunId, Time, OperationId) {
    if key.0 == run { state.queue.row(key) is none }
  }
}

pub fn next_in_queue(state: State, run: RunId) -> Operation? {
  claim (result is none) == is_queue_empty(state, run)
  claim if result is some(next) {
    any first: (RunId, Time, OperationId) {
      first.0 == run
        and state.queue.row(first) == some(next)
        and every key: (RunId, Time, OperationId) {
          if key.0 == run and state.queue.row(key) is not none { first.1 <= key.1 }
        }
    }
  }

  (try state.queue.all().under(run).limit(1).to_list().pop()).1
}

fn is_ready(state: State, run: RunId, operation: Operation, reported_until: Time?) -> Bool {
  client.is_before(operation.end, reported_until) and awaited_write(state, run, operation) is none
}

// A read may see a write that is still open. If that write then fails, the read is at fault and
// mustn't have counted against others, so it waits for the outcome.
fn awaited_write(state: State, run: RunId, read: Operation) -> OperationId? {
  :saw(:tag(tag)) = read.outcome else return none
  started = try state.open.get((run, tag.client, tag.number))
  if started.kind is :write and started.start <= read.end { tag } else { none }
}

fn check_operation(edit state: State, edit run: Run, operation: Operation, edit comparisons: Int) {
  proved require timing.all_are_past(state, run.id, operation.end)
  proved require awaited_write(state, run.id, operation) is none
  claim only_checks(old state, state) and run.id == old run.id
  claim identical(state.runs, old state.runs) and identical(state.queue, old state.queue)
  claim if is_valid(old state) and is_due(old state, run.id, operation) {
    is_valid(state)
      and is_dealt_with(state, run.id, operation)
      and keeps_accepted(old state, state)
      and timing.closes_judged_reads(old state, state)
      and (operation.is_write() or timing.is_closed(state, run.id, operation.end))
  }

  if operation.is_write() { return add_witness(edit state, run.id, operation, operation) }

  state.judged_through.put(run.id, operation.end)
  write = source_of(state, run.id, operation)
  if judge(state, run.id, operation, write, edit comparisons) is some(found) {
    // A bad read is no witness, or it would get the correct reads after it accused too.
    state.violations.insert((run.id, state.violations.count_under(run.id) + 1), found)
  } else if write is some(source) {
    add_witness(edit state, run.id, source, operation)
    if source.outcome is :write_unreported {
      run.reads_unjudged += 1
      return
    }
  }

  run.reads_checked += 1
}

// Whether it's this operation's turn to be checked.
spec fn is_due(state: State, run: RunId, operation: Operation) -> Bool {
  not validity.is_dropped(state, run)
    and validity.is_settled(state, run, operation.end)
    and state.queue.row((run, operation.end, operation.id)) == some(operation)
}

// The write whose tag the read saw. An abandoned client may have made one without reporting it, at
// any time from its last report. Its block is taken to be the one that it was first seen in.
fn source_of(state: State, run: RunId, read: Operation) -> Operation? {
  claim if is_valid(state)
      and is_due(state, run, read)
      and awaited_write(state, run, read) is none {
    is_source_of(state, run, read, result)
  }

  :saw(:tag(tag)) = read.outcome else return none
  if state.writes.get((run, tag)) is some(write) { return write }

  writer = try state.clients.get((run, tag.client))
  if not writer.may_have_started(tag.number, read.end) { return none }
  block = state.landed.get((run, tag))?.write.block else read.block
  Operation { id: tag, block, start: writer.time, end: writer.time, outcome: :write_unreported }
}

spec fn is_source_of(state: State, run: RunId, read: Operation, write: Operation?) -> Bool {
  :saw(:tag(tag)) = read.outcome else return write is none
  source = write else return not validity.may_have_begun(state, run, tag, read.end)
  source.id == tag
    and source.is_write()
    and validity.is_accounted_for(state, run, source)
    and (if source.start > read.end { not validity.may_have_begun(state, run, tag, read.end) })
    and (if source.outcome is :write_unreported { source.start <= read.end })
    and if state.landed.row((run, tag)) is some(seen) {
      seen.write == source
    } else {
      source.outcome is not :write_unreported or source.block == read.block
    }
}

fn judge(
  state: State,
  run: RunId,
  read: Operation,
  write: Operation?,
  edit comparisons: Int,
) -> Violation? {
  claim if is_source_of(state, run, read, write) and result is some(found) {
    found.read == read and validity.is_grounded(state, run, found)
  }

  if read.outcome is :saw(:blank) {
    return find_missed_write(state, run, read, none, edit comparisons)
  }

  is_unreported = write?.outcome is some(:write_unreported)
  if not is_unreported and violation.impossible_value(read, write) is some(found) { return found }

  // If this read is the first to show that the write took effect, it may only just have done so.
  source = write else panic("a possible value has a write")
  seen = try state.landed.get((run, source.id))
  if is_unreported and violation.second_block(read, seen) is some(found) { return found }
  find_missed_write(state, run, read, seen, edit comparisons)
}

fn add_witness(edit state: State, run: RunId, write: Operation, witness: Operation) {
  claim only_checks(old state, state)
    and identical(state.runs, old state.runs)
    and identical(state.queue, old state.queue)
    and identical(state.judged_through, old state.judged_through)
  claim if is_valid(old state)
      and is_due(old state, run, witness)
      and fits(old state, run, write, witness) {
    is_valid(state) and is_accepted(state, run, witness) and keeps_accepted(old state, state)
  }

  if not state.landed.update((run, write.id), row => row.add_witness(witness)) {
    state.landed.insert((run, write.id), Landed(write, witness))
  }
}

// Whether what the witness shows about the write agrees with all that has been checked.
spec fn fits(state: State, run: RunId, write: Operation, witness: Operation) -> Bool {
  validity.is_accounted_for(state, run, write)
    and write.outcome is not :write_failed
    and write.start <= witness.end
    and (witness == write or timing.is_closed(state, run, witness.end))
    and (if state.landed.row((run, write.id)) is some(seen) { seen.write == write })
    and if state.landed.row((run, write.id)) is some(seen) and witness.start > seen.held_until() {
      every key: (RunId, OperationId) {
        if key.0 == run
            and key.1 != write.id
            and state.landed.row(key) is some(other)
            and other.write.block == write.block {
          witness.start <= other.landed_by() or other.held_until() <= seen.landed_by()
        }
      }
    }
}
