// Says when a change may record an operation, and when it may check one. change_rules.stet has both
// proved for every change. Together they mean that no report can arrive too late to count. Nothing
// here runs.
import ./history { Name, OperationId, OperationNumber, Time }
import ./state { RunId, State }

// Whether every one of the run's clients has reported past the moment.
pub spec fn all_are_past(state: State, run: RunId, moment: Time) -> Bool {
  every key: (RunId, Name) {
    if key.0 == run and state.clients.row(key) is some(client) { client.is_past(moment) }
  }
}

// Whether it's too late to add a client at the moment.
pub spec fn is_closed(state: State, run: RunId, moment: Time) -> Bool {
  state.judged_through.row(run) is some(end) and moment <= end
}

// Whether the run has this client, and it may still report something that happened at the moment.
pub spec fn may_report_at(state: State, run: RunId, name: Name, moment: Time) -> Bool {
  state.clients.row((run, name)) is some(client) and not client.is_past(moment)
}

// No start or end is recorded at a moment that its client was already past.
pub spec fn records_nothing_late(before: State, after: State) -> Bool {
  (every key: (RunId, Name, OperationNumber) {
    if after.open.row(key) is some(started) and before.open.row(key) != some(started) {
      may_report_at(before, key.0, key.1, started.start)
    }
  })
    and (every key: (RunId, OperationId) {
      if after.writes.row(key) is some(write) and before.writes.row(key) is none {
        may_report_at(before, key.0, key.1.client, write.end)
      }
    })
    and (every key: (RunId, Time, OperationId) {
      if after.queue.row(key) is some(operation) and before.queue.row(key) != some(operation) {
        may_report_at(before, key.0, key.2.client, operation.end)
      }
    })
}

// While its run exists, no operation leaves the queue and no read is accused until every client is
// past its end.
pub spec fn checks_nothing_early(before: State, after: State) -> Bool {
  (every key: (RunId, Time, OperationId) {
    if before.queue.row(key) is not none and after.queue.row(key) is none {
      before.dropped.has(key.0) or all_are_past(after, key.0, key.1)
    }
  })
    and (every key: (RunId, Size) {
      if after.violations.row(key) is some(found) and before.violations.row(key) is none {
        all_are_past(after, key.0, found.read.end)
      }
    })
}

// While its run exists, a read's end is closed once it has left the queue, and stays closed.
pub spec fn closes_judged_reads(before: State, after: State) -> Bool {
  (every key: (RunId, Time, OperationId) {
    if before.queue.row(key) is some(read)
        and not read.is_write()
        and after.queue.row(key) is none {
      before.dropped.has(key.0) or is_closed(after, key.0, key.1)
    }
  })
    and (every run: RunId {
      if before.judged_through.row(run) is some(end) {
        before.dropped.has(run) or is_closed(after, run, end)
      }
    })
}
