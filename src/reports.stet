// Records what clients report. Whether a report is accepted depends only on that client's earlier
// reports, and never on another client's.
import ./history { Kind, Name, Operation, OperationId, Outcome, Started, Time }
import ./protocol { Answer, Report }
import ./rejection { Rejection }
import ./state { RunId, State }
import ./timing

const max_open_per_client = 10_000

// One connection's right to report for a client. After a cable is pulled, old reports may still
// arrive on the old connection while they're being sent again on a new one.
pub type Session { run: RunId, client: Name, join: Size }

// Returns the new session, and how many of the client's reports are saved.
pub fn join(edit state: State, run_name: Name, name: Name) -> (Session, Size) {
  run = state.run(run_name).id
  var client = state.clients.get((run, name)) else fail Rejection.no_client
  client.join()
  state.clients.put((run, name), client)
  (Session { run, client: name, join: client.joins }, client.reports)
}

// The client's count of reports after each line that was accepted, and why the next one wasn't.
pub data Receipt { counts: List<Size>, refusal: Rejection? }

// The lines before a refused one are kept, so it doesn't matter how the network grouped them.
pub fn record_lines(edit state: State, session: Session, lines: [List<u8>]) -> Receipt {
  claim only_records(old state, state)

  var counts = List<Size>()
  for line in lines {
    invariant only_records(old state, state)

    count = record(edit state, session, protocol.parse_report(line)) catch reason {
      return Receipt { counts, refusal: reason }
    }

    counts.push(count)
  }

  Receipt { counts, refusal: none }
}

// Returns how many of the client's reports there now are. A refused one changes nothing.
pub fn record(edit state: State, session: Session, report: Report) -> Size {
  claim only_records(old state, state)

  Session { run, client: name, .. } = session
  var client = state.clients.get((run, name)) else fail Rejection.no_run
  if client.joins != session.join { fail Rejection.replaced }
  match report {
    :start(time, number, kind, block) => {
      client.report_at(time)
      client.start_operation(number)
      if state.open.count_under((run, name)) >= max_open_per_client { fail Rejection.too_many_open }
      state.open.insert((run, name, number), Started { kind, block, start: time })
    }
    :finish(time, number, answer) => {
      client.report_at(time)
      finish(edit state, run, OperationId { client: name, number }, time, answer)
    }
    :tick(time) => client.report_at(time)
    :end => {
      client.end()
      time_out_open_operations(edit state, run, name, client.time)
    }
  }

  state.clients.put((run, name), client)
  client.reports
}

// Stops waiting for a client that isn't coming back.
pub fn abandon(edit state: State, run_name: Name, name: Name) {
  claim only_records(old state, state)

  run = state.run(run_name).id
  var client = state.clients.get((run, name)) else fail Rejection.no_client
  client.abandon()
  time_out_open_operations(edit state, run, name, client.time)
  state.clients.put((run, name), client)
}

fn finish(edit state: State, run: RunId, id: OperationId, end: Time, answer: Answer) {
  started = state.open.get((run, id.client, id.number)) else fail Rejection.not_open
  known_outcome = outcome_of(started.kind, answer)
  state.open.remove((run, id.client, id.number))

  outcome = known_outcome else return
  operation = Operation { id, block: started.block, start: started.start, end, outcome }
  if started.kind is :write { state.writes.insert((run, id), operation) }
  if outcome is :written | :saw(_) { state.queue.insert((run, end, id), operation) }
}

// Returns none for a read that found out nothing.
fn outcome_of(kind: Kind, answer: Answer) -> Outcome? {
  match (kind, answer) {
    (:write, :wrote) => :written
    (:write, :failed) => :write_failed
    (:write, :timed_out) => :write_timed_out
    (:read, :saw(value)) => :saw(value)
    (:read, :failed | :timed_out) => none
    (:write, :saw(_)) | (:read, :wrote) => fail Rejection.wrong_kind
  }
}

// Nobody will ever know how the operations that a client leaves open turned out.
fn time_out_open_operations(edit state: State, run: RunId, client: Name, time: Time) {
  proved require timing.may_report_at(state, run, client, time)
  claim only_records(old state, state) and identical(state.clients, old state.clients)

  for (_, _, number) in state.open.all().under((run, client)).keys() {
    invariant only_records(old state, state) and identical(state.clients, old state.clients)

    finish(edit state, run, OperationId { client, number }, time, :timed_out)
  }
}

// What any number of reports may do to the state.
spec fn only_records(before: State, after: State) -> Bool {
  after.extends(before)
    and timing.records_nothing_late(before, after)
    and identical(after.violations, before.violations)
    and every key: (RunId, Time, OperationId) {
      if before.queue.row(key) is not none { after.queue.row(key) is not none }
    }
}
