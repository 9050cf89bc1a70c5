// Records what clients report. Whether `record` accepts a report never depends on another client's.
// Whether there's room for it does, and `record_if_room` asks room.stet that first.
import ./checker
import ./history { Kind, Name, Operation, OperationId, OperationNumber, Outcome, Started, Time }
import ./protocol { Answer, Report }
import ./rejection { Rejection }
import ./room { Memory, Room }
import ./state { RunId, State }
import ./timing
import ./validity { is_valid }

const max_open_per_client = 10_000

// One connection's right to report for a client. After a cable is pulled, old reports may still
// arrive on the old connection while they're being sent again on a new one.
pub type Session { pub readonly run: RunId, pub readonly client: Name, connection: Size }

// Returns the new session, and how many of the client's reports are saved.
pub fn join(edit state: State, run_name: Name, name: Name, connection: Size) -> (Session, Size) {
  claim if is_valid(old state) { is_valid(state) }
  claim if succeeds {
    (session, saved) = result
    state.runs.row(run_name)?.id == session.run
      and session.client == name
      and session.connection == connection
      and saved == saved_reports(old state, session)
      and saved == saved_reports(state, session)
      and state.clients.row((session.run, name))?.connection == session.connection
      and (old state).clients.row((session.run, name)) is some(was)
      and session.connection > was.connection
  }

  run = state.run(run_name).id
  var client = state.clients.get((run, name)) else fail Rejection.no_client
  client.join(connection)
  state.clients.put((run, name), client)
  (Session { run, client: name, connection }, client.reports)
}

// The client's count of reports after each line that was accepted, and why the next one wasn't.
pub data Receipt { counts: List<Size>, refusal: Rejection? }

// The lines before a refused one are kept, so it doesn't matter how the network grouped them.
pub fn record_lines(
  edit state: State,
  session: Session,
  lines: [List<u8>],
  memory: Memory,
) -> Receipt {
  claim only_records(old state, state)
  claim if is_valid(old state) { is_valid(state) }

  // Each line that was accepted is counted once, and acknowledged with its own count.
  claim (result.refusal is none) == (result.counts.size == lines.size)
  claim saved_reports(state, session) == saved_reports(old state, session) + result.counts.size
  claim every i, count in result.counts { count == saved_reports(old state, session) + i + 1 }

  var counts = List<Size>(), space = Room(memory)
  for done, line in lines {
    invariant only_records(old state, state) and counts.size == done
    invariant saved_reports(state, session) == saved_reports(old state, session) + done

    count = record_if_room(
      edit state,
      session,
      edit space,
      protocol.parse_report(line),
    ) catch reason {
      return Receipt { counts, refusal: reason }
    }

    counts.push(count)
  }

  Receipt { counts, refusal: none }
}

fn record_if_room(edit state: State, session: Session, edit space: Room, report: Report) -> Size {
  // However full the collector is, these are refused only if they would be at any other time.
  claim if report is :end or is_awaited_outcome(old state, session, report) {
    succeeds == is_acceptable(old state, session, report)
  }

  source = space.find(state, session, report) else fail Rejection.down
  count = record(edit state, session, report)
  room.use(edit state, session, source)
  count
}

// Returns how many of the client's reports there now are. A refused one changes nothing.
pub fn record(edit state: State, session: Session, report: Report) -> Size {
  claim only_records(old state, state)
  claim if is_valid(old state) { is_valid(state) }
  claim succeeds == is_acceptable(old state, session, report)
  claim if fails { identical(state, old state) }
  claim if succeeds {
    result == saved_reports(old state, session) + 1
      and result == saved_reports(state, session)
      and is_recorded(old state, state, session, report)
  }

  Session { run, client: name, .. } = session
  var client = state.clients.get((run, name)) else fail Rejection.no_run
  if client.connection != session.connection { fail Rejection.replaced }
  match report {
    :start(time, number, kind, block) => {
      client.report_at(time)
      client.start_operation(number)
      if state.open.count_under((run, name)) >= max_open_per_client { fail Rejection.too_many_open }
      state.open.insert((run, name, number), Started { kind, block, start: time })
    }
    :finish(time, number, answer) => {
      client.report_at(time)
      finish(edit state, run, OperationId { client: name, number }, time, answer)
    }
    :tick(time) => client.report_at(time)
    :end => {
      client.end()
      time_out_open_operations(edit state, run, name, client.time)
    }
  }

  state.clients.put((run, name), client)
  client.reports
}

// Stops waiting for a client that isn't coming back.
pub fn abandon(edit state: State, run_name: Name, name: Name) {
  claim only_records(old state, state)
  claim if is_valid(old state) { is_valid(state) }
  claim if succeeds {
    state.runs.row(run_name) is some(run)
      and state.clients.row((run.id, name)) is some(client)
      and client.status is :abandoned
      and times_out_all(old state, state, run.id, name, client.time)
  }

  run = state.run(run_name).id
  var client = state.clients.get((run, name)) else fail Rejection.no_client
  client.abandon()
  time_out_open_operations(edit state, run, name, client.time)
  state.clients.put((run, name), client)
}

fn finish(edit state: State, run: RunId, id: OperationId, end: Time, answer: Answer) {
  started = state.open.get((run, id.client, id.number)) else fail Rejection.not_open
  known_outcome = outcome_of(started.kind, answer)
  state.open.remove((run, id.client, id.number))

  outcome = known_outcome else return
  operation = Operation { id, block: started.block, start: started.start, end, outcome }
  if started.kind is :write { state.writes.insert((run, id), operation) }
  if outcome is :written | :saw(_) { state.queue.insert((run, end, id), operation) }
}

// Returns none for a read that found out nothing.
fn outcome_of(kind: Kind, answer: Answer) -> Outcome? {
  match (kind, answer) {
    (:write, :wrote) => :written
    (:write, :failed) => :write_failed
    (:write, :timed_out) => :write_timed_out
    (:read, :saw(value)) => :saw(value)
    (:read, :failed | :timed_out) => none
    (:write, :saw(_)) | (:read, :wrote) => fail Rejection.wrong_kind
  }
}

// Nobody will ever know how the operations that a client leaves open turned out.
fn time_out_open_operations(edit state: State, run: RunId, client: Name, time: Time) {
  proved require timing.may_report_at(state, run, client, time)
  claim only_records(old state, state) and identical(state.clients, old state.clients)
  claim if is_valid(old state) { is_valid(state) }
  claim succeeds and times_out_all(old state, state, run, client, time)

  keys = state.open.all().under((run, client)).keys()
  for done, (_, _, number) in keys {
    invariant only_records(old state, state) and identical(state.clients, old state.clients)
    invariant if is_valid(old state) { is_valid(state) }
    invariant every i in done..keys.size {
      state.open.row(keys[i]) == (old state).open.row(keys[i])
    }

    invariant every i in 0..done {
      is_finished(
        old state,
        state,
        run,
        OperationId { client, number: keys[i].2 },
        time,
        :timed_out,
      )
    }

    invariant every key: (RunId, Name, OperationNumber) {
      state.open.row(key) is none or state.open.row(key) == (old state).open.row(key)
    }

    finish(edit state, run, OperationId { client, number }, time, :timed_out)
  }
}

// ## What the claims above say

spec fn saved_reports(state: State, session: Session) -> Int {
  state.clients.row((session.run, session.client))?.reports else 0
}

// Whether it's any outcome of the write that the run's summary names as `waiting_for`.
spec fn is_awaited_outcome(state: State, session: Session, report: Report) -> Bool {
  report is :finish(_, number, _)
    and checker.waiting_for(state, session.run) == OperationId { client: session.client, number }
}

// This reads only the rows of the client that sent the report.
spec fn is_acceptable(state: State, session: Session, report: Report) -> Bool {
  Session { run, client: name, .. } = session
  client = state.clients.row((run, name)) else return false
  if client.connection != session.connection or client.status is not :reporting { return false }
  match report {
    :start(time, number, _, _) => time >= client.time
      and not (client.last_started is some(last) and number <= last)
      and state.open.count_in(:under((run, name))) < 10_000
    :finish(time, number, answer) => time >= client.time
      and state.open.row((run, name, number)) is some(started)
      and (started.kind, answer) is not (:write, :saw(_)) | (:read, :wrote)
    :tick(time) => time >= client.time
    :end => true
  }
}

spec fn is_recorded(before: State, after: State, session: Session, report: Report) -> Bool {
  Session { run, client: name, .. } = session
  client = after.clients.row((run, name)) else return false
  match report {
    :start(time, number, kind, block) => client.status is :reporting
      and client.time == time
      and client.last_started == number
      and after.open.row((run, name, number)) == some(Started { kind, block, start: time })
    :finish(time, number, answer) => client.status is :reporting
      and client.time == time
      and is_finished(before, after, run, OperationId { client: name, number }, time, answer)
    :tick(time) => client.status is :reporting and client.time == time
    :end => client.status is :ended and times_out_all(before, after, run, name, client.time)
  }
}

spec fn times_out_all(before: State, after: State, run: RunId, client: Name, time: Time) -> Bool {
  every number: OperationNumber {
    if before.open.row((run, client, number)) is not none {
      is_finished(before, after, run, OperationId { client, number }, time, :timed_out)
    }
  }
}

// The operation is no longer open. A write is kept with its outcome, and whatever shows what a
// block held is queued to be checked.
spec fn is_finished(
  before: State,
  after: State,
  run: RunId,
  id: OperationId,
  end: Time,
  answer: Answer,
) -> Bool {
  started = before.open.row((run, id.client, id.number)) else return false
  (write, queued) = (after.writes.row((run, id)), after.queue.row((run, end, id)))
  after.open.row((run, id.client, id.number)) is none and match (started.kind, answer) {
    (:write, :wrote) => is_copy(write, id, started, end, :written) and queued == write
    (:write, :failed) => is_copy(write, id, started, end, :write_failed)
    (:write, :timed_out) => is_copy(write, id, started, end, :write_timed_out)
    (:read, :saw(value)) => is_copy(queued, id, started, end, :saw(value))
    (:read, :failed | :timed_out) => true
    (:write, :saw(_)) | (:read, :wrote) => false
  }
}

spec fn is_copy(
  row: Operation?,
  id: OperationId,
  started: Started,
  end: Time,
  outcome: Outcome,
) -> Bool {
  row is some(it)
    and (it.id, it.block, it.start, it.end, it.outcome)
      == (id, started.block, started.start, end, outcome)
}

// What any number of reports may do to the state.
spec fn only_records(before: State, after: State) -> Bool {
  after.extends(before)
    and timing.records_nothing_late(before, after)
    and validity.forgets_no_write(before, after)
    and identical(after.violations, before.violations)
    and identical(after.landed, before.landed)
    and identical(after.judged_through, before.judged_through)
    and every key: (RunId, Time, OperationId) {
      if before.queue.row(key) is some(operation) { after.queue.row(key) == some(operation) }
    }
}
