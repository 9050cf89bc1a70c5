// Checking an operation takes more memory than its report did. So reports are refused while there's
// still room to check all those that have been acknowledged, and a reserve besides. The reserve is
// lent to clients that a backlog is waiting for, a part to each, so that none shuts another out.
import server/config
import ./checker
import ./history { Operation, OperationId, Time }
import ./protocol { Report }
import ./reports { Session }
import ./state { Loan, RunId, State }

// By measurement, this covers any write, and any violation whose names are short. A violation can
// hold twelve names, and a large row takes up to twice its size.
const bytes_per_check = 512
const max_short_name = 24
const bytes_per_extra_character = 24

// An open write takes up to this much more once it has timed out, which is never refused.
const bytes_per_open = 128

// This covers a write's rows with the longest names.
const bytes_per_row = 256

const bytes_per_report = 2 * bytes_per_row + bytes_per_check

// The reserve has this much for each operation in a backlog, and some more for all runs to share.
const bytes_to_catch_up = 128
const shared_bytes = 2 << 20

// For each report that a client is lent room for, it has to leave this much for each rival.
const bytes_for_rival = 256

// How many more bytes the collector could hold, at a moment when it had this many rows.
pub data Memory { free: Size, rows: Size }

pub fn measure(state: State) -> Memory {
  var free: Size = 0
  for bit in reverse 0..48 {
    if config.has_memory_for_growth(free + (1 << bit)) { free += 1 << bit }
  }

  Memory { free, rows: count_rows(state) }
}

// Whether the store may soon refuse any change that isn't marked as one that has to work.
pub fn Memory.is_full(self) -> Bool { @free == 0 }

fn count_rows(state: State) -> Size {
  state.open.size()
    + state.writes.size()
    + state.queue.size()
    + state.landed.size()
    + state.violations.size()
}

// What's free, apart from what has been promised to operations that were acknowledged. Other
// changes may have been made since the memory was measured.
fn Memory.spare(self, state: State) -> Int {
  free = @free - max(0, count_rows(state) - @rows) * bytes_per_row
  for_checks = state.queue.size() * bytes_per_check + state.queue.sum_by(it => it.long_names, 0)
  free - for_checks - state.open.size() * bytes_per_open
}

// How much more than usual a check may take. The read's own names stand for those in its evidence.
pub fn bytes_for_long_names(operation: Operation) -> Size {
  :saw(value) = operation.outcome else return 0
  longest = max(operation.id.client.size, if value is :tag(tag) { tag.client.size } else { 0 })
  max(0, longest - max_short_name) * bytes_per_extra_character
}

// Finds room for a batch of one client's reports.
pub type Room { memory: Memory, peers: Peers? = none }

// The run's other clients that were behind its backlog when the batch first needed a loan.
data Peers { count: Size, earliest: Time? }

// Where the room for a report comes from.
pub type Source = not_needed | plenty | reserve(Loan)

pub fn Room.new(memory: Memory) -> Room { Room { memory } }

// Returns none if the report has to be refused.
pub fn Room.find(edit self, state: State, session: Session, report: Report) -> Source? {
  spare = @memory.spare(state) - bytes_per_report
  if spare >= shared_bytes + state.queue.size() * bytes_to_catch_up { return :plenty }
  if is_always_taken(state, session, report) { return :not_needed }

  Session { run, client, .. } = session
  var loan = state.loans.get((run, client)) else Loan { until: try end_of_backlog(state, run) }
  time = (try state.clients.get((run, client))).time
  if time > loan.until { return none }

  // The checks that its reports allowed may have freed all the memory that they took.
  if spare > loan.spare_before { loan = Loan { until: loan.until, spare_before: spare } }

  peers = @peers else peers_behind(state, session, loan.until)
  @peers = peers

  // The backlog needs the client that's furthest behind first, so that one needn't share with them.
  rivals = if peers.earliest is some(earliest) and earliest < time { peers.count } else { 0 }
  if spare < bytes_to_leave(state, run, loan, rivals) { return none }
  :reserve(Loan { ..loan, reports: loan.reports + 1 })
}

// These let checking go on, and add nothing to a backlog. The exception is a write that a read is
// waiting for, and checking that read makes room for it.
fn is_always_taken(state: State, session: Session, report: Report) -> Bool {
  match report {
    :tick(_) | :end | :finish(_, _, :timed_out | :failed) => true
    :finish(_, number, :wrote | :saw(_)) => checker.waiting_for(state, session.run)
      == OperationId { client: session.client, number }
    :start(_, _, _, _) => false
  }
}

// Call this once the report has been recorded.
pub fn use(edit state: State, session: Session, source: Source) {
  claim identical(state, State { ..old state, loans: state.loans })

  match source {
    :not_needed => {}
    :plenty => if state.loans.size() > 0 { state.loans.clear() }  // The reserve is whole again.
    :reserve(loan) => state.loans.put((session.run, session.client), loan)
  }
}

// Other runs together are one more rival, but needn't be left more than their part of the reserve.
fn bytes_to_leave(state: State, run: RunId, loan: Loan, rivals: Size) -> Int {
  share = loan.reports * bytes_for_rival
  other_backlogs = state.queue.size() - state.queue.count_under(run)
  rivals * share + min(share, shared_bytes + other_backlogs * bytes_to_catch_up)
}

fn end_of_backlog(state: State, run: RunId) -> Time? {
  (try state.queue.all().under(run).reversed().limit(1).keys().pop()).1
}

fn peers_behind(state: State, session: Session, until: Time) -> Peers {
  times = state.clients.all().under(session.run).filter_map(row => {
    peer = row.value()
    is_behind = row.key().1 != session.client and peer.status is :reporting and peer.time < until
    if is_behind { peer.time } else { none }
  })

  Peers { count: times.size, earliest: times.min() }
}
