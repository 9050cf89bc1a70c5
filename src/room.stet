// Decides whether there's room for a report. Checking an operation takes more memory than its
// report did, so free memory is counted in three parts:
// - What's promised to operations that have been acknowledged, so that they can all be checked.
// - A reserve. It's lent to clients that a backlog is waiting for, a part to each, so that none
//   shuts another out.
// - The rest, which any report may take. Once that's gone, the collector is what README.md calls
//   full.
import server/config
import server/store
import ./checker
import ./history { Operation, OperationId, Time }
import ./protocol { Report }
import ./reports { Session }
import ./state { RunId, State }

// By measurement, this covers any write, and any violation whose names are short. A violation can
// hold twelve names, and a large row takes up to twice its size.
const bytes_per_check = 512
const max_short_name = 24
const bytes_per_extra_character = 24

// An open write takes up to this much more once it has timed out, which is never refused.
const bytes_per_open = 128

// This covers a write's rows with the longest names.
const bytes_per_row = 256

const bytes_per_report = 2 * bytes_per_row + bytes_per_check

// The reserve has this much for each operation in a backlog, and some more for all runs to share.
const bytes_to_catch_up = 128
const shared_bytes = 2 << 20

// For each report that a client is lent room for, it has to leave this much for each rival. That's
// about what it takes itself, since an operation is two reports and is promised one check.
const bytes_for_rival = bytes_per_check / 2

// ## Where the room for a report comes from

// Finds room for a batch of one client's reports.
pub type Room { memory: Memory, peers: Peers? = none }

pub type Source = not_needed | plenty | reserve(Loan)

pub fn Room.new(memory: Memory) -> Room { Room { memory } }

// Returns none if the report has to be refused.
pub fn Room.find(edit self, state: State, session: Session, report: Report) -> Source? {
  spare = @memory.spare(state) - bytes_per_report
  if spare >= reserve_for(state.queue.size()) { return :plenty }
  if is_always_taken(state, session, report) { return :not_needed }
  :reserve(try @borrow(state, session, spare))
}

// Call this once the report has been recorded.
pub fn use(edit state: State, session: Session, source: Source) {
  claim identical(state, State { ..old state, loans: state.loans })

  match source {
    :not_needed => {}
    :plenty => if state.loans.size() > 0 { state.loans.clear() }  // The reserve is whole again.
    :reserve(loan) => state.loans.put((session.run, session.client), loan)
  }
}

fn reserve_for(queued_operations: Int) -> Int {
  shared_bytes + queued_operations * bytes_to_catch_up
}

// These let checking go on, and add nothing to a backlog. The exception is a write that a read is
// waiting for, and checking that read makes room for it.
fn is_always_taken(state: State, session: Session, report: Report) -> Bool {
  match report {
    :tick(_) | :end | :finish(_, _, :timed_out | :failed) => true
    :finish(_, number, :wrote | :saw(_)) => checker.waiting_for(state, session.run)
      == OperationId { client: session.client, number }
    :start(_, _, _, _) => false
  }
}

// ## Lending the reserve

// Lets a client catch up when memory is short, as far as its run's backlog went when it began to.
// Without that limit it would go on for ever, since its own reports add to the backlog. Loans are
// saved, or each restart would let a client take its part again.
pub data Loan {
  until: Time,
  reports: Size = 0,      // how many it has been lent room for
  spare_before: Int = 0,  // the bytes that were to spare before those
}

// Returns the client's loan with one more report on it. That's none if it may borrow no more.
fn Room.borrow(edit self, state: State, session: Session, spare: Int) -> Loan? {
  loan = (try current_loan(state, session)).reset_if_repaid(spare)
  time = (try state.clients.get((session.run, session.client))).time
  if time > loan.until { return none }

  rivals = @peers_for_batch(state, session, loan.until).rivals_of(time)
  if spare < bytes_to_leave(state, session.run, loan, rivals) { return none }
  Loan { ..loan, reports: loan.reports + 1 }
}

// A client that has no loan gets a new one, if its run has a backlog.
fn current_loan(state: State, session: Session) -> Loan? {
  if state.loans.get((session.run, session.client)) is some(loan) { return loan }
  Loan { until: try end_of_backlog(state, session.run) }
}

fn end_of_backlog(state: State, run: RunId) -> Time? {
  (try state.queue.all().under(run).reversed().limit(1).keys().pop()).1
}

// The checks that its reports allowed may have freed all the memory that they took.
fn Loan.reset_if_repaid(self, spare: Int) -> Loan {
  if spare > @spare_before { Loan { until: @until, spare_before: spare } } else { self }
}

// Other runs together are one more rival, but needn't be left more than their part of the reserve.
fn bytes_to_leave(state: State, run: RunId, loan: Loan, rivals: Size) -> Int {
  share = loan.reports * bytes_for_rival
  other_backlogs = state.queue.size() - state.queue.count_under(run)
  rivals * share + min(share, reserve_for(other_backlogs))
}

// The run's other clients that are behind its backlog, and so may need the reserve too.
data Peers { count: Size, earliest: Time? }

// A run may have 1,000 clients, so they're looked at only when the batch first needs a loan.
fn Room.peers_for_batch(edit self, state: State, session: Session, until: Time) -> Peers {
  peers = @peers else peers_behind(state, session, until)
  @peers = peers
  peers
}

fn peers_behind(state: State, session: Session, until: Time) -> Peers {
  times = state.clients.all().under(session.run).filter_map(row => {
    peer = row.value()
    is_behind = row.key().1 != session.client and peer.status is :reporting and peer.time < until
    if is_behind { peer.time } else { none }
  })

  Peers { count: times.size, earliest: times.min() }
}

// How many of them a client that has got to this time has to share with. The backlog needs the one
// that's furthest behind first, so that one has no rivals.
fn Peers.rivals_of(self, time: Time) -> Size {
  if @earliest is some(earliest) and earliest < time { @count } else { 0 }
}

// ## What's free, and what's promised

// How many more bytes the collector could hold, at a moment when it had this many rows.
pub data Memory { free: Size, rows: Size }

pub fn measure(state: State) -> Memory {
  Memory { free: largest_growth(), rows: count_rows(state) }
}

// The runtime only says whether a given number of bytes would fit. So this is a binary search for
// the most that would, which settles one bit at a time, from 128 TB down.
fn largest_growth() -> Size {
  var fits: Size = 0
  for bit in reverse 0..48 {
    if config.has_memory_for_growth(fits + (1 << bit)) { fits += 1 << bit }
  }

  fits
}

// Whether even the reserve and what was promised are gone, which is well past being full. The store
// may then soon refuse any change that isn't marked as one that has to work.
pub fn Memory.is_exhausted(self) -> Bool { @free == 0 }

// What's free, apart from what has been promised to operations that were acknowledged. Other
// changes may have been made since the memory was measured.
fn Memory.spare(self, state: State) -> Int {
  free = @free - max(0, count_rows(state) - @rows) * bytes_per_row
  for_long_names = state.queue.sum_by(it => it.long_names, whole_queue)
  for_checks = state.queue.size() * bytes_per_check + for_long_names
  free - for_checks - state.open.size() * bytes_per_open
}

fn count_rows(state: State) -> Size {
  state.open.size()
    + state.writes.size()
    + state.queue.size()
    + state.landed.size()
    + state.violations.size()
}

// How much more than usual a check may take. The read's own names stand for those in its evidence.
fn bytes_for_long_names(operation: Operation) -> Size {
  :saw(value) = operation.outcome else return 0
  longest = max(operation.id.client.size, if value is :tag(tag) { tag.client.size } else { 0 })
  max(0, longest - max_short_name) * bytes_per_extra_character
}

// Keeps the total of `bytes_for_long_names` over the queue. An index has a total for each of its
// keys, so this one puts every amount under the same key.
pub data QueueIndexes { long_names: store.Index<Int> }

const whole_queue = 0

pub QueueIndexes is store.Indexes<(RunId, Time, OperationId), Operation> {
  fn add_keys(edit self, _key: (RunId, Time, OperationId), operation: Operation) {
    bytes = bytes_for_long_names(operation)
    if bytes > 0 { @long_names.add_amount(whole_queue, bytes) }
  }
}

pub type QueueTable =
  store.Table<(RunId, Time, OperationId), Operation, store.InMemory, QueueIndexes>
