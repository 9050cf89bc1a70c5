// The saved data.
part change_rules

import server/saved_state
import server/store
import ./client { Client }
import ./history { Name, Operation, OperationId, OperationNumber, Started, Time }
import ./landed_index { LandedTable }
import ./rejection { Rejection }
import ./room { Loan, QueueTable }
import ./violation { Violation }

pub type RunId = distinct Int

// A run is one storage test. Its rows in the other tables are kept under its id.
pub data Run {
  id: RunId,
  reads_checked: Size = 0,
  reads_unjudged: Size = 0,  // They fit, if an abandoned client made a write that it didn't report.
  has_forgotten_reads: Bool = false,  // Only early_builds.stet reads or sets this.
}

pub data State {
  runs_created: Size = 0,
  runs: store.Table<Name, Run> = store.Table(),
  clients: store.Table<(RunId, Name), Client> = store.Table(),
  open: store.Table<(RunId, Name, OperationNumber), Started> = store.Table(),
  // Every write that has an outcome. Any of them might turn up in a later read.
  writes: store.Table<(RunId, OperationId), Operation> = store.Table(),
  // The reads and acknowledged writes that are still to be checked, in the order that they ended.
  queue: QueueTable = store.Table(),
  // The writes that the operations checked so far show to have taken effect.
  landed: LandedTable = store.Table(),
  // A run's violations are numbered from 1.
  violations: store.Table<(RunId, Size), Violation> = store.Table(),
  // Each run's cutoff. An early build didn't save it, so ask `checker.cutoff`.
  judged_through: store.Table<RunId, Time> = store.Table(),
  // When engineers pulled cables. The checker never reads these.
  pulls: store.Table<(RunId, Name), Time> = store.Table(),
  // What clients have been lent since the reserve of memory was last whole.
  loans: store.Table<(RunId, Name), Loan> = store.Table(),
  // The runs that have been dropped, and still have rows to be removed.
  dropped: store.Table<RunId, Name> = store.Table(),
}

pub State is store.Tables

pub fn State.run(self, name: Name) -> Run { @runs.get(name) else fail Rejection.no_run }

pub const database = saved_state.Database<State>.new()
