// The saved data, and the rules that every change to it has to follow.
import server/saved_state
import server/store
import ./client { Client }
import ./completeness
import ./history { Name, Operation, OperationId, OperationNumber, Started, Time }
import ./landed_index { LandedTable }
import ./rejection { Rejection }
import ./room { Loan, QueueTable }
import ./timing
import ./validity { is_valid }
import ./violation { Violation }

pub type RunId = distinct Int

// A run is one storage test. Its rows in the other tables are kept under its id.
pub data Run {
  id: RunId,
  reads_checked: Size = 0,
  reads_unjudged: Size = 0,  // They fit, if an abandoned client made a write that it didn't report.
  has_forgotten_reads: Bool = false,  // Only early_builds.stet reads or sets this.
}

pub data State {
  runs_created: Size = 0,
  runs: store.Table<Name, Run> = store.Table(),
  clients: store.Table<(RunId, Name), Client> = store.Table(),
  open: store.Table<(RunId, Name, OperationNumber), Started> = store.Table(),
  // Every write that has an outcome. Any of them might turn up in a later read.
  writes: store.Table<(RunId, OperationId), Operation> = store.Table(),
  // The reads and acknowledged writes that are still to be checked, in the order that they ended.
  queue: QueueTable = store.Table(),
  // The writes that the operations checked so far show to have taken effect.
  landed: LandedTable = store.Table(),
  // A run's violations are numbered from 1.
  violations: store.Table<(RunId, Size), Violation> = store.Table(),
  // Each run's cutoff. An early build didn't save it, so ask `checker.cutoff`.
  judged_through: store.Table<RunId, Time> = store.Table(),
  // When engineers pulled cables. The checker never reads these.
  pulls: store.Table<(RunId, Name), Time> = store.Table(),
  // What clients have been lent since the reserve of memory was last whole.
  loans: store.Table<(RunId, Name), Loan> = store.Table(),
  // The runs that have been dropped, and still have rows to be removed.
  dropped: store.Table<RunId, Name> = store.Table(),
}

pub State is store.Tables

pub fn State.run(self, name: Name) -> Run { @runs.get(name) else fail Rejection.no_run }

pub const database = saved_state.Database<State>.new()

pub State is saved_state.Stored {
  // These are proved for every change, including any that's added later. The named ones also run
  // after each one, and nothing is saved if one is broken.
  fn rules(before: State, after: State, edit tx: saved_state.Tx) {
    clients_advance = after.clients.all_changes(before.clients, (_, was, now) => match (was, now) {
      (some(earlier), some(later)) => later.follows(earlier)
      else => true
    })

    kept_clients = tx.keeps_rule("a client never takes back what it has reported", clients_advance)
    proved require kept_clients

    // A run that lost a client would be checked too early.
    rosters_stand = after.clients.all_changes(before.clients, (key, _, now) => {
      now is not none or after.dropped.has(key.0)
    })

    kept_rosters = tx.keeps_rule("a run never loses a client while it exists", rosters_stand)
    proved require kept_rosters

    newcomers_are_past = after.clients.all_changes(before.clients, (key, was, now) => {
      newcomer = now else return true
      judged = after.judged_through.get(key.0) else return true
      was is not none or Int(key.0) > before.runs_created or newcomer.time > judged
    })

    kept_newcomers =
      tx.keeps_rule("a new client is past every read that has been judged", newcomers_are_past)
    proved require kept_newcomers

    writes_stand = after.writes.all_changes(before.writes, (key, was, _) => {
      was is none or before.dropped.has(key.0)
    })

    kept_writes =
      tx.keeps_rule("a write is never changed or removed while its run exists", writes_stand)
    proved require kept_writes

    verdicts_stand = after.violations.all_changes(before.violations, (key, was, _) => {
      was is none or before.dropped.has(key.0)
    })

    kept_verdicts = tx.keeps_rule(
      "a violation is never changed or withdrawn while its run exists",
      verdicts_stand,
    )
    proved require kept_verdicts

    pulls_stand = after.pulls.all_changes(before.pulls, (key, _, now) => {
      now is not none or after.dropped.has(key.0)
    })

    kept_pulls = tx.keeps_rule("a pull is never removed while its run exists", pulls_stand)
    proved require kept_pulls

    // The rules above let a dropped run's rows go, so only a run that's gone may count as dropped.
    drops_are_real = after.dropped.all_changes(before.dropped, (id, _, now) => {
      name = now else return true
      before.runs.get(name)?.id == id and not after.runs.has(name)
    })

    kept_drops = tx.keeps_rule("a run counts as dropped only once it's gone", drops_are_real)
    proved require kept_drops

    // These are only proved, so they cost nothing as the collector runs.
    if not tx.skips_proof {
      proved require timing.records_nothing_late(before, after)
      proved require timing.checks_nothing_early(before, after)
      proved require validity.forgets_no_write(before, after)
      proved require if is_valid(before) { is_valid(after) }
      proved require if is_valid(before) { timing.closes_judged_reads(before, after) }
      proved require if is_valid(before) { completeness.skips_nothing(before, after) }
      proved require if is_valid(before) { completeness.keeps_accepted(before, after) }
    }
  }
}

// Whether these are the same runs, clients and pulls as `earlier` had, with nothing taken back.
pub spec fn State.extends(self, earlier: State) -> Bool {
  @runs_created == earlier.runs_created
    and identical(@dropped, earlier.dropped)
    and identical(@pulls, earlier.pulls)
    and (every key: (RunId, Name) {
      if earlier.clients.row(key) is some(was) {
        @clients.row(key) is some(now) and now.follows(was)
      } else {
        @clients.row(key) is none
      }
    })
    and (every key: (RunId, OperationId) {
      if earlier.writes.row(key) is some(write) { identical(@writes.row(key), some(write)) }
    })
    and (every key: (RunId, Size) {
      if earlier.violations.row(key) is some(found) { identical(@violations.row(key), some(found)) }
    })
}
