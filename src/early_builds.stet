// Makes up for two things that early builds didn't save about a run.
//
// Builds before d6c1f41 counted unjudged reads without saving what they saw. That can't be worked
// out again, so such a run is too old for the jobs that need to know. `Run.has_forgotten_reads` and
// the `unreported` index on `landed` exist only so that this module can tell.
//
// Builds without ADD didn't save where the last judged read ended. That can be estimated safely.
import ./checker
import ./history { Time }
import ./rejection { Rejection }
import ./state { Run, State }

// ## Forgotten reads

// Since d6c1f41, each unjudged read has left its unreported write in `landed`. So if a run has
// counted some and has no such write, an early build counted them.
pub fn is_too_old(state: State, run: Run) -> Bool {
  run.has_forgotten_reads
    or (run.reads_unjudged > 0 and state.landed.count_by(it => it.unreported, run.id) == 0)
}

// Call this before checking more of a run, and save the run. Its next unjudged read would leave an
// unreported write, and after that only the mark shows that earlier ones were forgotten.
pub fn mark_if_too_old(state: State, edit run: Run) {
  run.has_forgotten_reads = is_too_old(state, run)
}

// For a job that needs to know all that the run's reads have shown.
pub fn refuse_if_too_old(state: State, run: Run) {
  if is_too_old(state, run) { fail Rejection.too_old }
}

// ## A missing cutoff

// Returns the latest that the last judged read can have ended, or none if no read has been judged.
// This gets later as clients report, so ADD saves the answer that it went by.
pub fn estimate_cutoff(state: State, run: Run) -> Time? {
  if run.reads_checked == 0 and run.reads_unjudged == 0 { return none }

  // A client reported the read, every client was past it, and nothing in the queue ended earlier.
  clients = state.clients.all().under(run.id).values()
  var latest: Int = try clients.filter(it => it.last_started is not none).map(it => it.time).max()
  if checker.horizon(state, run.id) is some(time) { latest = min(latest, time - 1) }
  if checker.next_in_queue(state, run.id) is some(next) { latest = min(latest, next.end) }
  Time.of(latest)
}
