// Records what clients report. Whether a report is accepted depends only on that client's earlier
// reports, and never on another client's.
import ./history { Name }
import ./protocol { Report }
import ./rejection { Rejection }
import ./state { RunId, State }

// One connection's right to report for a client. After a cable is pulled, old reports may still
// arrive on the old connection while they're being sent again on a new one.
pub type Session { run: RunId, client: Name, join: Size }

// Returns the new session, and how many of the client's reports are saved.
pub fn join(edit state: State, run_name: Name, name: Name) -> (Session, Size) {
  run = state.run(run_name).id
  edit client = state.clients.get_to_edit((run, name)) else fail Rejection.no_client
  client.join()
  (Session { run, client: name, join: client.joins }, client.reports)
}

// Returns how many of the client's reports there now are. A refused one changes nothing.
pub fn record(edit state: State, session: Session, report: Report) -> Size {
  var client = state.clients.get((session.run, session.client)) else fail Rejection.no_run
  if client.joins != session.join { fail Rejection.replaced }
  match report {
    :tick(time) => client.report_at(time)
    :end => client.end()
  }

  state.clients.put((session.run, session.client), client)
  client.reports
}
