// Drives a State directly, with no server around it.
import ./checker
import ./connections { Counter }
import ./history { Name }
import ./protocol
import ./reports
import ./state { State }

// Returns a State with one run, named "t".
pub fn new_run(clients: [Name]) -> State {
  var state = State {}
  state.create_run("t", clients) catch e { panic("can't create the run: {e.name}") }
  state
}

// Records a client's reports, which are separated by commas.
pub fn report(edit state: State, client: Name, lines: Str) {
  var counter = Counter(state)
  (session, _) = reports.join(edit state, "t", client, counter.next_number())
  for line in lines.split(',') {
    _ = reports.record(edit state, session, protocol.parse_report(line))
  }
}

pub fn check_all(edit state: State) {
  while checker.has_work(state, state.run("t").id) { checker.check(edit state, "t", 100) }
}
