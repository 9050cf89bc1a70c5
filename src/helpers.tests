// Drives a State directly, with no server around it.
import ./checker
import ./connections { Counter }
import ./history { Name }
import ./protocol
import ./pulls
import ./reports { Session }
import ./room { Loan }
import ./runs
import ./state { State }

// Returns a State with one run, named "t".
pub fn new_run(clients: [Name]) -> State {
  var state = State {}
  runs.create(edit state, "t", clients) catch e { panic("can't create the run: {e.name}") }
  state
}

// Joins as if on a new connection.
pub fn join(edit state: State, run: Name, client: Name) -> Session {
  var counter = Counter(state)
  reports.join(edit state, run, client, counter.next_number()).0
}

// Records a client's reports, which are separated by commas.
pub fn report(edit state: State, client: Name, lines: Str) {
  session = join(edit state, "t", client)
  for line in lines.split(',') {
    _ = reports.record(edit state, session, protocol.parse_report(line))
  }
}

pub fn check_all(edit state: State) {
  while checker.has_work(state, state.run("t").id) { checker.check(edit state, "t", 100) }
}

// Returns a run that has a row in every table but `dropped`.
pub fn busy_run() -> State {
  var state = new_run(["ann"])
  report(edit state, "ann", "WRITE 1 1 0, WROTE 2 1, READ 3 2 0, SAW 4 2 -")
  report(edit state, "ann", "READ 5 3 0, READ 5 4 0, SAW 6 4 -")
  check_all(edit state)
  pulls.record_pull(edit state, "t", "p", 1)
  state.loans.put((state.run("t").id, "ann"), Loan { until: 6 })
  state
}
