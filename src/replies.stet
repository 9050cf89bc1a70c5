// The text that engineers are sent.
import ./checker
import ./client { Client }
import ./history { Name }
import ./state { Run, State }

pub fn listing(lines: [Text]) -> Text {
  "OK {lines.size}\n" + lines.map(line => "{line}\n").join("")
}

pub fn status(state: State, name: Name) -> Text {
  run = state.run(name)
  clients = state.clients.all().under(run.id).map(row => {
    describe_client(row.key().1, row.value(), state.open.count_under(row.key()))
  })

  listing([summary(state, run)] + clients)
}

pub fn summary(state: State, run: Run) -> Text {
  phase = if checker.is_done(state, run.id) { "DONE" } else { "RUNNING" }
  var line = "{phase} checked={run.reads_checked} violations={state.violations.count_under(run.id)}"
  if checker.waiting_for(state, run.id) is some(write) { line.add(" waiting_for={write.text()}") }
  line
}

fn describe_client(name: Name, client: Client, open: Int) -> Text {
  "{name} {client.status.name} time={client.time} reports={client.reports} open={open}"
}
