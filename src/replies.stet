// The text that engineers are sent.
import ./client { Client }
import ./history { Name }
import ./state { State }

pub fn listing(lines: [Text]) -> Text {
  "OK {lines.size}\n" + lines.map(line => "{line}\n").join("")
}

pub fn status(state: State, name: Name) -> Text {
  run = state.run(name)
  listing(state.clients.all().under(run.id).map(row => {
    describe_client(row.key().1, row.value(), state.open.count_under(row.key()))
  }))
}

fn describe_client(name: Name, client: Client, open: Int) -> Text {
  "{name} {client.status.name} time={client.time} reports={client.reports} open={open}"
}
