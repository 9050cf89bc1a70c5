// Handles one connection. A change gets its reply only once it's on disk.
import cores
import error
import net
import tasks
import server/listener
import server/rules
import ./connections { Connections }
import ./history { Name }
import ./protocol { Command }
import ./pulls
import ./rejection { Rejection }
import ./replies
import ./reports
import ./room
import ./runs
import ./state { database, State }
import ./watch

const max_line_size = 64 << 10  // The longest CREATE fits.
const max_batch_size = 2_000

pub const options: listener.Options = listener.Options {
  idle_timeout: 5m,
  request_read_timeout: 30s,
  shutdown_timeout: 4s,
}

// Any error closes the connection, since the lines behind it may rely on the one that failed.
pub fn handle_connection(edit connection: listener.Connection) {
  run_commands(edit connection) catch e {
    match e {
      listener.EndReason(reason) => fail reason
      Rejection(reason) => connection.send("ERR {reason.code()} {reason.message}\n")
      error.Error(failure) => {
        Log.line("can't save a change: {failure}")
        connection.send("ERR down the collector can't save, and may be out of memory or disk\n")
      }
    }
  }
}

fn run_commands(edit connection: listener.Connection) {
  number = Connections.next_number()
  loop {
    connection.mark_idle()  // A shutdown doesn't wait for a connection that is between requests.
    command = protocol.parse_command(connection.read_line(max_line_size))
    run_command(edit connection, number, command)
    if command is :watch(_, _) { return }  // Closing lets a tool such as nc exit with the run.
  }
}

fn run_command(edit connection: listener.Connection, number: Size, command: Command) {
  match command {
    :create(run, clients) => {
      database.change(rules.no_caller(), (state, _) => runs.create(edit state, run, clients))
      connection.send("OK\n")
    }
    :list_runs => connection.send(replies.listing(database.state().runs.all().keys()))
    :status(run) => connection.send(replies.status(database.state(), run))
    :watch(run, after) => watch.follow(edit connection, run, after)
    :add(run, client, time) => {
      database.change(rules.no_caller(), (state, _) => {
        runs.add_client(edit state, run, client, time)
      })

      connection.send("OK\n")
    }
    :abandon(run, client) => {
      database.change(rules.no_caller(), (state, tx) => {
        tx.allow_when_full()  // A run that has filled the collector can still be brought to an end.
        reports.abandon(edit state, run, client)
      })

      connection.send("OK\n")
    }
    :drop(run) => {
      database.change(rules.no_caller(), (state, tx) => {
        tx.allow_when_full()  // This is how room is made.
        runs.drop(edit state, run)
      })

      connection.send("OK\n")
    }
    :pull(run, name, time) => {
      database.change(rules.no_caller(), (state, _) => {
        pulls.record_pull(edit state, run, name, time)
      })

      connection.send("OK\n")
    }
    :losses(run) => connection.send(survey(state => replies.list_losses(state, run)))
    :pulls(run) => connection.send(survey(state => replies.list_pulls(state, run)))
    :unread(run, pull) => connection.send(survey(state => replies.list_unread(state, run, pull)))
    :join(run, client) => collect_reports(edit connection, number, run, client)
  }
}

// Works out a reply that takes a walk through a whole run. Other connections are served meanwhile.
fn survey(describe: pure fn(State) -> Text fails Rejection) -> Frozen<Text> {
  state = database.state()
  reply = tasks.isolated(
    () => cores.compute(() => Frozen.of(describe(state)))
  ) catch tasks.StopReport(report) {
    if report.reason is :memory { fail Rejection.down }
    none
  }

  reply else fail listener.EndReason.aborted
}

// Each reply is the number of this client's reports that are saved, so a client that joins again
// knows which to send next.
fn collect_reports(edit connection: listener.Connection, number: Size, run: Name, client: Name) {
  (session, saved) =
    database.change(rules.no_caller(), (state, _) => reports.join(edit state, run, client, number))
  connection.send("OK {saved}\n")
  loop {
    connection.mark_idle()
    lines = read_batch(edit connection)
    memory = room.measure(database.state())
    receipt = database.change(rules.no_caller(), (state, tx) => {
      if memory.is_exhausted() { tx.allow_when_full() }  // Any that needs room is refused below.
      reports.record_lines(edit state, session, lines, memory)
    })

    connection.send(receipt.counts.map(count => "OK {count}\n").join(""))
    if receipt.refusal is some(reason) { fail reason }
  }
}

// Waits for a line, and adds the whole ones that came with it, so that they share a sync.
fn read_batch(edit connection: listener.Connection) -> List<List<u8>> {
  var lines: List<List<u8>> = [connection.read_line(max_line_size)]
  while lines.size < max_batch_size
      and connection.buffered().find('\n') is some(size)
      and size <= max_line_size {
    lines.push(connection.read_line(max_line_size))
  }

  lines
}

pub fn send_goodbye(socket: net.Conn, reason: listener.EndReason) {
  match reason {
    :full => _ = Net.write(socket, "ERR busy the collector has too many connections\n")
    :too_long => _ = Net.write(socket, "ERR too_long the line is too long\n")
    :draining | :idle | :stopped(_) | :closed | :aborted => {}
  }
}
