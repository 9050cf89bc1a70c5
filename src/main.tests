// These tests run the real main on a simulated network, disk and clock.
import tasks
import server/scenarios { checkpoint, close, power_loss, send_sigterm, start, write_bytes }

with scenarios

fn with_server(scenario: fn()) {
  scenarios.run(main, settings: ["--listen", "127.0.0.1:8090"], scenario)
}

// Sends lines on the named connection, which stays open, and returns the lines that come back.
fn send(connection: Str, lines: Str) -> Text {
  write_bytes(connection, "{lines}\n", 10s).bytes().utf8_lossy().trim_end()
}

// Returns the reason in the error that the lines end with, if the connection is then closed.
fn refusal(connection: Str, lines: Str) -> Text {
  reply = write_bytes(connection, "{lines}\n", 10s)
  text = reply.bytes().utf8_lossy()
  if reply.is_closed() and text.lines().last()?.words().list() is some(["ERR", reason, ..]) {
    return reason
  }

  "not refused: {text}"
}

test "runs survive a power failure" {
  with_server(() => {
    expect send("engineer", "CREATE pull-2 ann bob\nCREATE pull-1 ann") == "OK\nOK"
    power_loss()
    start([])
    expect send("later", "RUNS") == "OK 2\npull-1\npull-2"
  })
}

test "a run needs a new name, and clients that can be told apart" {
  with_server(() => {
    expect refusal("a", "CREATE t ann\nCREATE t bob") == "run_exists"
    expect refusal("b", "CREATE u") == "bad_roster"
    expect refusal("c", "CREATE u ann bob ann") == "bad_roster"
    expect refusal("d", "CREATE u ann:1") == "syntax"
  })
}

test "a run can have 1000 clients with the longest names, but no more" {
  with_server(() => {
    names = List.filled_by(1_000, i => i.zero_pad(63)).join(" ")
    expect refusal("a", "CREATE t {names} extra") == "bad_roster"
    expect send("b", "CREATE {"t".repeat(63)} {names}") == "OK"
    expect refusal("c", "CREATE t {names} {names}") == "too_long"
  })
}

test "the lines after a bad one aren't run" {
  with_server(() => {
    expect refusal("stranger", "HELLO\nCREATE t ann") == "syntax"
    expect send("engineer", "RUNS") == "OK 0"
  })
}

test "when two engineers create the same run at once, one succeeds" {
  with_server(() => {
    replies = simulate(only: [], () => tasks.map_index(2, i => send("e{i}", "CREATE t c{i}")))
    expect replies.sorted() == ["ERR run_exists a run already has that name", "OK"]
  })
}

test "each client's reports are counted, and can't go back in time" {
  with_server(() => {
    expect send("engineer", "CREATE t ann bob") == "OK"
    expect refusal("ann", "JOIN t ann\nTICK 5\nTICK 5\nTICK 4\nTICK 9") == "backwards"
    expect refusal("bob", "JOIN t bob\nTICK 2\nEND\nTICK 3") == "ended"
    expect send("engineer", "STATUS t")
      == "OK 2\nann reporting time=5 reports=2 open=0\nbob ended time=2 reports=2 open=0"
  })
}

test "only a run's own clients can join it" {
  with_server(() => {
    expect refusal("a", "CREATE t ann\nJOIN t bob") == "no_client"
    expect refusal("b", "JOIN u ann") == "no_run"
    expect refusal("c", "STATUS u") == "no_run"
    expect refusal("d", "TICK 1") == "syntax"
  })
}

test "a client that joins again resumes, and what lingers on its old connection is refused" {
  with_server(() => {
    expect send("old", "CREATE t ann\nJOIN t ann\nTICK 1") == "OK\nOK 0\nOK 1"
    expect send("new", "JOIN t ann") == "OK 1"
    expect refusal("old", "TICK 2") == "replaced"
    expect send("new", "TICK 2\nEND") == "OK 2\nOK 3"
    expect send("newer", "JOIN t ann") == "OK 3"
  })
}

test "a line that a pulled cable cut short isn't a report" {
  with_server(() => {
    expect send("ann", "CREATE t ann\nJOIN t ann") == "OK\nOK 0"
    _ = write_bytes("ann", "TICK 12", 1s)
    close("ann")
    expect send("ann", "JOIN t ann") == "OK 0"
  })
}

test "a shutdown doesn't wait for an idle connection" {
  with_server(() => {
    expect send("engineer", "RUNS") == "OK 0"
    since = checkpoint()
    send_sigterm()
    expect since.exit_codes() == [0]
    expect checkpoint().at - since.at < 1000
  })
}
