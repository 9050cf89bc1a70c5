// These tests run the real main on a simulated network, disk and clock.
import tasks
import server/scenarios {
  checkpoint, close, power_loss, send_sigterm, set_disk_fault, start, wait, write_bytes,
}

with scenarios

fn with_server(scenario: fn()) {
  scenarios.run(main, settings: ["--listen", "127.0.0.1:8090"], scenario)
}

// Sends lines on the named connection, which stays open, and returns the lines that come back.
fn send(connection: Str, lines: Str) -> Text {
  write_bytes(connection, "{lines}\n", 10s).bytes().utf8_lossy().trim_end()
}

// Returns the reason in the error that the lines end with, if the connection is then closed.
fn refusal(connection: Str, lines: Str) -> Text {
  reply = write_bytes(connection, "{lines}\n", 10s)
  text = reply.bytes().utf8_lossy()
  if reply.is_closed() and text.lines().last()?.words().list() is some(["ERR", reason, ..]) {
    return reason
  }

  "not refused: {text}"
}

fn summary(connection: Str) -> Text { send(connection, "STATUS t").lines()[1] }

test "runs survive a power failure" {
  with_server(() => {
    expect send("engineer", "CREATE pull-2 ann bob\nCREATE pull-1 ann") == "OK\nOK"
    power_loss()
    start([])
    expect send("later", "RUNS") == "OK 2\npull-1\npull-2"
  })
}

test "a run needs a new name, and clients that can be told apart" {
  with_server(() => {
    expect refusal("a", "CREATE t ann\nCREATE t bob") == "run_exists"
    expect refusal("b", "CREATE u") == "bad_roster"
    expect refusal("c", "CREATE u ann bob ann") == "bad_roster"
    expect refusal("d", "CREATE u ann:1") == "syntax"
  })
}

test "a run can have 1000 clients with the longest names, but no more" {
  with_server(() => {
    names = List.filled_by(1_000, i => i.zero_pad(63)).join(" ")
    expect refusal("a", "CREATE t {names} extra") == "bad_roster"
    expect send("b", "CREATE {"t".repeat(63)} {names}") == "OK"
    expect refusal("c", "CREATE t {names} {names}") == "too_long"
  })
}

test "the lines after a bad one aren't run" {
  with_server(() => {
    expect refusal("stranger", "HELLO\nCREATE t ann") == "syntax"
    expect send("engineer", "RUNS") == "OK 0"
  })
}

test "when two engineers create the same run at once, one succeeds" {
  with_server(() => {
    replies = simulate(only: [], () => tasks.map_index(2, i => send("e{i}", "CREATE t c{i}")))
    expect replies.sorted() == ["ERR run_exists a run already has that name", "OK"]
  })
}

test "each client's reports are counted, and can't go back in time" {
  with_server(() => {
    expect send("engineer", "CREATE t ann bob") == "OK"
    expect refusal("ann", "JOIN t ann\nTICK 5\nTICK 5\nTICK 4\nTICK 9") == "backwards"
    expect refusal("bob", "JOIN t bob\nTICK 2\nEND\nTICK 3") == "ended"
    expect send("engineer", "STATUS t") == """
      OK 3
      RUNNING checked=0 violations=0
      ann reporting time=5 reports=2 open=0
      bob ended time=2 reports=2 open=0
      """
  })
}

test "only a run's own clients can join it" {
  with_server(() => {
    expect refusal("a", "CREATE t ann\nJOIN t bob") == "no_client"
    expect refusal("b", "JOIN u ann") == "no_run"
    expect refusal("c", "STATUS u") == "no_run"
    expect refusal("d", "TICK 1") == "syntax"
  })
}

test "a client that joins again resumes, and what lingers on its old connection is refused" {
  with_server(() => {
    expect send("old", "CREATE t ann\nJOIN t ann\nTICK 1") == "OK\nOK 0\nOK 1"
    expect send("new", "JOIN t ann") == "OK 1"
    expect refusal("old", "TICK 2") == "replaced"
    expect send("new", "TICK 2\nEND") == "OK 2\nOK 3"
    expect send("newer", "JOIN t ann") == "OK 3"
  })
}

test "a line that a pulled cable cut short isn't a report" {
  with_server(() => {
    expect send("ann", "CREATE t ann\nJOIN t ann") == "OK\nOK 0"
    _ = write_bytes("ann", "TICK 12", 1s)
    close("ann")
    expect send("ann", "JOIN t ann") == "OK 0"
  })
}

test "reads are checked in the background, and the status says what's holding them up" {
  with_server(() => {
    _ = send("ann", "CREATE t ann bob\nJOIN t ann\nWRITE 1 1 0\nTICK 9")
    _ = send("bob", "JOIN t bob\nREAD 2 1 0\nSAW 3 1 -\nREAD 4 2 0\nSAW 5 2 ann:1\nEND")
    expect summary("engineer") == "RUNNING checked=1 violations=0 waiting_for=ann:1"
    _ = send("ann", "FAILED 9 1")
    expect summary("engineer") == "RUNNING checked=2 violations=1"
    _ = send("ann", "END")
    expect summary("engineer") == "DONE checked=2 violations=1"
  })
}

test "runs with the same clients and blocks don't affect each other" {
  with_server(() => {
    _ = send("a", "CREATE s ann\nJOIN s ann\nWRITE 1 1 0\nWROTE 2 1\nTICK 3")
    _ = send("b", "CREATE t ann\nJOIN t ann\nREAD 5 2 0\nSAW 6 2 -\nREAD 7 3 0\nSAW 8 3 ann:1\nEND")
    expect summary("engineer") == "DONE checked=2 violations=1"
  })
}

test "a report that can't be saved isn't acknowledged, and can be sent again" {
  with_server(() => {
    _ = send("ann", "CREATE t ann\nJOIN t ann\nREAD 1 1 0\nSAW 2 1 junk")
    set_disk_fault(:full)
    expect refusal("ann", "END") == "down"
    set_disk_fault(:ok)
    wait(5s)
    expect send("ann again", "JOIN t ann\nEND") == "OK 2\nOK 3"
    expect summary("engineer") == "DONE checked=1 violations=1"
  })
}

test "a shutdown doesn't wait for an idle connection" {
  with_server(() => {
    expect send("engineer", "RUNS") == "OK 0"
    since = checkpoint()
    send_sigterm()
    expect since.exit_codes() == [0]
    expect checkpoint().at - since.at < 1000
  })
}
