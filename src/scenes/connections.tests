// What closes a connection, and what becomes of the lines that were on it.
import server/scenarios { checkpoint, close, send_sigterm, write_bytes }
import ../main { refusal, send, with_server }

with scenarios

test "the lines after a bad one aren't run" {
  with_server(() => {
    expect refusal("stranger", "HELLO\nCREATE t ann") == "syntax"
    expect send("engineer", "RUNS") == "OK 0"
  })
}

test "a line that a pulled cable cut short isn't a report" {
  with_server(() => {
    expect send("ann", "CREATE t ann\nJOIN t ann") == "OK\nOK 0"
    expect write_bytes("ann", "TICK 12", 1s).bytes().is_empty()
    close("ann")
    expect send("ann", "JOIN t ann") == "OK 0"
  })
}

test "a line that isn't finished in 30 seconds gets its connection closed, with no reply" {
  with_server(() => {
    expect send("ann", "CREATE t ann\nJOIN t ann") == "OK\nOK 0"
    waiting = write_bytes("ann", "TICK 12", 29s)
    expect waiting.bytes().is_empty() and not waiting.is_closed()
    ending = write_bytes("ann", "", 2s)
    expect ending.bytes().is_empty() and ending.is_closed()
    expect send("ann again", "JOIN t ann") == "OK 0"
  })
}

test "a shutdown doesn't wait for an idle connection or a watcher" {
  with_server(() => {
    expect send("engineer", "RUNS") == "OK 0"
    expect send("watcher", "CREATE t ann\nWATCH t") == "OK\nOK"
    since = checkpoint()
    send_sigterm()
    expect since.exit_codes() == [0]
    expect checkpoint().at - since.at < 1000
  })
}
