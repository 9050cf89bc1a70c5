// Creating and dropping runs.
import tasks
import server/scenarios { power_loss, start }
import ../main { ask, receive, refusal, report, report_and_stay, send, summary, with_server }

with scenarios

test "runs survive a power failure" {
  with_server(() => {
    expect send("engineer", "CREATE pull-2 ann bob\nCREATE pull-1 ann") == "OK\nOK"
    power_loss()
    start([])
    expect send("later", "RUNS") == "OK 2\npull-1\npull-2"
  })
}

test "a run needs a new name, and clients that can be told apart" {
  with_server(() => {
    expect refusal("a", "CREATE t ann\nCREATE t bob") == "run_exists"
    expect refusal("b", "CREATE u") == "bad_roster"
    expect refusal("c", "CREATE u ann bob ann") == "bad_roster"
    expect refusal("d", "CREATE u ann:1") == "syntax"
  })
}

test "a run can have 1000 clients with the longest names, but no more" {
  with_server(() => {
    names = List.filled_by(1_000, i => i.zero_pad(63)).join(" ")
    expect refusal("a", "CREATE t {names} extra") == "bad_roster"
    expect send("b", "CREATE {"t".repeat(63)} {names}") == "OK"
    expect refusal("c", "CREATE t {names} {names}") == "too_long"
  })
}

test "when two engineers create the same run at once, one succeeds" {
  with_server(() => {
    replies = simulate(only: [], () => tasks.map_index(2, i => send("e{i}", "CREATE t c{i}")))
    expect replies.sorted() == ["ERR run_exists a run already has that name", "OK"]
  })
}

test "runs with the same clients and blocks don't affect each other" {
  with_server(() => {
    expect ask("CREATE s ann") == "OK"
    report("s", "ann", "WRITE 1 1 0, WROTE 2 1, TICK 3")
    expect ask("CREATE t ann") == "OK"
    report("t", "ann", "READ 5 2 0, SAW 6 2 -, READ 7 3 0, SAW 8 3 ann:1, END")
    expect summary() == "DONE checked=2 violations=1"
  })
}

test "a dropped run's clients and watchers can't mistake a new run of that name for it" {
  with_server(() => {
    expect ask("CREATE t ann") == "OK"
    report_and_stay("t", "ann", "READ 1 1 0, SAW 2 1 junk, TICK 3")
    expect send("watcher", "WATCH t").starts_with("OK\nVIOLATION 1 ")
    expect send("engineer", "DROP t\nCREATE t ann") == "OK\nOK"
    expect send("new ann", "JOIN t ann") == "OK 0"
    expect receive("watcher") == "ERR no_run there's no such run"
    expect refusal("ann", "TICK 4") == "no_run"
    expect summary() == "RUNNING checked=0 violations=0"
    expect refusal("engineer", "DROP t\nDROP t") == "no_run"
  })
}
