// Joining a run, sending reports and resuming them.
import server/scenarios { power_loss, set_disk_fault, start, wait }
import ../main {
  ann_writes, ask, bob_reads, refusal, report, report_and_stay, send, stale_read, summary,
  with_server,
}

with scenarios

// ## Joining

test "only a run's own clients can join it" {
  with_server(() => {
    expect refusal("a", "CREATE t ann\nJOIN t bob") == "no_client"
    expect refusal("b", "JOIN u ann") == "no_run"
    expect refusal("c", "STATUS u") == "no_run"
    expect refusal("d", "TICK 1") == "syntax"
  })
}

test "a client that joins again resumes, and what lingers on its old connection is refused" {
  with_server(() => {
    expect send("old", "CREATE t ann\nJOIN t ann\nTICK 1") == "OK\nOK 0\nOK 1"
    expect send("new", "JOIN t ann") == "OK 1"
    expect refusal("old", "TICK 2") == "replaced"
    expect send("new", "TICK 2\nEND") == "OK 2\nOK 3"
    expect send("newer", "JOIN t ann") == "OK 3"
  })
}

test "a JOIN that a pulled cable held up doesn't get the reports behind it counted twice" {
  with_server(() => {
    expect send("old", "CREATE t ann") == "OK"
    first_reports = "JOIN t ann\nTICK 10\nWRITE 10 1 7"
    expect send("new", first_reports) == "OK 0\nOK 1\nOK 2"
    reason = refusal("old", first_reports)
    expect send("engineer", "STATUS t").lines()[2] == "ann reporting time=10 reports=2 open=1"
    expect reason == "replaced"
    expect send("new", "WROTE 11 1") == "OK 3"
  })
}

test "in whatever order JOINs arrive, only a client's newest connection reports for it" {
  arrivals = each([0, 1, 2], [0, 2, 1], [1, 0, 2], [1, 2, 0], [2, 0, 1], [2, 1, 0])
  with_server(() => {
    expect send("engineer", "CREATE t ann") == "OK"
    for age in 0..3 { expect send("ann {age}", "RUNS") == "OK 1\nt" }
    for turn, age in arrivals {
      if arrivals[..turn].all(earlier => earlier < age) {
        expect send("ann {age}", "JOIN t ann") == "OK 0"
      } else {
        expect refusal("ann {age}", "JOIN t ann") == "replaced"
      }
    }

    expect send("ann 2", "TICK 1") == "OK 1"

    // The first connection after a restart is newer than any before it.
    power_loss()
    start([])
    expect send("ann 3", "JOIN t ann\nTICK 2") == "OK 1\nOK 2"
  })
}

// ## Reports

test "each client's reports are counted, and can't go back in time" {
  with_server(() => {
    expect send("engineer", "CREATE t ann bob") == "OK"
    expect refusal("ann", "JOIN t ann\nTICK 5\nTICK 5\nTICK 4\nTICK 9") == "backwards"
    expect refusal("bob", "JOIN t bob\nTICK 2\nEND\nTICK 3") == "ended"
    expect send("engineer", "STATUS t") == """
      OK 3
      RUNNING checked=0 violations=0
      ann reporting time=5 reports=2 open=0
      bob ended time=2 reports=2 open=0
      """
  })
}

test "reports that arrive together are each answered, up to the first bad one" {
  with_server(() => {
    expect send("ann", "CREATE t ann\nJOIN t ann") == "OK\nOK 0"
    replies = send("ann", "TICK 1\r\nTICK 2\nWROTE 3 1\nTICK 4").lines()
    expect replies == ["OK 1", "OK 2", "ERR not_open no such operation is waiting for its outcome"]
    expect send("again", "JOIN t ann\nTICK 2") == "OK 2\nOK 3"
  })
}

test "a client that pads its writes' numbers is refused, and its storage isn't accused" {
  with_server(() => {
    reports = "WRITE 1 0017 7\nWROTE 2 0017\nREAD 3 0018 7\nSAW 4 0018 ann:0017\nTICK 5"
    reason = refusal("ann", "CREATE t ann\nJOIN t ann\n{reports}")
    expect summary() == "RUNNING checked=0 violations=0"
    expect reason == "padded_number"
  })
}

test "other numbers may have leading zeros, but a tag with one is nobody's" {
  with_server(() => {
    expect ask("CREATE t ann") == "OK"
    reports = "WRITE 1 1 7\nWROTE 2 01\nREAD 03 002 007\nSAW 4 2 ann:01\nEND"
    expect send("ann", "JOIN t ann\n{reports}") == "OK 0\nOK 1\nOK 2\nOK 3\nOK 4\nOK 5"
    expect send("watcher", "WATCH t") == """
      OK
      VIOLATION 1 impossible operations=1 ann:2 saw ann:01 in block 7, which nobody had begun to write
        ann:2 READ block=7 start=3 end=4 SAW ann:01
      DONE checked=1 violations=1
      """
  })
}

// ## Faults

test "a report that can't be saved isn't acknowledged, and can be sent again" {
  with_server(() => {
    expect ask("CREATE t ann") == "OK"
    report_and_stay("t", "ann", "READ 1 1 0, SAW 2 1 junk")
    set_disk_fault(:full)
    expect refusal("ann", "END") == "down"
    set_disk_fault(:ok)
    wait(5s)
    expect send("ann again", "JOIN t ann\nEND") == "OK 2\nOK 3"
    expect summary() == "DONE checked=1 violations=1"
  })
}

// This runs many times, with a crash, a power loss or a disk fault at each step in turn.
test "whatever fails, acknowledged reports are kept, and resuming gives the same verdict" {
  with_server(() => {
    expect send("creator", "CREATE t ann bob") == "OK"
    report("t", "ann", "{ann_writes}, END")
    reports = "{bob_reads}, END".replace(", ", "\n")
    replies = simulate(() => send("bob", "JOIN t bob\n{reports}"))
    acknowledged =
      replies.lines().filter_map(line => line.strip_prefix("OK ")?.to_int()).last() else 0

    saved = send("bob again", "JOIN t bob").strip_prefix("OK ")?.to_int() else panic("no count")
    expect saved >= acknowledged
    for i in saved..3 { expect send("bob again", reports.lines()[i]) == "OK {i + 1}" }
    wait(2s)

    power_loss()
    start([])
    expect send("engineer", "WATCH t") == "OK\n{stale_read}\nDONE checked=1 violations=1"
  })
}
