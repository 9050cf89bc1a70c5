// What STATUS and WATCH show of a run as it's checked.
import tasks
import server/scenarios { wait, write_bytes }
import ../main {
  ann_writes, ask, bob_reads, receive, refusal, report, report_and_stay, send, stale_read, summary,
  with_server,
}

with scenarios

test "reads are checked in the background, and the status says what's holding them up" {
  with_server(() => {
    expect ask("CREATE t ann bob") == "OK"
    report_and_stay("t", "ann", "WRITE 1 1 0, TICK 9")
    report("t", "bob", "READ 2 1 0, SAW 3 1 -, READ 4 2 0, SAW 5 2 ann:1, END")
    expect summary() == "RUNNING checked=1 violations=0 waiting_for=ann:1"
    expect send("ann", "FAILED 9 1") == "OK 3"
    expect summary() == "RUNNING checked=2 violations=1"
    expect send("ann", "END") == "OK 4"
    expect summary() == "DONE checked=2 violations=1"
  })
}

test "a watcher gets a violation as soon as the last client is past it" {
  with_server(() => {
    expect send("engineer", "CREATE t ann bob\nWATCH t") == "OK\nOK"
    report("t", "bob", "{bob_reads}, END")
    report_and_stay("t", "ann", "{ann_writes}, TICK 60")
    expect receive("engineer") == ""
    expect send("ann", "TICK 61") == "OK 6"
    expect receive("engineer") == stale_read

    wait(30s)
    expect receive("engineer") == "RUNNING checked=1 violations=1"
    expect send("ann", "END") == "OK 7"
    last = write_bytes("engineer", "", 1s)
    expect last.bytes() == "DONE checked=1 violations=1\n" and last.is_closed()
  })
}

test "a late watcher gets the violations after the last that it saw, each with its reason" {
  with_server(() => {
    expect ask("CREATE t ann bob") == "OK"
    report("t", "ann", "WRITE 1 1 7, WRITE 1 2 7, FAILED 2 1, TIMEOUT 3 2, END")
    reads = [(7, "old"), (7, "0xdead"), (7, "ann:1"), (8, "ann:2"), (7, "ann:2"), (7, "-")]
    for i, (block, value) in reads {
      report("t", "bob", "READ {i + 1}0 {i} {block}, SAW {i + 1}5 {i} {value}")
    }

    report("t", "bob", "END")
    expect send("engineer", "WATCH t 1") == """
      OK
      VIOLATION 2 impossible operations=1 bob:1 saw 0xdead in block 7, which nobody had begun to write
        bob:1 READ block=7 start=20 end=25 SAW 0xdead
      VIOLATION 3 impossible operations=2 bob:2 saw ann:1 in block 7, whose write failed
        ann:1 WRITE block=7 start=1 end=2 FAILED
        bob:2 READ block=7 start=30 end=35 SAW ann:1
      VIOLATION 4 impossible operations=2 bob:3 saw ann:2 in block 8, which was written to block 7
        ann:2 WRITE block=7 start=1 end=3 TIMEOUT
        bob:3 READ block=8 start=40 end=45 SAW ann:2
      VIOLATION 5 vanished operations=3 bob:5 saw a blank in block 7, after ann:2 had taken effect
        ann:2 WRITE block=7 start=1 end=3 TIMEOUT
        bob:4 READ block=7 start=50 end=55 SAW ann:2
        bob:5 READ block=7 start=60 end=65 SAW -
      DONE checked=6 violations=5
      """
    expect send("ahead", "WATCH t 99") == "OK\nDONE checked=6 violations=5"
    expect refusal("lost", "WATCH u") == "no_run"
  })
}

test "clients that report at the same time get the same verdict in any order" {
  with_server(() => {
    expect send("engineer", "CREATE t ann bob\nWATCH t") == "OK\nOK"
    _ = simulate(
      only: [],
      () => tasks.all(
        () => report("t", "ann", "{ann_writes}, END"),
        () => report("t", "bob", "{bob_reads}, END"),
      ),
    )
    expect receive("engineer") == "{stale_read}\nDONE checked=1 violations=1"
  })
}

test "reads that end together are judged by client name, byte by byte, and then by number" {
  with_server(() => {
    expect ask("CREATE t ann Zed") == "OK"
    report("t", "ann", "READ 1 9 7, READ 1 10 7, SAW 5 10 junk, SAW 5 9 junk, END")
    report("t", "Zed", "READ 2 1 7, SAW 5 1 junk, END")
    headings = send("watcher", "WATCH t").lines().filter(it => it.starts_with("VIOLATION "))
    expect headings.map(it => it.cut_text(" saw ").0) == [
      "VIOLATION 1 impossible operations=1 Zed:1",
      "VIOLATION 2 impossible operations=1 ann:9",
      "VIOLATION 3 impossible operations=1 ann:10",
    ]
  })
}

// ## Abandoned clients

test "a run waits for a silent client until it's abandoned, and then hears no more from it" {
  with_server(() => {
    expect ask("CREATE t ann bob") == "OK"
    report_and_stay("t", "ann", ann_writes)
    report("t", "bob", "{bob_reads}, READ 70 2 7, SAW 80 2 ann:3, END")
    wait(1m)
    expect summary() == "RUNNING checked=0 violations=0"
    expect send("engineer", "ABANDON t ann") == "OK"
    expect send("engineer", "WATCH t") == "OK\n{stale_read}\nDONE checked=1 violations=1 unjudged=1"

    expect refusal("ann", "WRITE 45 3 7") == "abandoned"
    expect refusal("a", "ABANDON t bob") == "ended"
    expect refusal("b", "ABANDON t cy") == "no_client"
  })
}

test "a client is abandoned only once, and can then still join, but not end" {
  with_server(() => {
    expect ask("CREATE t ann") == "OK"
    report("t", "ann", "WRITE 1 1 7")
    expect ask("ABANDON t ann") == "OK"
    expect refusal("again", "ABANDON t ann") == "abandoned"
    expect send("ann", "JOIN t ann") == "OK 1"
    expect refusal("ann", "END") == "abandoned"
    expect ask("STATUS t")
      == "OK 2 / DONE checked=0 violations=0 / ann abandoned time=1 reports=1 open=0"
  })
}

test "a violation's evidence says which write was never reported" {
  with_server(() => {
    expect ask("CREATE t ann bob") == "OK"
    report("t", "ann", "TICK 40")
    report("t", "bob", "{bob_reads}, READ 70 2 8, SAW 80 2 ann:1, END")
    expect send("engineer", "ABANDON t ann\nWATCH t") == """
      OK
      OK
      VIOLATION 1 impossible operations=3 bob:2 saw ann:1 in block 8, which bob:1 saw in block 7
        ann:1 WRITE block=7 start=40 end=40 UNREPORTED
        bob:1 READ block=7 start=50 end=60 SAW ann:1
        bob:2 READ block=8 start=70 end=80 SAW ann:1
      DONE checked=1 violations=1 unjudged=1
      """
  })
}
