// Adding clients to a run.
import tasks
import server/scenarios { close, kill, power_loss, start, wait }
import ../main {
  ann_writes, ask, bob_reads, receive, refusal, report, report_and_stay, send, stale_read, summary,
  with_server,
}

with scenarios

// ## What a newcomer can do

test "clients that are added to a run read back its blocks, even once it's done" {
  with_server(() => {
    expect ask("CREATE t ann\nPULL t p1 100") == "OK / OK"
    report("t", "ann", "WRITE 10 1 7, WROTE 20 1, WRITE 30 2 8, WROTE 40 2, WRITE 41 3 9")
    report("t", "ann", "WROTE 42 3, TICK 150")
    expect ask("ADD t cy 200") == "OK"
    status = """
      OK 3
      RUNNING checked=0 violations=0
      ann reporting time=150 reports=7 open=0
      cy reporting time=200 reports=0 open=0
      """
    expect send("engineer", "STATUS t") == status
    close("engineer")
    kill()
    start([])
    expect send("engineer", "STATUS t") == status

    report("t", "ann", "END")
    expect summary() == "RUNNING checked=0 violations=0"
    expect send("cy", "JOIN t cy") == "OK 0"
    expect send("cy", "READ 200 1 7\nSAW 210 1 ann:1\nREAD 220 2 8\nSAW 230 2 -\nEND")
      == "OK 1\nOK 2\nOK 3\nOK 4\nOK 5"
    expect send("engineer", "PULLS t") == """
      OK 2
      DONE checked=2 violations=1
      p1 time=100 damaged=1 survived=1 unknown=0 unread=1
      """
    expect ask("UNREAD t p1") == "OK 1 / 9"

    expect ask("ADD t dee 300") == "OK"
    expect summary() == "RUNNING checked=2 violations=1"
    report("t", "dee", "READ 300 1 9, SAW 310 1 -, END")
    expect send("watcher", "WATCH t 1") == """
      OK
      VIOLATION 2 vanished operations=2 dee:1 saw a blank in block 9, after ann:3 had taken effect
        ann:3 WRITE block=9 start=41 end=42 WROTE
        dee:1 READ block=9 start=300 end=310 SAW -
      DONE checked=3 violations=2
      """
    expect send("engineer", "LOSSES t") == """
      OK 2
      ann:2 block=8 violations=1 first=1 after=p1
      ann:3 block=9 violations=1 first=2 after=p1
      """

    finished = ask("STATUS t")
    expect finished.starts_with("OK 4 / DONE checked=3 violations=2 / ")
    expect refusal("a", "ADD t ann 400") == "client_exists"
    expect refusal("b", "ADD nope eve 400") == "no_run"
    expect refusal("c", "ADD t eve") == "syntax"
    expect ask("STATUS t") == finished
  })
}

test "a newcomer may start behind other clients, whose reads then wait for it" {
  with_server(() => {
    expect ask("CREATE u ann bob") == "OK"
    report("u", "ann", "WRITE 10 1 7, WROTE 20 1, READ 130 2 7, SAW 140 2 cy:1, END")
    report("u", "bob", "TICK 50")
    expect ask("ADD u cy 100") == "OK"
    report("u", "bob", "END")
    expect ask("STATUS u").starts_with("OK 4 / RUNNING checked=0 violations=0 / ")
    expect refusal("early", "JOIN u cy\nTICK 99") == "backwards"
    expect send("cy", "JOIN u cy\nWRITE 110 1 7\nWROTE 120 1\nEND") == "OK 0\nOK 1\nOK 2\nOK 3"
    expect ask("WATCH u") == "OK / DONE checked=1 violations=0"
  })
}

test "a newcomer that's abandoned may have written from its time on, and no earlier" {
  with_server(() => {
    expect ask("CREATE v ann\nADD v cy 100") == "OK / OK"
    report("v", "ann", "READ 80 1 7, SAW 90 1 cy:1, READ 110 2 7, SAW 120 2 cy:1, END")
    expect ask("STATUS v").starts_with("OK 3 / RUNNING checked=1 violations=1 / ")
    expect send("engineer", "ABANDON v cy\nWATCH v") == """
      OK
      OK
      VIOLATION 1 impossible operations=1 ann:1 saw cy:1 in block 7, which nobody had begun to write
        ann:1 READ block=7 start=80 end=90 SAW cy:1
      DONE checked=1 violations=1 unjudged=1
      """
    expect refusal("again", "ADD v cy 200") == "client_exists"
  })
}

test "a newcomer may read a write that has been checked, and a pull waits for it again" {
  with_server(() => {
    expect ask("CREATE t ann\nPULL t p 30") == "OK / OK"
    report("t", "ann", "WRITE 10 1 7, WROTE 90 1, END")
    expect ask("PULLS t").ends_with("/ p time=30 damaged=0 survived=0 unknown=0 unread=0")
    expect ask("ADD t cy 15\nPULLS t").ends_with("/ p time=30 pending")
    report("t", "cy", "READ 15 1 7, SAW 20 1 ann:1, READ 40 2 7, SAW 50 2 -, END")
    expect ask("PULLS t").ends_with("/ p time=30 damaged=1 survived=0 unknown=0 unread=0")
    expect send("engineer", "WATCH t") == """
      OK
      VIOLATION 1 vanished operations=3 cy:2 saw a blank in block 7, after ann:1 had taken effect
        ann:1 WRITE block=7 start=10 end=90 WROTE
        cy:1 READ block=7 start=15 end=20 SAW ann:1
        cy:2 READ block=7 start=40 end=50 SAW -
      DONE checked=2 violations=1
      """
  })
}

test "a watcher that hasn't been sent DONE goes on to a newcomer's violations" {
  with_server(() => {
    expect ask("CREATE t ann\nWATCH t") == "OK / OK"
    expect send("adder", "ADD t bob 50") == "OK"
    report("t", "ann", "{ann_writes}, END")
    expect receive("engineer") == ""
    report("t", "bob", "{bob_reads}, END")
    expect receive("engineer") == "{stale_read}\nDONE checked=1 violations=1"
  })
}

// ## Refusals

test "an ADD needs a name and a time in their usual forms" {
  with_server(() => {
    line = each("ADD t cy -1", "ADD t cy:1 1", "ADD t cy 9223372036854775808", "ADD t cy 1 2")
    expect refusal("a", "CREATE t ann\n{line}") == "syntax"
    expect ask("ADD t {"c".repeat(63)} 9223372036854775807") == "OK"
  })
}

test "a run's 1000th client can be added, but no more" {
  with_server(() => {
    expect ask("CREATE big {List.filled_by(999, i => "c{i + 1}").join(" ")}") == "OK"
    expect ask("ADD big x 5") == "OK"
    expect send("a", "ADD big y 5") == "ERR too_many the run has 1000 clients already"
    expect refusal("b", "ADD big x 5") == "client_exists"
  })
}

test "a client can't be added at or before the end of a judged read, even after a restart" {
  value = each("-", "cy:1")
  with_server(() => {
    expect send("a", "CREATE t ann") == "OK"
    report("t", "ann", "READ 10 1 7, SAW 20 1 {value}, TICK 90, END")
    power_loss()
    start([])
    finished = ask("STATUS t")
    expect refusal("b", "ADD t cy 20") == "too_late"
    expect refusal("c", "ADD t ann 20") == "client_exists"
    expect ask("STATUS t") == finished
    expect ask("ADD t cy 21\nADD t dee 21") == "OK / OK"
  })
}

// ## Races and faults

test "when two engineers add the same client at once, one succeeds, and its time is kept" {
  with_server(() => {
    expect ask("CREATE t ann") == "OK"
    replies = simulate(only: [], () => tasks.map_index(2, i => send("e{i}", "ADD t cy {i}")))
    expect replies.sorted()
      == ["ERR client_exists the run already has a client with that name", "OK"]
    winner = replies.find("OK") else panic("one succeeded")
    expect ask("STATUS t").ends_with("/ cy reporting time={winner} reports=0 open=0")
  })
}

test "when an ADD races with the check of a read, the read waits or the ADD is refused" {
  with_server(() => {
    expect ask("CREATE t ann") == "OK"
    report_and_stay("t", "ann", "READ 10 1 7, SAW 20 1 -")
    (ended, reply) = simulate(
      only: [],
      () => tasks.all(() => send("ann", "END"), () => send("adder", "ADD t cy 20")),
    )
    expect ended == "OK 3"
    wait(2s)
    if reply == "OK" {
      expect summary() == "RUNNING checked=0 violations=0"
    } else {
      expect reply.starts_with("ERR too_late ")
      expect summary() == "DONE checked=1 violations=0"
    }
  })
}

// This runs many times, with a crash, a power loss or a disk fault at each step in turn.
test "whatever fails, an acknowledged ADD is kept, and the run's other clients stay as they were" {
  with_server(() => {
    expect send("creator", "CREATE t ann") == "OK"
    report("t", "ann", "READ 10 1 7, SAW 20 1 -, END")
    reply = simulate(() => send("adder", "ADD t cy 200"))
    wait(2s)

    power_loss()
    start([])
    ann = "ann ended time=20 reports=3 open=0"
    cy = "cy reporting time=200 reports=0 open=0"
    status = ask("STATUS t")
    expect status == "OK 3 / RUNNING checked=1 violations=0 / {ann} / {cy}"
      or (reply != "OK" and status == "OK 2 / DONE checked=1 violations=0 / {ann}")
  })
}
