// These tests run the real main on a simulated network, disk and clock.
import tasks
import server/scenarios {
  checkpoint, close, kill, power_loss, send_sigterm, set_disk_fault, start, wait, write_bytes,
}

with scenarios

fn with_server(scenario: fn()) {
  scenarios.run(main, settings: ["--listen", "127.0.0.1:8090"], scenario)
}

// Sends lines on the named connection, which stays open, and returns the lines that come back.
fn send(connection: Str, lines: Str) -> Text {
  write_bytes(connection, "{lines}\n", 10s).bytes().utf8_lossy().trim_end()
}

// Returns the reason in the error that the lines end with, if the connection is then closed.
fn refusal(connection: Str, lines: Str) -> Text {
  reply = write_bytes(connection, "{lines}\n", 10s)
  text = reply.bytes().utf8_lossy()
  if reply.is_closed() and text.lines().last()?.words().list() is some(["ERR", reason, ..]) {
    return reason
  }

  "not refused: {text}"
}

// Sends commands on the engineer's connection. Returns the reply's lines with slashes between them.
fn ask(commands: Str) -> Text { send("engineer", commands).replace("\n", " / ") }

// Joins on a new connection, sends reports that are separated by commas, and expects all of them to
// be taken. The connection is then closed.
fn report(run: Str, client: Str, lines: Str) {
  report_and_stay(run, client, lines)
  close(client)
}

// The connection has the client's name, and stays open.
fn report_and_stay(run: Str, client: Str, lines: Str) {
  replies = send(client, "JOIN {run} {client}\n{lines.replace(", ", "\n")}").lines()
  expect replies.count(it => it.starts_with("OK ")) == lines.count(", ") + 2
}

fn summary() -> Text { send("engineer", "STATUS t").lines()[1] }

fn receive(connection: Str) -> Text {
  write_bytes(connection, "", 1s).bytes().utf8_lossy().trim_end()
}

const ann_writes = "WRITE 10 1 7, WROTE 20 1, WRITE 30 2 7, WROTE 40 2"
const bob_reads = "READ 50 1 7, SAW 60 1 ann:1"
const stale_read = """
  VIOLATION 1 stale operations=3 bob:1 saw ann:1 in block 7, after ann:2 had replaced it
    ann:1 WRITE block=7 start=10 end=20 WROTE
    ann:2 WRITE block=7 start=30 end=40 WROTE
    bob:1 READ block=7 start=50 end=60 SAW ann:1
  """

test "runs survive a power failure" {
  with_server(() => {
    expect send("engineer", "CREATE pull-2 ann bob\nCREATE pull-1 ann") == "OK\nOK"
    power_loss()
    start([])
    expect send("later", "RUNS") == "OK 2\npull-1\npull-2"
  })
}

test "a run needs a new name, and clients that can be told apart" {
  with_server(() => {
    expect refusal("a", "CREATE t ann\nCREATE t bob") == "run_exists"
    expect refusal("b", "CREATE u") == "bad_roster"
    expect refusal("c", "CREATE u ann bob ann") == "bad_roster"
    expect refusal("d", "CREATE u ann:1") == "syntax"
  })
}

test "a run can have 1000 clients with the longest names, but no more" {
  with_server(() => {
    names = List.filled_by(1_000, i => i.zero_pad(63)).join(" ")
    expect refusal("a", "CREATE t {names} extra") == "bad_roster"
    expect send("b", "CREATE {"t".repeat(63)} {names}") == "OK"
    expect refusal("c", "CREATE t {names} {names}") == "too_long"
  })
}

test "the lines after a bad one aren't run" {
  with_server(() => {
    expect refusal("stranger", "HELLO\nCREATE t ann") == "syntax"
    expect send("engineer", "RUNS") == "OK 0"
  })
}

test "when two engineers create the same run at once, one succeeds" {
  with_server(() => {
    replies = simulate(only: [], () => tasks.map_index(2, i => send("e{i}", "CREATE t c{i}")))
    expect replies.sorted() == ["ERR run_exists a run already has that name", "OK"]
  })
}

test "each client's reports are counted, and can't go back in time" {
  with_server(() => {
    expect send("engineer", "CREATE t ann bob") == "OK"
    expect refusal("ann", "JOIN t ann\nTICK 5\nTICK 5\nTICK 4\nTICK 9") == "backwards"
    expect refusal("bob", "JOIN t bob\nTICK 2\nEND\nTICK 3") == "ended"
    expect send("engineer", "STATUS t") == """
      OK 3
      RUNNING checked=0 violations=0
      ann reporting time=5 reports=2 open=0
      bob ended time=2 reports=2 open=0
      """
  })
}

test "only a run's own clients can join it" {
  with_server(() => {
    expect refusal("a", "CREATE t ann\nJOIN t bob") == "no_client"
    expect refusal("b", "JOIN u ann") == "no_run"
    expect refusal("c", "STATUS u") == "no_run"
    expect refusal("d", "TICK 1") == "syntax"
  })
}

test "a client that joins again resumes, and what lingers on its old connection is refused" {
  with_server(() => {
    expect send("old", "CREATE t ann\nJOIN t ann\nTICK 1") == "OK\nOK 0\nOK 1"
    expect send("new", "JOIN t ann") == "OK 1"
    expect refusal("old", "TICK 2") == "replaced"
    expect send("new", "TICK 2\nEND") == "OK 2\nOK 3"
    expect send("newer", "JOIN t ann") == "OK 3"
  })
}

test "a JOIN that a pulled cable held up doesn't get the reports behind it counted twice" {
  with_server(() => {
    expect send("old", "CREATE t ann") == "OK"
    first_reports = "JOIN t ann\nTICK 10\nWRITE 10 1 7"
    expect send("new", first_reports) == "OK 0\nOK 1\nOK 2"
    reason = refusal("old", first_reports)
    expect send("engineer", "STATUS t").lines()[2] == "ann reporting time=10 reports=2 open=1"
    expect reason == "replaced"
    expect send("new", "WROTE 11 1") == "OK 3"
  })
}

test "in whatever order JOINs arrive, only a client's newest connection reports for it" {
  arrivals = each([0, 1, 2], [0, 2, 1], [1, 0, 2], [1, 2, 0], [2, 0, 1], [2, 1, 0])
  with_server(() => {
    expect send("engineer", "CREATE t ann") == "OK"
    for age in 0..3 { expect send("ann {age}", "RUNS") == "OK 1\nt" }
    for turn, age in arrivals {
      if arrivals[..turn].all(earlier => earlier < age) {
        expect send("ann {age}", "JOIN t ann") == "OK 0"
      } else {
        expect refusal("ann {age}", "JOIN t ann") == "replaced"
      }
    }

    expect send("ann 2", "TICK 1") == "OK 1"

    // The first connection after a restart is newer than any before it.
    power_loss()
    start([])
    expect send("ann 3", "JOIN t ann\nTICK 2") == "OK 1\nOK 2"
  })
}

test "reports that arrive together are each answered, up to the first bad one" {
  with_server(() => {
    expect send("ann", "CREATE t ann\nJOIN t ann") == "OK\nOK 0"
    replies = send("ann", "TICK 1\r\nTICK 2\nWROTE 3 1\nTICK 4").lines()
    expect replies == ["OK 1", "OK 2", "ERR not_open no such operation is waiting for its outcome"]
    expect send("again", "JOIN t ann\nTICK 2") == "OK 2\nOK 3"
  })
}

test "a client that pads its writes' numbers is refused, and its storage isn't accused" {
  with_server(() => {
    reports = "WRITE 1 0017 7\nWROTE 2 0017\nREAD 3 0018 7\nSAW 4 0018 ann:0017\nTICK 5"
    reason = refusal("ann", "CREATE t ann\nJOIN t ann\n{reports}")
    expect summary() == "RUNNING checked=0 violations=0"
    expect reason == "padded_number"
  })
}

test "a line that a pulled cable cut short isn't a report" {
  with_server(() => {
    expect send("ann", "CREATE t ann\nJOIN t ann") == "OK\nOK 0"
    expect write_bytes("ann", "TICK 12", 1s).bytes().is_empty()
    close("ann")
    expect send("ann", "JOIN t ann") == "OK 0"
  })
}

test "reads are checked in the background, and the status says what's holding them up" {
  with_server(() => {
    expect ask("CREATE t ann bob") == "OK"
    report_and_stay("t", "ann", "WRITE 1 1 0, TICK 9")
    report("t", "bob", "READ 2 1 0, SAW 3 1 -, READ 4 2 0, SAW 5 2 ann:1, END")
    expect summary() == "RUNNING checked=1 violations=0 waiting_for=ann:1"
    expect send("ann", "FAILED 9 1") == "OK 3"
    expect summary() == "RUNNING checked=2 violations=1"
    expect send("ann", "END") == "OK 4"
    expect summary() == "DONE checked=2 violations=1"
  })
}

test "runs with the same clients and blocks don't affect each other" {
  with_server(() => {
    expect ask("CREATE s ann") == "OK"
    report("s", "ann", "WRITE 1 1 0, WROTE 2 1, TICK 3")
    expect ask("CREATE t ann") == "OK"
    report("t", "ann", "READ 5 2 0, SAW 6 2 -, READ 7 3 0, SAW 8 3 ann:1, END")
    expect summary() == "DONE checked=2 violations=1"
  })
}

test "a report that can't be saved isn't acknowledged, and can be sent again" {
  with_server(() => {
    expect ask("CREATE t ann") == "OK"
    report_and_stay("t", "ann", "READ 1 1 0, SAW 2 1 junk")
    set_disk_fault(:full)
    expect refusal("ann", "END") == "down"
    set_disk_fault(:ok)
    wait(5s)
    expect send("ann again", "JOIN t ann\nEND") == "OK 2\nOK 3"
    expect summary() == "DONE checked=1 violations=1"
  })
}

test "a watcher gets a violation as soon as the last client is past it" {
  with_server(() => {
    expect send("engineer", "CREATE t ann bob\nWATCH t") == "OK\nOK"
    report("t", "bob", "{bob_reads}, END")
    report_and_stay("t", "ann", "{ann_writes}, TICK 60")
    expect receive("engineer") == ""
    expect send("ann", "TICK 61") == "OK 6"
    expect receive("engineer") == stale_read

    wait(30s)
    expect receive("engineer") == "RUNNING checked=1 violations=1"
    expect send("ann", "END") == "OK 7"
    last = write_bytes("engineer", "", 1s)
    expect last.bytes() == "DONE checked=1 violations=1\n" and last.is_closed()
  })
}

test "a late watcher gets the violations after the last that it saw, each with its reason" {
  with_server(() => {
    expect ask("CREATE t ann bob") == "OK"
    report("t", "ann", "WRITE 1 1 7, WRITE 1 2 7, FAILED 2 1, TIMEOUT 3 2, END")
    reads = [(7, "old"), (7, "0xdead"), (7, "ann:1"), (8, "ann:2"), (7, "ann:2"), (7, "-")]
    for i, (block, value) in reads {
      report("t", "bob", "READ {i + 1}0 {i} {block}, SAW {i + 1}5 {i} {value}")
    }

    report("t", "bob", "END")
    expect send("engineer", "WATCH t 1") == """
      OK
      VIOLATION 2 impossible operations=1 bob:1 saw 0xdead in block 7, which nobody had begun to write
        bob:1 READ block=7 start=20 end=25 SAW 0xdead
      VIOLATION 3 impossible operations=2 bob:2 saw ann:1 in block 7, whose write failed
        ann:1 WRITE block=7 start=1 end=2 FAILED
        bob:2 READ block=7 start=30 end=35 SAW ann:1
      VIOLATION 4 impossible operations=2 bob:3 saw ann:2 in block 8, which was written to block 7
        ann:2 WRITE block=7 start=1 end=3 TIMEOUT
        bob:3 READ block=8 start=40 end=45 SAW ann:2
      VIOLATION 5 vanished operations=3 bob:5 saw a blank in block 7, after ann:2 had taken effect
        ann:2 WRITE block=7 start=1 end=3 TIMEOUT
        bob:4 READ block=7 start=50 end=55 SAW ann:2
        bob:5 READ block=7 start=60 end=65 SAW -
      DONE checked=6 violations=5
      """
    expect send("ahead", "WATCH t 99") == "OK\nDONE checked=6 violations=5"
    expect refusal("lost", "WATCH u") == "no_run"
  })
}

test "clients that report at the same time get the same verdict in any order" {
  with_server(() => {
    expect send("engineer", "CREATE t ann bob\nWATCH t") == "OK\nOK"
    _ = simulate(
      only: [],
      () => tasks.all(
        () => report("t", "ann", "{ann_writes}, END"),
        () => report("t", "bob", "{bob_reads}, END"),
      ),
    )
    expect receive("engineer") == "{stale_read}\nDONE checked=1 violations=1"
  })
}

test "a run waits for a silent client until it's abandoned, and then hears no more from it" {
  with_server(() => {
    expect ask("CREATE t ann bob") == "OK"
    report_and_stay("t", "ann", ann_writes)
    report("t", "bob", "{bob_reads}, READ 70 2 7, SAW 80 2 ann:3, END")
    wait(1m)
    expect summary() == "RUNNING checked=0 violations=0"
    expect send("engineer", "ABANDON t ann") == "OK"
    expect send("engineer", "WATCH t") == "OK\n{stale_read}\nDONE checked=1 violations=1 unjudged=1"

    expect refusal("ann", "WRITE 45 3 7") == "abandoned"
    expect refusal("a", "ABANDON t bob") == "ended"
    expect refusal("b", "ABANDON t cy") == "no_client"
  })
}

test "a violation's evidence says which write was never reported" {
  with_server(() => {
    expect ask("CREATE t ann bob") == "OK"
    report("t", "ann", "TICK 40")
    report("t", "bob", "{bob_reads}, READ 70 2 8, SAW 80 2 ann:1, END")
    expect send("engineer", "ABANDON t ann\nWATCH t") == """
      OK
      OK
      VIOLATION 1 impossible operations=3 bob:2 saw ann:1 in block 8, which bob:1 saw in block 7
        ann:1 WRITE block=7 start=40 end=40 UNREPORTED
        bob:1 READ block=7 start=50 end=60 SAW ann:1
        bob:2 READ block=8 start=70 end=80 SAW ann:1
      DONE checked=1 violations=1 unjudged=1
      """
  })
}

test "a dropped run's clients and watchers can't mistake a new run of that name for it" {
  with_server(() => {
    expect ask("CREATE t ann") == "OK"
    report_and_stay("t", "ann", "READ 1 1 0, SAW 2 1 junk, TICK 3")
    expect send("watcher", "WATCH t").starts_with("OK\nVIOLATION 1 ")
    expect send("engineer", "DROP t\nCREATE t ann") == "OK\nOK"
    expect send("new ann", "JOIN t ann") == "OK 0"
    expect receive("watcher") == "ERR no_run there's no such run"
    expect refusal("ann", "TICK 4") == "no_run"
    expect summary() == "RUNNING checked=0 violations=0"
    expect refusal("engineer", "DROP t\nDROP t") == "no_run"
  })
}

// This runs many times, with a crash, a power loss or a disk fault at each step in turn.
test "whatever fails, acknowledged reports are kept, and resuming gives the same verdict" {
  with_server(() => {
    expect send("creator", "CREATE t ann bob") == "OK"
    report("t", "ann", "{ann_writes}, END")
    reports = "{bob_reads}, END".replace(", ", "\n")
    replies = simulate(() => send("bob", "JOIN t bob\n{reports}"))
    acknowledged =
      replies.lines().filter_map(line => line.strip_prefix("OK ")?.to_int()).last() else 0

    saved = send("bob again", "JOIN t bob").strip_prefix("OK ")?.to_int() else panic("no count")
    expect saved >= acknowledged
    for i in saved..3 { expect send("bob again", reports.lines()[i]) == "OK {i + 1}" }
    wait(2s)

    power_loss()
    start([])
    expect send("engineer", "WATCH t") == "OK\n{stale_read}\nDONE checked=1 violations=1"
  })
}

test "a run can have 1000 pulls, which can still be moved" {
  with_server(() => {
    expect send("a", "CREATE t ann") == "OK"
    for i in 0..1_000 { expect send("a", "PULL t p{i} {i}") == "OK" }
    expect send("b", "PULL t extra 1000") == "ERR too_many the run has 1000 pulls already"
    expect refusal("c", "PULL t extra 999") == "same_time"
    expect send("a", "PULL t p0 9223372036854775807") == "OK"
  })
}

test "a pull needs a run, a name and a time" {
  with_server(() => {
    expect refusal("a", "PULL t p 1") == "no_run"
    line = each("PULL t p", "PULL t p -1", "PULL t p:1 1", "PULL t p 9223372036854775808")
    expect refusal("b", "CREATE t ann\n{line}") == "syntax"
  })
}

test "when two engineers record pulls with the same time at once, one succeeds" {
  with_server(() => {
    expect send("engineer", "CREATE t ann") == "OK"
    replies = simulate(only: [], () => tasks.map_index(2, i => send("e{i}", "PULL t p{i} 5")))
    expect replies.sorted() == ["ERR same_time another of the run's pulls has that time", "OK"]
  })
}

test "a lost write is listed once, after the pull where it was first noticed" {
  with_server(() => {
    expect ask("CREATE t ann bob") == "OK"
    report("t", "ann", "{ann_writes}, WRITE 41 3 6, WROTE 42 3, END")
    expect send("engineer", "LOSSES t") == "OK 0"
    for i, (block, value) in [(7, "junk"), (6, "-"), (7, "ann:1"), (6, "-"), (6, "ann:2")] {
      report("t", "bob", "READ {i + 5}0 {i} {block}, SAW {i + 5}5 {i} {value}")
    }

    report("t", "bob", "END")
    expect ask("PULL t late 76\nPULL t tied 75\nPULL t early 66") == "OK / OK / OK"
    expect send("engineer", "LOSSES t") == """
      OK 2
      ann:3 block=6 violations=2 first=2
      ann:2 block=7 violations=1 first=3 after=tied
      """
    expect refusal("lost", "LOSSES u") == "no_run"
  })
}

test "a run's pulls are counted as it's checked, and again when they're added or moved" {
  with_server(() => {
    expect ask("CREATE t ann bob\nPULL t p1 100") == "OK / OK"
    report("t", "ann", "WRITE 10 1 7, WROTE 20 1, WRITE 30 2 7, WROTE 40 2, WRITE 41 3 8")
    report("t", "ann", "WROTE 42 3, WRITE 43 4 9, WROTE 44 4, WRITE 45 5 10, WROTE 46 5")
    report("t", "ann", "WRITE 150 6 9, WROTE 160 6, END")
    report("t", "bob", "TICK 100")
    expect ask("PULLS t") == "OK 2 / RUNNING checked=0 violations=0 / p1 time=100 pending"
    expect refusal("early", "UNREAD t p1") == "pending"
    expect ask("LOSSES t") == "OK 0"

    // Ann's last write hasn't been checked yet.
    report("t", "bob", "TICK 101")
    expect ask("PULLS t").ends_with("/ p1 time=100 damaged=0 survived=0 unknown=0 unread=4")
    expect ask("UNREAD t p1") == "OK 4 / 7 / 8 / 9 / 10"

    report("t", "bob", "READ 110 1 7, SAW 120 1 ann:1, READ 121 2 8, SAW 122 2 ann:3")
    report("t", "bob", "READ 130 3 7, SAW 140 3 ann:1, TICK 200")
    expect ask("LOSSES t") == "OK 1 / ann:2 block=7 violations=2 first=1 after=p1"
    expect send("engineer", "PULLS t") == """
      OK 2
      RUNNING checked=3 violations=2
      p1 time=100 damaged=1 survived=1 unknown=1 unread=1
      """
    expect ask("UNREAD t p1") == "OK 1 / 10"

    report("t", "bob", "READ 310 4 10, SAW 320 4 -, READ 330 5 7, SAW 340 5 ann:1, END")
    expect ask("PULL t p2 300") == "OK"
    if each(false, true) {
      close("engineer")
      power_loss()
      start([])
    }

    expect send("engineer", "LOSSES t\nPULLS t") == """
      OK 2
      ann:2 block=7 violations=3 first=1 after=p1
      ann:5 block=10 violations=1 first=3 after=p2
      OK 3
      DONE checked=5 violations=4
      p1 time=100 damaged=1 survived=1 unknown=2 unread=0
      p2 time=300 damaged=2 survived=0 unknown=0 unread=2
      """
    expect ask("UNREAD t p2") == "OK 2 / 8 / 9"

    // The pull moves to the moment when the read of block 8 began.
    verdicts = send("watcher", "WATCH t")
    expect ask("PULL t p1 121") == "OK"
    expect ask("LOSSES t").starts_with("OK 2 / ann:2 block=7 violations=3 first=1 /")
    expect ask("PULLS t").contains("/ p1 time=121 damaged=1 survived=0 unknown=2 unread=1 /")
    expect ask("UNREAD t p1") == "OK 1 / 8"
    expect send("later watcher", "WATCH t") == verdicts

    expect refusal("a", "PULL t p3 300") == "same_time"
    expect ask("PULL t p2 300") == "OK"
    expect refusal("b", "UNREAD t p3") == "no_pull"
    expect refusal("c", "PULLS nope") == "no_run"
    expect refusal("d", "UNREAD nope p1") == "no_run"
    expect ask("DROP t\nCREATE t ann\nPULLS t") == "OK / OK / OK 1 / RUNNING checked=0 violations=0"
  })
}

test "a write is old only if it was shown to have landed strictly before the pull" {
  with_server(() => {
    expect send("engineer", "CREATE u ann\nPULL u p 10") == "OK\nOK"
    report("u", "ann", "WRITE 1 1 1, TIMEOUT 2 1, WRITE 3 2 2, TIMEOUT 4 2, READ 5 3 1")
    report("u", "ann", "SAW 6 3 ann:1, WRITE 7 4 3, WROTE 10 4, READ 11 5 1, SAW 12 5 ann:1")
    report("u", "ann", "READ 13 6 2, SAW 14 6 ann:2, READ 15 7 4, SAW 16 7 junk, END")
    expect send("engineer", "PULLS u") == """
      OK 2
      DONE checked=4 violations=1
      p time=10 damaged=1 survived=1 unknown=0 unread=0
      """
    expect send("engineer", "LOSSES u\nUNREAD u p") == "OK 0\nOK 0"
  })
}

test "a pull is pending while an earlier read waits for a write's outcome" {
  with_server(() => {
    expect send("engineer", "CREATE v ann bob\nPULL v p 50") == "OK\nOK"
    report("v", "ann", "WRITE 1 1 7, TICK 90")
    report("v", "bob", "READ 2 1 7, SAW 3 1 ann:1, READ 60 2 7, SAW 61 2 ann:1, END")
    expect send("engineer", "PULLS v") == """
      OK 2
      RUNNING checked=0 violations=0 waiting_for=ann:1
      p time=50 pending
      """
    expect refusal("early", "UNREAD v p") == "pending"
    expect send("engineer", "ABANDON v ann") == "OK"
    expect send("engineer", "PULLS v") == """
      OK 2
      DONE checked=2 violations=0
      p time=50 damaged=0 survived=1 unknown=0 unread=0
      """
  })
}

// This runs many times, with a crash, a power loss or a disk fault at each step in turn.
test "whatever fails, an acknowledged pull is kept, and so is an acknowledged move" {
  with_server(() => {
    expect send("engineer", "CREATE t ann") == "OK"
    replies = simulate(() => send("puller", "PULL t p 1\nPULL t p 2"))
    acknowledged = replies.lines().count(it => it == "OK")
    wait(2s)

    power_loss()
    start([])
    stages: List<Text> = ["", "p time=1 pending", "p time=2 pending"]
    expect stages[acknowledged..].has(send("later", "PULLS t").lines()[2..].join("\n"))
  })
}

test "clients that are added to a run read back its blocks, even once it's done" {
  with_server(() => {
    expect ask("CREATE t ann\nPULL t p1 100") == "OK / OK"
    report("t", "ann", "WRITE 10 1 7, WROTE 20 1, WRITE 30 2 8, WROTE 40 2, WRITE 41 3 9")
    report("t", "ann", "WROTE 42 3, TICK 150")
    expect ask("ADD t cy 200") == "OK"
    status = """
      OK 3
      RUNNING checked=0 violations=0
      ann reporting time=150 reports=7 open=0
      cy reporting time=200 reports=0 open=0
      """
    expect send("engineer", "STATUS t") == status
    close("engineer")
    kill()
    start([])
    expect send("engineer", "STATUS t") == status

    report("t", "ann", "END")
    expect summary() == "RUNNING checked=0 violations=0"
    expect send("cy", "JOIN t cy") == "OK 0"
    expect send("cy", "READ 200 1 7\nSAW 210 1 ann:1\nREAD 220 2 8\nSAW 230 2 -\nEND")
      == "OK 1\nOK 2\nOK 3\nOK 4\nOK 5"
    expect send("engineer", "PULLS t") == """
      OK 2
      DONE checked=2 violations=1
      p1 time=100 damaged=1 survived=1 unknown=0 unread=1
      """
    expect ask("UNREAD t p1") == "OK 1 / 9"

    expect ask("ADD t dee 300") == "OK"
    expect summary() == "RUNNING checked=2 violations=1"
    report("t", "dee", "READ 300 1 9, SAW 310 1 -, END")
    expect send("watcher", "WATCH t 1") == """
      OK
      VIOLATION 2 vanished operations=2 dee:1 saw a blank in block 9, after ann:3 had taken effect
        ann:3 WRITE block=9 start=41 end=42 WROTE
        dee:1 READ block=9 start=300 end=310 SAW -
      DONE checked=3 violations=2
      """
    expect send("engineer", "LOSSES t") == """
      OK 2
      ann:2 block=8 violations=1 first=1 after=p1
      ann:3 block=9 violations=1 first=2 after=p1
      """

    finished = ask("STATUS t")
    expect finished.starts_with("OK 4 / DONE checked=3 violations=2 / ")
    expect refusal("a", "ADD t ann 400") == "client_exists"
    expect refusal("b", "ADD nope eve 400") == "no_run"
    expect refusal("c", "ADD t eve") == "syntax"
    expect ask("STATUS t") == finished
  })
}

test "an ADD needs a name and a time in their usual forms" {
  with_server(() => {
    line = each("ADD t cy -1", "ADD t cy:1 1", "ADD t cy 9223372036854775808", "ADD t cy 1 2")
    expect refusal("a", "CREATE t ann\n{line}") == "syntax"
    expect ask("ADD t {"c".repeat(63)} 9223372036854775807") == "OK"
  })
}

test "a run's 1000th client can be added, but no more" {
  with_server(() => {
    expect ask("CREATE big {List.filled_by(999, i => "c{i + 1}").join(" ")}") == "OK"
    expect ask("ADD big x 5") == "OK"
    expect send("a", "ADD big y 5") == "ERR too_many the run has 1000 clients already"
    expect refusal("b", "ADD big x 5") == "client_exists"
  })
}

test "a newcomer may start behind other clients, whose reads then wait for it" {
  with_server(() => {
    expect ask("CREATE u ann bob") == "OK"
    report("u", "ann", "WRITE 10 1 7, WROTE 20 1, READ 130 2 7, SAW 140 2 cy:1, END")
    report("u", "bob", "TICK 50")
    expect ask("ADD u cy 100") == "OK"
    report("u", "bob", "END")
    expect ask("STATUS u").starts_with("OK 4 / RUNNING checked=0 violations=0 / ")
    expect refusal("early", "JOIN u cy\nTICK 99") == "backwards"
    expect send("cy", "JOIN u cy\nWRITE 110 1 7\nWROTE 120 1\nEND") == "OK 0\nOK 1\nOK 2\nOK 3"
    expect ask("WATCH u") == "OK / DONE checked=1 violations=0"
  })
}

test "a newcomer that's abandoned may have written from its time on, and no earlier" {
  with_server(() => {
    expect ask("CREATE v ann\nADD v cy 100") == "OK / OK"
    report("v", "ann", "READ 80 1 7, SAW 90 1 cy:1, READ 110 2 7, SAW 120 2 cy:1, END")
    expect ask("STATUS v").starts_with("OK 3 / RUNNING checked=1 violations=1 / ")
    expect send("engineer", "ABANDON v cy\nWATCH v") == """
      OK
      OK
      VIOLATION 1 impossible operations=1 ann:1 saw cy:1 in block 7, which nobody had begun to write
        ann:1 READ block=7 start=80 end=90 SAW cy:1
      DONE checked=1 violations=1 unjudged=1
      """
    expect refusal("again", "ADD v cy 200") == "client_exists"
  })
}

test "a client can't be added at or before the end of a judged read, even after a restart" {
  value = each("-", "cy:1")
  with_server(() => {
    expect send("a", "CREATE t ann") == "OK"
    report("t", "ann", "READ 10 1 7, SAW 20 1 {value}, TICK 90, END")
    power_loss()
    start([])
    finished = ask("STATUS t")
    expect refusal("b", "ADD t cy 20") == "too_late"
    expect refusal("c", "ADD t ann 20") == "client_exists"
    expect ask("STATUS t") == finished
    expect ask("ADD t cy 21\nADD t dee 21") == "OK / OK"
  })
}

test "a newcomer may read a write that has been checked, and a pull waits for it again" {
  with_server(() => {
    expect ask("CREATE t ann\nPULL t p 30") == "OK / OK"
    report("t", "ann", "WRITE 10 1 7, WROTE 90 1, END")
    expect ask("PULLS t").ends_with("/ p time=30 damaged=0 survived=0 unknown=0 unread=0")
    expect ask("ADD t cy 15\nPULLS t").ends_with("/ p time=30 pending")
    report("t", "cy", "READ 15 1 7, SAW 20 1 ann:1, READ 40 2 7, SAW 50 2 -, END")
    expect ask("PULLS t").ends_with("/ p time=30 damaged=1 survived=0 unknown=0 unread=0")
    expect send("engineer", "WATCH t") == """
      OK
      VIOLATION 1 vanished operations=3 cy:2 saw a blank in block 7, after ann:1 had taken effect
        ann:1 WRITE block=7 start=10 end=90 WROTE
        cy:1 READ block=7 start=15 end=20 SAW ann:1
        cy:2 READ block=7 start=40 end=50 SAW -
      DONE checked=2 violations=1
      """
  })
}

test "a watcher that hasn't been sent DONE goes on to a newcomer's violations" {
  with_server(() => {
    expect ask("CREATE t ann\nWATCH t") == "OK / OK"
    expect send("adder", "ADD t bob 50") == "OK"
    report("t", "ann", "{ann_writes}, END")
    expect receive("engineer") == ""
    report("t", "bob", "{bob_reads}, END")
    expect receive("engineer") == "{stale_read}\nDONE checked=1 violations=1"
  })
}

test "when two engineers add the same client at once, one succeeds, and its time is kept" {
  with_server(() => {
    expect ask("CREATE t ann") == "OK"
    replies = simulate(only: [], () => tasks.map_index(2, i => send("e{i}", "ADD t cy {i}")))
    expect replies.sorted()
      == ["ERR client_exists the run already has a client with that name", "OK"]
    winner = replies.find("OK") else panic("one succeeded")
    expect ask("STATUS t").ends_with("/ cy reporting time={winner} reports=0 open=0")
  })
}

test "when an ADD races with the check of a read, the read waits or the ADD is refused" {
  with_server(() => {
    expect ask("CREATE t ann") == "OK"
    report_and_stay("t", "ann", "READ 10 1 7, SAW 20 1 -")
    (ended, reply) = simulate(
      only: [],
      () => tasks.all(() => send("ann", "END"), () => send("adder", "ADD t cy 20")),
    )
    expect ended == "OK 3"
    wait(2s)
    if reply == "OK" {
      expect summary() == "RUNNING checked=0 violations=0"
    } else {
      expect reply.starts_with("ERR too_late ")
      expect summary() == "DONE checked=1 violations=0"
    }
  })
}

// This runs many times, with a crash, a power loss or a disk fault at each step in turn.
test "whatever fails, an acknowledged ADD is kept, and the run's other clients stay as they were" {
  with_server(() => {
    expect send("creator", "CREATE t ann") == "OK"
    report("t", "ann", "READ 10 1 7, SAW 20 1 -, END")
    reply = simulate(() => send("adder", "ADD t cy 200"))
    wait(2s)

    power_loss()
    start([])
    ann = "ann ended time=20 reports=3 open=0"
    cy = "cy reporting time=200 reports=0 open=0"
    status = ask("STATUS t")
    expect status == "OK 3 / RUNNING checked=1 violations=0 / {ann} / {cy}"
      or (reply != "OK" and status == "OK 2 / DONE checked=1 violations=0 / {ann}")
  })
}

test "a shutdown doesn't wait for an idle connection or a watcher" {
  with_server(() => {
    expect send("engineer", "RUNS") == "OK 0"
    expect send("watcher", "CREATE t ann\nWATCH t") == "OK\nOK"
    since = checkpoint()
    send_sigterm()
    expect since.exit_codes() == [0]
    expect checkpoint().at - since.at < 1000
  })
}
