// Recording pulls, and asking what they cost.
import tasks
import server/scenarios { close, power_loss, start, wait }
import ../main { ann_writes, ask, refusal, report, send, with_server }

with scenarios

// ## PULL

test "a pull needs a run, a name and a time" {
  with_server(() => {
    expect refusal("a", "PULL t p 1") == "no_run"
    line = each("PULL t p", "PULL t p -1", "PULL t p:1 1", "PULL t p 9223372036854775808")
    expect refusal("b", "CREATE t ann\n{line}") == "syntax"
  })
}

test "a run can have 1000 pulls, which can still be moved" {
  with_server(() => {
    expect send("a", "CREATE t ann") == "OK"
    for i in 0..1_000 { expect send("a", "PULL t p{i} {i}") == "OK" }
    expect send("b", "PULL t extra 1000") == "ERR too_many the run has 1000 pulls already"
    expect refusal("c", "PULL t extra 999") == "same_time"
    expect send("a", "PULL t p0 9223372036854775807") == "OK"
  })
}

test "when two engineers record pulls with the same time at once, one succeeds" {
  with_server(() => {
    expect send("engineer", "CREATE t ann") == "OK"
    replies = simulate(only: [], () => tasks.map_index(2, i => send("e{i}", "PULL t p{i} 5")))
    expect replies.sorted() == ["ERR same_time another of the run's pulls has that time", "OK"]
  })
}

// This runs many times, with a crash, a power loss or a disk fault at each step in turn.
test "whatever fails, an acknowledged pull is kept, and so is an acknowledged move" {
  with_server(() => {
    expect send("engineer", "CREATE t ann") == "OK"
    replies = simulate(() => send("puller", "PULL t p 1\nPULL t p 2"))
    acknowledged = replies.lines().count(it => it == "OK")
    wait(2s)

    power_loss()
    start([])
    stages: List<Text> = ["", "p time=1 pending", "p time=2 pending"]
    expect stages[acknowledged..].has(send("later", "PULLS t").lines()[2..].join("\n"))
  })
}

// ## LOSSES, PULLS and UNREAD

test "a lost write is listed once, after the pull where it was first noticed" {
  with_server(() => {
    expect ask("CREATE t ann bob") == "OK"
    report("t", "ann", "{ann_writes}, WRITE 41 3 6, WROTE 42 3, END")
    expect send("engineer", "LOSSES t") == "OK 0"
    for i, (block, value) in [(7, "junk"), (6, "-"), (7, "ann:1"), (6, "-"), (6, "ann:2")] {
      report("t", "bob", "READ {i + 5}0 {i} {block}, SAW {i + 5}5 {i} {value}")
    }

    report("t", "bob", "END")
    expect ask("PULL t late 76\nPULL t tied 75\nPULL t early 66") == "OK / OK / OK"
    expect send("engineer", "LOSSES t") == """
      OK 2
      ann:3 block=6 violations=2 first=2
      ann:2 block=7 violations=1 first=3 after=tied
      """
    expect refusal("lost", "LOSSES u") == "no_run"
  })
}

test "a run's pulls are counted as it's checked, and again when they're added or moved" {
  with_server(() => {
    expect ask("CREATE t ann bob\nPULL t p1 100") == "OK / OK"
    report("t", "ann", "WRITE 10 1 7, WROTE 20 1, WRITE 30 2 7, WROTE 40 2, WRITE 41 3 8")
    report("t", "ann", "WROTE 42 3, WRITE 43 4 9, WROTE 44 4, WRITE 45 5 10, WROTE 46 5")
    report("t", "ann", "WRITE 150 6 9, WROTE 160 6, END")
    report("t", "bob", "TICK 100")
    expect ask("PULLS t") == "OK 2 / RUNNING checked=0 violations=0 / p1 time=100 pending"
    expect refusal("early", "UNREAD t p1") == "pending"
    expect ask("LOSSES t") == "OK 0"

    // Ann's last write hasn't been checked yet.
    report("t", "bob", "TICK 101")
    expect ask("PULLS t").ends_with("/ p1 time=100 damaged=0 survived=0 unknown=0 unread=4")
    expect ask("UNREAD t p1") == "OK 4 / 7 / 8 / 9 / 10"

    report("t", "bob", "READ 110 1 7, SAW 120 1 ann:1, READ 121 2 8, SAW 122 2 ann:3")
    report("t", "bob", "READ 130 3 7, SAW 140 3 ann:1, TICK 200")
    expect ask("LOSSES t") == "OK 1 / ann:2 block=7 violations=2 first=1 after=p1"
    expect send("engineer", "PULLS t") == """
      OK 2
      RUNNING checked=3 violations=2
      p1 time=100 damaged=1 survived=1 unknown=1 unread=1
      """
    expect ask("UNREAD t p1") == "OK 1 / 10"

    report("t", "bob", "READ 310 4 10, SAW 320 4 -, READ 330 5 7, SAW 340 5 ann:1, END")
    expect ask("PULL t p2 300") == "OK"
    if each(false, true) {
      close("engineer")
      power_loss()
      start([])
    }

    expect send("engineer", "LOSSES t\nPULLS t") == """
      OK 2
      ann:2 block=7 violations=3 first=1 after=p1
      ann:5 block=10 violations=1 first=3 after=p2
      OK 3
      DONE checked=5 violations=4
      p1 time=100 damaged=1 survived=1 unknown=2 unread=0
      p2 time=300 damaged=2 survived=0 unknown=0 unread=2
      """
    expect ask("UNREAD t p2") == "OK 2 / 8 / 9"

    // The pull moves to the moment when the read of block 8 began.
    verdicts = send("watcher", "WATCH t")
    expect ask("PULL t p1 121") == "OK"
    expect ask("LOSSES t").starts_with("OK 2 / ann:2 block=7 violations=3 first=1 /")
    expect ask("PULLS t").contains("/ p1 time=121 damaged=1 survived=0 unknown=2 unread=1 /")
    expect ask("UNREAD t p1") == "OK 1 / 8"
    expect send("later watcher", "WATCH t") == verdicts

    expect refusal("a", "PULL t p3 300") == "same_time"
    expect ask("PULL t p2 300") == "OK"
    expect refusal("b", "UNREAD t p3") == "no_pull"
    expect refusal("c", "PULLS nope") == "no_run"
    expect refusal("d", "UNREAD nope p1") == "no_run"
    expect ask("DROP t\nCREATE t ann\nPULLS t") == "OK / OK / OK 1 / RUNNING checked=0 violations=0"
  })
}

test "a write is old only if it was shown to have landed strictly before the pull" {
  with_server(() => {
    expect send("engineer", "CREATE u ann\nPULL u p 10") == "OK\nOK"
    report("u", "ann", "WRITE 1 1 1, TIMEOUT 2 1, WRITE 3 2 2, TIMEOUT 4 2, READ 5 3 1")
    report("u", "ann", "SAW 6 3 ann:1, WRITE 7 4 3, WROTE 10 4, READ 11 5 1, SAW 12 5 ann:1")
    report("u", "ann", "READ 13 6 2, SAW 14 6 ann:2, READ 15 7 4, SAW 16 7 junk, END")
    expect send("engineer", "PULLS u") == """
      OK 2
      DONE checked=4 violations=1
      p time=10 damaged=1 survived=1 unknown=0 unread=0
      """
    expect send("engineer", "LOSSES u\nUNREAD u p") == "OK 0\nOK 0"
  })
}

test "a pull is pending while an earlier read waits for a write's outcome" {
  with_server(() => {
    expect send("engineer", "CREATE v ann bob\nPULL v p 50") == "OK\nOK"
    report("v", "ann", "WRITE 1 1 7, TICK 90")
    report("v", "bob", "READ 2 1 7, SAW 3 1 ann:1, READ 60 2 7, SAW 61 2 ann:1, END")
    expect send("engineer", "PULLS v") == """
      OK 2
      RUNNING checked=0 violations=0 waiting_for=ann:1
      p time=50 pending
      """
    expect refusal("early", "UNREAD v p") == "pending"
    expect send("engineer", "ABANDON v ann") == "OK"
    expect send("engineer", "PULLS v") == """
      OK 2
      DONE checked=2 violations=0
      p time=50 damaged=0 survived=1 unknown=0 unread=0
      """
  })
}

test "only an END gets a client past the last moment on the clock" {
  last = Int.max_value()
  with_server(() => {
    expect ask("CREATE t ann\nPULL t p {last}") == "OK / OK"
    report("t", "ann", "WRITE 0 0 {last}, WROTE 0 0")
    report("t", "ann", "READ {last} {last} {last}, SAW {last} {last} -, TICK {last}")
    expect ask("PULLS t") == "OK 2 / RUNNING checked=0 violations=0 / p time={last} pending"
    report("t", "ann", "END")
    expect ask("LOSSES t") == "OK 1 / ann:0 block={last} violations=1 first=1 after=p"
    expect refusal("adder", "ADD t cy {last}") == "too_late"
  })
}
