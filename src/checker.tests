import ./helpers { check_all, new_run, report }
import ./reports
import ./runs

// Checks what can be checked, and lists each violation's reason and evidence.
fn verdicts(edit state: State) -> List<Text> {
  check_all(edit state)
  state.violations.all().values().map(found => {
    reason = match found.reason {
      :never_written => "never written"
      :wrong_block(_) => "wrong block"
      :two_blocks(_) => "two blocks"
      :failed_write(_) => "failed write"
      :vanished(_) => "vanished"
      :stale(_, _) => "stale"
    }

    "{reason}: {found.evidence().map(operation => operation.id.text()).join(" ")}"
  })
}

fn verdicts_on(ann: Str, bob: Str) -> List<Text> {
  var state = new_run(["ann", "bob"])
  report(edit state, "ann", "{ann}, END")
  report(edit state, "bob", "{bob}, END")
  verdicts(edit state)
}

const two_writes = "WRITE 1 1 0, WROTE 2 1, WRITE 3 2 0, WROTE 4 2"

expect verdicts_on(two_writes, "READ 5 1 0, SAW 6 1 ann:2").is_empty()
expect verdicts_on(two_writes, "READ 4 1 0, SAW 6 1 ann:1").is_empty()
expect verdicts_on(two_writes, "READ 5 1 9, SAW 6 1 -").is_empty()
expect verdicts_on(two_writes, "READ 5 1 0, SAW 6 1 ann:1") == ["stale: ann:1 ann:2 bob:1"]
expect verdicts_on(two_writes, "READ 5 1 0, SAW 6 1 -") == ["vanished: ann:1 bob:1"]
expect verdicts_on(two_writes, "READ 5 1 9, SAW 6 1 ann:2") == ["wrong block: ann:2 bob:1"]
expect verdicts_on(two_writes, "READ 1 1 0, SAW 2 1 ann:2") == ["never written: bob:1"]
expect verdicts_on(two_writes, "READ 5 1 0, SAW 6 1 bob:1") == ["never written: bob:1"]
expect verdicts_on(two_writes, "READ 5 1 0, SAW 6 1 0xdead") == ["never written: bob:1"]

test "a stale read doesn't get the correct read after it accused" {
  reads = "READ 5 1 0, SAW 6 1 ann:1, READ 7 2 0, SAW 8 2 ann:2"
  expect verdicts_on(two_writes, reads) == ["stale: ann:1 ann:2 bob:1"]
}

test "a write that timed out may land late or never, but only once" {
  writes = "WRITE 1 1 0, TIMEOUT 2 1, WRITE 3 2 0, WROTE 4 2"
  reads = "READ 5 1 0, SAW 6 1 ann:2, READ 9000000000000000000 2 0, SAW 9000000000000000001 2"
  expect verdicts_on(writes, "{reads} ann:2").is_empty()
  expect verdicts_on(writes, "{reads} ann:1").is_empty()

  flip_flop = "READ 2 1 0, SAW 2 1 ann:1, READ 7 2 0, SAW 8 2 ann:1"
  expect verdicts_on(writes, flip_flop) == ["stale: ann:1 bob:1 ann:2 bob:2"]
}

test "a write that timed out replaces a value only once it has been read" {
  writes = "WRITE 1 1 0, WROTE 2 1, WRITE 3 2 0, TIMEOUT 4 2"
  expect verdicts_on(writes, "READ 7 2 0, SAW 8 2 ann:1").is_empty()
  expect verdicts_on(writes, "READ 5 1 0, SAW 6 1 ann:2, READ 7 2 0, SAW 8 2 ann:1")
    == ["stale: ann:1 ann:2 bob:1 bob:2"]
}

test "a read waits until every client is past its end, and not just at it" {
  var state = new_run(["ann", "bob", "cy"])
  report(edit state, "ann", "READ 5 1 0, SAW 6 1 junk, TICK 7")
  report(edit state, "bob", "END")
  expect verdicts(edit state).is_empty()
  report(edit state, "cy", "TICK 6")
  expect verdicts(edit state).is_empty()
  report(edit state, "cy", "TICK 7")
  expect verdicts(edit state) == ["never written: ann:1"]
}

test "a read of an open write waits for its outcome, which decides who is at fault" {
  var state = new_run(["ann", "bob"])
  report(edit state, "ann", "WRITE 1 1 0, WROTE 2 1, WRITE 3 2 0, TICK 50")
  report(edit state, "bob", "READ 4 1 0, SAW 5 1 ann:2, READ 6 2 0, SAW 7 2 ann:1, END")
  expect verdicts(edit state).is_empty()

  (outcome, verdict) = each(
    ("FAILED 60 2", "failed write: ann:2 bob:1"),
    ("WROTE 60 2", "stale: ann:1 ann:2 bob:1 bob:2"),
    ("END", "stale: ann:1 ann:2 bob:1 bob:2"),
  )
  report(edit state, "ann", outcome)
  expect verdicts(edit state) == [verdict]
}

test "an open write that nobody has read holds nothing up" {
  var state = new_run(["ann"])
  report(edit state, "ann", "WRITE 1 1 0, READ 2 2 0, SAW 3 2 junk, TICK 4")
  expect verdicts(edit state) == ["never written: ann:2"]
}

test "a read of what an abandoned client may have written is unjudged if it fits" {
  var state = new_run(["ann", "bob"])
  report(edit state, "ann", "WRITE 1 1 0, WROTE 2 1, WRITE 3 5 0, TICK 10")
  report(edit state, "bob", "READ 8 1 0, SAW 9 1 ann:6")    // Ann would have reported that write.
  report(edit state, "bob", "READ 9 2 0, SAW 10 2 ann:6")   // She may have begun it at 10.
  report(edit state, "bob", "READ 11 3 0, SAW 12 3 ann:4")  // She skipped that number.
  report(edit state, "bob", "READ 13 4 0, SAW 14 4 ann:5")  // Her open write may have landed.
  report(edit state, "bob", "READ 15 5 0, SAW 16 5 ann:1, END")
  expect verdicts(edit state) == ["never written: bob:1"]

  reports.abandon(edit state, "t", "ann")
  expect verdicts(edit state)
    == ["never written: bob:1", "never written: bob:3", "stale: ann:1 bob:2 ann:6 bob:5"]
  expect (state.run("t").reads_checked, state.run("t").reads_unjudged) == (4, 1)
}

test "a write that an abandoned client never reported can't hide a bad read" {
  var state = new_run(["ann", "bob"])
  report(edit state, "ann", "WRITE 1 1 0, WROTE 2 1")
  reports.abandon(edit state, "t", "ann")

  (then, verdict) = each(
    ("WRITE 7 2 0, WROTE 8 2, READ 9 3 0, SAW 10 3 ann:2", "stale: ann:2 bob:1 bob:2 bob:3"),
    ("READ 9 3 0, SAW 10 3 ann:1", "stale: ann:1 ann:2 bob:1 bob:3"),
    ("READ 9 3 1, SAW 10 3 ann:2", "two blocks: ann:2 bob:1 bob:3"),
    ("READ 7 2 1, SAW 8 2 ann:3, READ 9 3 1, SAW 10 3 -", "vanished: ann:3 bob:2 bob:3"),
  )
  report(edit state, "bob", "READ 5 1 0, SAW 6 1 ann:2, {then}, END")
  expect verdicts(edit state) == [verdict]
}

// Returns how many reads one call of `check` gets through, once the writes have been checked.
fn reads_checked_at_once(writes: [Text]) -> Size {
  var state = new_run(["ann", "bob"])
  report(edit state, "ann", "{writes.join(",")}, END")
  report(edit state, "bob", "{List.filled_by(500, i => "READ 2 {i} 0").join(",")}, TICK 9000")
  check_all(edit state)
  report(edit state, "bob", "{List.filled_by(500, i => "SAW 9000 {i} -").join(",")}, END")
  check(edit state, "t", 500)
  state.run("t").reads_checked
}

test "a slow read isn't compared with every write that came and went while it ran" {
  writes = List.filled_by(500, i => "WRITE {2 * i + 3} {i} 0, WROTE {2 * i + 4} {i}")
  expect reads_checked_at_once(writes) == 500
}

test "nor is it compared with every write that hung while it ran" {
  writes = List.filled_by(500, i => "WRITE 1 {i} 0") + List.filled_by(500, i => "WROTE 3 {i}")
  expect reads_checked_at_once(writes) == 500
}

test "reads that missed very many writes, behind very many that hung, are checked a few at a time" {
  writes = List.filled_by(500, i => "WRITE 0 {i} 0")
    + List.filled_by(500, i => "WRITE 1 {i + 500} 0, WROTE 1 {i + 500}")
    + List.filled_by(500, i => "WROTE 3 {i}")
  expect reads_checked_at_once(writes) == 100
}

test "a slow read is still convicted by a write whose last witness comes after other writes" {
  writes = "WRITE 1 1 0, WRITE 1 2 0, WROTE 2 1, WROTE 2 2, WRITE 6 3 0, WROTE 8 3"
  reads = "READ 5 1 0, READ 8 2 0, SAW 9 2 ann:2, SAW 20 1 ann:1"
  expect verdicts_on(writes, reads) == ["stale: ann:1 ann:2 bob:1 bob:2"]
}

test "another run's writes neither convict a read nor hide the write that does" {
  var state = new_run(["ann"])
  report(edit state, "ann", "WRITE 1 1 0, WROTE 2 1, WRITE 6 2 0, WROTE 7 2, END")
  check_all(edit state)
  runs.drop(edit state, "t")  // Its rows stay until they're swept.

  runs.create(edit state, "t", ["ann"])
  report(edit state, "ann", "READ 3 1 0, SAW 3 1 -, WRITE 3 2 0, WROTE 4 2")
  report(edit state, "ann", "READ 5 3 0, READ 9 4 0, SAW 9 4 ann:2, SAW 10 3 -, END")
  expect verdicts(edit state) == ["vanished: ann:2 ann:3"]
}

test "the end of the last judged read is kept whatever it saw, until the run is dropped" {
  var state = new_run(["ann"])
  report(edit state, "ann", "WRITE 1 1 0, WROTE 2 1, READ 3 2 0, TIMEOUT 4 2, TICK 5")
  check_all(edit state)
  expect state.judged_through.size() == 0

  (block, value) = each((0, "ann:1"), (0, "-"), (0, "junk"), (1, "-"))
  report(edit state, "ann", "READ 5 3 {block}, SAW 6 3 {value}, WRITE 7 4 0, WROTE 8 4")
  report(edit state, "ann", "READ 9 5 0, SAW 10 5 ann:4")  // Ann isn't past this one.
  check_all(edit state)
  expect state.judged_through.all().values() == [6]
  runs.drop(edit state, "t")
  runs.sweep(edit state, 100)
  expect state.judged_through.size() == 0
}
