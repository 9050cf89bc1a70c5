// The tests of forgotten reads are in model/upgrades.tests.
import ./helpers { check_all, new_run, report }
import ./reports
import ./runs

// Returns a run as it was saved by a build that didn't keep the end of its last judged read.
fn older_run(ann: Str, bob: Str) -> State {
  var state = new_run(["ann", "bob"])
  report(edit state, "ann", ann)
  report(edit state, "bob", bob)
  check_all(edit state)
  state.judged_through.clear()
  state
}

test "a run from an earlier build takes a client after the latest that a judged read can have ended" {
  (ann, bob, earliest): (Str, Str, Time) = each(
    ("READ 1 1 0, SAW 20 1 -, END", "TICK 90, END", 21),
    ("READ 1 1 0, SAW 20 1 -, TICK 50, END", "END", 51),
    ("READ 1 1 0, SAW 20 1 -, TICK 50, END", "TICK 30", 30),
    ("READ 1 1 0, SAW 20 1 -, READ 21 2 0, SAW 25 2 bob:1, END", "WRITE 1 1 0, TICK 90", 26),
  )
  var state = older_run(ann, bob)
  expect runs.add_client(edit state, "t", "cy", earliest - 1) fails :too_late
  expect runs.add_client(edit state, "t", "cy", earliest) succeeds

  // The newcomer's reports don't make it too late for another.
  report(edit state, "cy", "WRITE 95 1 1")
  expect runs.add_client(edit state, "t", "di", earliest) succeeds
}

test "a run from an earlier build takes a client at any time if it has judged no read" {
  var state = older_run("WRITE 1 1 0, WROTE 20 1, END", "TICK 90, END")
  expect runs.add_client(edit state, "t", "cy", 0) succeeds
}

test "a run from an earlier build counts an unjudged read as one that a newcomer has to be past" {
  var state = older_run("READ 1 1 0, SAW 20 1 bob:1, END", "TICK 1")
  reports.abandon(edit state, "t", "bob")
  check_all(edit state)
  state.judged_through.clear()
  expect runs.add_client(edit state, "t", "cy", 20) fails :too_late
}
