import ./helpers { new_run, report }

fn write_outcomes(state: State) -> List<Outcome> {
  state.writes.all().map(row => row.value().outcome)
}

fn refusal(edit state: State, lines: Str) -> Rejection? {
  report(edit state, "ann", lines) catch reason { return reason }
  none
}

test "operations may overlap, and those that show what a block held are queued as they end" {
  var state = new_run(["ann"])
  report(edit state, "ann", "WRITE 1 1 0, WRITE 1 2 0, WRITE 1 3 0, READ 2 4 0, READ 2 5 0")
  report(edit state, "ann", "SAW 3 5 -, TIMEOUT 4 4, FAILED 5 2, WROTE 6 1, TIMEOUT 7 3")
  expect write_outcomes(state) == [:written, :write_failed, :write_timed_out]
  expect state.queue.all().map(row => row.value().id.text()) == ["ann:5", "ann:1"]
  expect state.open.size() == 0
}

test "what a client leaves open at its end has timed out" {
  var state = new_run(["ann", "anna"])
  report(edit state, "anna", "WRITE 1 1 0")
  report(edit state, "ann", "WRITE 1 1 0, READ 2 2 0, END")
  expect write_outcomes(state) == [:write_timed_out]
  expect state.open.size() == 1
}

test "a report that contradicts the client's earlier ones is refused, and changes nothing" {
  var state = new_run(["ann"])
  report(edit state, "ann", "WRITE 1 1 0, TIMEOUT 2 1, WRITE 3 2 0, READ 4 3 0")
  (line, reason) = each(
    ("WRITE 9 1 5", Rejection.old_number),
    ("READ 9 3 5", Rejection.old_number),
    ("WROTE 9 1", Rejection.not_open),
    ("WROTE 9 4", Rejection.not_open),
    ("SAW 9 2 -", Rejection.wrong_kind),
    ("WROTE 9 3", Rejection.wrong_kind),
    ("WROTE 3 2", Rejection.backwards),
  )
  expect refusal(edit state, line) == reason

  report(edit state, "ann", "WROTE 4 2, SAW 4 3 -, WRITE 4 4 0")
  expect state.clients.all().values()[0].reports == 7
}

test "a client can have 10000 operations open, but no more" {
  var state = new_run(["ann"])
  report(edit state, "ann", List.filled_by(10_000, i => "READ 1 {i} 0").join(","))
  expect refusal(edit state, "READ 1 10000 0") == :too_many_open
  expect refusal(edit state, "FAILED 1 0, READ 1 10000 0") is none
}
