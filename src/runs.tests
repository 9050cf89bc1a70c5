import ./helpers { busy_run, report }

test "there can be 10000 runs, but no more" {
  var state = State {}
  for i in 0..10_000 { create(edit state, "run-{i}", ["ann"]) }
  expect create(edit state, "t", ["ann"]) fails :too_many
  drop(edit state, "run-0")
  expect create(edit state, "t", ["ann"]) succeeds
}

fn row_counts(state: State) -> List<Int> {
  [
    state.open.size(),
    state.queue.size(),
    state.writes.size(),
    state.landed.size(),
    state.violations.size(),
  ]
}

test "sweeping removes all of a dropped run a little at a time, and nothing else" {
  var state = busy_run()
  expect (state.judged_through.size(), state.pulls.size(), state.loans.size()) == (1, 1, 1)
  drop(edit state, "t")
  create(edit state, "t", ["ann"])
  report(edit state, "ann", "WRITE 1 1 0, WROTE 2 1")
  expect row_counts(state) == [1, 2, 2, 1, 1]

  for rows_left in [5, 3, 2] {
    expect state.dropped.size() == 1
    sweep(edit state, 2)
    expect row_counts(state).sum() == rows_left
  }

  expect row_counts(state) == [0, 1, 1, 0, 0]
  expect state.dropped.size() == 0 and state.clients.size() == 1
  expect (state.judged_through.size(), state.pulls.size(), state.loans.size()) == (0, 0, 0)
}
