import ./helpers { check_all, new_run, report }

// The run has a row in every table.
fn busy_run() -> State {
  var state = new_run(["ann"])
  report(
    edit state,
    "ann",
    "WRITE 1 1 0, WROTE 2 1, READ 3 2 0, SAW 4 2 -, READ 5 3 0, READ 5 4 0, SAW 6 4 -",
  )
  check_all(edit state)
  state
}

fn row_counts(state: State) -> List<Int> {
  [
    state.open.size(),
    state.queue.size(),
    state.writes.size(),
    state.landed.size(),
    state.violations.size(),
  ]
}

fn is_allowed(before: State, make_edit: fn(edit State)) -> Bool {
  var after = copy before, tx = saved_state.fake_tx("", Moment.epoch())
  make_edit(edit after)
  saved_state.run_rules(before, after, edit tx)
  tx.broken_rule is none
}

test "sweeping removes all of a dropped run a little at a time, and nothing else" {
  var state = busy_run()
  state.drop_run("t")
  state.create_run("t", ["ann"])
  report(edit state, "ann", "WRITE 1 1 0, WROTE 2 1")
  expect row_counts(state) == [1, 2, 2, 1, 1]

  for rows_left in [5, 3, 2] {
    expect state.dropped.size() == 1
    state.sweep(2)
    expect row_counts(state).sum() == rows_left
  }

  expect row_counts(state) == [0, 1, 1, 0, 0]
  expect state.dropped.size() == 0 and state.clients.size() == 1
}

test "a violation can be removed only after its run is dropped" {
  var state = busy_run()
  expect not is_allowed(state, after => after.violations.remove((RunId(1), 1)))
  state.drop_run("t")
  expect is_allowed(state, after => after.sweep(100))
}

test "a client's reports can't be taken back" {
  expect not is_allowed(busy_run(), after => after.clients.put((RunId(1), "ann"), Client()))
}

test "a run can't lose a client, except by being dropped" {
  state = busy_run()
  expect not is_allowed(state, after => after.clients.remove((RunId(1), "ann")))
  expect is_allowed(state, after => after.drop_run("t") catch _ { panic("the run exists") })
}

test "a run can gain a client only after the last read that has been judged" {
  state = busy_run()
  time = each(0, 4, 5)
  expect is_allowed(state, after => after.clients.put((RunId(1), "bob"), Client(time)))
    == (time == 5)
}

test "a write can't be changed or removed" {
  state = busy_run()
  (key, write) = state.writes.all().to_list()[0]
  expect not is_allowed(state, after => after.writes.remove(key))
  expect not is_allowed(state, after => after.writes.put(key, Operation {
    ..write,
    outcome: :write_failed,
  }))
}

test "a pull can be removed only by dropping its run" {
  var state = busy_run()
  state.record_pull("t", "p", 1)
  expect not is_allowed(state, after => after.pulls.remove((RunId(1), "p")))
  expect is_allowed(state, after => after.drop_run("t") catch _ { panic("the run exists") })
}

test "a run that still exists can't be marked as dropped" {
  expect not is_allowed(busy_run(), after => after.dropped.put(RunId(1), "t"))
}

test "there can be 10000 runs, but no more" {
  var state = State {}
  for i in 0..10_000 { state.create_run("run-{i}", ["ann"]) }
  expect state.create_run("t", ["ann"]) fails :too_many
  state.drop_run("run-0")
  expect state.create_run("t", ["ann"]) succeeds
}

test "a pull can be moved, but not to another's time" {
  var state = new_run(["ann"])
  state.record_pull("t", "a", 5)
  state.record_pull("t", "b", 3)
  state.record_pull("t", "a", 5)
  expect state.record_pull("t", each("a", "c"), 3) fails :same_time
  state.record_pull("t", "a", 1)
  state.record_pull("t", "c", 5)
  expect state.pulls.all().values() == [1, 3, 5]
}

test "each run has its own pulls, which are dropped with it" {
  var state = new_run(["ann"])
  state.create_run("u", ["ann"])
  for i in 0..1_000 { state.record_pull("t", "p{i}", i) }
  state.record_pull("u", "p0", 1)
  state.drop_run("t")
  expect state.pulls.all().to_list() == [((RunId(2), "p0"), 1)]
}
