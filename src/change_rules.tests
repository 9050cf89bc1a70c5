import ./helpers { busy_run }
import ./runs

fn is_allowed(before: State, make_edit: fn(edit State)) -> Bool {
  var after = copy before, tx = saved_state.fake_tx("", Moment.epoch())
  make_edit(edit after)
  saved_state.run_rules(before, after, edit tx)
  tx.broken_rule is none
}

test "a violation can be removed only after its run is dropped" {
  var state = busy_run()
  expect not is_allowed(state, after => after.violations.remove((RunId(1), 1)))
  runs.drop(edit state, "t")
  expect is_allowed(state, after => runs.sweep(edit after, 100))
}

test "a client's reports can't be taken back" {
  expect not is_allowed(busy_run(), after => after.clients.put((RunId(1), "ann"), Client()))
}

test "a run can't lose a client, except by being dropped" {
  state = busy_run()
  expect not is_allowed(state, after => after.clients.remove((RunId(1), "ann")))
  expect is_allowed(state, after => runs.drop(edit after, "t") catch _ { panic("the run exists") })
}

test "a run can gain a client only after the last read that has been judged" {
  state = busy_run()
  time = each(0, 4, 5)
  expect is_allowed(state, after => after.clients.put((RunId(1), "bob"), Client(time)))
    == (time == 5)
}

test "a write can't be changed or removed" {
  state = busy_run()
  (key, write) = state.writes.all().to_list()[0]
  expect not is_allowed(state, after => after.writes.remove(key))
  expect not is_allowed(state, after => after.writes.put(key, Operation {
    ..write,
    outcome: :write_failed,
  }))
}

test "a pull can be removed only by dropping its run" {
  state = busy_run()
  expect not is_allowed(state, after => after.pulls.remove((RunId(1), "p")))
  expect is_allowed(state, after => runs.drop(edit after, "t") catch _ { panic("the run exists") })
}

test "a run that still exists can't be marked as dropped" {
  expect not is_allowed(busy_run(), after => after.dropped.put(RunId(1), "t"))
}
