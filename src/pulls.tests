import ./helpers { new_run }
import ./runs

test "a pull can be moved, but not to another's time" {
  var state = new_run(["ann"])
  record_pull(edit state, "t", "a", 5)
  record_pull(edit state, "t", "b", 3)
  record_pull(edit state, "t", "a", 5)
  expect record_pull(edit state, "t", each("a", "c"), 3) fails :same_time
  record_pull(edit state, "t", "a", 1)
  record_pull(edit state, "t", "c", 5)
  expect state.pulls.all().values() == [1, 3, 5]
}

test "each run has its own pulls, which are dropped with it" {
  var state = new_run(["ann"])
  runs.create(edit state, "u", ["ann"])
  for i in 0..1_000 { record_pull(edit state, "t", "p{i}", i) }
  record_pull(edit state, "u", "p0", 1)
  runs.drop(edit state, "t")
  expect state.pulls.all().to_list() == [((RunId(2), "p0"), 1)]
}
