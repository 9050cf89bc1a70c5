// Adds clients to random runs that are under way.
import random { Rng }
import ../helpers { check_all, new_run }
import ../history { Name, Operation, OperationId, Time }
import ../pulls { record_pull }
import ../replies
import ../runs
import ../state { State }
import ./delivery { Step, check_a_few, deliver, interleave, verdicts_of }
import ./generators { long_history, random_history, random_pulls, random_streams }
import ./pull_replies { expect_model_replies }
import ./streams { Stream, reported }
import ./verdict_model { bad_reads_with_losses, fits_without_cycle, reads_that_misfit }

// What the random runs have to reach, or the comparison would show little.
type Milestone = refused | added_after_a_verdict | read_before_a_checked_write_ended

// Ann makes all the writes and none of the reads, which would soon make it too late to add anyone.
fn leave_reads_to_others(edit history: List<Operation>) {
  for edit operation in history {
    if operation.is_write() {
      operation.id.client = "ann"
    } else if operation.id.client == "ann" {
      operation.id.client = "bob"
    }

    if operation.outcome is :saw(:tag(tag)) {
      operation.outcome = :saw(:tag(OperationId { ..tag, client: "ann" }))
    }
  }
}

// Leaves out what the client began before this time. It starts with a TICK, in place of its ADD.
fn Stream.begin_at(edit self, time: Time) {
  early = @reports.filter_map(it => {
    if it is :start(start, number, _, _) and start < time { number } else { none }
  })

  @reports.retain(it => match it {
    :start(_, number, _, _) | :finish(_, number, _) => not early.has(number)
    :tick(at) => at >= time
    :end => true
  })

  @reports.insert(0, :tick(time))
}

// A newcomer is from as fast as Ann to a million times slower. So it may be added at any point, and
// often that's only after all of her steps, when some of them have been checked.
fn speeds_with_newcomers(edit rng: Rng) -> List<F64> {
  [1.0, 0.1.powi(rng.below(7)), 0.1.powi(rng.below(7))]
}

// Adds Bob and Cy at random points. The stream of one that's refused is left with just an END.
fn deliver_with_adds(
  edit streams: List<Stream>,
  edit rng: Rng,
  edit reached: List<Milestone>,
) -> State {
  var state = new_run(["ann"]), judged = List<Operation>(), refused = List<Name>()
  speeds = speeds_with_newcomers(edit rng)
  for step in interleave(streams, speeds, edit rng) {
    if refused.has(step.client) { continue }
    if state.clients.has((state.run("t").id, step.client)) {
      step.apply(edit state)
    } else if not try_to_add(edit state, step, judged) {
      refused.push(step.client)
      reached.push(:refused)
    } else if not judged.is_empty() {
      reached.push(:added_after_a_verdict)
    }

    (queued, landed) = (state.queue.all().values(), state.landed.all().to_list())
    check_a_few(edit state, edit rng)
    judged.append(queued[..queued.size - state.queue.size()].filter(it => not it.is_write()))
    if landed.any(((key, row)) => state.landed.get(key)?.first != row.first) {
      reached.push(:read_before_a_checked_write_ended)
    }
  }

  for edit stream in streams {
    if refused.has(stream.client) { stream.reports = [:end] }
  }

  check_all(edit state)
  state
}

// Returns whether the newcomer was added. It has to be, unless a judged read ended too late.
fn try_to_add(edit state: State, first_step: Step, judged: [Operation]) -> Bool {
  :reports(:tick(time)) = first_step.event else panic("a newcomer begins with a TICK")
  if judged.any(read => read.end >= time) {
    expect runs.add_client(edit state, "t", first_step.client, time) fails :too_late
    return false
  }

  runs.add_client(edit state, "t", first_step.client, time)
  true
}

// All that WATCH sends for a run that's done.
fn transcript(state: State) -> List<Text> {
  state.violations.all().map(row => replies.describe_violation(row.key().1, row.value()))
    + [replies.summary(state, state.run("t"))]
}

// Compares a run that's added to with the model, and with one that had its clients from the start.
fn try_newcomers(is_long: Bool, edit rng: Rng, edit reached: List<Milestone>) {
  last_time = if is_long { 60 } else { 12 }
  var history = if is_long { long_history(edit rng, 3) } else { random_history(edit rng) }
  if rng.chance(0.5) { leave_reads_to_others(edit history) }

  var streams = random_streams(history, edit rng)
  for edit stream in streams[1..] {
    stream.begin_at(rng.below(last_time))
    is_lost = not is_long and rng.chance(0.3)
    if is_lost {
      stream.reports.truncate(rng.between(1, stream.reports.size - 1))
    }
  }

  var state = deliver_with_adds(edit streams, edit rng, edit reached)
  operations = reported(streams)
  bad = if is_long {
    reads_that_misfit(operations, fits_without_cycle)
  } else {
    bad_reads_with_losses(operations, streams)
  }

  expect verdicts_of(state).violations.map(it => it.read) == bad
  expect transcript(state) == transcript(deliver(streams, edit rng))

  pulls = random_pulls(edit rng, 2 * last_time)
  for pull in pulls { record_pull(edit state, "t", pull.name, pull.time) }
  expect_model_replies(state, operations, bad, pulls)
}

test "a run ends up the same whenever its clients are added, unless that's too late" (seed: u64) {
  var rng = random.new(seed), reached = List<Milestone>()
  for round in 0..10 { try_newcomers(round % 5 == 0, edit rng, edit reached) }
}

test "the random newcomers come too late, after verdicts, and behind writes that were checked" {
  var rng = random.new(1), reached = List<Milestone>()
  for round in 0..500 { try_newcomers(round % 5 == 0, edit rng, edit reached) }
  for milestone in Milestone.all { expect reached.count(it => it == milestone) >= 20 }
}
