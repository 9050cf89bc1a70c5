// Has an imitation of an early build begin to check a random run, and this build finish it.
import random { Rng }
import ../checker
import ../helpers { new_run, report }
import ../pulls { Pull, record_pull }
import ../replies
import ../reports
import ../runs
import ../state { State }
import ./generators { random_lossy_run, random_pulls }
import ./pull_replies { expect_model_replies }
import ./streams { Stream, clients, reported, spell }
import ./verdict_model { bad_reads_with_losses, saw_unreported }

// Checks one operation as the builds up to cff57a4 did. They only counted a read of a write that
// wasn't reported. Returns whether it was such a read.
fn check_as_early_build(edit state: State, streams: [Stream]) -> Bool {
  (key, next) = state.queue.all().limit(1).to_list().pop() else return false
  is_skipped = saw_unreported(next, streams)
  if is_skipped {
    state.queue.remove(key)
    _ = state.runs.update("t", run => { run.reads_unjudged += 1 })
  } else {
    checker.check(edit state, "t", 1)
  }

  state.judged_through.clear()
  is_skipped
}

// Upgrades the collector at a random point. Returns how many reads were unjudged before and after.
fn try_upgrade(edit rng: Rng) -> (Int, Int) {
  streams = random_lossy_run(edit rng)
  pulls = random_pulls(edit rng, 20) + [Pull { name: "last", time: 100 }]
  var state = new_run(clients), skipped = 0
  for pull in pulls { record_pull(edit state, "t", pull.name, pull.time) }
  for stream in streams {
    for sent in stream.reports { report(edit state, stream.client, spell(sent)) }
    if not stream.reports.has(:end) { reports.abandon(edit state, "t", stream.client) }
  }

  for _ in 0..rng.below(state.queue.size() + 1) {
    if check_as_early_build(edit state, streams) { skipped += 1 }
  }

  operations = reported(streams)
  bad = bad_reads_with_losses(operations, streams)
  for step in 0..=state.queue.size() {
    if skipped == 0 {
      expect_model_replies(state, operations, bad, pulls)
      expect runs.add_client(edit state, "t", "new{step}", 1_000) succeeds
      report(edit state, "new{step}", "END")
    } else {
      expect replies.list_pulls(state, "t") fails :too_old
      expect replies.list_unread(state, "t", "last") fails :too_old
      expect runs.add_client(edit state, "t", "new{step}", 1_000) fails :too_old
    }

    checker.check(edit state, "t", 1)
  }

  (skipped, state.run("t").reads_unjudged - skipped)
}

test "after an upgrade, a run gets the model's answers, unless a read was forgotten" (seed: u64) {
  var rng = random.new(seed)
  for _ in 0..5 { _ = try_upgrade(edit rng) }
}

test "the random upgrades come before unjudged reads, after them, and between two" {
  var rng = random.new(1)
  counts = List.filled_by(600, _ => try_upgrade(edit rng))
  for shape in [(false, true), (true, false), (true, true)] {
    expect counts.count(((before, after)) => (before > 0, after > 0) == shape) >= 5
  }
}
