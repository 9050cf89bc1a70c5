// Compares the replies to LOSSES, PULLS and UNREAD on random runs with the model's.
import random { Rng }
import ../helpers { check_all, new_run }
import ../history { Name, Operation, Time }
import ../pulls { Pull, record_pull }
import ../replies
import ../state { State }
import ./delivery { arrival_order, check_a_few, collect, verdicts_of }
import ./generators { long_history, random_lossy_run, random_pulls, random_run, random_streams }
import ./pull_model { Checked, losses_by_hand }
import ./streams { Stream, clients, reported }
import ./verdict_model { bad_reads_with_losses, fits_without_cycle, reads_that_misfit }

// Whether every client is past the moment.
fn is_past(state: State, moment: Time) -> Bool {
  state.clients.all().values().all(it => it.status is not :reporting or it.time > moment)
}

// Compares the replies with the model's, by as much of the history as has been checked.
pub fn expect_model_replies(
  state: State,
  operations: [Operation],
  bad: [Operation],
  pulls: [Pull],
) {
  queued = state.queue.all().values()
  done = operations.filter(it => {
    it.outcome is :written | :saw(_) and is_past(state, it.end) and not queued.has(it)
  })

  checked = Checked {
    good: done.filter(it => not bad.has(it)),
    accused: done.filter(it => bad.has(it)),
  }

  var lines: List<Text> = [replies.status(state, "t").lines()[1]]
  for pull in pulls.sorted_by(it => it.time) {
    if not is_past(state, pull.time) or queued.any(it => it.end <= pull.time) {
      lines.push("{pull.name} time={pull.time} pending")
      expect replies.list_unread(state, "t", pull.name) fails :pending
      continue
    }

    counts = ["damaged", "survived", "unknown", "unread"].map(fate => {
      "{fate}={checked.blocks_with(fate, pull, pulls).size}"
    })

    lines.push("{pull.name} time={pull.time} {counts.join(" ")}")
    unread = checked.blocks_with("unread", pull, pulls).map(block => "{block}")
    expect replies.list_unread(state, "t", pull.name) == replies.listing(unread)
  }

  expect replies.list_pulls(state, "t") == replies.listing(lines)
  losses = losses_by_hand(state.violations.all().values(), pulls)
  expect replies.list_losses(state, "t") == replies.listing(losses)
}

// Records the pulls at random points among the reports, each at a wrong time before its right one.
// The replies are compared with the model's along the way, and at the end.
fn deliver_with_pulls(streams: [Stream], bad: [Operation], pulls: [Pull], edit rng: Rng) -> State {
  operations = reported(streams)
  var unsent = pulls + pulls.map(it => Pull { ..it, time: it.time + 1_000 })
  var state = new_run(clients), recorded = Map<Name, Pull>()
  for step in arrival_order(streams, edit rng) {
    step.apply(edit state)
    check_a_few(edit state, edit rng)
    if rng.chance(0.4) and unsent.pop() is some(pull) {
      record_pull(edit state, "t", pull.name, pull.time)
      recorded[pull.name] = pull
    }

    if rng.chance(0.1) {
      expect_model_replies(state, operations, bad, recorded.values())
    }
  }

  check_all(edit state)
  for pull in pulls { record_pull(edit state, "t", pull.name, pull.time) }
  expect_model_replies(state, operations, bad, pulls)
  state
}

fn long_run_with_pulls(edit rng: Rng) -> State {
  blocks = rng.between(1, 12)
  streams = random_streams(long_history(edit rng, blocks), edit rng)
  bad = reads_that_misfit(reported(streams), fits_without_cycle)
  deliver_with_pulls(streams, bad, random_pulls(edit rng, 130), edit rng)
}

test "pulls get the model's answers and change no verdict, however they and the reports arrive" (
  seed: u64,
) {
  var rng = random.new(seed)
  for round in 0..6 {
    streams = if round < 3 { random_run(edit rng) } else { random_lossy_run(edit rng) }
    bad = bad_reads_with_losses(reported(streams), streams)
    pulls = random_pulls(edit rng, 20)
    (one, other) = (
      deliver_with_pulls(streams, bad, pulls, edit rng),
      deliver_with_pulls(streams, bad, pulls, edit rng),
    )
    expect verdicts_of(one) == collect(streams, edit rng)
    expect replies.list_pulls(one, "t") == replies.list_pulls(other, "t")
    expect replies.list_losses(one, "t") == replies.list_losses(other, "t")
  }
}

test "on a long history with many blocks, pulls get the model's answers" (seed: u64) {
  var rng = random.new(seed)
  _ = long_run_with_pulls(edit rng)
}

test "the random pulls reach every fate, on one block and on two" {
  var rng = random.new(1)
  text = List.filled_by(100, _ => replies.list_pulls(long_run_with_pulls(edit rng), "t")).join("")
  for fate in ["damaged", "survived", "unknown", "unread"] {
    expect text.words().list().count(it => it == "{fate}=1") >= 20
    expect text.words().has("{fate}=2")
  }
}
