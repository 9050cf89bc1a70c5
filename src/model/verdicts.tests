// Compares the checker's verdicts on random runs with the model's.
import random
import ../checker
import ../helpers { check_all, new_run, report }
import ../reports
import ./delivery { collect }
import ./generators { long_history, random_history, random_lossy_run, random_run, random_streams }
import ./streams { clients, reported, spell }
import ./verdict_model {
  bad_reads, bad_reads_with_losses, fits_without_cycle, is_explainable, reads_that_misfit,
  saw_unreported, unreported_writes,
}

test "the reads that are flagged are exactly those that no order explains" (seed: u64) {
  var rng = random.new(seed)
  for _ in 0..10 {
    streams = random_run(edit rng)
    operations = reported(streams)
    verdicts = collect(streams, edit rng)
    expect verdicts.violations.map(it => it.read) == bad_reads(operations)
    expect verdicts.violations.is_empty() == is_explainable(operations)
    expect verdicts.checked == operations.count(it => it.outcome is :saw(_))
    expect verdicts.unjudged == 0
  }
}

test "on a long history with slow operations, exactly the bad reads are flagged" (seed: u64) {
  var rng = random.new(seed)
  streams = random_streams(long_history(edit rng), edit rng)
  expect collect(streams, edit rng).violations.map(it => it.read)
    == reads_that_misfit(reported(streams), fits_without_cycle)
}

test "with clients lost, a read is flagged if nothing they could have done explains it" (
  seed: u64,
) {
  var rng = random.new(seed)
  for _ in 0..10 {
    streams = random_lossy_run(edit rng)
    operations = reported(streams)
    bad = bad_reads_with_losses(operations, streams)
    verdicts = collect(streams, edit rng)
    expect verdicts.violations.map(it => it.read) == bad
    expect verdicts.unjudged
      == operations.count(it => saw_unreported(it, streams) and not bad.has(it))
    expect verdicts.checked + verdicts.unjudged == operations.count(it => it.outcome is :saw(_))
  }
}

test "the evidence was really reported, and only the accused read makes it impossible" (seed: u64) {
  var rng = random.new(seed)
  for round in 0..20 {
    streams = if round < 10 { random_run(edit rng) } else { random_lossy_run(edit rng) }
    operations = reported(streams)
    for found in collect(streams, edit rng).violations {
      evidence = found.evidence()
      unreported = unreported_writes(evidence.sorted_by(it => (it.end, it.id)), streams)
      expect evidence.all(it => operations.has(it) or unreported.has(it))
      expect Set.of(evidence.map(it => it.id)).size == evidence.size
      expect not is_explainable(evidence)
      expect is_explainable(evidence.filter(it => it != found.read))
    }
  }
}

test "violations, their evidence and their order don't depend on arrival" (seed: u64) {
  var rng = random.new(seed)
  for _ in 0..5 {
    streams = random_run(edit rng)
    first = collect(streams, edit rng)
    for _ in 0..3 { expect collect(streams, edit rng) == first }
  }
}

test "verdicts don't depend on arrival or on the moment that a client is abandoned" (seed: u64) {
  var rng = random.new(seed)
  for _ in 0..5 {
    streams = random_lossy_run(edit rng)
    first = collect(streams, edit rng)
    for _ in 0..3 { expect collect(streams, edit rng) == first }
  }
}

test "losing a client's last reports never gets working storage accused" (seed: u64) {
  var rng = random.new(seed)
  for _ in 0..10 {
    history = random_history(edit rng)
    bad = bad_reads(history)

    var state = new_run(clients)
    for stream in random_streams(history.filter(it => not bad.has(it)), edit rng) {
      lines = stream.reports.map(spell)
      report(edit state, stream.client, lines[..rng.between(1, lines.size - 1)].join(","))
      check_all(edit state)
      reports.abandon(edit state, "t", stream.client)
    }

    check_all(edit state)
    expect checker.is_done(state, state.run("t").id) and state.violations.size() == 0
  }
}

// ## What the random runs reach

test "the random histories reach every kind of violation, and clean runs too" {
  var rng = random.new(1)
  runs = List.filled_by(400, _ => collect(random_run(edit rng), edit rng).violations)
  reasons = runs.flat_map(found => found.map(it => it.reason))
  expect runs.count(found => found.is_empty()) >= 40
  expect reasons.count(it => it is :stale(_, _)) >= 40
  expect reasons.any(it => it is :vanished(_)) and reasons.any(it => it is :never_written)
  expect reasons.any(it => it is :wrong_block(_)) and reasons.any(it => it is :failed_write(_))
}

test "the runs with lost clients reach unjudged reads, and violations beside them" {
  var rng = random.new(1)
  runs = List.filled_by(400, _ => collect(random_lossy_run(edit rng), edit rng))
  expect runs.count(it => it.unjudged > 0) >= 40
  expect runs.count(it => it.unjudged > 0 and not it.violations.is_empty()) >= 10

  found = runs.flat_map(it => it.violations)
  expect found.count(it => it.evidence().any(write => write.outcome is :write_unreported)) >= 10
  expect found.any(it => it.reason is :two_blocks(_))
}

test "the long histories have slow reads that are stale" {
  var rng = random.new(1)
  runs =
    List.filled_by(50, _ => collect(random_streams(long_history(edit rng), edit rng), edit rng))
  stale = runs.flat_map(it => it.violations).filter(it => it.reason is :stale(_, _))
  expect stale.size >= 50 and stale.count(it => it.read.end - it.read.start >= 10) >= 5
}
