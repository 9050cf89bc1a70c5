// Compares the checker with a model that knows none of its rules. The model tries every order of
// the operations on a plain array of blocks, until it finds one that gives their outcomes.
import random { Rng }
import ./checker
import ./helpers { check_all, new_run, report }
import ./history { Name, Operation, OperationId, Outcome, Time, Value }
import ./reports
import ./violation { Violation }

const clients: List<Name> = ["ann", "bob", "cy"]

// ## The model

fn is_explainable(operations: [Operation]) -> Bool {
  can_order(operations.filter(it => it.outcome is not :write_failed), [:blank, :blank])
}

// A write that timed out can always come last, which is as good as never.
fn can_order(remaining: [Operation], blocks: List<Value>) -> Bool {
  for index, next in remaining {
    if remaining.any(it => it.outcome is not :write_timed_out and it.end < next.start) { continue }
    var after = copy blocks
    if next.outcome is :saw(value) {
      if blocks[next.block] != value { continue }
    } else {
      after[next.block] = :tag(next.id)
    }

    if can_order(remaining[..index] + remaining[index + 1..], after) { return true }
  }

  remaining.is_empty()
}

// A read is bad if no order explains it along with the writes and the good reads that ended
// earlier.
fn bad_reads(operations: [Operation]) -> List<Operation> {
  var good = operations.filter(it => it.outcome is not :saw(_)), bad = List<Operation>()
  for read in operations.sorted_by(it => (it.end, it.id)) {
    if read.outcome is not :saw(_) { continue }
    if is_explainable(good.filter(it => it.block == read.block) + [read]) {
      good.push(read)
    } else {
      bad.push(read)
    }
  }

  bad
}

// ## Random histories

// There are few times and blocks, so that ties and overlaps are common.
fn random_history(edit rng: Rng) -> List<Operation> {
  starts = List.filled_by(rng.between(2, 10), _ => rng.below(16)).sorted()
  var operations = List<Operation>()
  for number, start in starts {
    outcomes: List<Outcome> = [:written, :write_timed_out, :write_failed, :saw(:blank)]
    is_early = number < 2
    operations.push(Operation {
      id: OperationId { client: clients[rng.below(3)], number },
      block: if rng.chance(0.9) { 0 } else { 1 },
      start,
      end: start + rng.below(if rng.chance(0.7) { 3 } else { 12 }),
      outcome: outcomes[rng.weighted([6.0, 3.0, 1.0, if is_early { 2.0 } else { 18.0 }]) else 0],
    })
  }

  writes = operations.filter(it => it.outcome is not :saw(_))
  for edit operation in operations {
    if operation.outcome is not :saw(_) or rng.chance(0.1) { continue }
    is_any = rng.chance(0.1)
    source = rng.choice(writes.filter(it => is_any or it.start <= operation.end))
    operation.outcome = :saw(if source is some(write) { :tag(write.id) } else { :garbage("junk") })
  }

  operations
}

// One client's reports, with ticks among them.
fn stream(operations: [Operation], client: Name) -> List<Text> {
  var timed = List<(Time, Text)>()
  for operation in operations.filter(it => it.id.client == client) {
    Operation { id, block, start, end, outcome } = operation
    kind = if outcome is :saw(_) { "READ" } else { "WRITE" }
    timed.push((start, "{kind} {start} {id.number} {block}"))
    timed.push(
      (
        end,
        match outcome {
          :written => "WROTE {end} {id.number}"
          :write_failed => "FAILED {end} {id.number}"
          :write_timed_out => "TIMEOUT {end} {id.number}"
          :saw(:blank) => "SAW {end} {id.number} -"
          :saw(:tag(tag)) => "SAW {end} {id.number} {tag.client}:{tag.number}"
          :saw(:garbage(text)) => "SAW {end} {id.number} {text}"
        },
      )
    )
  }

  for time in 0..30 by 5 { timed.push((time, "TICK {time}")) }
  timed.sorted_by(it => it.0).map(it => it.1) + ["END"]
}

// Delivers the clients' reports at random and uneven speeds, and checks at random points.
fn violations_found(operations: [Operation], edit rng: Rng) -> List<Violation> {
  var state = new_run(clients), unsent = clients.map(name => stream(operations, name).reversed())
  speeds = clients.map(_ => F64(1 << rng.below(6)))
  while unsent.any(lines => not lines.is_empty()) {
    sender = rng.weighted(List.filled_by(3, i => speeds[i] * F64(unsent[i].size)))
      else panic("one is left")
    report(edit state, clients[sender], unsent[sender].pop() else panic("it had a weight"))
    checker.check(edit state, "t", rng.below(4))
  }

  check_all(edit state)
  state.violations.all().values()
}

// ## Tests

test "the reads that are flagged are exactly those that no order explains" (seed: u64) {
  var rng = random.new(seed)
  for _ in 0..10 {
    operations = random_history(edit rng)
    found = violations_found(operations, edit rng)
    expect found.map(it => it.read) == bad_reads(operations)
    expect found.is_empty() == is_explainable(operations)
  }
}

test "the evidence was really reported, and only the accused read makes it impossible" (seed: u64) {
  var rng = random.new(seed)
  for _ in 0..10 {
    operations = random_history(edit rng)
    for found in violations_found(operations, edit rng) {
      evidence = found.evidence()
      expect evidence.all(it => operations.has(it))
      expect Set.of(evidence.map(it => it.id)).size == evidence.size
      expect not is_explainable(evidence)
      expect is_explainable(evidence.filter(it => it != found.read))
    }
  }
}

test "violations, their evidence and their order don't depend on arrival" (seed: u64) {
  var rng = random.new(seed)
  for _ in 0..5 {
    operations = random_history(edit rng)
    first = violations_found(operations, edit rng)
    for _ in 0..3 { expect violations_found(operations, edit rng) == first }
  }
}

test "losing a client's last reports never gets working storage accused" (seed: u64) {
  var rng = random.new(seed)
  for _ in 0..10 {
    history = random_history(edit rng)
    bad = bad_reads(history)
    operations = history.filter(it => not bad.has(it))

    var state = new_run(clients)
    for name in clients {
      lines = stream(operations, name)
      report(edit state, name, lines[..rng.between(1, lines.size - 1)].join(","))
      check_all(edit state)
      reports.abandon(edit state, "t", name)
    }

    check_all(edit state)
    expect checker.is_done(state, state.run("t").id) and state.violations.size() == 0
  }
}

test "the random histories reach every kind of violation, and clean runs too" {
  var rng = random.new(1)
  runs = List.filled_by(400, _ => violations_found(random_history(edit rng), edit rng))
  reasons = runs.flat_map(found => found.map(it => it.reason))
  expect runs.count(found => found.is_empty()) >= 40
  expect reasons.count(it => it is :stale(_, _)) >= 40
  expect reasons.any(it => it is :vanished(_)) and reasons.any(it => it is :never_written)
  expect reasons.any(it => it is :wrong_block(_)) and reasons.any(it => it is :failed_write(_))
}
