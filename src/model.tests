// Compares the checker with a model that knows none of its rules. The model tries every order of
// the operations on a plain array of blocks, until it finds one that gives their outcomes.
import random { Rng }
import ./checker
import ./helpers { check_all, new_run, report }
import ./history { Name, Operation, OperationId, Outcome, Time, Value }
import ./protocol { Answer, Report }
import ./reports
import ./violation { Violation }

const clients: List<Name> = ["ann", "bob", "cy"]

// All that one client reports, in order. Without an END, the client is lost and gets abandoned.
data Stream { client: Name, reports: List<Report> }

// What an engineer is told once a run is done.
data Verdicts { violations: List<Violation>, checked: Size, unjudged: Size }

// ## The model

// Pairs each start with its answer. What has none timed out at its client's last report.
fn reported(streams: [Stream]) -> List<Operation> {
  var operations = List<Operation>()
  for stream in streams {
    for sent in stream.reports {
      :start(start, number, kind, block) = sent else continue
      (end, answer) = stream.answer_to(number) else (stream.last_time(), Answer.timed_out)
      outcome: Outcome = match answer {
        :saw(value) => :saw(value)
        :failed | :timed_out if kind is :read => continue
        :wrote => :written
        :failed => :write_failed
        :timed_out => :write_timed_out
      }

      id = OperationId { client: stream.client, number }
      operations.push(Operation { id, block, start, end, outcome })
    }
  }

  operations
}

fn Stream.answer_to(self, number: Int) -> (Time, Answer)? {
  for sent in @reports {
    if sent is :finish(end, finished, answer) and finished == number { return (end, answer) }
  }

  none
}

fn Stream.last_time(self) -> Time { @reports.filter_map(time_of).max() else 0 }

fn time_of(sent: Report) -> Time? {
  match sent {
    :start(time, _, _, _) | :finish(time, _, _) | :tick(time) => time
    :end => none
  }
}

// Whether the read saw a tag whose write a lost client could still have reported, as starting by
// the read's end, with its times and its numbers in order.
fn saw_unreported(read: Operation, streams: [Stream]) -> Bool {
  :saw(:tag(tag)) = read.outcome else return false
  writer = streams.first_where(it => it.client == tag.client) else return false
  writer.reports.all(sent => match sent {
    :start(time, number, _, _) => time <= read.end and number < tag.number
    :finish(time, _, _) | :tick(time) => time <= read.end
    :end => false
  })
}

// The writes that lost clients must have made, if these reads are right. Each can have begun as
// early as its client's last report, and nobody knows when it ended.
fn unreported_writes(operations: [Operation], streams: [Stream]) -> List<Operation> {
  var writes = List<Operation>()
  for read in operations.filter(it => saw_unreported(it, streams)) {
    :saw(:tag(id)) = read.outcome else panic("it saw a tag")
    if writes.any(it => it.id == id) { continue }
    start = streams.first_where(it => it.client == id.client)?.last_time() else panic("it was lost")
    writes.push(Operation { id, block: read.block, start, end: start, outcome: :write_unreported })
  }

  writes
}

fn is_explainable(operations: [Operation]) -> Bool {
  can_order(operations.filter(it => it.outcome is not :write_failed), [:blank, :blank])
}

// A write that timed out can always come last, which is as good as never.
fn can_order(remaining: [Operation], blocks: List<Value>) -> Bool {
  for index, next in remaining {
    if remaining.any(it => it.outcome is :written | :saw(_) and it.end < next.start) { continue }
    var after = copy blocks
    if next.outcome is :saw(value) {
      if blocks[next.block] != value { continue }
    } else {
      after[next.block] = :tag(next.id)
    }

    if can_order(remaining[..index] + remaining[index + 1..], after) { return true }
  }

  remaining.is_empty()
}

// A read is bad if no order explains it along with the writes and the good reads that ended
// earlier.
fn bad_reads(operations: [Operation]) -> List<Operation> { bad_reads_with_losses(operations, []) }

fn bad_reads_with_losses(operations: [Operation], streams: [Stream]) -> List<Operation> {
  reads_that_misfit(operations, (good, read) => {
    known = good + [read]
    is_explainable((known + unreported_writes(known, streams)).filter(it => it.block == read.block))
  })
}

fn reads_that_misfit(
  operations: [Operation],
  fits: fn([Operation], Operation) -> Bool,
) -> List<Operation> {
  var good = operations.filter(it => it.outcome is not :saw(_)), bad = List<Operation>()
  for read in operations.sorted_by(it => (it.end, it.id)) {
    if read.outcome is not :saw(_) { continue }
    if fits(good, read) { good.push(read) } else { bad.push(read) }
  }

  bad
}

// A long history has too many orders to try. There a read fits unless its value had to be on the
// block both before and after some other. A test compares this with the search.
fn fits_without_cycle(all_good: [Operation], read: Operation) -> Bool {
  good = all_good.filter(it => it.block == read.block)
  :saw(value) = read.outcome else panic("only a read is tried")
  has_source = good.any(it => {
    value == :tag(it.id) and it.outcome is :written | :write_timed_out and it.start <= read.end
  })

  if value is not :blank and not has_source { return false }

  (own, others) =
    (good.filter(it => value_of(it) == value) + [read], good.filter(it => value_of(it) != value))
  others.filter(other => own.any(it => is_sure_to_precede(other, it))).all(earlier => {
    rival = others.filter(it => value_of(it) == value_of(earlier))
    value is not :blank and not own.any(it => rival.any(later => is_sure_to_precede(it, later)))
  })
}

fn value_of(operation: Operation) -> Value {
  if operation.outcome is :saw(value) { value } else { :tag(operation.id) }
}

fn is_sure_to_precede(earlier: Operation, later: Operation) -> Bool {
  earlier.outcome is :written | :saw(_) and earlier.end < later.start
}

// ## Random histories

// There are few times and blocks, so that ties and overlaps are common.
fn random_history(edit rng: Rng) -> List<Operation> {
  starts = List.filled_by(rng.between(2, 12), _ => rng.below(16)).sorted()
  var operations = List<Operation>()
  for number, start in starts {
    outcomes: List<Outcome> = [:written, :write_timed_out, :write_failed, :saw(:blank)]
    is_early = number < 2
    operations.push(Operation {
      id: OperationId { client: clients[rng.below(3)], number },
      block: if rng.chance(0.9) { 0 } else { 1 },
      start,
      end: start + rng.below(if rng.chance(0.7) { 3 } else { 12 }),
      outcome: outcomes[rng.weighted([6.0, 3.0, 1.0, if is_early { 2.0 } else { 18.0 }]) else 0],
    })
  }

  writes = operations.filter(it => it.outcome is not :saw(_))
  for edit operation in operations {
    if operation.outcome is not :saw(_) or rng.chance(0.1) { continue }
    is_any = rng.chance(0.1)
    source = rng.choice(writes.filter(it => is_any or it.start <= operation.end))
    operation.outcome = :saw(if source is some(write) { :tag(write.id) } else { :garbage("junk") })
  }

  operations
}

// One busy block, on storage that sometimes returns one of its last few values. Some operations are
// slow, so that many others come and go while they run.
fn long_history(edit rng: Rng) -> List<Operation> {
  var operations = List<Operation>(), effects = List<(Time, Size)>()
  for number in 0..80 {
    duration = rng.below(if rng.chance(0.7) { 4 } else { 40 })
    outcomes: List<Outcome> = [:written, :write_timed_out, :saw(:blank)]
    operations.push(Operation {
      id: OperationId { client: clients[rng.below(3)], number },
      block: 0,
      start: number,
      end: number + duration,
      outcome: outcomes[rng.weighted([4.0, 1.0, 6.0]) else 0],
    })

    effects.push((number + rng.below(duration + 1), number))
  }

  var values: List<Value> = [:blank]
  for (_, number) in effects.sorted() {
    edit operation = operations[number]
    if operation.outcome is :saw(_) {
      age = if rng.chance(0.8) { 0 } else { rng.below(min(values.size, 6)) }
      operation.outcome = :saw(values[values.size - 1 - age])
    } else {
      values.push(:tag(operation.id))
    }
  }

  operations
}

// The clients' reports of a history, with ticks among them. Some reads fail or time out after all,
// and some operations are left open at the end.
fn random_streams(history: [Operation], edit rng: Rng) -> List<Stream> {
  var streams = List<Stream>()
  for client in clients {
    var timed = List<Report>()
    for operation in history.filter(it => it.id.client == client) {
      Operation { id, block, start, end, outcome } = operation
      timed.push(:start(start, id.number, if outcome is :saw(_) { :read } else { :write }, block))
      if rng.chance(0.07) { continue }

      answer: Answer = match outcome {
        :written => :wrote
        :write_failed => :failed
        :write_timed_out => :timed_out
        :write_unreported => panic("a history has only real outcomes")
        :saw(_) if rng.chance(0.1) => if rng.chance(0.5) { :failed } else { :timed_out }
        :saw(value) => :saw(value)
      }

      timed.push(:finish(end, id.number, answer))
    }

    for time in 0..30 by 5 { timed.push(:tick(time)) }
    streams.push(Stream { client, reports: timed.sorted_by(it => time_of(it) else 0) + [:end] })
  }

  streams
}

fn random_run(edit rng: Rng) -> List<Stream> { random_streams(random_history(edit rng), edit rng) }

// Loses at least one client, at any point from before its first report to just before its END.
// Half of them are lost early, so that their writes are read but never reported.
fn random_lossy_run(edit rng: Rng) -> List<Stream> {
  var streams = random_run(edit rng)
  unlucky = rng.below(streams.size)
  for index, edit stream in streams {
    if index == unlucky or rng.chance(0.3) {
      stream.reports.truncate(rng.below(if rng.chance(0.5) { 2 } else { stream.reports.size }))
    }
  }

  streams
}

fn spell(sent: Report) -> Text {
  match sent {
    :start(time, number, :write, block) => "WRITE {time} {number} {block}"
    :start(time, number, :read, block) => "READ {time} {number} {block}"
    :finish(time, number, :wrote) => "WROTE {time} {number}"
    :finish(time, number, :failed) => "FAILED {time} {number}"
    :finish(time, number, :timed_out) => "TIMEOUT {time} {number}"
    :finish(time, number, :saw(:blank)) => "SAW {time} {number} -"
    :finish(time, number, :saw(:tag(tag))) => "SAW {time} {number} {tag.client}:{tag.number}"
    :finish(time, number, :saw(:garbage(text))) => "SAW {time} {number} {text}"
    :tick(time) => "TICK {time}"
    :end => "END"
  }
}

// What happens for a client: each of its reports arrives, and if it's lost it is then abandoned.
fn Stream.steps(self) -> List<Text> {
  @reports.map(spell) + if @reports.has(:end) { List<Text>() } else { ["ABANDON"] }
}

// Takes the clients' steps at random and uneven speeds, and checks at random points.
fn collect(streams: [Stream], edit rng: Rng) -> Verdicts {
  var state = new_run(clients), unsent = streams.map(it => it.steps().reversed())
  speeds = clients.map(_ => F64(1 << rng.below(6)))
  while unsent.any(lines => not lines.is_empty()) {
    sender = rng.weighted(List.filled_by(3, i => speeds[i] * F64(unsent[i].size)))
      else panic("one is left")
    match unsent[sender].pop() else panic("it had a weight") {
      "ABANDON" => reports.abandon(edit state, "t", clients[sender])
      line => report(edit state, clients[sender], line)
    }

    checker.check(edit state, "t", rng.below(4))
  }

  check_all(edit state)
  run = state.run("t")
  expect checker.is_done(state, run.id) and state.open.size() == 0
  Verdicts {
    violations: state.violations.all().values(),
    checked: run.reads_checked,
    unjudged: run.reads_unjudged,
  }
}

// ## Tests

test "the reads that are flagged are exactly those that no order explains" (seed: u64) {
  var rng = random.new(seed)
  for _ in 0..10 {
    streams = random_run(edit rng)
    operations = reported(streams)
    verdicts = collect(streams, edit rng)
    expect verdicts.violations.map(it => it.read) == bad_reads(operations)
    expect verdicts.violations.is_empty() == is_explainable(operations)
    expect verdicts.checked == operations.count(it => it.outcome is :saw(_))
    expect verdicts.unjudged == 0
  }
}

test "looking for a cycle finds the same bad reads as trying every order" (seed: u64) {
  var rng = random.new(seed)
  for _ in 0..10 {
    operations = reported(random_run(edit rng))
    expect reads_that_misfit(operations, fits_without_cycle) == bad_reads(operations)
  }
}

test "on a long history with slow operations, exactly the bad reads are flagged" (seed: u64) {
  var rng = random.new(seed)
  streams = random_streams(long_history(edit rng), edit rng)
  expect collect(streams, edit rng).violations.map(it => it.read)
    == reads_that_misfit(reported(streams), fits_without_cycle)
}

test "with clients lost, a read is flagged if nothing they could have done explains it" (
  seed: u64,
) {
  var rng = random.new(seed)
  for _ in 0..10 {
    streams = random_lossy_run(edit rng)
    operations = reported(streams)
    bad = bad_reads_with_losses(operations, streams)
    verdicts = collect(streams, edit rng)
    expect verdicts.violations.map(it => it.read) == bad
    expect verdicts.unjudged
      == operations.count(it => saw_unreported(it, streams) and not bad.has(it))
    expect verdicts.checked + verdicts.unjudged == operations.count(it => it.outcome is :saw(_))
  }
}

test "the evidence was really reported, and only the accused read makes it impossible" (seed: u64) {
  var rng = random.new(seed)
  for round in 0..20 {
    streams = if round < 10 { random_run(edit rng) } else { random_lossy_run(edit rng) }
    operations = reported(streams)
    for found in collect(streams, edit rng).violations {
      evidence = found.evidence()
      unreported = unreported_writes(evidence.sorted_by(it => (it.end, it.id)), streams)
      expect evidence.all(it => operations.has(it) or unreported.has(it))
      expect Set.of(evidence.map(it => it.id)).size == evidence.size
      expect not is_explainable(evidence)
      expect is_explainable(evidence.filter(it => it != found.read))
    }
  }
}

test "violations, their evidence and their order don't depend on arrival" (seed: u64) {
  var rng = random.new(seed)
  for _ in 0..5 {
    streams = random_run(edit rng)
    first = collect(streams, edit rng)
    for _ in 0..3 { expect collect(streams, edit rng) == first }
  }
}

test "verdicts don't depend on arrival or on the moment that a client is abandoned" (seed: u64) {
  var rng = random.new(seed)
  for _ in 0..5 {
    streams = random_lossy_run(edit rng)
    first = collect(streams, edit rng)
    for _ in 0..3 { expect collect(streams, edit rng) == first }
  }
}

test "losing a client's last reports never gets working storage accused" (seed: u64) {
  var rng = random.new(seed)
  for _ in 0..10 {
    history = random_history(edit rng)
    bad = bad_reads(history)

    var state = new_run(clients)
    for stream in random_streams(history.filter(it => not bad.has(it)), edit rng) {
      lines = stream.reports.map(spell)
      report(edit state, stream.client, lines[..rng.between(1, lines.size - 1)].join(","))
      check_all(edit state)
      reports.abandon(edit state, "t", stream.client)
    }

    check_all(edit state)
    expect checker.is_done(state, state.run("t").id) and state.violations.size() == 0
  }
}

test "the random histories reach every kind of violation, and clean runs too" {
  var rng = random.new(1)
  runs = List.filled_by(400, _ => collect(random_run(edit rng), edit rng).violations)
  reasons = runs.flat_map(found => found.map(it => it.reason))
  expect runs.count(found => found.is_empty()) >= 40
  expect reasons.count(it => it is :stale(_, _)) >= 40
  expect reasons.any(it => it is :vanished(_)) and reasons.any(it => it is :never_written)
  expect reasons.any(it => it is :wrong_block(_)) and reasons.any(it => it is :failed_write(_))
}

test "the random histories leave reads and writes open, and have reads that find out nothing" {
  var rng = random.new(1), endings = List<Text>()
  for stream in List.filled_by(400, _ => random_run(edit rng)).flat_map(streams => streams) {
    for sent in stream.reports {
      :start(_, number, kind, _) = sent else continue
      ending = if stream.answer_to(number) is some((_, answer)) { "{answer}" } else { "open" }
      endings.push("{kind.name} {ending}")
    }
  }

  for ending in ["read open", "write open", "read failed", "read timed_out"] {
    expect endings.count(it => it == ending) >= 20
  }
}

test "the runs with lost clients reach unjudged reads, and violations beside them" {
  var rng = random.new(1)
  runs = List.filled_by(400, _ => collect(random_lossy_run(edit rng), edit rng))
  expect runs.count(it => it.unjudged > 0) >= 40
  expect runs.count(it => it.unjudged > 0 and not it.violations.is_empty()) >= 10

  found = runs.flat_map(it => it.violations)
  expect found.count(it => it.evidence().any(write => write.outcome is :write_unreported)) >= 10
  expect found.any(it => it.reason is :two_blocks(_))
}

test "the long histories have slow reads that are stale" {
  var rng = random.new(1)
  runs =
    List.filled_by(50, _ => collect(random_streams(long_history(edit rng), edit rng), edit rng))
  stale = runs.flat_map(it => it.violations).filter(it => it.reason is :stale(_, _))
  expect stale.size >= 50 and stale.count(it => it.read.end - it.read.start >= 10) >= 5
}
