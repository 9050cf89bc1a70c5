// Compares the checker with a model that knows none of its rules. The model tries every order of
// the operations on a plain array of blocks, until it finds one that gives their outcomes.
import random { Rng }
import ./checker
import ./helpers { check_all, new_run, report }
import ./history { Name, Operation, OperationId, Outcome, Time, Value }
import ./protocol { Answer, Report }
import ./pulls { Pull }
import ./replies
import ./reports
import ./state { State }
import ./violation { Violation }

const clients: List<Name> = ["ann", "bob", "cy"]

// All that one client reports, in order. Without an END, the client is lost and gets abandoned.
data Stream { client: Name, reports: List<Report> }

// What an engineer is told once a run is done.
data Verdicts { violations: List<Violation>, checked: Size, unjudged: Size }

// ## The model

// Pairs each start with its answer. What has none timed out at its client's last report.
fn reported(streams: [Stream]) -> List<Operation> {
  var operations = List<Operation>()
  for stream in streams {
    for sent in stream.reports {
      :start(start, number, kind, block) = sent else continue
      (end, answer) = stream.answer_to(number) else (stream.last_time(), Answer.timed_out)
      outcome: Outcome = match answer {
        :saw(value) => :saw(value)
        :failed | :timed_out if kind is :read => continue
        :wrote => :written
        :failed => :write_failed
        :timed_out => :write_timed_out
      }

      id = OperationId { client: stream.client, number }
      operations.push(Operation { id, block, start, end, outcome })
    }
  }

  operations
}

fn Stream.answer_to(self, number: Int) -> (Time, Answer)? {
  for sent in @reports {
    if sent is :finish(end, finished, answer) and finished == number { return (end, answer) }
  }

  none
}

fn Stream.last_time(self) -> Time { @reports.filter_map(time_of).max() else 0 }

fn time_of(sent: Report) -> Time? {
  match sent {
    :start(time, _, _, _) | :finish(time, _, _) | :tick(time) => time
    :end => none
  }
}

// Whether the read saw a tag whose write a lost client could still have reported, as starting by
// the read's end, with its times and its numbers in order.
fn saw_unreported(read: Operation, streams: [Stream]) -> Bool {
  :saw(:tag(tag)) = read.outcome else return false
  writer = streams.first_where(it => it.client == tag.client) else return false
  writer.reports.all(sent => match sent {
    :start(time, number, _, _) => time <= read.end and number < tag.number
    :finish(time, _, _) | :tick(time) => time <= read.end
    :end => false
  })
}

// The writes that lost clients must have made, if these reads are right. Each can have begun as
// early as its client's last report, and nobody knows when it ended.
fn unreported_writes(operations: [Operation], streams: [Stream]) -> List<Operation> {
  var writes = List<Operation>()
  for read in operations.filter(it => saw_unreported(it, streams)) {
    :saw(:tag(id)) = read.outcome else panic("it saw a tag")
    if writes.any(it => it.id == id) { continue }
    start = streams.first_where(it => it.client == id.client)?.last_time() else panic("it was lost")
    writes.push(Operation { id, block: read.block, start, end: start, outcome: :write_unreported })
  }

  writes
}

fn is_explainable(operations: [Operation]) -> Bool {
  can_order(operations.filter(it => it.outcome is not :write_failed), [:blank, :blank])
}

// A write that timed out can always come last, which is as good as never.
fn can_order(remaining: [Operation], blocks: List<Value>) -> Bool {
  for index, next in remaining {
    if remaining.any(it => it.outcome is :written | :saw(_) and it.end < next.start) { continue }
    var after = copy blocks
    if next.outcome is :saw(value) {
      if blocks[next.block] != value { continue }
    } else {
      after[next.block] = :tag(next.id)
    }

    if can_order(remaining[..index] + remaining[index + 1..], after) { return true }
  }

  remaining.is_empty()
}

// A read is bad if no order explains it along with the writes and the good reads that ended
// earlier.
fn bad_reads(operations: [Operation]) -> List<Operation> { bad_reads_with_losses(operations, []) }

fn bad_reads_with_losses(operations: [Operation], streams: [Stream]) -> List<Operation> {
  reads_that_misfit(operations, (good, read) => {
    known = good + [read]
    is_explainable((known + unreported_writes(known, streams)).filter(it => it.block == read.block))
  })
}

fn reads_that_misfit(
  operations: [Operation],
  fits: fn([Operation], Operation) -> Bool,
) -> List<Operation> {
  var good = operations.filter(it => it.outcome is not :saw(_)), bad = List<Operation>()
  for read in operations.sorted_by(it => (it.end, it.id)) {
    if read.outcome is not :saw(_) { continue }
    if fits(good, read) { good.push(read) } else { bad.push(read) }
  }

  bad
}

// A long history has too many orders to try. There a read fits unless its value had to be on the
// block both before and after some other. A test compares this with the search.
fn fits_without_cycle(all_good: [Operation], read: Operation) -> Bool {
  good = all_good.filter(it => it.block == read.block)
  :saw(value) = read.outcome else panic("only a read is tried")
  has_source = good.any(it => {
    value == :tag(it.id) and it.outcome is :written | :write_timed_out and it.start <= read.end
  })

  if value is not :blank and not has_source { return false }

  (own, others) =
    (good.filter(it => value_of(it) == value) + [read], good.filter(it => value_of(it) != value))
  others.filter(other => own.any(it => is_sure_to_precede(other, it))).all(earlier => {
    rival = others.filter(it => value_of(it) == value_of(earlier))
    value is not :blank and not own.any(it => rival.any(later => is_sure_to_precede(it, later)))
  })
}

fn value_of(operation: Operation) -> Value {
  if operation.outcome is :saw(value) { value } else { :tag(operation.id) }
}

fn is_sure_to_precede(earlier: Operation, later: Operation) -> Bool {
  earlier.outcome is :written | :saw(_) and earlier.end < later.start
}

// ## The model of pulls

// The acknowledged writes and the reads that have been checked so far.
data Checked { good: List<Operation>, accused: List<Operation> }

fn pull_of(read: Operation, pulls: [Pull]) -> Pull? {
  pulls.filter(it => it.time <= read.end).max_by(it => it.time)
}

fn Checked.fate(self, block: Int, pull: Pull, pulls: [Pull]) -> Text {
  shown = @good.filter(it => it.block == block and value_of(it) is :tag(_))
  old_writes = shown.filter(it => it.end < pull.time).map(value_of)
  owners = @accused.filter(it => it.block == block).filter_map(it => pull_of(it, pulls))
  reads_since = shown.filter(it => it.outcome is :saw(_) and it.start > pull.time)

  if owners.has(pull) { return "damaged" }
  if reads_since.any(it => old_writes.has(value_of(it))) { return "survived" }
  if old_writes.is_empty() { return "" }
  has_new_write = shown.any(it => not old_writes.has(value_of(it)))
  if has_new_write or owners.any(it => it.time > pull.time) { "unknown" } else { "unread" }
}

fn Checked.blocks_with(self, fate: Str, pull: Pull, pulls: [Pull]) -> List<Int> {
  blocks = Set.of((@good + @accused).map(it => it.block)).keys().sorted()
  blocks.filter(block => @fate(block, pull, pulls) == fate)
}

// Groups the violations by hand, from the headings that WATCH sends.
fn losses_by_hand(violations: [Violation], pulls: [Pull]) -> List<Text> {
  named = violations.map(found => {
    heading = replies.describe_violation(1, found).lines()[0].words().list()
    if heading[2] == "stale" or heading[2] == "vanished" {
      "{heading[heading.size - 4]}"
    } else {
      ""
    }
  })

  var lines = List<Text>()
  for at, write in named {
    if write == "" or named[..at].has(write) { continue }
    accused = violations[at].read
    after = if pull_of(accused, pulls) is some(pull) { " after={pull.name}" } else { "" }
    count = named.count(it => it == write)
    lines.push("{write} block={accused.block} violations={count} first={at + 1}{after}")
  }

  lines
}

// ## Random histories

// There are few times and blocks, so that ties and overlaps are common.
fn random_history(edit rng: Rng) -> List<Operation> {
  starts = List.filled_by(rng.between(2, 12), _ => rng.below(16)).sorted()
  var operations = List<Operation>()
  for number, start in starts {
    outcomes: List<Outcome> = [:written, :write_timed_out, :write_failed, :saw(:blank)]
    is_early = number < 2
    operations.push(Operation {
      id: OperationId { client: clients[rng.below(3)], number },
      block: if rng.chance(0.9) { 0 } else { 1 },
      start,
      end: start + rng.below(if rng.chance(0.7) { 3 } else { 12 }),
      outcome: outcomes[rng.weighted([6.0, 3.0, 1.0, if is_early { 2.0 } else { 18.0 }]) else 0],
    })
  }

  writes = operations.filter(it => it.outcome is not :saw(_))
  for edit operation in operations {
    if operation.outcome is not :saw(_) or rng.chance(0.1) { continue }
    is_any = rng.chance(0.1)
    source = rng.choice(writes.filter(it => is_any or it.start <= operation.end))
    operation.outcome = :saw(if source is some(write) { :tag(write.id) } else { :garbage("junk") })
  }

  operations
}

// Busy blocks, on storage that sometimes returns one of a block's last few values. Some operations
// are slow, so that many others come and go while they run.
fn long_history(edit rng: Rng, blocks: Size = 1) -> List<Operation> {
  var operations = List<Operation>(), effects = List<(Time, Size)>()
  for number in 0..80 {
    duration = rng.below(if rng.chance(0.7) { 4 } else { 40 })
    outcomes: List<Outcome> = [:written, :write_timed_out, :saw(:blank)]
    operations.push(Operation {
      id: OperationId { client: clients[rng.below(3)], number },
      block: rng.below(blocks),
      start: number,
      end: number + duration,
      outcome: outcomes[rng.weighted([4.0, 1.0, 6.0]) else 0],
    })

    effects.push((number + rng.below(duration + 1), number))
  }

  var contents = List.filled_by(blocks, _ => List.filled(1, Value.blank))
  for (_, number) in effects.sorted() {
    edit operation = operations[number]
    edit values = contents[operation.block]
    if operation.outcome is :saw(_) {
      age = if rng.chance(0.8) { 0 } else { rng.below(min(values.size, 6)) }
      operation.outcome = :saw(values[values.size - 1 - age])
    } else {
      values.push(:tag(operation.id))
    }
  }

  operations
}

// The clients' reports of a history, with ticks among them. Some reads fail or time out after all,
// and some operations are left open at the end.
fn random_streams(history: [Operation], edit rng: Rng) -> List<Stream> {
  var streams = List<Stream>()
  for client in clients {
    var timed = List<Report>()
    for operation in history.filter(it => it.id.client == client) {
      Operation { id, block, start, end, outcome } = operation
      timed.push(:start(start, id.number, if outcome is :saw(_) { :read } else { :write }, block))
      if rng.chance(0.07) { continue }

      answer: Answer = match outcome {
        :written => :wrote
        :write_failed => :failed
        :write_timed_out => :timed_out
        :write_unreported => panic("a history has only real outcomes")
        :saw(_) if rng.chance(0.1) => if rng.chance(0.5) { :failed } else { :timed_out }
        :saw(value) => :saw(value)
      }

      timed.push(:finish(end, id.number, answer))
    }

    for time in 0..30 by 5 { timed.push(:tick(time)) }
    streams.push(Stream { client, reports: timed.sorted_by(it => time_of(it) else 0) + [:end] })
  }

  streams
}

fn random_run(edit rng: Rng) -> List<Stream> { random_streams(random_history(edit rng), edit rng) }

// Loses at least one client, at any point from before its first report to just before its END.
// Half of them are lost early, so that their writes are read but never reported.
fn random_lossy_run(edit rng: Rng) -> List<Stream> {
  var streams = random_run(edit rng)
  unlucky = rng.below(streams.size)
  for index, edit stream in streams {
    if index == unlucky or rng.chance(0.3) {
      stream.reports.truncate(rng.below(if rng.chance(0.5) { 2 } else { stream.reports.size }))
    }
  }

  streams
}

fn spell(sent: Report) -> Text {
  match sent {
    :start(time, number, :write, block) => "WRITE {time} {number} {block}"
    :start(time, number, :read, block) => "READ {time} {number} {block}"
    :finish(time, number, :wrote) => "WROTE {time} {number}"
    :finish(time, number, :failed) => "FAILED {time} {number}"
    :finish(time, number, :timed_out) => "TIMEOUT {time} {number}"
    :finish(time, number, :saw(:blank)) => "SAW {time} {number} -"
    :finish(time, number, :saw(:tag(tag))) => "SAW {time} {number} {tag.client}:{tag.number}"
    :finish(time, number, :saw(:garbage(text))) => "SAW {time} {number} {text}"
    :tick(time) => "TICK {time}"
    :end => "END"
  }
}

// Something that happens for a client. Its reports arrive, and if it's lost it is then abandoned.
data Step { client: Name, event: Event }

type Event = reports(Report) | is_abandoned

fn Stream.steps(self) -> List<Step> {
  var events = @reports.map(sent => Event.reports(sent))
  if not @reports.has(:end) { events.push(:is_abandoned) }
  events.map(event => Step { client: @client, event })
}

fn Step.apply(self, edit state: State) {
  match @event {
    :reports(sent) => report(edit state, @client, spell(sent))
    :is_abandoned => reports.abandon(edit state, "t", @client)
  }
}

// Merges the clients' steps in a random order. A client's chance of going next is its speed times
// the number of steps that it has left.
fn interleave(streams: [Stream], speeds: [F64], edit rng: Rng) -> List<Step> {
  var unsent = streams.map(it => it.steps().reversed()), steps = List<Step>()
  while unsent.any(left => not left.is_empty()) {
    sender = rng.weighted(List.filled_by(streams.size, i => speeds[i] * F64(unsent[i].size)))
      else panic("one is left")
    steps.push(unsent[sender].pop() else panic("it had a weight"))
  }

  steps
}

// One client may be up to 32 times as fast as another, and so run well ahead of it.
fn arrival_order(streams: [Stream], edit rng: Rng) -> List<Step> {
  speeds = streams.map(_ => F64(1 << rng.below(6)))
  interleave(streams, speeds, edit rng)
}

// The checker may keep up with the reports, or fall behind them.
fn check_a_few(edit state: State, edit rng: Rng) { checker.check(edit state, "t", rng.below(4)) }

// Returns the run once all of it has arrived and been checked.
fn deliver(streams: [Stream], edit rng: Rng) -> State {
  var state = new_run(clients)
  for step in arrival_order(streams, edit rng) {
    step.apply(edit state)
    check_a_few(edit state, edit rng)
  }

  check_all(edit state)
  state
}

fn collect(streams: [Stream], edit rng: Rng) -> Verdicts { verdicts_of(deliver(streams, edit rng)) }

fn verdicts_of(state: State) -> Verdicts {
  run = state.run("t")
  expect checker.is_done(state, run.id) and state.open.size() == 0
  Verdicts {
    violations: state.violations.all().values(),
    checked: run.reads_checked,
    unjudged: run.reads_unjudged,
  }
}

// Pulls often tie with operations, and several may come between two of them.
fn random_pulls(edit rng: Rng, last_time: Time) -> List<Pull> {
  var times = List.filled_by(last_time + 1, time => time)
  rng.shuffle(edit times)
  List.filled_by(rng.below(9), i => Pull { name: "p{i}", time: times[i] })
}

// Whether every client is past the moment.
fn is_past(state: State, moment: Time) -> Bool {
  state.clients.all().values().all(it => it.status is not :reporting or it.time > moment)
}

// Compares the replies with the model's, by as much of the history as has been checked.
fn expect_model_replies(state: State, operations: [Operation], bad: [Operation], pulls: [Pull]) {
  queued = state.queue.all().values()
  done = operations.filter(it => {
    it.outcome is :written | :saw(_) and is_past(state, it.end) and not queued.has(it)
  })

  checked = Checked {
    good: done.filter(it => not bad.has(it)),
    accused: done.filter(it => bad.has(it)),
  }

  var lines: List<Text> = [replies.status(state, "t").lines()[1]]
  for pull in pulls.sorted_by(it => it.time) {
    if not is_past(state, pull.time) or queued.any(it => it.end <= pull.time) {
      lines.push("{pull.name} time={pull.time} pending")
      expect replies.list_unread(state, "t", pull.name) fails :pending
      continue
    }

    counts = ["damaged", "survived", "unknown", "unread"].map(fate => {
      "{fate}={checked.blocks_with(fate, pull, pulls).size}"
    })

    lines.push("{pull.name} time={pull.time} {counts.join(" ")}")
    unread = checked.blocks_with("unread", pull, pulls).map(block => "{block}")
    expect replies.list_unread(state, "t", pull.name) == replies.listing(unread)
  }

  expect replies.list_pulls(state, "t") == replies.listing(lines)
  losses = losses_by_hand(state.violations.all().values(), pulls)
  expect replies.list_losses(state, "t") == replies.listing(losses)
}

// Records the pulls at random points among the reports, each at a wrong time before its right one.
// The replies are compared with the model's along the way, and at the end.
fn deliver_with_pulls(streams: [Stream], bad: [Operation], pulls: [Pull], edit rng: Rng) -> State {
  operations = reported(streams)
  var unsent = pulls + pulls.map(it => Pull { ..it, time: it.time + 1_000 })
  var state = new_run(clients), recorded = Map<Name, Pull>()
  for step in arrival_order(streams, edit rng) {
    step.apply(edit state)
    check_a_few(edit state, edit rng)
    if rng.chance(0.4) and unsent.pop() is some(pull) {
      state.record_pull("t", pull.name, pull.time)
      recorded[pull.name] = pull
    }

    if rng.chance(0.1) {
      expect_model_replies(state, operations, bad, recorded.values())
    }
  }

  check_all(edit state)
  for pull in pulls { state.record_pull("t", pull.name, pull.time) }
  expect_model_replies(state, operations, bad, pulls)
  state
}

// ## Clients that are added

// Ann makes all the writes and none of the reads, which would soon make it too late to add anyone.
fn leave_reads_to_others(edit history: List<Operation>) {
  for edit operation in history {
    if operation.is_write() {
      operation.id.client = "ann"
    } else if operation.id.client == "ann" {
      operation.id.client = "bob"
    }

    if operation.outcome is :saw(:tag(tag)) {
      operation.outcome = :saw(:tag(OperationId { ..tag, client: "ann" }))
    }
  }
}

// Leaves out what the client began before this time. It starts with a TICK, in place of its ADD.
fn Stream.begin_at(edit self, time: Time) {
  early = @reports.filter_map(it => {
    if it is :start(start, number, _, _) and start < time { number } else { none }
  })

  @reports.retain(it => match it {
    :start(_, number, _, _) | :finish(_, number, _) => not early.has(number)
    :tick(at) => at >= time
    :end => true
  })

  @reports.insert(0, :tick(time))
}

// What the random runs have to reach, or the comparison would show little.
type Milestone = refused | added_after_a_verdict | read_before_a_checked_write_ended

// A newcomer is from as fast as Ann to a million times slower. So it may be added at any point, and
// often that's only after all of her steps, when some of them have been checked.
fn speeds_with_newcomers(edit rng: Rng) -> List<F64> {
  [1.0, 0.1.powi(rng.below(7)), 0.1.powi(rng.below(7))]
}

// Adds Bob and Cy at random points. The stream of one that's refused is left with just an END.
fn deliver_with_adds(
  edit streams: List<Stream>,
  edit rng: Rng,
  edit reached: List<Milestone>,
) -> State {
  var state = new_run(["ann"]), judged = List<Operation>(), refused = List<Name>()
  speeds = speeds_with_newcomers(edit rng)
  for step in interleave(streams, speeds, edit rng) {
    if refused.has(step.client) { continue }
    if state.clients.has((state.run("t").id, step.client)) {
      step.apply(edit state)
    } else if not try_to_add(edit state, step, judged) {
      refused.push(step.client)
      reached.push(:refused)
    } else if not judged.is_empty() {
      reached.push(:added_after_a_verdict)
    }

    (queued, landed) = (state.queue.all().values(), state.landed.all().to_list())
    check_a_few(edit state, edit rng)
    judged.append(queued[..queued.size - state.queue.size()].filter(it => not it.is_write()))
    if landed.any(((key, row)) => state.landed.get(key)?.first != row.first) {
      reached.push(:read_before_a_checked_write_ended)
    }
  }

  for edit stream in streams {
    if refused.has(stream.client) { stream.reports = [:end] }
  }

  check_all(edit state)
  state
}

// Returns whether the newcomer was added. It has to be, unless a judged read ended too late.
fn try_to_add(edit state: State, first_step: Step, judged: [Operation]) -> Bool {
  :reports(:tick(time)) = first_step.event else panic("a newcomer begins with a TICK")
  if judged.any(read => read.end >= time) {
    expect state.add_client("t", first_step.client, time) fails :too_late
    return false
  }

  state.add_client("t", first_step.client, time)
  true
}

// All that WATCH sends for a run that's done.
fn transcript(state: State) -> List<Text> {
  state.violations.all().map(row => replies.describe_violation(row.key().1, row.value()))
    + [replies.summary(state, state.run("t"))]
}

// Compares a run that's added to with the model, and with one that had its clients from the start.
fn try_newcomers(is_long: Bool, edit rng: Rng, edit reached: List<Milestone>) {
  last_time = if is_long { 60 } else { 12 }
  var history = if is_long { long_history(edit rng, 3) } else { random_history(edit rng) }
  if rng.chance(0.5) { leave_reads_to_others(edit history) }

  var streams = random_streams(history, edit rng)
  for edit stream in streams[1..] {
    stream.begin_at(rng.below(last_time))
    is_lost = not is_long and rng.chance(0.3)
    if is_lost {
      stream.reports.truncate(rng.between(1, stream.reports.size - 1))
    }
  }

  var state = deliver_with_adds(edit streams, edit rng, edit reached)
  operations = reported(streams)
  bad = if is_long {
    reads_that_misfit(operations, fits_without_cycle)
  } else {
    bad_reads_with_losses(operations, streams)
  }

  expect verdicts_of(state).violations.map(it => it.read) == bad
  expect transcript(state) == transcript(deliver(streams, edit rng))

  pulls = random_pulls(edit rng, 2 * last_time)
  for pull in pulls { state.record_pull("t", pull.name, pull.time) }
  expect_model_replies(state, operations, bad, pulls)
}

// ## Runs that an early build began

// Checks one operation as the builds up to cff57a4 did. They only counted a read of a write that
// wasn't reported. Returns whether it was such a read.
fn check_as_early_build(edit state: State, streams: [Stream]) -> Bool {
  (key, next) = state.queue.all().limit(1).to_list().pop() else return false
  is_skipped = saw_unreported(next, streams)
  if is_skipped {
    state.queue.remove(key)
    _ = state.runs.update("t", run => { run.reads_unjudged += 1 })
  } else {
    checker.check(edit state, "t", 1)
  }

  state.judged_through.clear()
  is_skipped
}

// Upgrades the collector at a random point. Returns how many reads were unjudged before and after.
fn try_upgrade(edit rng: Rng) -> (Int, Int) {
  streams = random_lossy_run(edit rng)
  pulls = random_pulls(edit rng, 20) + [Pull { name: "last", time: 100 }]
  var state = new_run(clients), skipped = 0
  for pull in pulls { state.record_pull("t", pull.name, pull.time) }
  for stream in streams {
    for sent in stream.reports { report(edit state, stream.client, spell(sent)) }
    if not stream.reports.has(:end) { reports.abandon(edit state, "t", stream.client) }
  }

  for _ in 0..rng.below(state.queue.size() + 1) {
    if check_as_early_build(edit state, streams) { skipped += 1 }
  }

  operations = reported(streams)
  bad = bad_reads_with_losses(operations, streams)
  for step in 0..=state.queue.size() {
    if skipped == 0 {
      expect_model_replies(state, operations, bad, pulls)
      expect state.add_client("t", "new{step}", 1_000) succeeds
      report(edit state, "new{step}", "END")
    } else {
      expect replies.list_pulls(state, "t") fails :too_old
      expect replies.list_unread(state, "t", "last") fails :too_old
      expect state.add_client("t", "new{step}", 1_000) fails :too_old
    }

    checker.check(edit state, "t", 1)
  }

  (skipped, state.run("t").reads_unjudged - skipped)
}

// ## Tests

test "the reads that are flagged are exactly those that no order explains" (seed: u64) {
  var rng = random.new(seed)
  for _ in 0..10 {
    streams = random_run(edit rng)
    operations = reported(streams)
    verdicts = collect(streams, edit rng)
    expect verdicts.violations.map(it => it.read) == bad_reads(operations)
    expect verdicts.violations.is_empty() == is_explainable(operations)
    expect verdicts.checked == operations.count(it => it.outcome is :saw(_))
    expect verdicts.unjudged == 0
  }
}

test "looking for a cycle finds the same bad reads as trying every order" (seed: u64) {
  var rng = random.new(seed)
  for _ in 0..10 {
    operations = reported(random_run(edit rng))
    expect reads_that_misfit(operations, fits_without_cycle) == bad_reads(operations)
  }
}

test "on a long history with slow operations, exactly the bad reads are flagged" (seed: u64) {
  var rng = random.new(seed)
  streams = random_streams(long_history(edit rng), edit rng)
  expect collect(streams, edit rng).violations.map(it => it.read)
    == reads_that_misfit(reported(streams), fits_without_cycle)
}

test "with clients lost, a read is flagged if nothing they could have done explains it" (
  seed: u64,
) {
  var rng = random.new(seed)
  for _ in 0..10 {
    streams = random_lossy_run(edit rng)
    operations = reported(streams)
    bad = bad_reads_with_losses(operations, streams)
    verdicts = collect(streams, edit rng)
    expect verdicts.violations.map(it => it.read) == bad
    expect verdicts.unjudged
      == operations.count(it => saw_unreported(it, streams) and not bad.has(it))
    expect verdicts.checked + verdicts.unjudged == operations.count(it => it.outcome is :saw(_))
  }
}

test "the evidence was really reported, and only the accused read makes it impossible" (seed: u64) {
  var rng = random.new(seed)
  for round in 0..20 {
    streams = if round < 10 { random_run(edit rng) } else { random_lossy_run(edit rng) }
    operations = reported(streams)
    for found in collect(streams, edit rng).violations {
      evidence = found.evidence()
      unreported = unreported_writes(evidence.sorted_by(it => (it.end, it.id)), streams)
      expect evidence.all(it => operations.has(it) or unreported.has(it))
      expect Set.of(evidence.map(it => it.id)).size == evidence.size
      expect not is_explainable(evidence)
      expect is_explainable(evidence.filter(it => it != found.read))
    }
  }
}

test "violations, their evidence and their order don't depend on arrival" (seed: u64) {
  var rng = random.new(seed)
  for _ in 0..5 {
    streams = random_run(edit rng)
    first = collect(streams, edit rng)
    for _ in 0..3 { expect collect(streams, edit rng) == first }
  }
}

test "verdicts don't depend on arrival or on the moment that a client is abandoned" (seed: u64) {
  var rng = random.new(seed)
  for _ in 0..5 {
    streams = random_lossy_run(edit rng)
    first = collect(streams, edit rng)
    for _ in 0..3 { expect collect(streams, edit rng) == first }
  }
}

test "losing a client's last reports never gets working storage accused" (seed: u64) {
  var rng = random.new(seed)
  for _ in 0..10 {
    history = random_history(edit rng)
    bad = bad_reads(history)

    var state = new_run(clients)
    for stream in random_streams(history.filter(it => not bad.has(it)), edit rng) {
      lines = stream.reports.map(spell)
      report(edit state, stream.client, lines[..rng.between(1, lines.size - 1)].join(","))
      check_all(edit state)
      reports.abandon(edit state, "t", stream.client)
    }

    check_all(edit state)
    expect checker.is_done(state, state.run("t").id) and state.violations.size() == 0
  }
}

test "pulls get the model's answers and change no verdict, however they and the reports arrive" (
  seed: u64,
) {
  var rng = random.new(seed)
  for round in 0..6 {
    streams = if round < 3 { random_run(edit rng) } else { random_lossy_run(edit rng) }
    bad = bad_reads_with_losses(reported(streams), streams)
    pulls = random_pulls(edit rng, 20)
    (one, other) = (
      deliver_with_pulls(streams, bad, pulls, edit rng),
      deliver_with_pulls(streams, bad, pulls, edit rng),
    )
    expect verdicts_of(one) == collect(streams, edit rng)
    expect replies.list_pulls(one, "t") == replies.list_pulls(other, "t")
    expect replies.list_losses(one, "t") == replies.list_losses(other, "t")
  }
}

fn long_run_with_pulls(edit rng: Rng) -> State {
  blocks = rng.between(1, 12)
  streams = random_streams(long_history(edit rng, blocks), edit rng)
  bad = reads_that_misfit(reported(streams), fits_without_cycle)
  deliver_with_pulls(streams, bad, random_pulls(edit rng, 130), edit rng)
}

test "on a long history with many blocks, pulls get the model's answers" (seed: u64) {
  var rng = random.new(seed)
  _ = long_run_with_pulls(edit rng)
}

test "a run ends up the same whenever its clients are added, unless that's too late" (seed: u64) {
  var rng = random.new(seed), reached = List<Milestone>()
  for round in 0..10 { try_newcomers(round % 5 == 0, edit rng, edit reached) }
}

test "after an upgrade, a run gets the model's answers, unless a read was forgotten" (seed: u64) {
  var rng = random.new(seed)
  for _ in 0..5 { _ = try_upgrade(edit rng) }
}

test "the random upgrades come before unjudged reads, after them, and between two" {
  var rng = random.new(1)
  counts = List.filled_by(600, _ => try_upgrade(edit rng))
  for shape in [(false, true), (true, false), (true, true)] {
    expect counts.count(((before, after)) => (before > 0, after > 0) == shape) >= 5
  }
}

test "the random newcomers come too late, after verdicts, and behind writes that were checked" {
  var rng = random.new(1), reached = List<Milestone>()
  for round in 0..500 { try_newcomers(round % 5 == 0, edit rng, edit reached) }
  for milestone in Milestone.all { expect reached.count(it => it == milestone) >= 20 }
}

test "the random pulls reach every fate, on one block and on two" {
  var rng = random.new(1)
  text = List.filled_by(100, _ => replies.list_pulls(long_run_with_pulls(edit rng), "t")).join("")
  for fate in ["damaged", "survived", "unknown", "unread"] {
    expect text.words().list().count(it => it == "{fate}=1") >= 20
    expect text.words().has("{fate}=2")
  }
}

test "the random histories reach every kind of violation, and clean runs too" {
  var rng = random.new(1)
  runs = List.filled_by(400, _ => collect(random_run(edit rng), edit rng).violations)
  reasons = runs.flat_map(found => found.map(it => it.reason))
  expect runs.count(found => found.is_empty()) >= 40
  expect reasons.count(it => it is :stale(_, _)) >= 40
  expect reasons.any(it => it is :vanished(_)) and reasons.any(it => it is :never_written)
  expect reasons.any(it => it is :wrong_block(_)) and reasons.any(it => it is :failed_write(_))
}

test "the random histories leave reads and writes open, and have reads that find out nothing" {
  var rng = random.new(1), endings = List<Text>()
  for stream in List.filled_by(400, _ => random_run(edit rng)).flat_map(streams => streams) {
    for sent in stream.reports {
      :start(_, number, kind, _) = sent else continue
      ending = if stream.answer_to(number) is some((_, answer)) { "{answer}" } else { "open" }
      endings.push("{kind.name} {ending}")
    }
  }

  for ending in ["read open", "write open", "read failed", "read timed_out"] {
    expect endings.count(it => it == ending) >= 20
  }
}

test "the runs with lost clients reach unjudged reads, and violations beside them" {
  var rng = random.new(1)
  runs = List.filled_by(400, _ => collect(random_lossy_run(edit rng), edit rng))
  expect runs.count(it => it.unjudged > 0) >= 40
  expect runs.count(it => it.unjudged > 0 and not it.violations.is_empty()) >= 10

  found = runs.flat_map(it => it.violations)
  expect found.count(it => it.evidence().any(write => write.outcome is :write_unreported)) >= 10
  expect found.any(it => it.reason is :two_blocks(_))
}

test "the long histories have slow reads that are stale" {
  var rng = random.new(1)
  runs =
    List.filled_by(50, _ => collect(random_streams(long_history(edit rng), edit rng), edit rng))
  stale = runs.flat_map(it => it.violations).filter(it => it.reason is :stale(_, _))
  expect stale.size >= 50 and stale.count(it => it.read.end - it.read.start >= 10) >= 5
}
