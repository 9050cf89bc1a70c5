// Makes random histories, the reports that clients send of them, and pulls.
import random { Rng }
import ../history { Operation, OperationId, Outcome, Time, Value }
import ../protocol { Answer, Report }
import ../pulls { Pull }
import ./streams { Stream, clients, time_of }

// There are few times and blocks, so that ties and overlaps are common.
pub fn random_history(edit rng: Rng) -> List<Operation> {
  starts = List.filled_by(rng.between(2, 12), _ => rng.below(16)).sorted()
  var operations = List<Operation>()
  for number, start in starts {
    outcomes: List<Outcome> = [:written, :write_timed_out, :write_failed, :saw(:blank)]
    is_early = number < 2
    operations.push(Operation {
      id: OperationId { client: clients[rng.below(3)], number },
      block: if rng.chance(0.9) { 0 } else { 1 },
      start,
      end: start + rng.below(if rng.chance(0.7) { 3 } else { 12 }),
      outcome: outcomes[rng.weighted([6.0, 3.0, 1.0, if is_early { 2.0 } else { 18.0 }]) else 0],
    })
  }

  writes = operations.filter(it => it.outcome is not :saw(_))
  for edit operation in operations {
    if operation.outcome is not :saw(_) or rng.chance(0.1) { continue }
    is_any = rng.chance(0.1)
    source = rng.choice(writes.filter(it => is_any or it.start <= operation.end))
    operation.outcome = :saw(if source is some(write) { :tag(write.id) } else { :garbage("junk") })
  }

  operations
}

// Busy blocks, on storage that sometimes returns one of a block's last few values. Some operations
// are slow, so that many others come and go while they run.
pub fn long_history(edit rng: Rng, blocks: Size = 1) -> List<Operation> {
  var operations = List<Operation>(), effects = List<(Time, Size)>()
  for number in 0..80 {
    duration = rng.below(if rng.chance(0.7) { 4 } else { 40 })
    outcomes: List<Outcome> = [:written, :write_timed_out, :saw(:blank)]
    operations.push(Operation {
      id: OperationId { client: clients[rng.below(3)], number },
      block: rng.below(blocks),
      start: number,
      end: number + duration,
      outcome: outcomes[rng.weighted([4.0, 1.0, 6.0]) else 0],
    })

    effects.push((number + rng.below(duration + 1), number))
  }

  var contents = List.filled_by(blocks, _ => List.filled(1, Value.blank))
  for (_, number) in effects.sorted() {
    edit operation = operations[number]
    edit values = contents[operation.block]
    if operation.outcome is :saw(_) {
      age = if rng.chance(0.8) { 0 } else { rng.below(min(values.size, 6)) }
      operation.outcome = :saw(values[values.size - 1 - age])
    } else {
      values.push(:tag(operation.id))
    }
  }

  operations
}

// The clients' reports of a history, with ticks among them. Some reads fail or time out after all,
// and some operations are left open at the end.
pub fn random_streams(history: [Operation], edit rng: Rng) -> List<Stream> {
  var streams = List<Stream>()
  for client in clients {
    var timed = List<Report>()
    for operation in history.filter(it => it.id.client == client) {
      Operation { id, block, start, end, outcome } = operation
      timed.push(:start(start, id.number, if outcome is :saw(_) { :read } else { :write }, block))
      if rng.chance(0.07) { continue }

      answer: Answer = match outcome {
        :written => :wrote
        :write_failed => :failed
        :write_timed_out => :timed_out
        :write_unreported => panic("a history has only real outcomes")
        :saw(_) if rng.chance(0.1) => if rng.chance(0.5) { :failed } else { :timed_out }
        :saw(value) => :saw(value)
      }

      timed.push(:finish(end, id.number, answer))
    }

    for time in 0..30 by 5 { timed.push(:tick(time)) }
    streams.push(Stream { client, reports: timed.sorted_by(it => time_of(it) else 0) + [:end] })
  }

  streams
}

pub fn random_run(edit rng: Rng) -> List<Stream> {
  random_streams(random_history(edit rng), edit rng)
}

// Loses at least one client, at any point from before its first report to just before its END.
// Half of them are lost early, so that their writes are read but never reported.
pub fn random_lossy_run(edit rng: Rng) -> List<Stream> {
  var streams = random_run(edit rng)
  unlucky = rng.below(streams.size)
  for index, edit stream in streams {
    if index == unlucky or rng.chance(0.3) {
      stream.reports.truncate(rng.below(if rng.chance(0.5) { 2 } else { stream.reports.size }))
    }
  }

  streams
}

// Pulls often tie with operations, and several may come between two of them.
pub fn random_pulls(edit rng: Rng, last_time: Time) -> List<Pull> {
  var times = List.filled_by(last_time + 1, time => time)
  rng.shuffle(edit times)
  List.filled_by(rng.below(9), i => Pull { name: "p{i}", time: times[i] })
}

test "the random histories leave reads and writes open, and have reads that find out nothing" {
  var rng = random.new(1), endings = List<Text>()
  for stream in List.filled_by(400, _ => random_run(edit rng)).flat_map(streams => streams) {
    for sent in stream.reports {
      :start(_, number, kind, _) = sent else continue
      ending = if stream.answer_to(number) is some((_, answer)) { "{answer}" } else { "open" }
      endings.push("{kind.name} {ending}")
    }
  }

  for ending in ["read open", "write open", "read failed", "read timed_out"] {
    expect endings.count(it => it == ending) >= 20
  }
}
