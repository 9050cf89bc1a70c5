// A model that knows none of the checker's rules. It tries every order of the operations on a plain
// array of blocks, until it finds one that gives their outcomes.
import random
import ../history { Operation, Value }
import ./generators { random_run }
import ./streams { Stream, reported }

// A read is bad if no order explains it along with the writes and the good reads that ended
// earlier.
pub fn bad_reads(operations: [Operation]) -> List<Operation> {
  bad_reads_with_losses(operations, [])
}

pub fn bad_reads_with_losses(operations: [Operation], streams: [Stream]) -> List<Operation> {
  reads_that_misfit(operations, (good, read) => {
    known = good + [read]
    is_explainable((known + unreported_writes(known, streams)).filter(it => it.block == read.block))
  })
}

pub fn reads_that_misfit(
  operations: [Operation],
  fits: fn([Operation], Operation) -> Bool,
) -> List<Operation> {
  var good = operations.filter(it => it.outcome is not :saw(_)), bad = List<Operation>()
  for read in operations.sorted_by(it => (it.end, it.id)) {
    if read.outcome is not :saw(_) { continue }
    if fits(good, read) { good.push(read) } else { bad.push(read) }
  }

  bad
}

pub fn is_explainable(operations: [Operation]) -> Bool {
  can_order(operations.filter(it => it.outcome is not :write_failed), [:blank, :blank])
}

// A write that timed out can always come last, which is as good as never.
fn can_order(remaining: [Operation], blocks: List<Value>) -> Bool {
  for index, next in remaining {
    if remaining.any(it => it.outcome is :written | :saw(_) and it.end < next.start) { continue }
    var after = copy blocks
    if next.outcome is :saw(value) {
      if blocks[next.block] != value { continue }
    } else {
      after[next.block] = :tag(next.id)
    }

    if can_order(remaining[..index] + remaining[index + 1..], after) { return true }
  }

  remaining.is_empty()
}

// ## Lost clients

// Whether the read saw a tag whose write a lost client could still have reported, as starting by
// the read's end, with its times and its numbers in order.
pub fn saw_unreported(read: Operation, streams: [Stream]) -> Bool {
  :saw(:tag(tag)) = read.outcome else return false
  writer = streams.first_where(it => it.client == tag.client) else return false
  writer.reports.all(sent => match sent {
    :start(time, number, _, _) => time <= read.end and number < tag.number
    :finish(time, _, _) | :tick(time) => time <= read.end
    :end => false
  })
}

// The writes that lost clients must have made, if these reads are right. Each can have begun as
// early as its client's last report, and nobody knows when it ended.
pub fn unreported_writes(operations: [Operation], streams: [Stream]) -> List<Operation> {
  var writes = List<Operation>()
  for read in operations.filter(it => saw_unreported(it, streams)) {
    :saw(:tag(id)) = read.outcome else panic("it saw a tag")
    if writes.any(it => it.id == id) { continue }
    start = streams.first_where(it => it.client == id.client)?.last_time() else panic("it was lost")
    writes.push(Operation { id, block: read.block, start, end: start, outcome: :write_unreported })
  }

  writes
}

// ## A second model, for long histories

// A long history has too many orders to try. There a read fits unless its value had to be on the
// block both before and after some other. A test compares this with the search.
pub fn fits_without_cycle(all_good: [Operation], read: Operation) -> Bool {
  good = all_good.filter(it => it.block == read.block)
  :saw(value) = read.outcome else panic("only a read is tried")
  has_source = good.any(it => {
    value == :tag(it.id) and it.outcome is :written | :write_timed_out and it.start <= read.end
  })

  if value is not :blank and not has_source { return false }

  (own, others) =
    (good.filter(it => value_of(it) == value) + [read], good.filter(it => value_of(it) != value))
  others.filter(other => own.any(it => is_sure_to_precede(other, it))).all(earlier => {
    rival = others.filter(it => value_of(it) == value_of(earlier))
    value is not :blank and not own.any(it => rival.any(later => is_sure_to_precede(it, later)))
  })
}

pub fn value_of(operation: Operation) -> Value {
  if operation.outcome is :saw(value) { value } else { :tag(operation.id) }
}

fn is_sure_to_precede(earlier: Operation, later: Operation) -> Bool {
  earlier.outcome is :written | :saw(_) and earlier.end < later.start
}

test "looking for a cycle finds the same bad reads as trying every order" (seed: u64) {
  var rng = random.new(seed)
  for _ in 0..10 {
    operations = reported(random_run(edit rng))
    expect reads_that_misfit(operations, fits_without_cycle) == bad_reads(operations)
  }
}
