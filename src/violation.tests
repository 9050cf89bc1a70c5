import ./history { OperationId, Outcome, Time }

fn id(number: Size) -> OperationId { OperationId { client: "ann", number } }

fn write(number: Size, start: Time, end: Time, outcome: Outcome = :written) -> Operation {
  Operation { id: id(number), block: 7, start, end, outcome }
}

fn read_of(source: Operation, number: Size, start: Time, end: Time) -> Operation {
  Operation { id: id(number), block: 7, start, end, outcome: :saw(:tag(source.id)) }
}

fn acknowledged(operation: Operation) -> Landed { Landed(operation, operation) }

// The numbers of the operations in the evidence, or none at all if there's no violation.
fn numbers(found: Violation?) -> List<Int> {
  (found else return []).evidence().map(it => it.id.number)
}

test "a read is stale only if the writes and the read are strictly one after another" {
  older = write(1, 10, 20)
  (write_start, read_start) = (each(20, 21), each(30, 31))
  newer = write(2, write_start, 30)
  found = missed_write(read_of(older, 3, read_start, 40), acknowledged(older), acknowledged(newer))
  is_stale = write_start == 21 and read_start == 31
  expect numbers(found) == if is_stale { [1, 2, 3] } else { List<Int>() }
}

test "a later read settles the order of two writes that overlapped" {
  (older, newer) = (write(1, 10, 20), write(2, 11, 21))
  late_read = read_of(older, 4, 50, 60)
  var newer_landed = acknowledged(newer)
  expect missed_write(late_read, acknowledged(older), newer_landed) is none

  newer_landed.add_witness(read_of(newer, 3, 30, 40))
  expect numbers(missed_write(late_read, acknowledged(older), newer_landed)) == [1, 2, 3, 4]
}

test "a write that timed out can't vanish once it has been read" {
  unsure = write(1, 10, 20, :write_timed_out)
  witness = read_of(unsure, 2, 500, 510)
  expect impossible_value(witness, unsure) is none

  blank_read = Operation { id: id(3), block: 7, start: 511, end: 520, outcome: :saw(:blank) }
  expect numbers(missed_write(blank_read, none, Landed(unsure, witness))) == [1, 2, 3]
}

test "a value is impossible if its write failed, went elsewhere or hadn't begun" {
  read = read_of(write(1, 0, 0), 2, 30, 40)
  expect impossible_value(read, write(1, 10, 20, :write_failed))?.reason is some(:failed_write(_))
  expect impossible_value(read, Operation { ..write(1, 10, 20), block: 8 })?.reason
    is some(:wrong_block(_))
  expect impossible_value(read, write(1, 41, 50))?.reason is some(:never_written)
  expect impossible_value(read, write(1, 40, 50)) is none
}
