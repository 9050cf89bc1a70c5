import ./history { Name, OperationId }

test "the first witness is the one that ended first, and then by id, whichever is added first" {
  tag = OperationId { client: "bob", number: 1 }
  write = Operation { id: tag, block: 0, start: 1, end: 5, outcome: :written }
  (client, end, is_first): (Name, Time, Bool) =
    each(("cy", 4, true), ("ann", 5, true), ("cy", 5, false), ("ann", 6, false))
  id = OperationId { client, number: 1 }
  read = Operation { id, block: 0, start: 2, end, outcome: :saw(:tag(tag)) }

  (one, other) = each((write, read), (read, write))
  var seen = Landed(write, one)
  seen.add_witness(other)
  expect seen.first == if is_first { read } else { write }
  expect seen.last == read
}
