// Looks for a write that a read missed, without comparing it with every write to its block.
import server/store
import ./history { Operation, OperationId, Time }
import ./landed { Landed }
import ./state { LandedTable, Place, RunId, State, place }
import ./validity { has_no_contradiction }
import ./violation { Violation, is_overtaken }

// `seen` is none if the read found a blank.
pub fn find_missed_write(
  state: State,
  run: RunId,
  read: Operation,
  seen: Landed?,
  edit comparisons: Int,
) -> Violation? {
  claim if result is some(found) {
    found.read == read and match found.reason {
      :vanished(newer) | :stale(_, newer) => any id: OperationId {
        state.landed.row((run, id)) == some(newer)
      }
      else => false
    }
  }

  // Although it doesn't visit them all, it misses none.
  claim if result is none and has_no_contradiction(state, run) {
    every key: (RunId, OperationId) {
      if key.0 == run and state.landed.row(key) is some(newer) {
        not is_overtaken(read, seen, newer)
      }
    }
  }

  at = place(run, read.block)
  since = if seen is some(older) { older.landed_by() } else { -1 }
  limit = last_chance(state, run, read, since, edit comparisons)
  rivals = held_between(state.landed, at, since, limit)
  prove every key: (RunId, OperationId) {
    if key.0 == run
        and state.landed.row(key) is some(newer)
        and newer.held_until() <= limit
        and is_overtaken(read, seen, newer) {
      rivals.rows_left().get(key) == some(newer)
    }
  } by {
    walk_has(state.landed, since, limit, key)
  }

  for row in take rivals {
    invariant every key: (RunId, OperationId) {
      if key.0 == run
          and state.landed.row(key) is some(newer)
          and newer.held_until() <= limit
          and is_overtaken(read, seen, newer) {
        _rest.rows_left().get(key) == some(newer)
      }
    }

    comparisons += 1
    if violation.missed_write(read, seen, row.value()) is some(found) { return found }
  }

  none
}

// Returns a time after which the block held no tag that had landed before the read began. That
// saves a slow read from visiting every write made while it ran.
fn last_chance(
  state: State,
  run: RunId,
  read: Operation,
  since: Int,
  edit comparisons: Int,
) -> Time {
  claim if has_no_contradiction(state, run) { is_last_chance(state, run, read, result) }

  // A tag that was on the block at or after the read's start is newer than any other that landed
  // before that start. So none of those was held after the newer one had landed.
  var limit: Time = Int.max_value()
  for row in held_between(state.landed, place(run, read.block), max(since, read.start - 1), limit) {
    invariant if has_no_contradiction(state, run) { is_last_chance(state, run, read, limit) }

    newer = row.value()
    if newer.held_until() > limit { break }

    comparisons += 1
    if newer.held_until() >= read.start {
      limit = min(limit, max(newer.landed_by(), newer.held_until()))
    }
  }

  limit
}

spec fn is_last_chance(state: State, run: RunId, read: Operation, limit: Time) -> Bool {
  every key: (RunId, OperationId) {
    if key.0 == run
        and state.landed.row(key) is some(early)
        and early.write.block == read.block
        and early.landed_by() < read.start {
      early.held_until() <= limit
    }
  }
}

// Walks a place's tags in the order of `held_until`.
fn held_between(
  table: LandedTable,
  at: Place,
  after: Int,
  through: Int,
) -> store.Iter<(RunId, OperationId), Landed, store.InMemory, store.ByIndex<(Place, Int)>> {
  table.all_by(it => it.held_until).after((at, after)).through((at, through))
}

proof fn walk_has(table: LandedTable, after: Int, through: Int, key: (RunId, OperationId)) {
  claim if table.row(key) is some(row) and after < row.held_until() <= through {
    held_between(table, place(key.0, row.write.block), after, through).rows_left().get(key)
      == some(row)
  }
}
