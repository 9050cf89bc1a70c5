// Looks for a write that a read missed, without comparing it with every write to its block.
import ./history { Block, Operation, OperationId }
import ./landed { Landed }
import ./landed_index {
  Key, LandedTable, Place, Scan, brief_landed_by, brief_landed_by_has, brief_until, brief_until_has,
  lasting_until, lasting_until_has, no_place_is_shared, place,
}
import ./state { RunId, State }
import ./validity { has_no_contradiction }
import ./violation { Violation, is_overtaken }

// A blank counts as a value that landed, and was last shown, just before the clock's first moment.
const before_any_write = -1

// `seen` is none if the read found a blank. Of several writes, `is_named_before` chooses one.
pub fn find_missed_write(
  state: State,
  run: RunId,
  read: Operation,
  seen: Landed?,
  edit comparisons: Int,
) -> Violation? {
  claim if result is some(found) {
    found.read == read and match found.reason {
      :vanished(newer) | :stale(_, newer) => has_landed(state, run, newer)
      else => false
    }
  }

  // Although it doesn't visit them all, it misses none.
  claim if result is none and is_searchable(state, run, seen) {
    every key: Key {
      if key.0 == run and state.landed.row(key) is some(newer) {
        not is_overtaken(read, seen, newer)
      }
    }
  }

  lasting = find_lasting(state, run, read, seen, edit comparisons)
  brief = find_brief(state, run, read, seen, edit comparisons)
  newer = if brief is some(it) and is_named_before(it, lasting) { it } else { try lasting }
  violation.missed_write(read, seen, newer)
}

// Lasting tags follow one another, so only the next after the one that was seen can matter.
fn find_lasting(
  state: State,
  run: RunId,
  read: Operation,
  seen: Landed?,
  edit comparisons: Int,
) -> Landed? {
  claim if result is some(newer) {
    has_landed(state, run, newer) and is_overtaken(read, seen, newer)
  }

  claim if result is none and is_searchable(state, run, seen) {
    every key: Key {
      if key.0 == run and state.landed.row(key) is some(newer) and newer.is_lasting() {
        not is_overtaken(read, seen, newer)
      }
    }
  }

  next = try next_lasting(state, run, read.block, last_shown(seen))
  comparisons += 1
  if is_missed(read, seen, next) { next } else { none }
}

// Returns the first of a block's lasting tags that was still there after the moment.
fn next_lasting(state: State, run: RunId, block: Block, moment: Int) -> Landed? {
  claim if result is some(next) {
    has_landed(state, run, next) and lasts_past(next, block, moment)
  }

  claim every key: Key {
    if key.0 == run and state.landed.row(key) is some(other) and lasts_past(other, block, moment) {
      result is some(next) and next.held_until() <= other.held_until()
    }
  }

  rows = lasting_until(state.landed, place(run, block), moment, Int.max_value()).limit(1).to_list()
  prove every key: Key {
    if key.0 == run and state.landed.row(key) is some(other) and lasts_past(other, block, moment) {
      rows.size > 0 and rows[0].1.held_until() <= other.held_until()
    }
  } by {
    lasting_until_has(state.landed, moment, Int.max_value(), key)
  }

  (key, next) = try rows.first()
  proof no_place_is_shared((key.0, next.write.block), (run, block))
  prove state.landed.row((run, key.1)) == some(next)
  next
}

// A missed write was on the block after the one that was seen, and landed before the read began.
// There's an index in the order of each of those times, and either holds every missed write. But
// either may also hold very many that merely hung. So this takes a row from each in turn, and stops
// as soon as one of them gives the answer:
// - In order of `held_until`, the first missed write is the one to name.
// - In order of `landed_by`, it takes the whole scan to know which that is.
fn find_brief(
  state: State,
  run: RunId,
  read: Operation,
  seen: Landed?,
  edit comparisons: Int,
) -> Landed? {
  claim if result is some(newer) {
    has_landed(state, run, newer) and is_overtaken(read, seen, newer)
  }

  claim if result is none and is_searchable(state, run, seen) {
    every key: Key {
      if key.0 == run and state.landed.row(key) is some(newer) and not newer.is_lasting() {
        not is_overtaken(read, seen, newer)
      }
    }
  }

  at = place(run, read.block)
  var by_held_until = suspects_by_held_until(state, run, at, read, seen), to_name: Landed? = none
  for row in suspects_by_landed_by(state, run, at, read, seen) {
    invariant is_scan_of(by_held_until, state.landed)
      and has_all_missed(by_held_until, state, run, read, seen)
    invariant if to_name is some(newer) {
      has_landed(state, run, newer) and is_overtaken(read, seen, newer)
    } else {
      if is_searchable(state, run, seen) { has_all_missed(_rest, state, run, read, seen) }
    }

    comparisons += 2
    next_held = try by_held_until.next()
    if next_held.key().0 != run or row.key().0 != run { panic("two runs share a place") }
    if is_missed(read, seen, next_held.value()) { return next_held.value() }

    newer = row.value()
    if is_named_before(newer, to_name) and is_missed(read, seen, newer) { to_name = newer }
  }

  to_name
}

// The block's brief tags that were there after `seen` had landed, up to the read's start.
fn suspects_by_held_until(
  state: State,
  run: RunId,
  at: Place,
  read: Operation,
  seen: Landed?,
) -> Scan {
  proved require at == place(run, read.block)
  claim is_scan_of(result, state.landed) and has_all_missed(result, state, run, read, seen)

  (after, through) = (seen?.landed_by() else before_any_write, read.start - 1)
  scan = brief_until(state.landed, at, after, through)
  prove every key: Key {
    if is_missed_brief(state, run, read, seen, key) {
      scan.rows_left().get(key) == state.landed.row(key)
    }
  } by {
    brief_until_has(state.landed, after, through, key)
  }

  scan
}

// The block's brief tags that landed from when `seen` was last shown, up to the read's start. A
// good read moves `last_shown` up to its start, so no other good read goes over these again.
fn suspects_by_landed_by(
  state: State,
  run: RunId,
  at: Place,
  read: Operation,
  seen: Landed?,
) -> Scan {
  proved require at == place(run, read.block)
  claim if is_searchable(state, run, seen) { has_all_missed(result, state, run, read, seen) }

  (after, through) = (last_shown(seen) - 1, read.start - 1)
  scan = brief_landed_by(state.landed, at, after, through)
  prove every key: Key {
    if is_searchable(state, run, seen) and is_missed_brief(state, run, read, seen, key) {
      scan.rows_left().get(key) == state.landed.row(key)
    }
  } by {
    brief_landed_by_has(state.landed, after, through, key)
  }

  scan
}

// No write that replaced the one that was seen can have landed before this.
fn last_shown(seen: Landed?) -> Int {
  if seen is some(older) { max(older.landed_by(), older.held_until()) } else { before_any_write }
}

fn is_missed(read: Operation, seen: Landed?, newer: Landed) -> Bool {
  claim result == is_overtaken(read, seen, newer)

  // Most are ruled out by the first test, which copies nothing.
  newer.landed_by() < read.start and violation.missed_write(read, seen, newer) is not none
}

// Of two missed writes, the one with the earlier `held_until` is named, and ties go by their ids.
fn is_named_before(one: Landed, rival: Landed?) -> Bool {
  other = rival else return true
  (one.held_until(), one.write.id) < (other.held_until(), other.write.id)
}

// ## What the claims above say

spec fn has_landed(state: State, run: RunId, write: Landed) -> Bool {
  any id: OperationId { state.landed.row((run, id)) == some(write) }
}

// Whether `seen` is one of the run's writes, and those are filed right and don't contradict each
// other.
spec fn is_searchable(state: State, run: RunId, seen: Landed?) -> Bool {
  has_no_contradiction(state, run)
    and (if seen is some(older) { state.landed.row((run, older.write.id)) == some(older) })
    and every key: Key {
      if key.0 == run and state.landed.row(key) is some(row) { row.write.id == key.1 }
    }
}

spec fn lasts_past(write: Landed, block: Block, moment: Int) -> Bool {
  write.write.block == block and write.is_lasting() and write.held_until() > moment
}

spec fn is_missed_brief(
  state: State,
  run: RunId,
  read: Operation,
  seen: Landed?,
  key: Key,
) -> Bool {
  key.0 == run
    and state.landed.row(key) is some(newer)
    and not newer.is_lasting()
    and is_overtaken(read, seen, newer)
}

spec fn is_scan_of(scan: Scan, table: LandedTable) -> Bool {
  every key: Key {
    if scan.rows_left().get(key) is some(row) { table.row(key) == some(row) }
  }
}

// Whether the scan has still to reach every brief tag that the read missed.
spec fn has_all_missed(
  scan: Scan,
  state: State,
  run: RunId,
  read: Operation,
  seen: Landed?,
) -> Bool {
  every key: Key {
    if is_missed_brief(state, run, read, seen, key) {
      scan.rows_left().get(key) == state.landed.row(key)
    }
  }
}
