// Looks for a write that a read missed, without comparing it with every write to its block.
import server/store
import ./history { Block, Operation, OperationId }
import ./landed { Landed }
import ./state { LandedTable, Place, RunId, State, no_place_is_shared, place }
import ./validity { has_no_contradiction }
import ./violation { Violation, is_overtaken }

type Key = (RunId, OperationId)

// `seen` is none if the read found a blank. Of several writes, this names the one with the earliest
// `held_until`, and ties go by their ids.
pub fn find_missed_write(
  state: State,
  run: RunId,
  read: Operation,
  seen: Landed?,
  edit comparisons: Int,
) -> Violation? {
  claim if result is some(found) {
    found.read == read and match found.reason {
      :vanished(newer) | :stale(_, newer) => has_landed(state, run, newer)
      else => false
    }
  }

  // Although it doesn't visit them all, it misses none.
  claim if result is none and is_searchable(state, run, seen) {
    every key: Key {
      if key.0 == run and state.landed.row(key) is some(newer) {
        not is_overtaken(read, seen, newer)
      }
    }
  }

  lasting = find_lasting(state, run, read, seen, edit comparisons)
  brief = find_brief(state, run, read, seen, edit comparisons)
  newer = if brief is some(it) and comes_first(it, lasting) { it } else { try lasting }
  violation.missed_write(read, seen, newer)
}

// Lasting tags follow one another, so only the next after the one that was seen can matter.
fn find_lasting(
  state: State,
  run: RunId,
  read: Operation,
  seen: Landed?,
  edit comparisons: Int,
) -> Landed? {
  claim if result is some(newer) {
    has_landed(state, run, newer) and is_overtaken(read, seen, newer)
  }

  claim if result is none and is_searchable(state, run, seen) {
    every key: Key {
      if key.0 == run and state.landed.row(key) is some(newer) and newer.is_lasting() {
        not is_overtaken(read, seen, newer)
      }
    }
  }

  next = try next_lasting(state, run, read.block, last_shown(seen))
  comparisons += 1
  if is_missed(read, seen, next) { next } else { none }
}

// Returns the first of a block's lasting tags that was still there after the moment.
fn next_lasting(state: State, run: RunId, block: Block, moment: Int) -> Landed? {
  claim if result is some(next) {
    has_landed(state, run, next) and lasts_past(next, block, moment)
  }

  claim every key: Key {
    if key.0 == run and state.landed.row(key) is some(other) and lasts_past(other, block, moment) {
      result is some(next) and next.held_until() <= other.held_until()
    }
  }

  rows = lasting_until(state.landed, place(run, block), moment, Int.max_value()).limit(1).to_list()
  prove every key: Key {
    if key.0 == run and state.landed.row(key) is some(other) and lasts_past(other, block, moment) {
      rows.size > 0 and rows[0].1.held_until() <= other.held_until()
    }
  } by {
    lasting_until_has(state.landed, moment, Int.max_value(), key)
  }

  (key, next) = try rows.first()
  proof no_place_is_shared((key.0, next.write.block), (run, block))
  prove state.landed.row((run, key.1)) == some(next)
  next
}

// A write that was missed was on the block after the one that was seen, and landed before the read
// began. Very many that hung may fit either half of that. So this takes turns in the order of each,
// and stops as soon as one of them has the answer.
fn find_brief(
  state: State,
  run: RunId,
  read: Operation,
  seen: Landed?,
  edit comparisons: Int,
) -> Landed? {
  claim if result is some(newer) {
    has_landed(state, run, newer) and is_overtaken(read, seen, newer)
  }

  claim if result is none and is_searchable(state, run, seen) {
    every key: Key {
      if key.0 == run and state.landed.row(key) is some(newer) and not newer.is_lasting() {
        not is_overtaken(read, seen, newer)
      }
    }
  }

  (at, since, until) = (place(run, read.block), seen?.landed_by() else -1, read.start - 1)
  var by_age = brief_until(state.landed, at, since, until), first: Landed? = none
  prove has_all_missed(by_age, state, run, read, seen) by {
    prove every key: Key {
      if is_missed_brief(state, run, read, seen, key) {
        by_age.rows_left().get(key) == state.landed.row(key)
      }
    } by {
      brief_until_has(state.landed, since, until, key)
    }
  }

  // A good read moves `last_shown` up to its start, so no other good read goes over these again.
  by_landing = brief_landed_by(state.landed, at, last_shown(seen) - 1, until)
  prove if is_searchable(state, run, seen) {
    has_all_missed(by_landing, state, run, read, seen)
  } by {
    prove every key: Key {
      if is_missed_brief(state, run, read, seen, key) {
        by_landing.rows_left().get(key) == state.landed.row(key)
      }
    } by {
      brief_landed_by_has(state.landed, last_shown(seen) - 1, until, key)
    }
  }

  spec plan = by_age.plan
  for row in take by_landing {
    invariant identical(by_age.plan, plan) and has_all_missed(by_age, state, run, read, seen)
    invariant if first is some(newer) {
      has_landed(state, run, newer) and is_overtaken(read, seen, newer)
    } else {
      if is_searchable(state, run, seen) { has_all_missed(_rest, state, run, read, seen) }
    }

    comparisons += 2
    oldest = try by_age.next()
    prove state.landed.row(oldest.key()) == some(oldest.value())
    if oldest.key().0 != run or row.key().0 != run { panic("no place is shared") }
    if is_missed(read, seen, oldest.value()) { return oldest.value() }

    newer = row.value()
    if comes_first(newer, first) and is_missed(read, seen, newer) { first = newer }
  }

  first
}

// No write that replaced the one that was seen can have landed before this.
fn last_shown(seen: Landed?) -> Int {
  if seen is some(older) { max(older.landed_by(), older.held_until()) } else { -1 }
}

fn is_missed(read: Operation, seen: Landed?, newer: Landed) -> Bool {
  claim result == is_overtaken(read, seen, newer)

  // Most are ruled out by the first test, which copies nothing.
  newer.landed_by() < read.start and violation.missed_write(read, seen, newer) is not none
}

fn comes_first(one: Landed, rival: Landed?) -> Bool {
  other = rival else return true
  (one.held_until(), one.write.id) < (other.held_until(), other.write.id)
}

// ## Walks through a block's tags, in the order of an index

type Walk = store.Iter<Key, Landed, store.InMemory, store.ByIndex<(Place, Int)>>

fn lasting_until(table: LandedTable, at: Place, after: Int, through: Int) -> Walk {
  table.all_by(it => it.lasting_until).after((at, after)).through((at, through))
}

fn brief_until(table: LandedTable, at: Place, after: Int, through: Int) -> Walk {
  table.all_by(it => it.brief_until).after((at, after)).through((at, through))
}

fn brief_landed_by(table: LandedTable, at: Place, after: Int, through: Int) -> Walk {
  table.all_by(it => it.brief_landed_by).after((at, after)).through((at, through))
}

proof fn lasting_until_has(table: LandedTable, after: Int, through: Int, key: Key) {
  claim if table.row(key) is some(row)
      and row.is_lasting()
      and after < row.held_until() <= through {
    lasting_until(table, place(key.0, row.write.block), after, through).rows_left().get(key)
      == some(row)
  }
}

proof fn brief_until_has(table: LandedTable, after: Int, through: Int, key: Key) {
  claim if table.row(key) is some(row)
      and not row.is_lasting()
      and after < row.held_until() <= through {
    brief_until(table, place(key.0, row.write.block), after, through).rows_left().get(key)
      == some(row)
  }
}

proof fn brief_landed_by_has(table: LandedTable, after: Int, through: Int, key: Key) {
  claim if table.row(key) is some(row)
      and not row.is_lasting()
      and after < row.landed_by() <= through {
    brief_landed_by(table, place(key.0, row.write.block), after, through).rows_left().get(key)
      == some(row)
  }
}

// ## What the claims above say

spec fn has_landed(state: State, run: RunId, write: Landed) -> Bool {
  any id: OperationId { state.landed.row((run, id)) == some(write) }
}

// Whether `seen` is one of the run's writes, and those are filed right and don't contradict each
// other.
spec fn is_searchable(state: State, run: RunId, seen: Landed?) -> Bool {
  has_no_contradiction(state, run)
    and (if seen is some(older) { state.landed.row((run, older.write.id)) == some(older) })
    and every key: Key {
      if key.0 == run and state.landed.row(key) is some(row) { row.write.id == key.1 }
    }
}

spec fn lasts_past(write: Landed, block: Block, moment: Int) -> Bool {
  write.write.block == block and write.is_lasting() and write.held_until() > moment
}

spec fn is_missed_brief(
  state: State,
  run: RunId,
  read: Operation,
  seen: Landed?,
  key: Key,
) -> Bool {
  key.0 == run
    and state.landed.row(key) is some(newer)
    and not newer.is_lasting()
    and is_overtaken(read, seen, newer)
}

// Whether the walk has still to reach every brief tag that the read missed.
spec fn has_all_missed(
  walk: Walk,
  state: State,
  run: RunId,
  read: Operation,
  seen: Landed?,
) -> Bool {
  every key: Key {
    if is_missed_brief(state, run, read, seen, key) {
      walk.rows_left().get(key) == state.landed.row(key)
    }
  }
}
