// The indexes on the writes that have landed, by which search.stet goes through one block's tags in
// order of time.
import server/store
import ./history { Block, OperationId }
import ./landed { Landed }
import ./state { RunId }

pub type Key = (RunId, OperationId)

// Stands for a run and a block in the index, since a proof can't follow a range of keys that have
// three parts.
pub type Place = Text

pub fn place(run: RunId, block: Block) -> Place { "{Int(run)}:{block}" }

// A search scans one place, so no other run or block can slow it down.
pub proof fn no_place_is_shared(one: (RunId, Block), other: (RunId, Block)) {
  claim if place(one.0, one.1) == place(other.0, other.1) { one == other }
}

pub data LandedIndexes {
  lasting_until: store.Index<(Place, Int)>,
  brief_until: store.Index<(Place, Int)>,
  brief_landed_by: store.Index<(Place, Int)>,
  unreported: store.Index<RunId>,  // Only early_builds.stet uses this.
}

pub LandedIndexes is store.Indexes<Key, Landed> {
  fn add_keys(edit self, key: Key, row: Landed) {
    at = place(key.0, row.write.block)
    if row.is_lasting() {
      @lasting_until.add((at, row.held_until()))
    } else {
      @brief_until.add((at, row.held_until()))
      @brief_landed_by.add((at, row.landed_by()))
    }

    if row.write.outcome is :write_unreported { @unreported.add(key.0) }
  }
}

pub type LandedTable = store.Table<Key, Landed, store.InMemory, LandedIndexes>

// ## Scans of a block's tags, in the order of an index

pub type Scan = store.Iter<Key, Landed, store.InMemory, store.ByIndex<(Place, Int)>>

// Each scan gives the tags whose time is above `after` and at most `through`.
pub fn lasting_until(table: LandedTable, at: Place, after: Int, through: Int) -> Scan {
  table.all_by(it => it.lasting_until).after((at, after)).through((at, through))
}

pub fn brief_until(table: LandedTable, at: Place, after: Int, through: Int) -> Scan {
  table.all_by(it => it.brief_until).after((at, after)).through((at, through))
}

pub fn brief_landed_by(table: LandedTable, at: Place, after: Int, through: Int) -> Scan {
  table.all_by(it => it.brief_landed_by).after((at, after)).through((at, through))
}

// No scan leaves out a tag that's in its range.
pub proof fn lasting_until_has(table: LandedTable, after: Int, through: Int, key: Key) {
  claim if table.row(key) is some(row)
      and row.is_lasting()
      and after < row.held_until() <= through {
    lasting_until(table, place(key.0, row.write.block), after, through).rows_left().get(key)
      == some(row)
  }
}

pub proof fn brief_until_has(table: LandedTable, after: Int, through: Int, key: Key) {
  claim if table.row(key) is some(row)
      and not row.is_lasting()
      and after < row.held_until() <= through {
    brief_until(table, place(key.0, row.write.block), after, through).rows_left().get(key)
      == some(row)
  }
}

pub proof fn brief_landed_by_has(table: LandedTable, after: Int, through: Int, key: Key) {
  claim if table.row(key) is some(row)
      and not row.is_lasting()
      and after < row.landed_by() <= through {
    brief_landed_by(table, place(key.0, row.write.block), after, through).rows_left().get(key)
      == some(row)
  }
}
