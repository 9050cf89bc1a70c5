// The saved data, and the rules that every change to it has to follow.
import server/saved_state
import server/store
import ./history { Name }
import ./rejection { Rejection }

const max_runs = 10_000
const max_clients_per_run = 1_000

// A run is one storage test. Its clients are named in advance, since otherwise nobody could tell
// when all of them had reported.
pub data Run { clients: List<Name> }

pub type State { pub runs: store.Table<Name, Run> = store.Table() }

pub State is store.Tables

pub const database = saved_state.Database<State>.new()

pub State is saved_state.Stored {
  fn rules(_before: State, _after: State, edit _tx: saved_state.Tx) {}
}

pub fn State.create_run(edit self, name: Name, clients: [Name]) {
  if not 1 <= clients.size <= max_clients_per_run or Set.of(clients).size != clients.size {
    fail Rejection.bad_roster
  }

  if @runs.has(name) { fail Rejection.run_exists }
  if @runs.size() >= max_runs { fail Rejection.too_many }
  @runs.insert(name, Run { clients })
}
