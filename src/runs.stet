// Creates a run, adds clients to it, and drops it.
import ./checker
import ./client { Client, Status }
import ./early_builds
import ./history { Name, Time }
import ./rejection { Rejection }
import ./state { Run, RunId, State }
import ./validity { is_valid }

const max_runs = 10_000
const max_clients_per_run = 1_000

// Clients are named before they report, since otherwise nobody could tell when all had reported.
pub fn create(edit state: State, name: Name, clients: [Name]) {
  claim if is_valid(old state) { is_valid(state) }

  if not 1 <= clients.size <= max_clients_per_run or Set.of(clients).size != clients.size {
    fail Rejection.bad_roster
  }

  if state.runs.has(name) { fail Rejection.run_exists }
  if state.runs.size() >= max_runs { fail Rejection.too_many }
  state.runs_created += 1
  id = RunId(state.runs_created)
  state.runs.insert(name, Run { id })
  for client in clients {
    invariant every key: (RunId, Name) {
      identical(state.clients.row(key), (old state).clients.row(key))
        or (key.0 == id and (old state).clients.row(key) is none)
    }

    state.clients.insert((id, client), Client())
  }
}

// Adds a client whose reports begin at `time`. A verdict is never changed, so that has to be after
// every read that has been judged.
pub fn add_client(edit state: State, run_name: Name, name: Name, time: Time) {
  claim if is_valid(old state) { is_valid(state) }

  // It changes no verdict, and none of the clients that there already are.
  claim identical(state, State {
    ..old state,
    clients: state.clients,
    judged_through: state.judged_through,
  })

  claim if fails { identical(state, old state) }
  claim if succeeds {
    state.runs.row(run_name) is some(run)
      and (old state).clients.row((run.id, name)) is none
      and state.clients.differs_only_at(old state.clients, (run.id, name))
      and state.clients.row((run.id, name)) is some(client)
      and (client.status, client.time, client.reports) == (Status.reporting, time, 0)
      and client.last_started is none
  }

  // Nothing else gets it refused.
  claim if (old state).runs.row(run_name) is some(run) {
    succeeds
      == (not early_builds.is_too_old(old state, run)
        and (old state).clients.row((run.id, name)) is none
        and (old state).clients.count_in(:under(run.id)) < 1_000
        and not (checker.cutoff(old state, run) is some(end) and time <= end))
  }

  run = state.run(run_name)
  early_builds.refuse_if_too_old(state, run)
  if state.clients.has((run.id, name)) { fail Rejection.client_exists }
  if state.clients.count_under(run.id) >= max_clients_per_run { fail Rejection.too_many_clients }
  if checker.cutoff(state, run) is some(cutoff) {
    if time <= cutoff { fail Rejection.too_late }

    // It may have been an estimate, which mustn't move later.
    state.judged_through.put(run.id, cutoff)
  }

  state.clients.insert((run.id, name), Client(time))
}

// The name is free at once. A run may have too many rows for one change, so `sweep` removes those.
pub fn drop(edit state: State, name: Name) {
  claim if is_valid(old state) { is_valid(state) }

  id = state.run(name).id
  state.runs.remove(name)
  _ = state.clients.remove_range(:under(id))
  _ = state.pulls.remove_range(:under(id))
  _ = state.loans.remove_range(:under(id))
  state.dropped.insert(id, name)
}

// Removes at most `limit` rows of a dropped run.
pub fn sweep(edit state: State, limit: Int) {
  claim if is_valid(old state) { is_valid(state) }

  run = state.dropped.all().limit(1).keys().pop() else return
  var left = limit
  left -= state.open.remove_range(:under(run), left).size
  left -= state.queue.remove_range(:under(run), left).size
  left -= state.writes.remove_range(:under(run), left).size
  left -= state.landed.remove_range(:under(run), left).size
  left -= state.violations.remove_range(:under(run), left).size
  if left > 0 {
    state.judged_through.remove(run)
    state.dropped.remove(run)
  }
}
