// Records a run's cable pulls, and puts them in the order that they happened.
import ./history { Name, Time }
import ./rejection { Rejection }
import ./state { RunId, State }
import ./validity { is_valid }

const max_pulls_per_run = 1_000

pub data Pull { name: Name, time: Time }

// Adds a pull, or moves the one that has this name.
pub fn record_pull(edit state: State, run_name: Name, name: Name, time: Time) {
  claim if is_valid(old state) { is_valid(state) }

  // It changes no verdict, and no other pull.
  claim identical(state, State { ..old state, pulls: state.pulls })
  claim if fails { identical(state, old state) }
  claim if succeeds {
    state.runs.row(run_name) is some(run)
      and state.pulls.row((run.id, name)) == time
      and state.pulls.differs_only_at(old state.pulls, (run.id, name))
  }

  run = state.run(run_name).id
  if state.pulls.get((run, name)) == time { return }
  if state.pulls.all().under(run).values().has(time) { fail Rejection.same_time }
  if not state.pulls.has((run, name)) and state.pulls.count_under(run) >= max_pulls_per_run {
    fail Rejection.too_many_pulls
  }

  state.pulls.put((run, name), time)
}

pub fn in_order(state: State, run: RunId) -> List<Pull> {
  var pulls = state.pulls.all().under(run).map(row => Pull { name: row.key().1, time: row.value() })
  pulls.sort_by_int(pull => pull.time)
  pulls
}

pub spec fn is_rising(pulls: [Pull]) -> Bool {
  every later in 0..pulls.size {
    every earlier in 0..later { pulls[earlier].time < pulls[later].time }
  }
}

// Returns the position of the latest pull at or before the moment.
pub fn latest_at(pulls: [Pull], moment: Time) -> Size? {
  claim if is_rising(pulls) {
    every at in 0..pulls.size {
      (pulls[at].time <= moment) == (result is some(latest) and at <= latest)
    }
  }

  claim if result is some(latest) { latest < pulls.size }

  Size.of(pulls.partition_point(pull => pull.time <= moment) - 1)
}
