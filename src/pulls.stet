// A run's cable pulls, in the order that they happened.
import ./history { Name, Time }
import ./state { RunId, State }

pub data Pull { name: Name, time: Time }

pub fn in_order(state: State, run: RunId) -> List<Pull> {
  var pulls = state.pulls.all().under(run).map(row => Pull { name: row.key().1, time: row.value() })
  pulls.sort_by_int(pull => pull.time)
  pulls
}

pub spec fn is_rising(pulls: [Pull]) -> Bool {
  every later in 0..pulls.size {
    every earlier in 0..later { pulls[earlier].time < pulls[later].time }
  }
}

// Returns the position of the latest pull at or before the moment.
pub fn latest_at(pulls: [Pull], moment: Time) -> Size? {
  claim if is_rising(pulls) {
    every at in 0..pulls.size {
      (pulls[at].time <= moment) == (result is some(latest) and at <= latest)
    }
  }

  claim if result is some(latest) { latest < pulls.size }

  Size.of(pulls.partition_point(pull => pull.time <= moment) - 1)
}
