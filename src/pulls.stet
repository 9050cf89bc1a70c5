// A run's cable pulls, in the order that they happened.
import ./history { Name, Time }
import ./state { RunId, State }

pub data Pull { name: Name, time: Time }

pub fn in_order(state: State, run: RunId) -> List<Pull> {
  var pulls = state.pulls.all().under(run).map(row => Pull { name: row.key().1, time: row.value() })
  pulls.sort_by_int(pull => pull.time)
  pulls
}

// Returns the position of the latest pull at or before the moment.
pub fn latest_at(pulls: [Pull], moment: Time) -> Size? {
  Size.of(pulls.partition_point(pull => pull.time <= moment) - 1)
}
