// Delivers a run's reports to a State in a random order, and checks them at random points.
import random { Rng }
import ../checker
import ../helpers { check_all, new_run, report }
import ../history { Name }
import ../protocol { Report }
import ../reports
import ../state { State }
import ../violation { Violation }
import ./streams { Stream, clients, spell }

// Something that happens for a client. Its reports arrive, and if it's lost it is then abandoned.
pub data Step { client: Name, event: Event }

pub type Event = reports(Report) | is_abandoned

fn Stream.steps(self) -> List<Step> {
  var events = @reports.map(sent => Event.reports(sent))
  if not @reports.has(:end) { events.push(:is_abandoned) }
  events.map(event => Step { client: @client, event })
}

pub fn Step.apply(self, edit state: State) {
  match @event {
    :reports(sent) => report(edit state, @client, spell(sent))
    :is_abandoned => reports.abandon(edit state, "t", @client)
  }
}

// Merges the clients' steps in a random order. A client's chance of going next is its speed times
// the number of steps that it has left.
pub fn interleave(streams: [Stream], speeds: [F64], edit rng: Rng) -> List<Step> {
  var unsent = streams.map(it => it.steps().reversed()), steps = List<Step>()
  while unsent.any(left => not left.is_empty()) {
    sender = rng.weighted(List.filled_by(streams.size, i => speeds[i] * F64(unsent[i].size)))
      else panic("one is left")
    steps.push(unsent[sender].pop() else panic("it had a weight"))
  }

  steps
}

// One client may be up to 32 times as fast as another, and so run well ahead of it.
pub fn arrival_order(streams: [Stream], edit rng: Rng) -> List<Step> {
  speeds = streams.map(_ => F64(1 << rng.below(6)))
  interleave(streams, speeds, edit rng)
}

// The checker may keep up with the reports, or fall behind them.
pub fn check_a_few(edit state: State, edit rng: Rng) {
  checker.check(edit state, "t", rng.below(4))
}

// Returns the run once all of it has arrived and been checked.
pub fn deliver(streams: [Stream], edit rng: Rng) -> State {
  var state = new_run(clients)
  for step in arrival_order(streams, edit rng) {
    step.apply(edit state)
    check_a_few(edit state, edit rng)
  }

  check_all(edit state)
  state
}

// What an engineer is told once a run is done.
pub data Verdicts { violations: List<Violation>, checked: Size, unjudged: Size }

pub fn collect(streams: [Stream], edit rng: Rng) -> Verdicts {
  verdicts_of(deliver(streams, edit rng))
}

pub fn verdicts_of(state: State) -> Verdicts {
  run = state.run("t")
  expect checker.is_done(state, run.id) and state.open.size() == 0
  Verdicts {
    violations: state.violations.all().values(),
    checked: run.reads_checked,
    unjudged: run.reads_unjudged,
  }
}
