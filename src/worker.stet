// Checks operations and sweeps away dropped runs, in the background. It finds its work in the saved
// state, so after a restart it carries on where it was.
import tasks
import server/rules
import ./checker
import ./history { Name }
import ./runs
import ./state { database, State }

const operations_per_change = 2_000  // Until it's saved, that many violations can take 5 MB.
const rows_per_sweep = 10_000
const retry_delay = 1s

type Job = check(run: Name) | sweep

pub fn run() {
  while not tasks.is_canceled() {
    work_or_wait() catch e {
      if tasks.is_canceled() { return }
      Log.line("can't save background work, and will try again: {e}")
      _ = tasks.sleep(retry_delay)
    }
  }
}

// The jobs take turns, so that a large one doesn't hold up the rest. Nor does one that can't be
// saved, since it may need the memory that a sweep will free. This fails only if they all do.
fn work_or_wait() {
  news = database.watch(state => not ready_jobs(state).is_empty())
  if not news.key.wait_until(forever, () => news.is_due()) { return }

  jobs = ready_jobs(database.state())
  var failures = 0
  for job in jobs {
    take_turn(job) catch e {
      failures += 1
      if failures == jobs.size { fail e }
    }
  }
}

fn ready_jobs(state: State) -> List<Job> {
  var jobs = checker.runs_with_work(state).map(name => Job.check(name))
  if state.dropped.size() > 0 { jobs.push(:sweep) }
  jobs
}

fn take_turn(job: Job) {
  database.change(rules.no_caller(), (state, tx) => {
    tx.allow_when_full()  // Both jobs have to go on when reports are being refused.
    match job {
      :check(name) => if state.runs.has(name) {
        checker.check(edit state, name, operations_per_change)
      }
      :sweep => runs.sweep(edit state, rows_per_sweep)
    }
  })
}
