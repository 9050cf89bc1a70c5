// Checks operations and sweeps away dropped runs, in the background. It finds its work in the saved
// state, so after a restart it carries on where it was.
import tasks
import server/rules
import ./checker
import ./state { database }

const operations_per_change = 4_000
const rows_per_sweep = 10_000
const retry_delay = 1s

pub fn run() {
  while not tasks.is_canceled() {
    work_or_wait() catch e {
      if tasks.is_canceled() { return }
      Log.line("can't save background work, and will try again: {e}")
      _ = tasks.sleep(retry_delay)
    }
  }
}

// The runs take turns, so that a large one doesn't hold up the rest.
fn work_or_wait() {
  news = database.watch(
    state => state.dropped.size() > 0 or not checker.runs_with_work(state).is_empty()
  )
  if not news.key.wait_until(forever, () => news.is_due()) { return }

  for name in checker.runs_with_work(database.state()) {
    database.change(rules.no_caller(), (state, tx) => {
      tx.allow_when_full()  // Reports that were acknowledged still get their verdicts.
      if state.runs.has(name) { checker.check(edit state, name, operations_per_change) }
    })
  }

  if database.state().dropped.size() > 0 {
    database.change(rules.no_caller(), (state, tx) => {
      tx.allow_when_full()
      state.sweep(rows_per_sweep)
    })
  }
}
