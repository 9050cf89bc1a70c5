// Streams a run's violations to an engineer. They're read from the saved state, so a slow watcher
// holds nobody up, and none is shown that a crash could take back.
import server/listener
import ./checker
import ./history { Name }
import ./rejection { Rejection }
import ./replies
import ./state { database, RunId, State }

const violations_per_send = 100

// The watcher is sent the run's progress this often, which also finds out whether it's still there.
const progress_interval = 30s

// A shutdown doesn't interrupt the wait for news, so that has to be short.
const max_wait = 500ms

type Update = violations(text: Text, last: Size) | running(summary: Text) | done(summary: Text)

// Sends the violations that are numbered above `after`, and returns when the run is done.
pub fn follow(edit connection: listener.Connection, name: Name, after: Size) {
  run = database.state().run(name).id
  connection.send("OK\n")
  var sent = after, next_progress = Clock.monotonic() + progress_interval
  loop {
    match next_update(database.state(), name, run, sent) {
      :violations(text, last) => {
        connection.send(text)
        sent = last
      }
      :running(summary) => if Clock.monotonic() >= next_progress {
        connection.send("{summary}\n")
        next_progress = Clock.monotonic() + progress_interval
      }
      :done(summary) => return connection.send("{summary}\n")
    }

    connection.flush()
    connection.mark_idle()
    if listener.is_draining() { fail listener.EndReason.draining }

    // A watcher that has closed its sending side may still be reading, so that isn't an end.
    news = database.watch(state => has_news(state, run, sent))
    _ = connection.wait_for(news.key, max_wait, () => news.is_due())
  }
}

fn next_update(state: State, name: Name, run: RunId, sent: Size) -> Update {
  current = state.run(name)
  if current.id != run { fail Rejection.no_run }  // It was dropped, and its name was used again.

  rows = state.violations.all().under(run).after((run, sent)).limit(violations_per_send).to_list()
  if rows.last() is some(((_, last), _)) {
    texts = rows.map((((_, number), found)) => replies.describe_violation(number, found))
    return :violations(texts.join(""), last)
  }

  summary = replies.summary(state, current)
  if checker.is_done(state, run) { :done(summary) } else { :running(summary) }
}

fn has_news(state: State, run: RunId, sent: Size) -> Bool {
  state.violations.count_under(run) > sent or checker.is_done(state, run)
}
