import system { FakeDisk }
import server/saved_state
import ./protocol { Report }
import ./reports
import ./runs

with Fs, Disk, FileInfo, FileControl = FakeDisk.new()

const names: List<Name> = ["a", "b", "c"]

// A limit on a change's size stands in for full memory: a large run's check is never saved.
test "whichever runs can't be checked, the rest are, and dropped runs are removed" {
  is_large = [each(false, true), each(false, true), each(false, true)]
  with saved_state.Store =
      database.open_in("data", saved_state.Options { max_change_bytes: 2_048 }) {
    for i, name in names {
      add_run(name, if is_large[i] { 100 } else { 1 })
    }

    add_run("gone", 1)
    database.change(rules.no_caller(), (state, _) => runs.drop(edit state, "gone"))

    _ = tasks.within(10s, run)
    state = database.state()
    expect names.map(name => state.run(name).reads_checked)
      == is_large.map(it => if it { 0 } else { 1 })
    expect state.dropped.size() == 0
  }
}

// Adds a run whose reads are all ready to be checked, and will all be accused.
fn add_run(name: Name, reads: Size) {
  session = database.change(rules.no_caller(), (state, _) => {
    runs.create(edit state, name, ["ann"])
    reports.join(edit state, name, "ann", 1).0
  })

  for i in 0..reads {
    record(session, :start(i, i, :read, 0))
    record(session, :finish(i, i, :saw(:garbage("junk"))))
  }

  record(session, :end)
}

fn record(session: reports.Session, report: Report) {
  _ = database.change(rules.no_caller(), (state, _) => reports.record(edit state, session, report))
}
