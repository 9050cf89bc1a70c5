// The text that engineers are sent.
import ./census
import ./checker
import ./client { Client }
import ./early_builds
import ./fates { Fate }
import ./history { Name, Operation }
import ./losses
import ./pulls
import ./rejection { Rejection }
import ./state { Run, State }
import ./violation { Violation }

pub fn listing(lines: [Text]) -> Text {
  "OK {lines.size}\n" + lines.map(line => "{line}\n").join("")
}

pub fn status(state: State, name: Name) -> Text {
  run = state.run(name)
  clients = state.clients.all().under(run.id).map(row => {
    describe_client(row.key().1, row.value(), state.open.count_under(row.key()))
  })

  listing([summary(state, run)] + clients)
}

pub fn summary(state: State, run: Run) -> Text {
  phase = if checker.is_done(state, run.id) { "DONE" } else { "RUNNING" }
  var line = "{phase} checked={run.reads_checked} violations={state.violations.count_under(run.id)}"
  if run.reads_unjudged > 0 { line.add(" unjudged={run.reads_unjudged}") }
  if checker.waiting_for(state, run.id) is some(write) { line.add(" waiting_for={write.text()}") }
  line
}

fn describe_client(name: Name, client: Client, open: Int) -> Text {
  "{name} {client.status.name} time={client.time} reports={client.reports} open={open}"
}

// This may have a line for every write, so it's built in place.
pub fn list_losses(state: State, name: Name) -> Text {
  run = state.run(name).id
  timeline = pulls.in_order(state, run)
  found = losses.by_write(state, run)
  var text = "OK {found.size}\n"
  for write, loss in found {
    text.add("{write.text()} block={loss.block} violations={loss.violations} first={loss.first}")
    if pulls.latest_at(timeline, loss.noticed_at) is some(at) {
      text.add(" after={timeline[at].name}")
    }

    text.add("\n")
  }

  text
}

pub fn list_pulls(state: State, name: Name) -> Text {
  run = state.run(name)
  early_builds.refuse_if_too_old(state, run)
  timeline = pulls.in_order(state, run.id)
  findings = census.findings_of(state, run.id)
  blocks = findings.chunks_by(finding => finding.block)
  counts = Fate.all.map(fate => census.count(blocks, timeline, fate))

  var lines: List<Text> = [summary(state, run)]
  for at, pull in timeline {
    outcome = if checker.has_checked_through(state, run.id, pull.time) {
      Fate.all.map(fate => "{fate.name}={counts[Int(fate)][at]}").join(" ")
    } else {
      "pending"
    }

    lines.push("{pull.name} time={pull.time} {outcome}")
  }

  listing(lines)
}

pub fn list_unread(state: State, run_name: Name, name: Name) -> Text {
  run = state.run(run_name)
  early_builds.refuse_if_too_old(state, run)
  timeline = pulls.in_order(state, run.id)
  at = timeline.find_where(pull => pull.name == name) else fail Rejection.no_pull
  if not checker.has_checked_through(state, run.id, timeline[at].time) { fail Rejection.pending }

  findings = census.findings_of(state, run.id)
  unread = census.unread(findings.chunks_by(finding => finding.block), timeline, at)
  var text = "OK {unread.size}\n"
  for block in unread { text.add("{block}\n") }
  text
}

// A heading, which says how many lines follow, and then a line for each operation.
pub fn describe_violation(number: Size, found: Violation) -> Text {
  evidence = found.evidence()
  var text = "VIOLATION {number} {headline(found, evidence.size)}\n"
  for operation in evidence { text.add("  {describe_operation(operation)}\n") }
  text
}

fn headline(found: Violation, operations: Size) -> Text {
  (kind, why) = match found.reason {
    :never_written => ("impossible", "which nobody had begun to write")
    :wrong_block(write) => ("impossible", "which was written to block {write.block}")
    :two_blocks(seen) =>
      ("impossible", "which {seen.first.id.text()} saw in block {seen.first.block}")
    :failed_write(_) => ("impossible", "whose write failed")
    :vanished(lost) => ("vanished", "after {lost.write.id.text()} had taken effect")
    :stale(_, newer) => ("stale", "after {newer.write.id.text()} had replaced it")
  }

  :saw(value) = found.read.outcome else panic("only a read is accused")
  seen = if value is :blank { "a blank" } else { value.text() }
  "{kind} operations={operations} {found.read.id.text()} saw {seen} in block {found.read.block}, {why}"
}

// The outcome is in the words that the client reported it in, if it did.
fn describe_operation(operation: Operation) -> Text {
  Operation { id, block, start, end, outcome } = operation
  (kind, answer) = match outcome {
    :written => ("WRITE", "WROTE")
    :write_failed => ("WRITE", "FAILED")
    :write_timed_out => ("WRITE", "TIMEOUT")
    :write_unreported => ("WRITE", "UNREPORTED")
    :saw(value) => ("READ", "SAW {value.text()}")
  }

  "{id.text()} {kind} block={block} start={start} end={end} {answer}"
}
