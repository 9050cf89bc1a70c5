// Groups a run's stale and vanished violations by the write that their reads missed.
import ./history { Block, OperationId, Time }
import ./state { RunId, State }

pub data Loss {
  block: Block,
  violations: Size,
  first: Size,       // the number of the first of those
  noticed_at: Time,  // the end of the read that it accused
}

// The writes are in the order of their first violations.
pub fn by_write(state: State, run: RunId) -> Map<OperationId, Loss> {
  var losses = Map<OperationId, Loss>()
  for row in state.violations.all().under(run) {
    found = row.value()
    write = match found.reason {
      :vanished(lost) | :stale(_, lost) => lost.write
      :never_written | :wrong_block(_) | :two_blocks(_) | :failed_write(_) => continue
    }

    fresh = Loss {
      block: write.block,
      violations: 0,
      first: row.key().1,
      noticed_at: found.read.end,
    }

    losses.get_or_insert(write.id, fresh).violations += 1
  }

  losses
}
