// Checking an operation takes more memory than its report did. So reports are refused while there's
// still room to check all those that have been acknowledged.
import server/config
import ./checker
import ./reports { Session }
import ./state { State }

// By measurement, this covers any write, and a typical violation with names of up to 40 characters.
const bytes_per_check = 512

// This covers a write's rows with the longest names.
const bytes_per_row = 256

// Clients that are ahead stop this much sooner, so that one that was cut off can catch up.
const bytes_to_catch_up = 128

// How many more bytes the collector could hold, at a moment when it had this many rows.
pub data Memory { free: Size, rows: Size }

pub fn measure(state: State) -> Memory {
  var free: Size = 0
  for bit in reverse 0..48 {
    if config.has_memory_for_growth(free + (1 << bit)) { free += 1 << bit }
  }

  Memory { free, rows: count_rows(state) }
}

fn count_rows(state: State) -> Size {
  state.open.size()
    + state.writes.size()
    + state.queue.size()
    + state.landed.size()
    + state.violations.size()
}

// Other changes may have been made since the memory was measured.
fn Memory.free_in(self, state: State) -> Int {
  @free - max(0, count_rows(state) - @rows) * bytes_per_row
}

pub fn has_room_for_report(state: State, session: Session, memory: Memory) -> Bool {
  (free, backlog) = (memory.free_in(state), state.queue.size())
  free > backlog * (bytes_per_check + bytes_to_catch_up)
    or (checker.is_held_up_by(state, session.run, session.client)
      and free > backlog * bytes_per_check)
}
