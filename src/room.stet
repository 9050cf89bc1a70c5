// Checking an operation takes more memory than its report did. So reports are refused while there's
// still room to check all those that have been acknowledged.
import server/config
import ./checker
import ./reports { Session }
import ./state { State }

// By measurement, this covers any write, and a typical violation with names of up to 40 characters.
const bytes_per_check = 512

// Clients that are ahead stop this much sooner, so that one that was cut off can catch up.
const bytes_to_catch_up = 128

pub fn has_room_for_reports(state: State, session: Session) -> Bool {
  backlog = state.queue.size()
  config.has_memory_for_growth(backlog * (bytes_per_check + bytes_to_catch_up))
    or (checker.is_held_up_by(state, session.run, session.client)
      and config.has_memory_for_growth(backlog * bytes_per_check))
}
