// Numbers the connections in the order that they were opened, which tells a client's newest one
// from an old one whose JOIN arrives late.
import ./state { State }

pub shared port Connections = Counter { next_number }

pub type Counter { last: Size }

// After a restart, the numbers go on from the highest that any client has joined on.
pub fn Counter.new(state: State) -> Counter {
  Counter { last: state.clients.all().map(row => row.value().connection).max() else 0 }
}

pub fn Counter.next_number(edit self) -> Size {
  @last += 1
  @last
}
