// How far one client has reported. It reports in the order of the shared clock, so its latest time
// is a promise that nothing earlier is still to come.
import server/store
import ./history { OperationNumber, Time }
import ./rejection { Rejection }

pub type Status = reporting | ended | abandoned

pub type Client {
  pub readonly status: Status = :reporting,
  pub readonly time: Time = 0,        // of its latest report, or when they begin
  pub readonly reports: Size = 0,     // how many have been accepted
  pub readonly connection: Size = 0,  // the newest that has joined, which alone may report
  pub readonly last_started: OperationNumber? = none,
}

pub Client is store.Row { connection as "joins" }
pub Client is Equal

// Its reports begin at `time`.
pub fn Client.new(time: Time = 0) -> Client { Client { time } }

// A client that has reported at a moment may have more to say about that same moment.
pub spec fn Client.is_past(self, moment: Time) -> Bool {
  @status is not :reporting or @time > moment
}

// A pulled cable can hold up a JOIN until the client has given up on it and joined again.
pub fn Client.join(edit self, connection: Size) {
  if connection <= @connection { fail Rejection.replaced }
  @connection = connection
}

// Counts a report of something that happened at `time`.
pub fn Client.report_at(edit self, time: Time) {
  claim succeeds == (old @status is :reporting and time >= old @time)
  claim if succeeds { @time == time and @reports == old @reports + 1 }

  // Once a client is past a moment, it stays past, and can add nothing at or before that moment.
  claim every moment: Time {
    if (old self).is_past(moment) { @is_past(moment) and (fails or time > moment) }
  }

  @check_is_reporting()
  if time < @time { fail Rejection.backwards }
  @time = time
  @reports += 1
}

// Numbers only go up, so no id is used twice.
pub fn Client.start_operation(edit self, number: OperationNumber) {
  claim fails == (old self).has_reached(number)
  claim every used: OperationNumber {
    if (old self).has_reached(used) or used == number { @has_reached(used) }
  }

  if @has_reached(number) { fail Rejection.old_number }
  @last_started = number
}

// Whether the client has reported starting this operation or a later one.
pub fn Client.has_reached(self, number: OperationNumber) -> Bool {
  @last_started is some(last) and number <= last
}

// Counts the client's last report.
pub fn Client.end(edit self) {
  @report_at(@time)
  @status = :ended
}

// Gives up on the reports that the client hasn't sent.
pub fn Client.abandon(edit self) {
  @check_is_reporting()
  @status = :abandoned
}

fn Client.check_is_reporting(self) {
  match @status {
    :reporting => {}
    :ended => fail Rejection.ended
    :abandoned => fail Rejection.abandoned
  }
}

// Whether the client may have started this operation by `moment`, and been lost before it said so.
pub fn Client.may_have_started(self, number: OperationNumber, moment: Time) -> Bool {
  @status is :abandoned and not @has_reached(number) and @time <= moment
}

// Whether this is a state that the client may reach from `earlier`.
pub fn Client.follows(self, earlier: Client) -> Bool {
  claim every moment: Time {
    if result and earlier.is_past(moment) { @is_past(moment) }
  }

  claim every number: OperationNumber {
    if result and earlier.has_reached(number) { @has_reached(number) }
  }

  claim if result {
    @reports >= earlier.reports and @connection >= earlier.connection
  }

  if @connection < earlier.connection { return false }
  if earlier.status is not :reporting {
    return self == Client { ..earlier, connection: @connection }
  }

  if earlier.last_started is some(number) and not @has_reached(number) { return false }
  @time >= earlier.time and @reports >= earlier.reports
}

// Returns the first moment that some client hasn't reported past, or none if all have ended.
pub fn horizon(clients: [Client]) -> Time? {
  claim every moment: Time {
    is_before(moment, result) == every client in clients { client.is_past(moment) }
  }

  clients.filter_map(client => if client.status is :reporting { client.time } else { none }).min()
}

pub fn is_before(moment: Time, limit: Time?) -> Bool {
  if limit is some(time) { moment < time } else { true }
}
