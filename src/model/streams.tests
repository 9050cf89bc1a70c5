// What the clients of a random run report, and the operations that those reports describe.
import ../history { Name, Operation, OperationId, Outcome, Time }
import ../protocol { Answer, Report }

pub const clients: List<Name> = ["ann", "bob", "cy"]

// All that one client reports, in order. Without an END, the client is lost and gets abandoned.
pub data Stream { client: Name, reports: List<Report> }

// Pairs each start with its answer. What has none timed out at its client's last report.
pub fn reported(streams: [Stream]) -> List<Operation> {
  var operations = List<Operation>()
  for stream in streams {
    for sent in stream.reports {
      :start(start, number, kind, block) = sent else continue
      (end, answer) = stream.answer_to(number) else (stream.last_time(), Answer.timed_out)
      outcome: Outcome = match answer {
        :saw(value) => :saw(value)
        :failed | :timed_out if kind is :read => continue
        :wrote => :written
        :failed => :write_failed
        :timed_out => :write_timed_out
      }

      id = OperationId { client: stream.client, number }
      operations.push(Operation { id, block, start, end, outcome })
    }
  }

  operations
}

pub fn Stream.answer_to(self, number: Int) -> (Time, Answer)? {
  for sent in @reports {
    if sent is :finish(end, finished, answer) and finished == number { return (end, answer) }
  }

  none
}

pub fn Stream.last_time(self) -> Time { @reports.filter_map(time_of).max() else 0 }

pub fn time_of(sent: Report) -> Time? {
  match sent {
    :start(time, _, _, _) | :finish(time, _, _) | :tick(time) => time
    :end => none
  }
}

pub fn spell(sent: Report) -> Text {
  match sent {
    :start(time, number, :write, block) => "WRITE {time} {number} {block}"
    :start(time, number, :read, block) => "READ {time} {number} {block}"
    :finish(time, number, :wrote) => "WROTE {time} {number}"
    :finish(time, number, :failed) => "FAILED {time} {number}"
    :finish(time, number, :timed_out) => "TIMEOUT {time} {number}"
    :finish(time, number, :saw(:blank)) => "SAW {time} {number} -"
    :finish(time, number, :saw(:tag(tag))) => "SAW {time} {number} {tag.client}:{tag.number}"
    :finish(time, number, :saw(:garbage(text))) => "SAW {time} {number} {text}"
    :tick(time) => "TICK {time}"
    :end => "END"
  }
}
