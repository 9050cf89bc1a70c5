// Why a line was refused. The sender gets "ERR", the case's code and its message.
pub table Rejection | message: Str {
  syntax            | "that isn't a command here, or an argument is malformed or out of range"
  run_exists        | "a run already has that name"
  bad_roster        | "a run needs from 1 to 1000 clients, with different names"
  too_many          | "there are 10000 runs already"
  no_run            | "there's no such run"
  no_client         | "the run has no such client"
  client_exists     | "the run already has a client with that name"
  too_many_clients  | "the run has 1000 clients already"
  too_late          | "the run's reads may have been judged as far as that time"
  too_old           | "an early build checked the run, and didn't save what its unjudged reads saw"
  replaced          | "this client has joined on a newer connection"
  ended             | "this client's reports have ended"
  abandoned         | "this client has been abandoned"
  backwards         | "the time is before that of this client's last report"
  old_number        | "an operation's number has to be above this client's earlier ones"
  padded_number     | "a write's number is part of its tag, and can't have leading zeros"
  not_open          | "no such operation is waiting for its outcome"
  wrong_kind        | "a write can't end with SAW, nor a read with WROTE"
  too_many_open     | "this client has 10000 operations waiting for their outcomes"
  same_time         | "another of the run's pulls has that time"
  too_many_pulls    | "the run has 1000 pulls already"
  no_pull           | "the run has no such pull"
  pending           | "the run hasn't been checked as far as that pull"
  down              | "the collector's memory is nearly full"
}

pub fn Rejection.code(self) -> Text {
  if self is :too_many_clients | :too_many_pulls { "too_many" } else { @name }
}
