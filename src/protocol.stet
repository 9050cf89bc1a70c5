// Parses the lines that the collector is sent. README.md lists them.
import ./history { Block, Kind, Name, OperationId, OperationNumber, Time, Value }
import ./rejection { Rejection }

const max_value_size = 256

pub type Command =
  | create(run: Name, clients: List<Name>)
  | list_runs
  | status(run: Name)
  | watch(run: Name, after: Size)
  | add(run: Name, client: Name, time: Time)
  | abandon(run: Name, client: Name)
  | drop(run: Name)
  | pull(run: Name, name: Name, time: Time)
  | losses(run: Name)
  | pulls(run: Name)
  | unread(run: Name, pull: Name)
  | join(run: Name, client: Name)

// After JOIN, each line on the connection is a report.
pub type Report =
  | start(time: Time, number: OperationNumber, kind: Kind, block: Block)
  | finish(time: Time, number: OperationNumber, answer: Answer)
  | tick(time: Time)
  | end

// What the storage told the client.
pub type Answer = wrote | saw(Value) | failed | timed_out

pub fn parse_command(line: [u8]) -> Command {
  words = split_words(line)
  match words {
    ["CREATE", run, ..] => :create(parse_name(run), words[2..].map(word => parse_name(word)))
    ["RUNS"] => :list_runs
    ["STATUS", run] => :status(parse_name(run))
    ["WATCH", run] => :watch(parse_name(run), 0)
    ["WATCH", run, after] =>
      :watch(parse_name(run), Size.of(parse_number(after)) else fail Rejection.syntax)
    ["ADD", run, client, time] => :add(parse_name(run), parse_name(client), parse_number(time))
    ["ABANDON", run, client] => :abandon(parse_name(run), parse_name(client))
    ["DROP", run] => :drop(parse_name(run))
    ["PULL", run, name, time] => :pull(parse_name(run), parse_name(name), parse_number(time))
    ["LOSSES", run] => :losses(parse_name(run))
    ["PULLS", run] => :pulls(parse_name(run))
    ["UNREAD", run, pull] => :unread(parse_name(run), parse_name(pull))
    ["JOIN", run, client] => :join(parse_name(run), parse_name(client))
    else => fail Rejection.syntax
  }
}

pub fn parse_report(line: [u8]) -> Report {
  match split_words(line) {
    ["WRITE", time, number, block] => parse_start(time, number, :write, block)
    ["READ", time, number, block] => parse_start(time, number, :read, block)
    ["WROTE", time, number] => parse_finish(time, number, :wrote)
    ["SAW", time, number, value] => parse_finish(time, number, :saw(parse_value(value)))
    ["FAILED", time, number] => parse_finish(time, number, :failed)
    ["TIMEOUT", time, number] => parse_finish(time, number, :timed_out)
    ["TICK", time] => :tick(parse_number(time))
    ["END"] => :end
    else => fail Rejection.syntax
  }
}

fn parse_start(time: Str, number: Str, kind: Kind, block: Str) -> Report {
  value = parse_number(number)

  // The client spells its tag as it spells this number, and a tag has one spelling.
  if kind is :write and "{value}" != number { fail Rejection.padded_number }
  :start(parse_number(time), value, kind, parse_number(block))
}

fn parse_finish(time: Str, number: Str, answer: Answer) -> Report {
  :finish(parse_number(time), parse_number(number), answer)
}

// Garbage is shown to engineers, so it has to be safe to print.
fn parse_value(word: Str) -> Value {
  if word.size > max_value_size or not word.bytes.all(byte => byte is '!'..='~') {
    fail Rejection.syntax
  }

  if word == "-" { return :blank }
  if parse_tag(word) is some(tag) { :tag(tag) } else { :garbage(word) }
}

// A tag has one spelling. Nobody wrote "ann:07", even if somebody wrote "ann:7".
fn parse_tag(word: Str) -> OperationId? {
  (client, digits) = word.cut(':')
  tag = OperationId { client: try Name.of(client), number: try (try digits).parse_digits(10) }
  if tag.text() == word { tag } else { none }
}

fn split_words(line: [u8]) -> List<Str> { (line.utf8() else fail Rejection.syntax).words().list() }

fn parse_name(word: Str) -> Name { Name.of(word) else fail Rejection.syntax }

fn parse_number(word: Str) -> Int { word.parse_digits(10) else fail Rejection.syntax }
