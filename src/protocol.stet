// Parses the lines that the collector is sent. README.md lists them.
import ./history { Name, Time }
import ./rejection { Rejection }

pub type Command =
  | create(run: Name, clients: List<Name>)
  | list_runs
  | status(run: Name)
  | join(run: Name, client: Name)

// After JOIN, each line on the connection is a report.
pub type Report = tick(time: Time) | end

pub fn parse_command(line: [u8]) -> Command {
  words = split_words(line)
  match words {
    ["CREATE", run, ..] => :create(parse_name(run), words[2..].map(word => parse_name(word)))
    ["RUNS"] => :list_runs
    ["STATUS", run] => :status(parse_name(run))
    ["JOIN", run, client] => :join(parse_name(run), parse_name(client))
    else => fail Rejection.syntax
  }
}

pub fn parse_report(line: [u8]) -> Report {
  match split_words(line) {
    ["TICK", time] => :tick(parse_time(time))
    ["END"] => :end
    else => fail Rejection.syntax
  }
}

fn split_words(line: [u8]) -> List<Str> { (line.utf8() else fail Rejection.syntax).words().list() }

fn parse_name(word: Str) -> Name { Name.of(word) else fail Rejection.syntax }

fn parse_time(word: Str) -> Time { Time.of(parse_number(word)) else fail Rejection.syntax }

fn parse_number(word: Str) -> Int { word.parse_digits(10) else fail Rejection.syntax }
