// Parses the lines that the collector is sent. README.md lists them.
import ./history { Name }
import ./rejection { Rejection }

pub type Command = create(run: Name, clients: List<Name>) | list_runs

pub fn parse_command(line: [u8]) -> Command {
  words = split_words(line)
  match words {
    ["CREATE", run, ..] => :create(parse_name(run), words[2..].map(word => parse_name(word)))
    ["RUNS"] => :list_runs
    else => fail Rejection.syntax
  }
}

fn split_words(line: [u8]) -> List<Str> { (line.utf8() else fail Rejection.syntax).words().list() }

fn parse_name(word: Str) -> Name { Name.of(word) else fail Rejection.syntax }
