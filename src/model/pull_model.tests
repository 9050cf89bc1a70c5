// A model of what each pull cost. It works from the clients' operations, and not from what the
// checker has saved about them.
import ../history { Operation }
import ../pulls { Pull }
import ../replies
import ../violation { Violation }
import ./verdict_model { value_of }

// The acknowledged writes and the reads that have been checked so far.
pub data Checked { good: List<Operation>, accused: List<Operation> }

fn pull_of(read: Operation, pulls: [Pull]) -> Pull? {
  pulls.filter(it => it.time <= read.end).max_by(it => it.time)
}

fn Checked.fate(self, block: Int, pull: Pull, pulls: [Pull]) -> Text {
  shown = @good.filter(it => it.block == block and value_of(it) is :tag(_))
  old_writes = shown.filter(it => it.end < pull.time).map(value_of)
  owners = @accused.filter(it => it.block == block).filter_map(it => pull_of(it, pulls))
  reads_since = shown.filter(it => it.outcome is :saw(_) and it.start > pull.time)

  if owners.has(pull) { return "damaged" }
  if reads_since.any(it => old_writes.has(value_of(it))) { return "survived" }
  if old_writes.is_empty() { return "" }
  has_new_write = shown.any(it => not old_writes.has(value_of(it)))
  if has_new_write or owners.any(it => it.time > pull.time) { "unknown" } else { "unread" }
}

pub fn Checked.blocks_with(self, fate: Str, pull: Pull, pulls: [Pull]) -> List<Int> {
  blocks = Set.of((@good + @accused).map(it => it.block)).keys().sorted()
  blocks.filter(block => @fate(block, pull, pulls) == fate)
}

// Groups the violations by hand, from the headings that WATCH sends.
pub fn losses_by_hand(violations: [Violation], pulls: [Pull]) -> List<Text> {
  named = violations.map(found => {
    heading = replies.describe_violation(1, found).lines()[0].words().list()
    if heading[2] == "stale" or heading[2] == "vanished" {
      "{heading[heading.size - 4]}"
    } else {
      ""
    }
  })

  var lines = List<Text>()
  for at, write in named {
    if write == "" or named[..at].has(write) { continue }
    accused = violations[at].read
    after = if pull_of(accused, pulls) is some(pull) { " after={pull.name}" } else { "" }
    count = named.count(it => it == write)
    lines.push("{write} block={accused.block} violations={count} first={at + 1}{after}")
  }

  lines
}
