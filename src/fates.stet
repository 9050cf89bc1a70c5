// Works out what became of one block at each of a run's pulls.
import ./client { is_before }
import ./history { Block, Time }
import ./pulls { Pull }

pub type Fate = damaged | survived | unknown | unread

// Something that checking has found out about a block, from an operation that ended at `end`.
pub data Finding { block: Block, end: Time, fact: Fact }

pub type Fact =
  | landed(held_until: Time)  // This operation was the first to show that a write took effect.
  | violation

// Goes through a block's findings in the order that they ended, as the pulls go by.
pub type Walk {
  passed: Size = 0,          // how many ended before the pull
  held_until: Time? = none,  // the latest among their writes, which are the old ones
}

pub fn Walk.new() -> Walk { Walk {} }

// Returns the block's fate at this pull, and the first later pull at which it might have another.
pub fn Walk.go_to(edit self, findings: [Finding], timeline: [Pull], pull: Size) -> (Fate?, Size) {
  @pass_before(findings, timeline[pull].time)
  (@fate(findings, timeline, pull), @next_change(findings, timeline, pull))
}

fn Walk.pass_before(edit self, findings: [Finding], time: Time) {
  while @passed < findings.size and findings[@passed].end < time {
    if findings[@passed].fact is :landed(until) { @held_until = max(@held_until else until, until) }
    @passed += 1
  }
}

fn Walk.fate(self, findings: [Finding], timeline: [Pull], pull: Size) -> Fate? {
  next_pull = timeline.get(pull + 1)?.time
  for finding in findings[@passed..] {
    if not is_before(finding.end, next_pull) { break }
    if finding.fact is :violation { return :damaged }
  }

  if (try @held_until) > timeline[pull].time { return :survived }

  // Whatever is left is a write that isn't old, or a violation that belongs to a later pull.
  if @passed < findings.size { :unknown } else { :unread }
}

// A fate stays the same until the next finding, or the last read of an old write.
fn Walk.next_change(self, findings: [Finding], timeline: [Pull], pull: Size) -> Size {
  var moment = findings.get(@passed)?.end else Int.max_value()
  if @held_until is some(until) and until > timeline[pull].time { moment = min(moment, until) }
  max(pull + 1, pulls.latest_at(timeline, moment) else panic("this pull is no later"))
}
