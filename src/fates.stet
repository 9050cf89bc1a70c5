// Works out what became of one block at each of a run's pulls.
import ./client { is_before }
import ./history { Block, Time }
import ./pulls { Pull, is_rising }

pub type Fate = damaged | survived | unknown | unread

// Something that checking has found out about a block, from an operation that ended at `end`.
pub data Finding { block: Block, end: Time, fact: Fact }

pub type Fact =
  | landed(held_until: Time)  // This operation was the first to show that a write took effect.
  | violation

// Goes through a block's findings in the order that they ended, as the pulls go by.
pub type Walk {
  passed: Size = 0,          // how many ended before the pull
  held_until: Time? = none,  // the latest among their writes, which are the old ones
}

pub fn Walk.new() -> Walk { Walk {} }

// Returns the block's fate at this pull, and the first later pull at which it might have another.
pub fn Walk.go_to(edit self, findings: [Finding], timeline: [Pull], pull: Size) -> (Fate?, Size) {
  require pull < timeline.size
  claim pull < result.1 <= timeline.size
  claim if is_in_order(findings)
      and is_rising(timeline)
      and (old self).is_behind(findings, timeline[pull].time) {
    @is_behind(findings, timeline[pull].time)
      and every at in pull..result.1 { fate_by_rule(findings, timeline, at) == result.0 }
  }

  @pass_before(findings, timeline[pull].time)
  (@fate(findings, timeline, pull), @next_change(findings, timeline, pull))
}

fn Walk.pass_before(edit self, findings: [Finding], time: Time) {
  claim if is_in_order(findings) and (old self).is_behind(findings, time) { @is_at(findings, time) }

  while @passed < findings.size and findings[@passed].end < time {
    if findings[@passed].fact is :landed(until) { @held_until = max(@held_until else until, until) }
    @passed += 1
  }
}

fn Walk.fate(self, findings: [Finding], timeline: [Pull], pull: Size) -> Fate? {
  require pull < timeline.size
  claim if is_in_order(findings) and is_rising(timeline) and @is_at(findings, timeline[pull].time) {
    result == fate_by_rule(findings, timeline, pull)
  }

  next_pull = timeline.get(pull + 1)?.time
  for finding in findings[@passed..] {
    if not is_before(finding.end, next_pull) { break }
    if finding.fact is :violation { return :damaged }
  }

  if (try @held_until) > timeline[pull].time { return :survived }

  // Whatever is left is a write that isn't old, or a violation that belongs to a later pull.
  if @passed < findings.size { :unknown } else { :unread }
}

// A fate stays the same until the next finding, or the last read of an old write.
fn Walk.next_change(self, findings: [Finding], timeline: [Pull], pull: Size) -> Size {
  require pull < timeline.size
  claim pull < result <= timeline.size
  claim if is_in_order(findings) and is_rising(timeline) and @is_at(findings, timeline[pull].time) {
    every at in pull..result {
      fate_by_rule(findings, timeline, at) == fate_by_rule(findings, timeline, pull)
    }
  }

  var moment = findings.get(@passed)?.end else Int.max_value()
  if @held_until is some(until) and until > timeline[pull].time { moment = min(moment, until) }
  max(pull + 1, pulls.latest_at(timeline, moment) else panic("this pull is no later"))
}

// A block is never called safe without evidence, and none that holds an old write is left out.
pub proof fn no_block_is_overlooked(findings: [Finding], timeline: [Pull], pull: Size) {
  require pull < timeline.size

  spec time = timeline[pull].time
  spec fate = fate_by_rule(findings, timeline, pull)

  claim if has_old_write(findings, time) { fate is not none }
  claim if fate is some(:survived) {
    any it in findings { it.end < time and it.fact is :landed(until) and until > time }
  }
}

// ## What the claims above say

// The rule as README.md gives it, which looks at every finding.
pub spec fn fate_by_rule(findings: [Finding], timeline: [Pull], pull: Int) -> Fate? {
  time = (try timeline.get(pull)).time
  if any it in findings {
    it.fact is :violation and time <= it.end and not is_after_next(it, timeline, pull)
  } {
    return :damaged
  }

  if any it in findings { it.fact is :landed(until) and it.end < time < until } { return :survived }
  if not has_old_write(findings, time) { return none }
  if any it in findings {
    (it.fact is :landed(_) and it.end >= time)
      or (it.fact is :violation and is_after_next(it, timeline, pull))
  } {
    return :unknown
  }

  :unread
}

spec fn is_after_next(finding: Finding, timeline: [Pull], pull: Int) -> Bool {
  timeline.get(pull + 1) is some(next) and next.time <= finding.end
}

spec fn has_old_write(findings: [Finding], time: Time) -> Bool {
  any it in findings { it.fact is :landed(_) and it.end < time }
}

pub spec fn is_in_order(findings: [Finding]) -> Bool {
  every later in 0..findings.size {
    every earlier in 0..later { findings[earlier].end <= findings[later].end }
  }
}

// Whether it has taken in just the findings that it has passed, which all ended before the time.
pub spec fn Walk.is_behind(self, findings: [Finding], time: Time) -> Bool {
  @passed <= findings.size
    and (every i in 0..@passed {
      findings[i].end < time
        and if findings[i].fact is :landed(until) {
          @held_until is some(latest) and until <= latest
        }
    })
    and if @held_until is some(latest) {
      any i in 0..@passed { findings[i].fact == :landed(latest) }
    }
}

spec fn Walk.is_at(self, findings: [Finding], time: Time) -> Bool {
  @is_behind(findings, time) and every i in @passed..findings.size { findings[i].end >= time }
}
