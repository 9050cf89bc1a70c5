// Counts a run's blocks by what became of them at each pull. It all comes from what the checker has
// saved, so a pull may be recorded or moved at any time.
import ./fates { Fate, Finding, Walk, fate_by_rule, is_in_order }
import ./history { Block }
import ./pulls { Pull, is_rising }
import ./state { RunId, State }

// Returns all that's been found about a run's blocks, by block and then by end.
pub fn findings_of(state: State, run: RunId) -> List<Finding> {
  var findings = List<Finding>()
  findings.reserve(state.landed.count_under(run) + state.violations.count_under(run))
  for row in state.landed.all().under(run) {
    seen = row.value()
    findings.push(Finding {
      block: seen.write.block,
      end: seen.landed_by(),
      fact: :landed(seen.held_until()),
    })
  }

  for row in state.violations.all().under(run) {
    accused = row.value().read
    findings.push(Finding { block: accused.block, end: accused.end, fact: :violation })
  }

  findings.sort_by(finding => (finding.block, finding.end))
  findings
}

// Returns how many blocks have this fate at each pull. A block is counted for a whole stretch of
// pulls at once, since a million blocks are too many to visit for each of them.
pub fn count(blocks: [[Finding]], timeline: [Pull], fate: Fate) -> List<Int> {
  claim result.size == timeline.size
  claim if is_rising(timeline) and (every findings in blocks { is_in_order(findings) }) {
    every at in 0..timeline.size {
      result[at] == blocks.count(findings => fate_by_rule(findings, timeline, at) == fate)
    }
  }

  var changes = List.filled(timeline.size + 1, 0)
  for done, findings in blocks {
    invariant if is_rising(timeline) and (every it in blocks { is_in_order(it) }) {
      every at in 0..timeline.size {
        changes[..at + 1].sum()
          == blocks[..done].count(it => fate_by_rule(it, timeline, at) == fate)
      }
    }

    add_block(edit changes, findings, timeline, fate)
  }

  var counts = List<Int>(), total = 0
  for pull in 0..timeline.size {
    invariant every at in 0..pull { counts[at] == changes[..at + 1].sum() }

    total += changes[pull]
    counts.push(total)
  }

  counts
}

// Each of the changes is how many more blocks have the fate at a pull than at the one before it.
fn add_block(edit changes: List<Int>, findings: [Finding], timeline: [Pull], fate: Fate) {
  require changes.size == timeline.size + 1
  claim changes.size == old changes.size
  claim if is_rising(timeline) and is_in_order(findings) {
    every at in 0..timeline.size {
      changes[..at + 1].sum()
        == (old changes)[..at + 1].sum()
          + if fate_by_rule(findings, timeline, at) == fate { 1 } else { 0 }
    }
  }

  var walk = Walk(), pull: Size = 0
  while pull < timeline.size {
    invariant if is_rising(timeline) and is_in_order(findings) {
      (pull == timeline.size or walk.is_behind(findings, timeline[pull].time))
        and every at in 0..timeline.size {
          changes[..at + 1].sum()
            == (old changes)[..at + 1].sum()
              + if at < pull and fate_by_rule(findings, timeline, at) == fate { 1 } else { 0 }
        }
    }

    (found, until) = walk.go_to(findings, timeline, pull)
    if found == fate { add_stretch(edit changes, pull, until) }
    pull = until
  }
}

fn add_stretch(edit changes: List<Int>, from: Size, until: Size) {
  require from < until < changes.size
  claim changes.size == old changes.size
  claim every at in 0..changes.size {
    changes[..at + 1].sum()
      == (old changes)[..at + 1].sum() + if from <= at < until { 1 } else { 0 }
  }

  changes[from] += 1
  changes[until] -= 1
}

// Returns the blocks that are unread at this pull.
pub fn unread(blocks: [[Finding]], timeline: [Pull], pull: Size) -> List<Block> {
  blocks.filter_map(findings => {
    if is_unread(findings, timeline, pull) { findings[0].block } else { none }
  })
}

fn is_unread(findings: [Finding], timeline: [Pull], pull: Size) -> Bool {
  claim if is_rising(timeline) and is_in_order(findings) {
    result == (fate_by_rule(findings, timeline, pull) == Fate.unread)
  }

  var walk = Walk()
  walk.go_to(findings, timeline, pull).0 is some(:unread)
}
