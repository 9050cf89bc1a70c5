// Counts a run's blocks by what became of them at each pull. It all comes from what the checker has
// saved, so a pull may be recorded or moved at any time.
import ./fates { Fate, Finding, Walk }
import ./history { Block }
import ./pulls { Pull }
import ./state { RunId, State }

// Returns all that's been found about a run's blocks, by block and then by end.
pub fn findings_of(state: State, run: RunId) -> List<Finding> {
  var findings = List<Finding>()
  findings.reserve(state.landed.count_under(run) + state.violations.count_under(run))
  for row in state.landed.all().under(run) {
    seen = row.value()
    findings.push(Finding {
      block: seen.write.block,
      end: seen.landed_by(),
      fact: :landed(seen.held_until()),
    })
  }

  for row in state.violations.all().under(run) {
    accused = row.value().read
    findings.push(Finding { block: accused.block, end: accused.end, fact: :violation })
  }

  findings.sort_by(finding => (finding.block, finding.end))
  findings
}

// Returns how many blocks have this fate at each pull. A block is counted for a whole stretch of
// pulls at once, since a million blocks are too many to visit for each of them.
pub fn count(blocks: [[Finding]], timeline: [Pull], fate: Fate) -> List<Int> {
  var changes = List.filled(timeline.size + 1, 0)
  for findings in blocks { add_block(edit changes, findings, timeline, fate) }

  var counts = List<Int>(), total = 0
  for change in changes[..timeline.size] {
    total += change
    counts.push(total)
  }

  counts
}

// Each of the changes is how many more blocks have the fate at a pull than at the one before it.
fn add_block(edit changes: List<Int>, findings: [Finding], timeline: [Pull], fate: Fate) {
  var walk = Walk(), pull: Size = 0
  while pull < timeline.size {
    (found, until) = walk.go_to(findings, timeline, pull)
    if found == fate {
      changes[pull] += 1
      changes[until] -= 1
    }

    pull = until
  }
}

// Returns the blocks that are unread at this pull.
pub fn unread(blocks: [[Finding]], timeline: [Pull], pull: Size) -> List<Block> {
  blocks.filter_map(findings => {
    var walk = Walk()
    if walk.go_to(findings, timeline, pull).0 is some(:unread) { findings[0].block } else { none }
  })
}
