// Runs the search on one busy block, in histories where very many operations overlap.
import random { Rng }
import ./checker
import ./helpers { new_run, report }

// The order in which operations that hung together are answered.
type Answers = in_order | in_reverse | at_once | at_random

// A stretch of a history, in which each operation either returns at once or hangs.
data Stretch {
  hung_writes: Percent,
  hung_reads: Percent,
  answers: Answers,
  is_steady: Bool,    // Answers begin to come while operations are still being issued.
  lands_early: Bool,  // A hung write takes effect as it starts, and not as it ends.
  reads_early: Bool,  // The same, for a hung read.
}

type Percent = Int where 0 <= it <= 100

fn random_stretch(edit rng: Rng) -> Stretch {
  shares: List<Percent> = [0, 50, 100, 100]
  Stretch {
    hung_writes: shares[rng.below(4)],
    hung_reads: shares[rng.below(4)],
    answers: Answers.all[rng.below(4)],
    is_steady: rng.chance(0.3),
    lands_early: rng.chance(0.3),
    reads_early: rng.chance(0.7),
  }
}

// Storage that works, unless it loses some of its writes. Returns the one client's reports.
fn history_of(stretches: [Stretch], size: Size, loss: F64, edit rng: Rng) -> List<Text> {
  var lines = List<(Int, Text)>(), effects = List<(Int, Int, Int, Bool)>()
  for at, stretch in stretches {
    base = 8 * size * at
    for i in 0..size {
      (number, start, is_write) = (size * at + i, base + 2 * i, rng.chance(0.5))
      is_hung = rng.below(100) < if is_write { stretch.hung_writes } else { stretch.hung_reads }
      turn = match stretch.answers {
        :in_order => i
        :in_reverse => size - i
        :at_once => size / 2
        :at_random => rng.below(size)
      }

      outage = if stretch.is_steady { size } else { 2 * size }
      end = if is_hung { max(start, base + outage + 2 * turn + 1) } else { start + 1 }
      is_early = if is_write { stretch.lands_early } else { stretch.reads_early }
      lines.push((start, "{if is_write { "WRITE" } else { "READ" }} {start} {number} 7"))
      effects.push((if is_early { start } else { end }, number, end, is_write))
    }
  }

  var value: Text = "-"
  for (_, number, end, is_write) in effects.sorted() {
    if is_write and not rng.chance(loss) { value = "ann:{number}" }
    lines.push((end, if is_write { "WROTE {end} {number}" } else { "SAW {end} {number} {value}" }))
  }

  lines.sorted_by(line => line.0).map(line => line.1) + ["END"]
}

// Checks the history, and first hands over each read with what it saw, if that has landed.
fn before_each_read(lines: [Text], visit: fn(State, Operation, Landed?)) -> State {
  var state = new_run(["ann"])
  report(edit state, "ann", lines.join(","))
  for next in state.queue.all().values() {
    if next.outcome is :saw(:blank) { visit(state, next, none) }
    if next.outcome is :saw(:tag(tag)) and state.landed.get((RunId(1), tag)) is some(seen) {
      visit(state, next, seen)
    }

    checker.check(edit state, "t", 1)
  }

  state
}

test "however operations hang, storage that works takes a few comparisons for each" (seed: u64) {
  set_time_limit(120s)
  var rng = random.new(seed), comparisons = 0
  stretches = List.filled_by(rng.between(1, 3), _ => random_stretch(edit rng))
  state = before_each_read(history_of(stretches, 200, 0.0, edit rng), (so_far, read, seen) => {
    _ = find_missed_write(so_far, RunId(1), read, seen, edit comparisons)
  })

  expect state.violations.size() == 0
  expect comparisons <= 3 * 200 * stretches.size
}

// Returns how many of the reads had several writes to choose from.
fn expect_earliest_is_named(edit rng: Rng) -> Int {
  stretches = List.filled_by(rng.between(1, 3), _ => random_stretch(edit rng))
  lines = history_of(stretches, 30, rng.float(), edit rng)
  var choices = 0, comparisons = 0
  _ = before_each_read(lines, (state, read, seen) => {
    by_held_until = state.landed.all().values().sorted_by(it => it.held_until())
    found = by_held_until.filter_map(newer => violation.missed_write(read, seen, newer))
    expect find_missed_write(state, RunId(1), read, seen, edit comparisons) == found.first()
    if found.size > 1 { choices += 1 }
  })

  choices
}

test "of the writes that a read missed, it's the one that was last shown earliest that's named" (
  seed: u64,
) {
  var rng = random.new(seed)
  for _ in 0..3 { _ = expect_earliest_is_named(edit rng) }
}

test "the random outages have reads that missed several writes" {
  var rng = random.new(1)
  expect List.filled_by(50, _ => expect_earliest_is_named(edit rng)).sum() >= 100
}
