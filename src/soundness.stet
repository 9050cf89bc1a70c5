// Proves that storage that works can't be accused. It says what working storage does, from scratch
// and without the rules in violation.stet, and shows that none could produce a violation's
// evidence. Nothing here runs.
import ./history { Block, Operation, OperationId, Time }
import ./state { RunId, State }
import ./validity { is_dropped, is_valid, may_have_begun }
import ./violation { Violation }

// A write taking effect.
pub data Effect { tag: OperationId, block: Block, at: Time }

// Working storage applies writes one after another, and none of them twice.
pub spec fn is_orderly(effects: [Effect]) -> Bool {
  every later in 0..effects.size {
    every earlier in 0..later {
      effects[earlier].at <= effects[later].at and effects[earlier].tag != effects[later].tag
    }
  }
}

// Whether storage that had just these effects could have given this operation its outcome.
pub spec fn explains(effects: [Effect], operation: Operation) -> Bool {
  Operation { id, block, start, end, outcome } = operation
  match outcome {
    :written => any effect in effects {
      effect.tag == id and effect.block == block and start <= effect.at <= end
    }
    :write_failed => every effect in effects { effect.tag != id }
    :write_timed_out => every effect in effects {
      if effect.tag == id { effect.block == block and start <= effect.at }
    }
    :write_unreported => every effect in effects {
      if effect.tag == id { start <= effect.at }
    }
    :saw(:blank) => every effect in effects {
      if effect.block == block { effect.at >= start }
    }
    :saw(:tag(tag)) => any i in 0..effects.size {
      effects[i].tag == tag
        and effects[i].block == block
        and effects[i].at <= end
        and every j in i + 1..effects.size {
          if effects[j].block == block { effects[j].at >= start }
        }
    }
    :saw(:garbage(_)) => false
  }
}

// The proof below would be empty if nothing could be explained. Here a write times out, and takes
// effect only after a later write has been acknowledged and read.
pub proof fn late_write_is_explained(slow: OperationId, fast: OperationId, reader: OperationId) {
  require slow != fast

  spec effects = [Effect { tag: fast, block: 0, at: 35 }, Effect { tag: slow, block: 0, at: 65 }]

  claim is_orderly(effects)
  claim explains(effects, Operation {
    id: reader,
    block: 0,
    start: 0,
    end: 5,
    outcome: :saw(:blank),
  })

  claim explains(effects, Operation {
    id: slow,
    block: 0,
    start: 10,
    end: 20,
    outcome: :write_timed_out,
  })

  claim explains(effects, Operation { id: fast, block: 0, start: 30, end: 40, outcome: :written })
  claim explains(effects, Operation {
    id: reader,
    block: 0,
    start: 50,
    end: 60,
    outcome: :saw(:tag(fast)),
  })

  claim explains(effects, Operation {
    id: reader,
    block: 0,
    start: 70,
    end: 80,
    outcome: :saw(:tag(slow)),
  })
}

// The evidence for `never_written` is that a write is missing, which no list of operations shows.
pub proof fn evidence_is_proof(found: Violation, effects: [Effect]) {
  require is_orderly(effects), found.reason is not :never_written

  claim not every operation in found.evidence() { explains(effects, operation) }

  spec evidence = found.evidence()
  if not every operation in evidence { explains(effects, operation) } { return }

  // Only a stale read takes an argument: the newer write came later, and yet before the read began.
  :stale(seen, newer) = found.reason else return
  prove evidence.has(seen.first) and evidence.has(newer.first) and evidence.has(newer.write)
  if max(newer.write.start, newer.first.start) <= seen.landed_by() {
    // Then only the newer tag's last witness shows which of the two came later.
    prove evidence.has(newer.last)
  }

  // The newer tag was on the block after the other had landed, and a tag never comes back.
  prove position(effects, newer.write.id) > position(effects, seen.write.id)
}

// Given the saved data too, `never_written` is covered, at any time after the violation is found.
// This assumes that a tag is only written by its own client, whose reports skip no write.
pub proof fn working_storage_is_never_accused(
  state: State,
  run: RunId,
  number: Size,
  effects: [Effect],
) {
  require is_valid(state), not is_dropped(state, run), is_orderly(effects)
  require every effect in effects { may_have_begun(state, run, effect.tag, effect.at) }

  claim if state.violations.row((run, number)) is some(found) {
    not every operation in found.evidence() { explains(effects, operation) }
  }

  found = state.violations.row((run, number)) else return
  if found.reason is not :never_written { evidence_is_proof(found, effects) }
}

// Reading a write that timed out is never a violation in itself. If the write was to that block and
// had begun by the read's end, the read can only be accused because another write had replaced it.
pub proof fn timed_out_write_may_be_read(state: State, run: RunId, number: Size, tag: OperationId) {
  require is_valid(state), not is_dropped(state, run)

  claim if state.violations.row((run, number)) is some(found)
      and found.read.outcome == :saw(:tag(tag))
      and state.writes.row((run, tag)) is some(write)
      and write.outcome is :write_timed_out
      and write.block == found.read.block
      and write.start <= found.read.end {
    found.reason is :stale(_, newer) and newer.write.id != tag
  }
}

spec fn position(effects: [Effect], tag: OperationId) -> Int {
  effects.find_where(effect => effect.tag == tag) else effects.size
}
