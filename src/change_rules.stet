// The rules that every change to the saved data has to follow. They're proved for every change,
// including any that's added later.
part of state

import ./completeness
import ./timing
import ./validity { is_valid }

pub State is saved_state.Stored {
  fn rules(before: State, after: State, edit tx: saved_state.Tx) {
    // These also run after each change, and nothing is saved if one is broken.
    clients_advance(before, after, edit tx)
    rosters_stand(before, after, edit tx)
    newcomers_are_past(before, after, edit tx)
    writes_stand(before, after, edit tx)
    verdicts_stand(before, after, edit tx)
    pulls_stand(before, after, edit tx)
    drops_are_real(before, after, edit tx)

    // These are only proved, so they cost nothing as the collector runs.
    if not tx.skips_proof {
      proved require timing.records_nothing_late(before, after)
      proved require timing.checks_nothing_early(before, after)
      proved require validity.forgets_no_write(before, after)
      proved require if is_valid(before) { is_valid(after) }
      proved require if is_valid(before) { timing.closes_judged_reads(before, after) }
      proved require if is_valid(before) { completeness.skips_nothing(before, after) }
      proved require if is_valid(before) { completeness.keeps_accepted(before, after) }
    }
  }
}

inline fn clients_advance(before: State, after: State, edit tx: saved_state.Tx) {
  holds = after.clients.all_changes(before.clients, (_, was, now) => match (was, now) {
    (some(earlier), some(later)) => later.follows(earlier)
    else => true
  })

  kept = tx.keeps_rule("a client never takes back what it has reported", holds)
  proved require kept
}

// A run that lost a client would be checked too early.
inline fn rosters_stand(before: State, after: State, edit tx: saved_state.Tx) {
  holds = after.clients.all_changes(before.clients, (key, _, now) => {
    now is not none or after.dropped.has(key.0)
  })

  kept = tx.keeps_rule("a run never loses a client while it exists", holds)
  proved require kept
}

inline fn newcomers_are_past(before: State, after: State, edit tx: saved_state.Tx) {
  holds = after.clients.all_changes(before.clients, (key, was, now) => {
    newcomer = now else return true
    judged = after.judged_through.get(key.0) else return true
    was is not none or Int(key.0) > before.runs_created or newcomer.time > judged
  })

  kept = tx.keeps_rule("a new client is past every read that has been judged", holds)
  proved require kept
}

inline fn writes_stand(before: State, after: State, edit tx: saved_state.Tx) {
  holds = after.writes.all_changes(before.writes, (key, was, _) => {
    was is none or before.dropped.has(key.0)
  })

  kept = tx.keeps_rule("a write is never changed or removed while its run exists", holds)
  proved require kept
}

inline fn verdicts_stand(before: State, after: State, edit tx: saved_state.Tx) {
  holds = after.violations.all_changes(before.violations, (key, was, _) => {
    was is none or before.dropped.has(key.0)
  })

  kept = tx.keeps_rule("a violation is never changed or withdrawn while its run exists", holds)
  proved require kept
}

inline fn pulls_stand(before: State, after: State, edit tx: saved_state.Tx) {
  holds = after.pulls.all_changes(before.pulls, (key, _, now) => {
    now is not none or after.dropped.has(key.0)
  })

  kept = tx.keeps_rule("a pull is never removed while its run exists", holds)
  proved require kept
}

// The rules above let a dropped run's rows go, so only a run that's gone may count as dropped.
inline fn drops_are_real(before: State, after: State, edit tx: saved_state.Tx) {
  holds = after.dropped.all_changes(before.dropped, (id, _, now) => {
    name = now else return true
    before.runs.get(name)?.id == id and not after.runs.has(name)
  })

  kept = tx.keeps_rule("a run counts as dropped only once it's gone", holds)
  proved require kept
}

// Whether these are the same runs, clients and pulls as `earlier` had, with nothing taken back.
pub spec fn State.extends(self, earlier: State) -> Bool {
  @runs_created == earlier.runs_created
    and identical(@dropped, earlier.dropped)
    and identical(@pulls, earlier.pulls)
    and (every key: (RunId, Name) {
      if earlier.clients.row(key) is some(was) {
        @clients.row(key) is some(now) and now.follows(was)
      } else {
        @clients.row(key) is none
      }
    })
    and (every key: (RunId, OperationId) {
      if earlier.writes.row(key) is some(write) { identical(@writes.row(key), some(write)) }
    })
    and (every key: (RunId, Size) {
      if earlier.violations.row(key) is some(found) { identical(@violations.row(key), some(found)) }
    })
}
