// Notes what became of each recorded particle's own pulse in one panel outside the rule.
//
// That pulse may come long before or after its event, whatever the gates are.

import ./ledger { Outcome }
import ./setup { Picoseconds }

// A crossing's pulse in this panel, and whether it fired the panel.
pub data OwnPulse { crossing: Size, time: Picoseconds, fires: Bool }

pub type Witness {
  // The pulses since the first whose particle is neither recorded nor missed yet.
  waiting: Deque<OwnPulse> = Deque(),
  // The pulse of each event's particle. It ends at the last event that has one.
  by_event: List<OwnPulse?> = [],
  // The pulses that are no longer waiting.
  settled: ProofOnly<List<OwnPulse>> = proof_only([]),
}

// Every pulse that it has been given.
pub spec fn Witness.pulses(self) -> [OwnPulse] { @settled + @waiting.items() }

pub spec fn Witness.has_seen(self, outcomes: [Outcome?]) -> Bool {
  are_filed(@by_event, @settled, outcomes)
}

// Each of the pulses' particles has its outcome, and each event has just its own particle's pulse.
pub spec fn are_filed(by_event: [OwnPulse?], pulses: [OwnPulse], outcomes: [Outcome?]) -> Bool {
  (every pulse in pulses {
    outcomes.get(pulse.crossing) is some(some(outcome))
      and (outcome is not :recorded(event) or (event < by_event.size and by_event[event] == pulse))
  })
    and (every event, filed in by_event {
      if filed is some(pulse) {
        pulses.has(pulse)
          and outcomes.get(pulse.crossing) is some(some(:recorded(index)))
          and index == event
      }
    })
}

pub fn Witness.new() -> Witness { Witness {} }

// Takes the next pulse, and the ledger's outcomes so far.
pub fn Witness.add(edit self, pulse: OwnPulse, outcomes: [Outcome?]) {
  claim @pulses() == (old self).pulses() + [pulse]
  claim if (old self).has_seen(outcomes) { @has_seen(outcomes) }

  @waiting.push_back(pulse)
  @catch_up(outcomes)
}

// Files the waiting pulses of recorded particles under their events, and forgets missed ones'.
fn Witness.catch_up(edit self, outcomes: [Outcome?]) {
  claim @pulses() == (old self).pulses()
  claim if (old self).has_seen(outcomes) { @has_seen(outcomes) }
  claim if outcomes.all(outcome => outcome is not none) { @waiting.is_empty() }

  while @waiting.first() is some(oldest) and outcomes[oldest.crossing] is some(outcome) {
    if outcome is :recorded(event) {
      @by_event.grow_to(event + 1, none)
      if @by_event[event] is not none { panic("a particle makes at most one pulse in a panel") }
      @by_event[event] = oldest
    }

    @settled = proof_only(@settled + [oldest])
    @waiting.pop_front()
  }
}

// Call this once every particle has its outcome. Returns the pulse of each event's particle.
pub fn Witness.finish(take self, event_count: Size, outcomes: [Outcome?]) -> List<OwnPulse?> {
  claim result.size >= event_count
  claim if (old self).has_seen(outcomes) and outcomes.all(outcome => outcome is not none) {
    are_filed(result, (old self).pulses(), outcomes)
  }

  @catch_up(outcomes)
  @by_event.grow_to(event_count, none)
  @by_event
}
