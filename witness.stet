// Notes what became of each recorded particle's own pulse in one panel outside the rule.
//
// That pulse may come long before or after its event, whatever the gates are.

import ./ledger { Outcome }
import ./setup { Picoseconds }

// A crossing's pulse in this panel, and whether it fired the panel.
pub data OwnPulse { crossing: Size, time: Picoseconds, fires: Bool }

pub type Witness {
  // The pulses since the first whose particle is neither recorded nor missed yet.
  waiting: Deque<OwnPulse> = Deque(),
  // The pulse of each event's particle. It ends at the last event that has one.
  by_event: List<OwnPulse?> = [],
}

pub fn Witness.new() -> Witness { Witness {} }

// Takes the next pulse, and the ledger's outcomes so far.
pub fn Witness.add(edit self, pulse: OwnPulse, outcomes: [Outcome?]) {
  @waiting.push_back(pulse)
  @catch_up(outcomes)
}

// Files the waiting pulses of recorded particles under their events, and forgets missed ones'.
fn Witness.catch_up(edit self, outcomes: [Outcome?]) {
  while @waiting.first() is some(oldest) and outcomes[oldest.crossing] is some(outcome) {
    if outcome is :recorded(event) {
      @by_event.grow_to(event + 1, none)
      if @by_event[event] is not none { panic("a particle makes at most one pulse in a panel") }
      @by_event[event] = oldest
    }

    @waiting.pop_front()
  }
}

// Call this once every particle has its outcome. Returns the pulse of each event's particle.
pub fn Witness.finish(take self, event_count: Size, outcomes: [Outcome?]) -> List<OwnPulse?> {
  @catch_up(outcomes)
  @by_event.grow_to(event_count, none)
  @by_event
}
