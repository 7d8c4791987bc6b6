// What a run gives back: the recorded events, beside the truth.

import ./checker { CheckResult }
import ./ledger { Crossing, Miss, Outcome }
import ./recorder { Event, Recorder, Truth }
import ./setup { Picoseconds }
import ./source { Pulse }

pub data Report {
  // What the recorder kept, in order of time.
  events: List<Event>,
  // Each particle that crossed all of the required panels, in order of time.
  crossings: List<Crossing>,
  counts: Counts,
  // The singles of each panel.
  panels: List<PanelCounts>,
  // What each of the setup's checks found, in the order given.
  checks: List<CheckResult>,
  // How long the run took, for turning its counts into rates. If it reached `max_events`, that's
  // the last event's time, but from 0 to the duration. Otherwise it's the duration.
  elapsed: Picoseconds,
}

pub data Counts {
  // Events that one particle made.
  real: Size,
  // All of the other events.
  accidents: Size,
  // Triggers of either kind that came while the recorder was busy.
  ignored_triggers: Size,
  // Crossings that weren't recorded.
  missed: MissCounts,
  // Triggers that found the recorder free, but came after it had `max_events` events.
  surplus_triggers: Size,
}

// How many crossings were missed for each reason.
pub data MissCounts {
  no_pulse: Size,
  out_of_window: Size,
  piled_up: Size,
  preempted: Size,
  recorder_busy: Size,
  recorder_full: Size,
}

pub data PanelCounts {
  // Every pulse that reached the electronics, whatever made it.
  pulses: Size,
  // Those that didn't overlap an earlier one. This is what a scaler would show.
  firings: Size,
}

// Each crossing is in exactly one of the counts, and so is each event.
pub spec fn adds_up(report: Report) -> Bool {
  Counts { real, accidents, missed, .. } = report.counts
  misses = missed.no_pulse
    + missed.out_of_window
    + missed.piled_up
    + missed.preempted
    + missed.recorder_busy
    + missed.recorder_full
  real + misses == report.crossings.size and real + accidents == report.events.size
}

// Each count is of the events or the crossings that its name says.
pub spec fn tallies(report: Report) -> Bool {
  Counts { real, accidents, missed, .. } = report.counts
  real == report.events.count(event => event.truth is :real(_))
    and accidents == report.events.count(event => event.truth is :accident)
    and every reason: Miss {
      count_for(missed, reason)
        == report.crossings.count(crossing => crossing.outcome == :missed(reason))
    }
}

spec fn count_for(missed: MissCounts, reason: Miss) -> Int {
  match reason {
    :no_pulse => missed.no_pulse
    :out_of_window => missed.out_of_window
    :piled_up => missed.piled_up
    :preempted => missed.preempted
    :recorder_busy => missed.recorder_busy
    :recorder_full => missed.recorder_full
  }
}

// The real events and the recorded crossings pair off.
pub spec fn agree(events: [Event], outcomes: [Outcome?]) -> Bool {
  (every index, event in events {
    if event.truth is :real(crossing) {
      crossing < outcomes.size and outcomes[crossing] == Outcome.recorded(index)
    }
  })
    and (every index, outcome in outcomes {
      if outcome is some(:recorded(event)) {
        event < events.size and events[event].truth == :real(index)
      }
    })
}

pub spec fn outcomes_of(crossings: [Crossing]) -> [Outcome?] {
  crossings.map(crossing => some(crossing.outcome))
}

// If the firings are called real, that particle fired every required panel.
pub spec fn is_truthful(truth: Truth, firings: [Pulse], required: [Int]) -> Bool {
  :real(crossing) = truth else return true
  every panel in required {
    any firing in firings {
      firing.panel == panel and firing.origin == :crossing(crossing)
    }
  }
}

// If one of the firings' particles fired every required panel, they're called real, and its own.
pub spec fn gives_credit(truth: Truth, firings: [Pulse], required: [Int]) -> Bool {
  every firing in firings {
    if firing.origin is :crossing(crossing) and is_truthful(:real(crossing), firings, required) {
      truth == :real(crossing)
    }
  }
}

pub fn Counts.of(recorder: Recorder, crossings: [Crossing]) -> Counts {
  Counts {
    real: recorder.events.count(event => event.truth is :real(_)),
    accidents: recorder.events.count(event => event.truth is :accident),
    ignored_triggers: recorder.ignored_triggers,
    missed: MissCounts {
      no_pulse: count_missed(crossings, :no_pulse),
      out_of_window: count_missed(crossings, :out_of_window),
      piled_up: count_missed(crossings, :piled_up),
      preempted: count_missed(crossings, :preempted),
      recorder_busy: count_missed(crossings, :recorder_busy),
      recorder_full: count_missed(crossings, :recorder_full),
    },
    surplus_triggers: recorder.surplus_triggers,
  }
}

fn count_missed(crossings: [Crossing], reason: Miss) -> Size {
  crossings.count(crossing => crossing.outcome == :missed(reason))
}
