// What a run gives back: the recorded events, beside the truth.

import ./ledger { Crossing, Miss }
import ./recorder { Event }

pub data Report {
  // What the recorder kept, in order of time.
  events: List<Event>,
  // Each particle that crossed all of the required panels, in order of time.
  crossings: List<Crossing>,
  counts: Counts,
  // The singles of each panel.
  panels: List<PanelCounts>,
}

pub data Counts {
  // Events that one particle made.
  real: Size,
  // All of the other events.
  accidents: Size,
  // Triggers of either kind that came while the recorder was busy.
  ignored_triggers: Size,
  // Crossings that weren't recorded.
  missed: MissCounts,
}

// How many crossings were missed for each reason.
pub data MissCounts {
  no_pulse: Size,
  out_of_window: Size,
  piled_up: Size,
  preempted: Size,
  recorder_busy: Size,
}

pub data PanelCounts {
  // Every pulse that reached the electronics, whatever made it.
  pulses: Size,
  // Those that didn't overlap an earlier one. This is what a scaler would show.
  firings: Size,
}

pub fn Counts.of(events: [Event], crossings: [Crossing], ignored_triggers: Size) -> Counts {
  Counts {
    real: events.count(event => event.truth is :real(_)),
    accidents: events.count(event => event.truth is :accident),
    ignored_triggers,
    missed: MissCounts {
      no_pulse: count_missed(crossings, :no_pulse),
      out_of_window: count_missed(crossings, :out_of_window),
      piled_up: count_missed(crossings, :piled_up),
      preempted: count_missed(crossings, :preempted),
      recorder_busy: count_missed(crossings, :recorder_busy),
    },
  }
}

fn count_missed(crossings: [Crossing], reason: Miss) -> Size {
  crossings.count(crossing => crossing.outcome == :missed(reason))
}
