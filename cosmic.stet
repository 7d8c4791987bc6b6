// Sends simulated cosmic particles through stacked detector panels.

import ./bench { Bench }
import ./checker { has_totals }
import ./coincidence { meets_rule }
import ./expected {
  History, are_results_of, has_singles, limit_reached_at, misses_nothing, records_all,
  required_firings, triggers_of,
}
import ./order { is_in_order }
import ./recorder { are_apart }
import ./report { Counts, Report, adds_up, agree, gives_credit, is_truthful, outcomes_of, tallies }
import ./setup { Setup, Problem, makes_sense }
import ./sky { Track }
import ./source {
  Source, crosses_all, delivered_pulses, drawn_crossings, is_cut_at, is_listed_by, pulse_times,
}

// Runs the bench for the setup's duration or until it has `max_events` events, and then until the
// last pulse has arrived.
export fn run(setup: Setup) -> Report fails Problem {
  // A setup is refused if it's outside the limits, and for no other reason.
  claim succeeds == makes_sense(setup)

  // An event is recorded only when the required panels fire within the window.
  claim if succeeds {
    every event in result.events { meets_rule(event.firings, event.time, setup.rule) }
  }

  // An event is recorded only when the recorder is free.
  claim if succeeds { are_apart(result.events, setup.dead_time) }

  // No trigger is lost or made up. Each is an event, unless it comes in an event's dead time or
  // after the first `max_events` events.
  claim if succeeds {
    triggers = triggers_of(required_firings(delivered_pulses(), setup), setup.rule)
    Counts { ignored_triggers, surplus_triggers, .. } = result.counts
    records_all(result.events, ignored_triggers, surplus_triggers, triggers, setup)
  }

  // Until the limit is reached, no coincidence goes by without an event, at most a window and a
  // dead time before it.
  claim if succeeds {
    firings = required_firings(delivered_pulses(), setup)
    misses_nothing(result.events, firings, setup)
  }

  // Each panel's singles count all of its pulses, and those of them that fired it.
  claim if succeeds { has_singles(result.panels, delivered_pulses(), setup.panels) }

  // Every particle that crosses the required panels is listed, once, and no other is. A run that
  // reaches its limit may leave out the last that were drawn, if they come after its last event.
  claim if succeeds {
    listed = result.crossings.map(crossing => crossing.track)
    drawn = drawn_crossings(setup.panels, setup.rule.required)
    match limit_reached_at(result.events, setup) {
      some(time) => is_cut_at(listed, drawn, time)
      none => identical(listed, drawn)
    }
  }

  // A crossing that's left out has no part in the results, since none of its pulses arrived.
  claim if succeeds {
    every pulse in delivered_pulses() {
      pulse.origin is not :crossing(index) or index < result.crossings.size
    }
  }

  // A run never has more events than its limit, and is only stopped early if it has that many.
  claim if succeeds and setup.max_events is some(limit) { result.events.size <= limit }
  claim if succeeds {
    Source.stop.calls.size == if setup.max_events == result.events.size { 1 } else { 0 }
  }

  // It took until the event that reached the limit, or else for its duration, and never longer.
  claim if succeeds {
    result.elapsed == match limit_reached_at(result.events, setup) {
      some(time) => min(max(time, 0), setup.duration)
      none => setup.duration
    }
  }

  // The tracks and pulses above come from one source, which has this setup and is read to its end.
  claim if succeeds { Source.new.calls.size == 1 and Source.new(setup) called }
  claim if succeeds {
    last Source.next returned none and is_in_order(pulse_times(delivered_pulses()))
  }

  // A real event and its particle name each other, so neither is counted twice.
  claim if succeeds { agree(result.events, outcomes_of(result.crossings)) }

  // Each crossing is counted once, as recorded or under one reason for a miss.
  claim if succeeds { adds_up(result) and tallies(result) }

  // Noise and other particles are never passed off as a crossing.
  claim if succeeds {
    every event in result.events { is_truthful(event.truth, event.firings, setup.rule.required) }
  }

  // Nor is a particle's own trigger passed off as an accident.
  claim if succeeds {
    every event in result.events {
      gives_credit(event.truth, event.firings, setup.rule.required)
    }
  }

  // For each check, each event has one reading and one verdict. The reading is the panel's first
  // firing in the gate, and the verdict is `seen` exactly when its own particle fired it there.
  claim if succeeds {
    tracks = result.crossings.map(crossing => crossing.track)
    pulses = delivered_pulses()
    history = History { panels: setup.panels, tracks, pulses, events: result.events }
    are_results_of(result.checks, setup.checks, history)
  }

  // Each check's totals match its verdicts and readings.
  claim if succeeds { result.checks.all(each => has_totals(each)) }

  setup.validate()

  var bench = Bench.new(setup)
  var source = Source.new(setup), is_stopped = false

  // The source's panels have no pulse widths, but the same tracks cross them.
  spec panels = source.panels
  prove every track: Track {
    crosses_all(track, panels, setup.rule.required)
      == crosses_all(track, setup.panels, setup.rule.required)
  }

  // The invariants carry the claims above from one arrival to the next. None of them runs.
  while source.next() is some(arrival) {
    // The source and the bench keep to this setup.
    invariant identical(source.panels, panels) and source.required == setup.rule.required
    invariant identical(bench.setup, setup) and bench.duration == setup.duration

    // The bench has had every pulse so far, in order, and none that's still to come is earlier.
    invariant bench.pulses == delivered_pulses() and is_in_order(pulse_times(bench.pulses))
    invariant every pulse in bench.pulses { source.is_past(pulse.time) }

    // So its events, singles and checks are those that expected.stet defines.
    invariant bench.is_up_to_date() and bench.is_checker_up_to_date()

    // The source is stopped once, when the recorder fills.
    invariant is_stopped == bench.recorder.is_full() and (source.is_stopped() or not is_stopped)
    invariant Source.stop.calls.size == if is_stopped { 1 } else { 0 }

    // The ledger has every crossing that was drawn, apart from any that the stop took back.
    invariant match bench.recorder.filled_at() {
      some(time) =>
        is_cut_at(bench.ledger.tracks, drawn_crossings(panels, setup.rule.required), time)
      none => identical(bench.ledger.tracks, drawn_crossings(panels, setup.rule.required))
    }

    // A pulse's crossing is in the ledger, whether it's on its way or has arrived. If it has
    // arrived, that crossing is too early for a stop to take back.
    invariant source.has_crossings(bench.ledger.tracks)
    invariant bench.pulses.all(
      pulse => is_listed_by(pulse, bench.ledger.tracks, source.latest_cause)
    )

    bench.receive(arrival)
    if bench.recorder.filled_at() is some(time) and not is_stopped {
      bench.forget_after(source.stop(time))
      is_stopped = true
    }
  }

  proof expected.nothing_is_missed(bench.recorder.events, bench.pulses, setup)
  bench.finish()
}
