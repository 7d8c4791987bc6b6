// Carries out a setup's checks. It only watches, so nothing else on the bench depends on it.

part proofs/checker

import ./expected { History, are_results_of, firings_of, is_result_of, reading_for, verdict_for }
import ./gates { Gates, first_in_gate }
import ./ledger { Ledger, Outcome }
import ./order { is_in_order }
import ./recorder { Event, event_times }
import ./report { agree }
import ./setup { Check, Panel, Setup, makes_sense }
import ./sky { Track }
import ./source { Pulse }
import ./witness { OwnPulse, Witness, are_filed }

// Why an event's particle did or didn't fire a checked panel in its gate. It's the first that fits.
pub type Verdict =
  // The event is an accident, so it has no particle.
  | accident
  // The particle didn't cross the panel.
  | went_past
  // It crossed, and made no pulse there.
  | no_pulse
  // Its own pulse arrived outside the gate. An afterpulse isn't its own.
  | out_of_gate
  // That pulse overlapped an earlier one, so it didn't fire the panel.
  | piled_up
  // That pulse fired the panel.
  | seen

// What a check found. Its lists have an entry for each event, in the same order.
pub data CheckResult {
  // What a real bench would see: the panel's first firing in the gate, if it fired.
  readings: List<Pulse?>,
  // The truth.
  verdicts: List<Verdict>,
  totals: CheckTotals,
}

pub data CheckTotals {
  // How many events have each verdict.
  accident: Size,
  went_past: Size,
  no_pulse: Size,
  out_of_gate: Size,
  piled_up: Size,
  seen: Size,
  // Events that have a reading.
  fired: Size,
  // Those of them that aren't `seen`.
  by_chance: Size,
}

// Each total is of the events that its name says, and each event is in one verdict's total.
pub spec fn has_totals(result: CheckResult) -> Bool {
  CheckResult { readings, verdicts, totals } = result
  readings.size == verdicts.size
    and (every verdict: Verdict {
      total_for(totals, verdict) == verdicts.count(each => each == verdict)
    })
    and totals.accident
        + totals.went_past
        + totals.no_pulse
        + totals.out_of_gate
        + totals.piled_up
        + totals.seen
      == verdicts.size
    and totals.fired == readings.count(reading => reading is not none)
    and totals.by_chance == range_list(0, readings.size)
      .count(index => readings[index] is not none and verdicts[index] != :seen)
}

spec fn have_totals(results: [CheckResult]) -> Bool { results.all(each => has_totals(each)) }

spec fn total_for(totals: CheckTotals, verdict: Verdict) -> Int {
  match verdict {
    :accident => totals.accident
    :went_past => totals.went_past
    :no_pulse => totals.no_pulse
    :out_of_gate => totals.out_of_gate
    :piled_up => totals.piled_up
    :seen => totals.seen
  }
}

// What's kept for a panel that has checks.
type Watch { panel: Panel, gates: Gates, witness: Witness }

pub type Checker {
  checks: List<Check>,
  // This is none for a panel that has no checks.
  watches: List<Box<Watch>?>,
}

pub fn Checker.new(setup: Setup) -> Checker {
  claim if makes_sense(setup) { result.has_seen(setup, [], [], []) }

  watches = List.filled_by(setup.panels.size, index => {
    checks = setup.checks.filter(check => check.panel == index)
    if checks.is_empty() { return none }
    watch = Watch { panel: setup.panels[index], gates: Gates.new(checks), witness: Witness.new() }
    some(Box.of(watch))
  })

  Checker { checks: setup.checks, watches }
}

// Takes the next pulse of a panel that isn't required, and whether it fired the panel.
pub fn Checker.add(
  edit self,
  pulse: Pulse,
  fires: Bool,
  events: [Event],
  outcomes: [Outcome?],
  setup: ProofOnly<Setup>,
  earlier: ProofOnly<List<Pulse>>,
) {
  claim if (old self).has_seen(setup, earlier, event_times(events), outcomes)
      and follows(pulse, fires, earlier, setup.panels) {
    @has_seen(setup, earlier + [pulse], event_times(events), outcomes)
  }

  if edit @watches[pulse.panel] is some(watch) { watch.add(pulse, fires, events, outcomes) }
}

fn Watch.add(edit self, pulse: Pulse, fires: Bool, events: [Event], outcomes: [Outcome?]) {
  claim identical(@panel, old @panel) and @gates.checks() == (old @gates).checks()
  claim every pulses: [Pulse], firings: [Pulse] {
    if (old self).has_seen(pulse.panel, pulses, firings, event_times(events), outcomes)
        and firings.all(each => each.time <= pulse.time) {
      @has_seen(
        pulse.panel,
        pulses + [pulse],
        firings + if fires { [pulse] } else { [] },
        event_times(events),
        outcomes,
      )
    }
  }

  if fires { @gates.add(pulse, events) }
  if pulse.origin is :crossing(crossing) {
    @witness.add(OwnPulse { crossing, time: pulse.time, fires }, outcomes)
  }
}

// Call this once every pulse has arrived.
pub fn Checker.finish(
  take self,
  events: [Event],
  ledger: Ledger,
  setup: ProofOnly<Setup>,
  pulses: ProofOnly<List<Pulse>>,
) -> List<CheckResult> {
  spec history = History { panels: setup.panels, tracks: ledger.tracks, pulses, events }
  spec is_ready = (old self).has_seen(setup, pulses, event_times(events), ledger.outcomes)
    and is_closed(events, ledger.outcomes)

  claim have_totals(result)
  claim if is_ready { are_results_of(result, setup.checks, history) }

  // A panel's checks share one watch, so the results come a panel at a time.
  Checker { checks, watches } = take self
  var by_panel = List<List<CheckResult>>()
  for panel, watch in take watches {
    invariant if is_ready { are_results_by_panel(by_panel, checks, history) }

    by_panel.push(match take watch {
      some(boxed) => boxed.value.finish(events, ledger, proof_only(panel), setup, pulses)
      none => []
    })
  }

  in_order_of(checks, by_panel, proof_only(history))
}

// Merges the panels' results, which are each in the order of that panel's checks.
//
// A result has an entry for each event, so it's moved and not copied. A list only gives up its last
// item cheaply, so this goes from the last check to the first, and then turns the results around.
fn in_order_of(
  checks: [Check],
  take by_panel: List<List<CheckResult>>,
  history: ProofOnly<History>,
) -> List<CheckResult> {
  spec had_totals = (old by_panel).all(found => have_totals(found))
  spec were_right = are_results_by_panel(old by_panel, checks, history)

  claim if had_totals { have_totals(result) }
  claim if were_right { are_results_of(result, checks, history) }

  var results = List<CheckResult>()
  for at, check in reverse checks {
    invariant if had_totals {
      by_panel.all(found => have_totals(found)) and have_totals(results)
    }

    invariant if were_right { are_results_by_panel(by_panel, checks[..at], history) }
    invariant if were_right { are_results_of(results.reversed(), checks[at..], history) }

    results.push(by_panel[check.panel].pop() else panic("each check has a result"))
  }

  results.reverse()
  results
}

// Returns the results of this panel's checks, in their order.
fn Watch.finish(
  take self,
  events: [Event],
  ledger: Ledger,
  panel: ProofOnly<Int>,
  setup: ProofOnly<Setup>,
  pulses: ProofOnly<List<Pulse>>,
) -> List<CheckResult> {
  spec history = History { panels: setup.panels, tracks: ledger.tracks, pulses, events }
  spec checks = (old self).gates.checks()
  spec is_ready =
    (old self).is_for(panel, setup) and (old self).has_ended(panel, history, ledger.outcomes)

  claim have_totals(result)
  claim if is_ready { are_results_of(result, checks, history) }

  own_pulses = @witness.finish(events.size, ledger.outcomes)
  all_series = @gates.finish(events)
  proof if is_ready {
    findings_are_right(old self, own_pulses, panel, history, ledger.outcomes)
  }

  var results = List<CheckResult>()
  for at, series in take all_series {
    invariant if is_ready { are_results_of(results, checks[..at], history) }

    verdicts = List.filled_by(events.size, index => {
      verdict_of(events[index], own_pulses[index], series.check, @panel, ledger.tracks)
    })

    totals = CheckTotals.of(series.readings, verdicts)
    results.push(CheckResult { readings: take series.readings, verdicts, totals })
  }

  results
}

fn verdict_of(
  event: Event,
  own: OwnPulse?,
  check: Check,
  panel: Panel,
  tracks: [Track],
) -> Verdict {
  :real(crossing) = event.truth else return :accident
  pulse = own else return if tracks[crossing].crosses(panel) { :no_pulse } else { :went_past }
  if not event.time + check.opens <= pulse.time <= event.time + check.closes { return :out_of_gate }
  if pulse.fires { :seen } else { :piled_up }
}

fn CheckTotals.of(readings: [Pulse?], verdicts: [Verdict]) -> CheckTotals {
  require readings.size == verdicts.size

  claim has_totals(CheckResult { readings, verdicts, totals: result })

  var by_chance: Size = 0
  for index, reading in readings {
    if reading is not none and verdicts[index] != :seen { by_chance += 1 }
  }

  CheckTotals {
    accident: verdicts.count(verdict => verdict == :accident),
    went_past: verdicts.count(verdict => verdict == :went_past),
    no_pulse: verdicts.count(verdict => verdict == :no_pulse),
    out_of_gate: verdicts.count(verdict => verdict == :out_of_gate),
    piled_up: verdicts.count(verdict => verdict == :piled_up),
    seen: verdicts.count(verdict => verdict == :seen),
    fired: readings.count(reading => reading is not none),
    by_chance,
  }
}
