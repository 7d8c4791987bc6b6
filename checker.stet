// Carries out a setup's checks. It only watches, so nothing else on the bench depends on it.

import hint
import ./gates { Gates }
import ./ledger { Ledger, Outcome }
import ./recorder { Event }
import ./setup { Check, Panel, Setup }
import ./sky { Track }
import ./source { Pulse }
import ./witness { OwnPulse, Witness }

// Why an event's particle did or didn't fire a checked panel in its gate. It's the first that fits.
pub type Verdict =
  // The event is an accident, so it has no particle.
  | accident
  // The particle didn't cross the panel.
  | went_past
  // It crossed, and made no pulse there.
  | no_pulse
  // Its own pulse arrived outside the gate. An afterpulse isn't its own.
  | out_of_gate
  // That pulse overlapped an earlier one, so it didn't fire the panel.
  | piled_up
  // That pulse fired the panel.
  | seen

// What a check found. Its lists have an entry for each event, in the same order.
pub data CheckResult {
  // What a real bench would see: the panel's first firing in the gate, if it fired.
  readings: List<Pulse?>,
  // The truth.
  verdicts: List<Verdict>,
  totals: CheckTotals,
}

pub data CheckTotals {
  // How many events have each verdict.
  accident: Size,
  went_past: Size,
  no_pulse: Size,
  out_of_gate: Size,
  piled_up: Size,
  seen: Size,
  // Events that have a reading.
  fired: Size,
  // Those of them that aren't `seen`.
  by_chance: Size,
}

// What's kept for a panel that has checks.
type Watch { panel: Panel, gates: Gates, witness: Witness }

pub type Checker {
  checks: List<Check>,
  // This is none for a panel that has no checks.
  watches: List<Box<Watch>?>,
}

pub fn Checker.new(setup: Setup) -> Checker {
  watches = List.filled_by(setup.panels.size, index => {
    checks = setup.checks.filter(check => check.panel == index)
    if checks.is_empty() { return none }
    watch = Watch { panel: setup.panels[index], gates: Gates.new(checks), witness: Witness.new() }
    some(Box.of(watch))
  })

  Checker { checks: setup.checks, watches }
}

// Takes the next pulse of a panel that isn't required, and whether it fired the panel.
pub fn Checker.add(edit self, pulse: Pulse, fires: Bool, events: [Event], outcomes: [Outcome?]) {
  if edit @watches[pulse.panel] is some(watch) { watch.add(pulse, fires, events, outcomes) }
}

fn Watch.add(edit self, pulse: Pulse, fires: Bool, events: [Event], outcomes: [Outcome?]) {
  hint.no_inline()  // In the bench's loop, this would slow a run that has no checks.

  if fires { @gates.add(pulse, events) }
  if pulse.origin is :crossing(crossing) {
    @witness.add(OwnPulse { crossing, time: pulse.time, fires }, outcomes)
  }
}

// Call this once every pulse has arrived.
pub fn Checker.finish(take self, events: [Event], ledger: Ledger) -> List<CheckResult> {
  var by_panel = List<List<CheckResult>>()
  for watch in take @watches {
    by_panel.push(if take watch is some(boxed) { boxed.value.finish(events, ledger) } else { [] })
  }

  // Each panel's results are in the order of its checks.
  var results = List<CheckResult>()
  for check in reverse @checks {
    results.push(by_panel[check.panel].pop() else panic("each check has a result"))
  }

  results.reverse()
  results
}

fn Watch.finish(take self, events: [Event], ledger: Ledger) -> List<CheckResult> {
  own_pulses = @witness.finish(events.size, ledger.outcomes)
  var results = List<CheckResult>()
  for series in take @gates.finish(events) {
    verdicts = List.filled_by(events.size, index => {
      verdict_of(events[index], own_pulses[index], series.check, @panel, ledger.tracks)
    })

    totals = CheckTotals.of(series.readings, verdicts)
    results.push(CheckResult { readings: take series.readings, verdicts, totals })
  }

  results
}

fn verdict_of(
  event: Event,
  own: OwnPulse?,
  check: Check,
  panel: Panel,
  tracks: [Track],
) -> Verdict {
  :real(crossing) = event.truth else return :accident
  pulse = own else return if tracks[crossing].crosses(panel) { :no_pulse } else { :went_past }
  if not event.time + check.opens <= pulse.time <= event.time + check.closes { return :out_of_gate }
  if pulse.fires { :seen } else { :piled_up }
}

fn CheckTotals.of(readings: [Pulse?], verdicts: [Verdict]) -> CheckTotals {
  var by_chance: Size = 0
  for index, reading in readings {
    if reading is not none and verdicts[index] != :seen { by_chance += 1 }
  }

  CheckTotals {
    accident: verdicts.count(verdict => verdict == :accident),
    went_past: verdicts.count(verdict => verdict == :went_past),
    no_pulse: verdicts.count(verdict => verdict == :no_pulse),
    out_of_gate: verdicts.count(verdict => verdict == :out_of_gate),
    piled_up: verdicts.count(verdict => verdict == :piled_up),
    seen: verdicts.count(verdict => verdict == :seen),
    fired: readings.count(reading => reading is not none),
    by_chance,
  }
}
