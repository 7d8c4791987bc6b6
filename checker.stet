// Carries out a setup's checks. It only watches, so nothing else on the bench depends on it.

import ./gates { Gates }
import ./recorder { Event }
import ./setup { Check, Setup }
import ./source { Pulse }

// What a check found. Its lists have an entry for each event, in the same order.
pub data CheckResult {
  // What a real bench would see: the panel's first firing in the gate, if it fired.
  readings: List<Pulse?>,
}

pub type Checker {
  checks: List<Check>,
  // This is none for a panel that has no checks.
  gates: List<Box<Gates>?>,
}

pub fn Checker.new(setup: Setup) -> Checker {
  gates = List.filled_by(setup.panels.size, panel => {
    checks = setup.checks.filter(check => check.panel == panel)
    if checks.is_empty() { none } else { some(Box.of(Gates.new(checks))) }
  })

  Checker { checks: setup.checks, gates }
}

// Takes the next pulse of a panel that isn't required, and whether it fired the panel.
pub fn Checker.watch(edit self, pulse: Pulse, fires: Bool, events: [Event]) {
  edit gates = @gates[pulse.panel] else return
  if fires { gates.add(pulse, events) }
}

// Call this once every pulse has arrived.
pub fn Checker.finish(take self, events: [Event]) -> List<CheckResult> {
  var by_panel = List<List<List<Pulse?>>>()
  for gates in take @gates {
    by_panel.push(if take gates is some(some_gates) { some_gates.value.finish(events) } else { [] })
  }

  var results = List<CheckResult>()
  for check in reverse @checks {
    readings = by_panel[check.panel].pop() else panic("each check has its gates")
    results.push(CheckResult { readings })
  }

  results.reverse()
  results
}
