// Whole runs with checks, whose totals are known exactly.

import ../checker { CheckTotals }
import ../cosmic { run }
import ../report { Report }
import ../setup { Check, Panel, Picoseconds, Rule, Setup }
import ../setup { nanosecond, microsecond, millisecond, second }
import ./helpers { hour, square, stack, with_middle, with_trusted }

const zero = CheckTotals {
  accident: 0,
  went_past: 0,
  no_pulse: 0,
  out_of_gate: 0,
  piled_up: 0,
  seen: 0,
  fired: 0,
  by_chance: 0,
}

const all_seen = CheckTotals { ..zero, seen: 1700, fired: 1700 }
const all_outside = CheckTotals { ..zero, out_of_gate: 1700 }

fn run_with(setup: Setup, gates: [(Picoseconds, Picoseconds)]) -> Report {
  checks = gates.map(((opens, closes)) => Check { panel: 1, opens, closes })
  report = run(Setup { ..setup, checks })

  // Checks only watch.
  expect Report { ..report, checks: [] } == run(setup)
  report
}

fn totals_of(report: Report) -> List<CheckTotals> { report.checks.map(result => result.totals) }

test "one run scans a panel's delay" {
  report = run_with(with_middle(Panel { ..square, cable_delay: 50_000 }), [
    (50_000, 50_000),
    (-30_000, 30_000),
    (40_000, 49_999),
    (50_001, 60_000),
  ])

  expect totals_of(report) == [all_seen, all_outside, all_outside, all_outside]
  for index, event in report.events {
    expect report.checks[0].readings[index]?.time == event.time + 50_000
  }
}

test "a gate may be in the trigger's own picosecond, or before it" {
  cable_delay = each(0, microsecond)
  setup = with_trusted(Panel { ..square, cable_delay })
  expect totals_of(run_with(setup, [(-cable_delay, -cable_delay)])) == [all_seen]
}

test "particles that go past a small panel aren't held against it" {
  paddle = Panel { width: 0.3, length: 0.3 }
  small = Panel { z: 0.3, width: 0.2, length: 0.2, efficiency: 0.9 }
  setup = Setup { ..stack, panels: [Panel { ..paddle, z: 0.6 }, small, paddle], duration: hour }
  report = run_with(setup, [(-30_000, 30_000)])
  expect report.events.size == 6763
  expect totals_of(report)
    == [CheckTotals { ..zero, went_past: 1550, no_pulse: 489, seen: 4724, fired: 4724 }]
}

test "noise hides a particle's pulse, and fires the panel by chance" {
  report = run_with(
    with_middle(Panel { ..square, noise_rate: 10_000.0, pulse_width: 100 * microsecond }),
    [(-50 * microsecond, 50 * microsecond), (1000 * microsecond, 1100 * microsecond)],
  )

  expect totals_of(report) == [
    CheckTotals { ..zero, seen: 644, piled_up: 1056, fired: 926, by_chance: 282 },
    CheckTotals { ..all_outside, fired: 636, by_chance: 636 },
  ]
}

test "an afterpulse isn't the particle's own pulse" {
  echoing = Panel { ..square, afterpulse_chance: 1.0, afterpulse_delay: microsecond }
  report = run_with(with_middle(echoing), [(1, 100 * microsecond)])
  expect totals_of(report) == [CheckTotals { ..all_outside, fired: 1700, by_chance: 1700 }]
  expect report.checks[0].readings.all(reading => reading?.origin == :afterpulse)
}

test "neither the dead time nor the end of the run closes a gate early" {
  slow = with_middle(Panel { ..square, cable_delay: 20 * second })
  setup = Setup { ..slow, dead_time: 100 * millisecond }
  report = run_with(setup, [(20 * second, 20 * second), (0, hour), (-hour, hour)])
  expect report.events.size == 95
  expect totals_of(report) == List.filled(3, CheckTotals { ..zero, seen: 95, fired: 95 })

  first = report.checks[0].readings[0]
  expect first?.origin == :crossing(0) and report.checks[1].readings == List.filled(95, first)
}

test "an accident's readings are all by chance" {
  noisy = Panel { ..square, noise_rate: 10_000.0 }
  rule = Rule { ..stack.rule, window: microsecond }
  setup = Setup { ..stack, panels: [noisy, noisy, noisy], rule, flux: 0.0 }
  expect totals_of(run_with(setup, [(-50 * microsecond, 50 * microsecond)]))
    == [CheckTotals { ..zero, accident: 1979, fired: 1227, by_chance: 1227 }]
}

test "a pulse that's an hour from its event is out of the gate, and not missing" {
  far = Panel { ..square, cable_delay: hour }
  setup = each(with_middle(far), with_trusted(far))
  expect totals_of(run_with(setup, [(-30 * nanosecond, 30 * nanosecond)])) == [all_outside]
}

test "a panel that never fires, or a run with no events, still has its totals" {
  blind = with_middle(Panel { ..square, efficiency: 0.0 })
  expect totals_of(run_with(blind, [(-hour, hour)])) == [CheckTotals { ..zero, no_pulse: 1700 }]
  expect totals_of(run_with(Setup { ..stack, duration: 0 }, [(0, 0)])) == [zero]
}

test "the longest run works with the longest delays and gates" {
  panel = Panel {
    ..square,
    noise_rate: 1e-4,
    cable_delay: hour,
    jitter: hour,
    afterpulse_chance: 1.0,
    afterpulse_delay: hour,
  }

  rule = Rule { required: [0], window: hour }
  setup = Setup { panels: [panel, panel], rule, flux: 1e-4, duration: 2400 * hour }
  report = run_with(setup, [(-hour, hour), (hour, hour), (-hour, -hour)])
  totals = report.checks[0].totals
  expect totals.seen > 0 and totals.seen + totals.out_of_gate == report.counts.real
}

test "results are in the order of the checks, however those mix their panels" {
  checks = [(3, 20), (1, 20), (3, 10), (1, 10), (3, 20)].map(((panel, delay)) => {
    Check { panel, opens: delay * nanosecond, closes: delay * nanosecond }
  })

  panels = [0, 10, 0, 20].map(delay => Panel { ..square, cable_delay: delay * nanosecond })
  report = run(Setup { ..stack, panels, checks })
  seen = CheckTotals { ..zero, seen: 1752, fired: 1752 }
  outside = CheckTotals { ..zero, out_of_gate: 1752 }
  expect report.events.size == 1752
  expect totals_of(report) == [seen, outside, outside, seen, seen]
}
