// Whole runs, compared with formulas that don't come from the library.

import math { pi }
import ./report { MissCounts, PanelCounts }
import ./setup { Panel, Rule, nanosecond, microsecond, millisecond, second }
import ./tests/helpers { hour, is_about, square }

// Two perfect squares in the same place, which 10,000 particles cross.
const pair = Setup {
  panels: [square, square],
  rule: Rule { required: [0, 1], window: 50 * nanosecond },
  flux: 100.0,
  duration: 100 * second,
}

// Returns 12 by 12 points that are spread evenly over a panel.
fn grid(panel: Panel) -> List<(F64, F64)> {
  List.filled_by(144, i => {
    x = panel.x + panel.width * ((F64(i / 12) + 0.5) / 12.0 - 0.5)
    y = panel.y + panel.length * ((F64(i % 12) + 0.5) / 12.0 - 0.5)
    (x, y)
  })
}

// Integrates the sky's intensity over every pair of points on two panels.
fn telescope_rate(top: Panel, bottom: Panel, flux: F64) -> F64 {
  height = top.z - bottom.z
  var sum = 0.0
  for (x, y) in grid(top) {
    for (other_x, other_y) in grid(bottom) {
      distance = (x - other_x).hypot(y - other_y).hypot(height)
      sum += (height / distance).powi(4) / distance.powi(2)
    }
  }

  vertical_intensity = flux * 2.0 / pi
  vertical_intensity * sum * top.width * top.length * bottom.width * bottom.length / 144.0.powi(2)
}

test "a telescope sees the rate that its shape predicts" {
  top = each(Panel { ..square, z: 0.5 }, Panel { x: 0.6, y: -0.2, z: 0.8, width: 2.0, length: 0.5 })
  report = run(Setup { ..pair, panels: [square, top], duration: 300 * second })
  expect is_about(report.crossings.size, 300.0 * telescope_rate(top, square, 100.0))
  expect report.counts.real == report.crossings.size and report.counts.accidents == 0
}

test "panels between two that are alike take nothing from their rate" {
  // They're so close that even very slanted tracks cross them all.
  top = Panel { ..square, z: 0.3 }
  panels = [top, Panel { ..square, z: 0.2 }, Panel { ..square, z: 0.1 }, square]
  outer = Setup { ..pair, panels, rule: Rule { ..pair.rule, required: [0, 3] } }
  required = each<List<Int>>([0, 1, 3], [3, 2, 1, 0])
  report = run(Setup { ..outer, rule: Rule { ..pair.rule, required } })
  expect is_about(report.crossings.size, 100.0 * telescope_rate(top, square, 100.0))
  expect report.crossings == run(outer).crossings
  expect report.counts.real == report.crossings.size and report.counts.accidents == 0
}

test "noise makes accidents at twice the window times the two rates" {
  panels = [Panel { ..square, noise_rate: 2000.0 }, Panel { ..square, noise_rate: 1000.0 }]
  rule = Rule { required: [0, 1], window: 5 * microsecond }
  report = run(Setup { panels, rule, flux: 0.0, duration: 50 * second })
  expect is_about(report.counts.accidents, 50.0 * 2.0 * 5e-6 * 2000.0 * 1000.0)
  expect report.counts.real == 0 and report.crossings.is_empty()
}

test "three panels make accidents at three times the window squared times their rates" {
  panels = [1000.0, 2000.0, 1500.0].map(noise_rate => Panel { ..square, noise_rate })
  rule = Rule { required: [0, 1, 2], window: 20 * microsecond }
  report = run(Setup { panels, rule, flux: 0.0, duration: 100 * second })
  expect is_about(report.counts.accidents, 100.0 * 3.0 * 20e-6.powi(2) * 1000.0 * 2000.0 * 1500.0)
}

test "a recorder keeps n / (1 + n * dead time) of n triggers a second" {
  counts = run(Setup { ..pair, dead_time: 30 * millisecond }).counts
  expect is_about(counts.real, 2500.0)
  expect is_about(counts.missed.recorder_busy, 7500.0)
  expect counts.ignored_triggers == counts.missed.recorder_busy
}

test "a panel fires on exp(-rate * width) of its pulses" {
  wide = Panel { ..square, noise_rate: 100.0, pulse_width: 5 * millisecond }
  report = run(Setup { ..pair, panels: [wide, square] })
  expect is_about(report.panels[0].pulses, 20_000.0)
  expect is_about(report.panels[0].firings, 20_000.0 * (-1.0).exp())
  expect is_about(report.counts.missed.piled_up, 10_000.0 * (1.0 - (-1.0).exp()))
}

test "efficiencies multiply" {
  panels = [Panel { ..square, efficiency: 0.9 }, Panel { ..square, efficiency: 0.5 }]
  counts = run(Setup { ..pair, panels }).counts
  expect is_about(counts.real, 4500.0) and is_about(counts.missed.no_pulse, 5500.0)
}

test "a cable that's longer than the window loses every particle" {
  with_cable = Setup { ..pair, panels: [square, Panel { ..square, cable_delay: 50_001 }] }
  report = run(with_cable)
  expect report.events.is_empty() and report.counts.missed.out_of_window == report.crossings.size

  wider = run(Setup { ..with_cable, rule: Rule { required: [0, 1], window: 50_001 } })
  expect wider.counts.real == report.crossings.size
}

test "a panel outside the rule reads its true efficiency, if its cable fits in the window" {
  window = each(50 * nanosecond, millisecond)
  excess = each(0, 1)
  new_panel = Panel { ..square, efficiency: 0.7, cable_delay: window + excess }
  report =
    run(Setup { ..pair, panels: [square, square, new_panel], rule: Rule { ..pair.rule, window } })
  seen = report.events.count(event => {
    event.other_firings.any(firing => firing.origin == event.firings[0].origin)
  })

  expect if excess == 0 { is_about(seen, 7000.0) } else { seen == 0 }
}

test "a seed repeats its run" {
  panel = Panel { ..square, noise_rate: 50.0, jitter: 20_000, afterpulse_chance: 0.1 }
  setup = Setup { ..pair, panels: [panel, panel], duration: second, seed: 7 }
  expect run(setup) == run(setup)
  expect run(setup) != run(Setup { ..setup, seed: 8 })
}

test "a run says how long it took, even if nothing happened" {
  duration = each(0, 1, second)
  expect run(Setup { ..pair, flux: each(0.0, 100.0), duration }).elapsed == duration
}

test "a bad setup is refused, and an empty run is empty" {
  expect run(Setup { ..pair, panels: [] }) fails :unknown_panel(0)
  expect run(Setup { ..pair, dead_time: -1 }) fails :bad_setting(:dead_time)
  expect run(Setup { ..pair, duration: 0 }).panels[0] == PanelCounts { pulses: 0, firings: 0 }
}

fn MissCounts.sum(self) -> Int {
  @no_pulse + @out_of_window + @piled_up + @preempted + @recorder_busy + @recorder_full
}

test "the longest run works with the largest bench and delays" {
  panel = Panel {
    width: 1000.0,
    length: 1000.0,
    noise_rate: 1e-4,
    cable_delay: hour,
    jitter: hour,
    pulse_width: hour,
    afterpulse_chance: 1.0,
    afterpulse_delay: hour,
  }

  report = run(Setup {
    panels: [Panel { ..panel, x: -1000.0, z: 1000.0 }, Panel { ..panel, z: -1000.0 }],
    rule: Rule { required: [0, 1], window: hour },
    dead_time: hour,
    flux: 1e-9,
    duration: 2400 * hour,
  })

  expect report.crossings.size > 0
  expect report.counts.real + report.counts.missed.sum() == report.crossings.size
}

type Level = Int where 0 <= it <= 3

// Each number is at the bottom of its range, just above it, at a usual value or at the top.
fn odd_panel(levels: [Level; 11]) -> Panel {
  positions = [-1000.0, 5e-324, 0.1, 1000.0]
  sizes = [5e-324, 1e-12, 1.0, 1000.0]
  chances = [0.0, 5e-324, 0.5, 1.0]
  delays = [0, 1, 10 * nanosecond, hour]
  Panel {
    x: positions[levels[0]],
    z: positions[levels[1]],
    width: sizes[levels[2]],
    length: sizes[levels[3]],
    efficiency: chances[levels[4]],
    noise_rate: [0.0, 5e-324, 100.0, 1e9][levels[5]],
    cable_delay: delays[levels[6]],
    jitter: delays[levels[7]],
    pulse_width: delays[levels[8]],
    afterpulse_chance: chances[levels[9]],
    afterpulse_delay: delays[levels[10]],
  }
}

test "an odd bench still accounts for every particle" (
  levels: [[Level; 11]; 3],
  rule: Level,
  window: Level,
  dead_time: Level,
  flux: Level,
  seed: u64,
  limit: Level,
) {
  panels = levels.map(odd_panel)
  delays = [0, 1, 10 * nanosecond, hour]
  rules: List<List<Int>> = [[0], [2], [1, 0], [0, 1, 2]]
  chosen_flux = [0.0, 5e-324, 100.0, 1e9][flux]

  // It runs for long enough to see about 100 particles and noise pulses.
  rate = panels.map(panel => panel.noise_rate + chosen_flux * panel.width * panel.length).sum()
  setup = Setup {
    panels,
    rule: Rule { required: rules[rule], window: delays[window] },
    dead_time: delays[dead_time],
    flux: chosen_flux,
    duration: (100.0 * F64(second) / rate).to_int_clamped(1, 2400 * hour),
    seed,
  }

  for report in [run(setup), run(Setup { ..setup, max_events: [1, 2, 10, 50][limit] })] {
    expect report.counts.real + report.counts.missed.sum() == report.crossings.size
  }
}
