// Gates, readouts and accidents near the ends of a run.

import ../cosmic { run }
import ../recorder { Event }
import ../report { Report }
import ../setup { Check, Panel, Rule, Setup, microsecond, millisecond, second }
import ./helpers { square, stack, with_middle }

// Whether README.md says that this event's gate is read in full.
fn is_whole(event: Event, gate: Check, setup: Setup, report: Report) -> Bool {
  Panel { cable_delay, jitter, .. } = setup.panels[gate.panel]
  event.time + gate.opens - cable_delay - 6 * jitter >= 0
    and event.time + gate.closes - cable_delay + 6 * jitter < report.elapsed
}

// The readout is like a gate that's a window wide on either side.
fn readout_of(setup: Setup) -> Check {
  Check { panel: 1, opens: -setup.rule.window, closes: setup.rule.window }
}

test "the last events' late gates open after the noise has stopped" {
  gate = Check { panel: 1, opens: 100 * millisecond, closes: 200 * millisecond }
  setup = Setup { ..with_middle(Panel { ..square, noise_rate: 1000.0 }), checks: [gate] }
  report = run(Setup { ..setup, max_events: 100 })
  expect report.elapsed == 599_718_605_103 and report.checks[0].totals.fired == 82

  readings = report.checks[0].readings
  unlimited = run(setup).checks[0].readings[..100]
  expect readings[..82] == unlimited[..82] and unlimited.all(reading => reading is not none)
  for index in 82..100 {
    event = report.events[index]
    expect readings[index] is none and event.time + gate.opens > report.elapsed
    expect not is_whole(event, gate, setup, report)
  }
}

test "the last event's readout has no noise after it" {
  noisy = with_middle(Panel { ..square, noise_rate: 10_000.0 })
  setup = Setup { ..noisy, rule: Rule { ..stack.rule, window: millisecond } }
  report = run(Setup { ..setup, max_events: 1 })
  event = report.events[0]
  expect event.other_firings.size == 17 and run(setup).events[0].other_firings.size == 37
  expect event.other_firings.all(firing => firing.time <= event.time)
  expect not is_whole(event, readout_of(setup), setup, report)
}

test "the first events' early gates close before the noise has started" {
  gate = Check { panel: 1, opens: -1100 * millisecond, closes: -second }
  report = run(Setup { ..with_middle(Panel { ..square, noise_rate: 1000.0 }), checks: [gate] })
  expect report.events.size == 1700 and report.checks[0].totals.fired == 1530
  for index, event in report.events {
    expect (report.checks[0].readings[index] is none) == (event.time < second)
  }
}

test "a cable that's half of the duration halves the accidents, and leaves the singles" {
  (cable_delay, accidents) = each((0, 1996), (5 * second, 974))
  noisy = Panel { ..square, noise_rate: 10_000.0 }
  report = run(Setup {
    ..stack,
    panels: [noisy, square, Panel { ..noisy, cable_delay }],
    rule: Rule { ..stack.rule, window: microsecond },
    flux: 0.0,
  })

  expect report.counts.accidents == accidents
  expect report.panels.map(panel => panel.firings) == [99_623, 0, 99_908]
}

type Tick = Int where 0 <= it <= 20
type Offset = Int where -40 <= it <= 40
type Limit = Int where 1 <= it <= 30

fn gate_of(opens: Offset, length: Tick) -> Check {
  Check { panel: 1, opens: opens * millisecond, closes: (opens + length + 1) * millisecond }
}

// The middle panel is wider than the others, so other particles fire it too.
test "a gate or a readout that's called whole reads as it does in a longer run" (
  cables: [Tick; 2],
  jitter: Tick,
  window: Tick,
  opens: Offset,
  length: Tick,
  limit: Limit,
  seed: u64,
) {
  trusted = Panel { ..square, cable_delay: cables[0] * millisecond }
  middle = Panel {
    width: 2.0,
    length: 1.0,
    noise_rate: 200.0,
    cable_delay: cables[1] * millisecond,
    jitter: jitter * millisecond / 6,
  }

  gate = gate_of(opens, length)
  setup = Setup {
    panels: [trusted, middle, trusted],
    rule: Rule { required: [0, 2], window: window * millisecond },
    duration: second,
    seed,
    checks: [gate],
  }

  longer = run(setup)
  by_duration = Setup { ..setup, duration: limit * 5 * millisecond }
  for report in [run(Setup { ..setup, max_events: limit }), run(by_duration)] {
    for index, event in report.events {
      if is_whole(event, gate, setup, report) {
        expect report.checks[0].readings[index]?.time == longer.checks[0].readings[index]?.time
      }

      if is_whole(event, readout_of(setup), setup, report) {
        expect event.other_firings.map(firing => firing.time)
          == longer.events[index].other_firings.map(firing => firing.time)
      }
    }
  }
}

// No run starts earlier, so this one has so much noise that a real bench would fire in every gate.
test "a gate that's called whole hears the noise, at either end of a run" (
  cable: Tick,
  opens: Offset,
  seed: u64,
) {
  noisy = Panel { ..square, noise_rate: 50_000.0, cable_delay: cable * millisecond }
  gate = gate_of(opens, 0)
  setup = Setup {
    ..with_middle(noisy),
    flux: 1000.0,
    duration: 100 * millisecond,
    seed,
    checks: [gate],
  }

  report = run(setup)
  expect report.events.any(event => is_whole(event, gate, setup, report))
  for index, event in report.events {
    if is_whole(event, gate, setup, report) { expect report.checks[0].readings[index] is not none }
  }
}
