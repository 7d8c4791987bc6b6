// Gates and readouts near the ends of a run.

import ../cosmic { run }
import ../recorder { Event }
import ../report { Report }
import ../setup { Check, Panel, Rule, Setup, nanosecond, millisecond, second }

const square = Panel { width: 1.0, length: 1.0 }

// Without a limit it makes 1700 events, all real.
const stack = Setup {
  panels: [square, square, square],
  rule: Rule { required: [0, 2], window: 30 * nanosecond },
  duration: 10 * second,
  seed: 1,
}

fn with_middle(panel: Panel) -> Setup { Setup { ..stack, panels: [square, panel, square] } }

// Whether README.md says that this event's gate is read in full.
fn is_whole(_event: Event, _gate: Check, _setup: Setup, _report: Report) -> Bool { true }

// The readout is like a gate that's a window wide on either side.
fn readout_of(setup: Setup) -> Check {
  Check { panel: 1, opens: -setup.rule.window, closes: setup.rule.window }
}

test "the last events' late gates open after the noise has stopped" {
  gate = Check { panel: 1, opens: 100 * millisecond, closes: 200 * millisecond }
  setup = Setup { ..with_middle(Panel { ..square, noise_rate: 1000.0 }), checks: [gate] }
  report = run(Setup { ..setup, max_events: 100 })
  expect report.elapsed == 599_718_605_103 and report.checks[0].totals.fired == 82

  readings = report.checks[0].readings
  unlimited = run(setup).checks[0].readings[..100]
  expect readings[..82] == unlimited[..82] and unlimited.all(reading => reading is not none)
  for index in 82..100 {
    event = report.events[index]
    expect readings[index] is none and event.time + gate.opens > report.elapsed
    expect not is_whole(event, gate, setup, report)
  }
}

test "the last event's readout has no noise after it" {
  noisy = with_middle(Panel { ..square, noise_rate: 10_000.0 })
  setup = Setup { ..noisy, rule: Rule { ..stack.rule, window: millisecond } }
  report = run(Setup { ..setup, max_events: 1 })
  event = report.events[0]
  expect event.other_firings.size == 17 and run(setup).events[0].other_firings.size == 37
  expect event.other_firings.all(firing => firing.time <= event.time)
  expect not is_whole(event, readout_of(setup), setup, report)
}
