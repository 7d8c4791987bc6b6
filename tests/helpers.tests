// What the tests of several modules share.

import ../setup { Panel, Rule, Setup, nanosecond, second }
import ../sky { Track }
import ../source { Arrival, Pulse }

pub const hour = 3600 * second

// A perfect panel of one square meter.
pub const square = Panel { width: 1.0, length: 1.0 }

// It makes 1700 events, all real. Panel 1 is outside the rule, so it can have checks.
pub const stack = Setup {
  panels: [square, square, square],
  rule: Rule { required: [0, 2], window: 30 * nanosecond },
  duration: 10 * second,
  seed: 1,
}

// The stack, with this as its panel 1.
pub fn with_middle(panel: Panel) -> Setup { Setup { ..stack, panels: [square, panel, square] } }

// The stack, with this as both of its required panels.
pub fn with_trusted(panel: Panel) -> Setup { Setup { ..stack, panels: [panel, square, panel] } }

pub const straight_down = Track { time: 0, x: 0.0, y: 0.0, z: 0.0, slope_x: 0.0, slope_y: 0.0 }

// Allows four standard deviations.
pub fn is_about(count: Int, mean: F64) -> Bool { F64(count).is_near(mean, 4.0 * mean.sqrt()) }

pub fn pulses_in(arrivals: [Arrival]) -> List<Pulse> {
  arrivals.filter_map(arrival => if arrival is :pulse(pulse) { pulse } else { none })
}
