// What the caller says about a bench, and why a setup may be refused.
//
// Lengths are in meters, with z pointing up, and times are in picoseconds. The fields have no
// ranged types, since a C++ caller that broke one would be stopped without being told which field
// was wrong. `Setup.validate` tests them instead, and the other modules rely on it.

pub type Picoseconds = Int

// A time that's worked out from floats is guarded by this type, so that no effect can come before
// its cause.
pub type Delay = Picoseconds where it >= 0

// These aren't exported. C would get the small ones as 32-bit ints, whose multiples overflow.
pub const nanosecond: Picoseconds = 1000
pub const microsecond: Picoseconds = 1000 * nanosecond
pub const millisecond: Picoseconds = 1000 * microsecond
pub const second: Picoseconds = 1000 * millisecond

// The usual flux at sea level, which is one particle per square centimeter per minute.
export const sea_level_flux: F64 = 10_000.0 / 60.0

// An Int holds 106 days of picoseconds. These limits leave room for the last particle's flight and
// all of its delays, and keep every rate finite.
const max_duration = 100 * 24 * 3600 * second
const max_delay = 3600 * second
const max_length = 1000.0
const max_rate = 1e9

// A thin, level rectangle, with its cable and its discriminator.
pub data Panel {
  // The position of its center.
  x: F64 = 0.0,
  y: F64 = 0.0,
  z: F64 = 0.0,
  // Its size along x.
  width: F64,
  // Its size along y.
  length: F64,
  // The chance that a particle which crosses it makes a pulse.
  efficiency: F64 = 1.0,
  // How many pulses it makes in a second with no particle.
  noise_rate: F64 = 0.0,
  // How long its pulses take to reach the electronics.
  cable_delay: Picoseconds = 0,
  // The standard deviation of the time of a particle's pulse.
  jitter: Picoseconds = 0,
  // How long a pulse keeps its output high. It can't fire again until that has fallen.
  pulse_width: Picoseconds = 0,
  // The chance that a pulse is followed by a delayed one.
  afterpulse_chance: F64 = 0.0,
  // The mean wait for that delayed pulse.
  afterpulse_delay: Picoseconds = 0,
}

// Which pulses must coincide.
pub data Rule {
  // The indexes of the panels that must all fire.
  required: List<Int>,
  // The most time that may pass from the first of those firings to the last.
  window: Picoseconds,
}

// Asks whether a panel fires in a gate around each recorded event.
pub data Check {
  // The index of a panel that the rule doesn't require.
  panel: Int,
  // The ends of the gate, measured from the event's time. Either may be negative, and both are
  // included.
  opens: Picoseconds,
  closes: Picoseconds,
}

pub data Setup {
  panels: List<Panel>,
  rule: Rule,
  // How long the recorder is busy after each event that it records.
  dead_time: Picoseconds = 0,
  // How many particles cross a level square meter in a second.
  flux: F64 = sea_level_flux,
  // How long particles and noise keep coming.
  duration: Picoseconds,
  seed: u64 = 0,
  checks: List<Check> = [],
  // The run stops before its duration if it has recorded this many events.
  max_events: Int? = none,
}

// A number in a Setup or a Panel.
pub type Setting =
  | position
  | size
  | efficiency
  | noise_rate
  | cable_delay
  | jitter
  | pulse_width
  | afterpulse_chance
  | afterpulse_delay
  | window
  | dead_time
  | flux
  | duration
  | max_events

table allowed_values(setting: Setting) -> Str {
  :position                                  => "from -1000 to 1000 meters"
  :size                                      => "above 0 and at most 1000 meters"
  :efficiency or :afterpulse_chance          => "from 0 to 1"
  :noise_rate or :flux                       => "from 0 to 1e9"
  :cable_delay or :jitter or :pulse_width    => "from 0 to an hour"
  :afterpulse_delay or :window or :dead_time => "from 0 to an hour"
  :duration                                  => "from 0 to 100 days"
  :max_events                                => "at least 1"
}

pub data PanelSetting { panel: Size, setting: Setting }

// What's wrong with a check.
pub type Fault =
  | unknown_panel(Int)
  | required_panel(Int)
  | bad_opening
  | bad_closing
  | closes_before_opening

fn Fault.message(self) -> Text {
  match self {
    :unknown_panel(panel) => "panel {panel} doesn't exist"
    :required_panel(panel) => "panel {panel} is required by the rule"
    :bad_opening => "opens must be a time within an hour of the event"
    :bad_closing => "closes must be a time within an hour of the event"
    :closes_before_opening => "the gate closes before it opens"
  }
}

pub data CheckFault { check: Size, fault: Fault }

// Why a setup was refused.
pub type Problem =
  | nothing_required
  | unknown_panel(Int)
  | repeated_panel(Int)
  | bad_setting(Setting)
  | bad_panel(PanelSetting)
  | bad_check(CheckFault)

Problem is Shown {
  fn text(self) -> Text { @message() }
}

// Says what's wrong, in words.
export fn Problem.message(self) -> Text {
  match self {
    :nothing_required => "the rule must require at least one panel"
    :unknown_panel(panel) => "the rule requires panel {panel}, which doesn't exist"
    :repeated_panel(panel) => "the rule requires panel {panel} twice"
    :bad_setting(setting) => "{setting.name} must be {allowed_values(setting)}"
    :bad_panel(bad) => "panel {bad.panel}: {bad.setting.name} must be {allowed_values(bad.setting)}"
    :bad_check(bad) => "check {bad.check}: {bad.fault.message()}"
  }
}

// The limits that README.md and NOTES.md give. It shares no constant or helper with `validate`.
pub spec fn makes_sense(setup: Setup) -> Bool {
  Rule { required, window } = setup.rule
  setup.panels.all(panel => panel_makes_sense(panel))
    and required.size > 0
    and required.all(panel => 0 <= panel < setup.panels.size)
    and (every i in 0..required.size {
      every j in 0..i { required[i] != required[j] }
    })
    and is_within_hours(window, 1)
    and is_within_hours(setup.dead_time, 1)
    and is_within_hours(setup.duration, 100 * 24)
    and 0.0 <= setup.flux <= 1e9
    and (setup.max_events is not some(limit) or limit >= 1)
    and setup.checks.all(check => check_makes_sense(check, setup))
}

spec fn panel_makes_sense(panel: Panel) -> Bool {
  [panel.x, panel.y, panel.z].all(meters => meters.abs() <= 1000.0)
    and [panel.width, panel.length].all(meters => 0.0 < meters <= 1000.0)
    and [panel.efficiency, panel.afterpulse_chance].all(chance => 0.0 <= chance <= 1.0)
    and 0.0 <= panel.noise_rate <= 1e9
    and is_within_hours(panel.cable_delay, 1)
    and is_within_hours(panel.jitter, 1)
    and is_within_hours(panel.pulse_width, 1)
    and is_within_hours(panel.afterpulse_delay, 1)
}

spec fn check_makes_sense(check: Check, setup: Setup) -> Bool {
  0 <= check.panel < setup.panels.size
    and not setup.rule.required.has(check.panel)
    and is_within_hours(check.opens.abs(), 1)
    and is_within_hours(check.closes.abs(), 1)
    and check.opens <= check.closes
}

spec fn is_within_hours(time: Picoseconds, hours: Int) -> Bool {
  0 <= time <= hours * 3_600_000_000_000_000
}

// Fails with the first thing that's wrong.
pub fn Setup.validate(self) fails Problem {
  claim succeeds == makes_sense(self)

  for index, panel in @panels {
    if panel.bad_setting() is some(setting) {
      fail :bad_panel(PanelSetting { panel: index, setting })
    }
  }

  if @rule.required.is_empty() { fail :nothing_required }
  for index, panel in @rule.required {
    if not 0 <= panel < @panels.size { fail :unknown_panel(panel) }

    // It's most likely a slip for another panel, which would quietly be left out of the trigger.
    if @rule.required[..index].has(panel) { fail :repeated_panel(panel) }
  }

  if not is_delay(@rule.window) { fail :bad_setting(:window) }
  if not is_delay(@dead_time) { fail :bad_setting(:dead_time) }
  if not is_rate(@flux) { fail :bad_setting(:flux) }
  if not 0 <= @duration <= max_duration { fail :bad_setting(:duration) }
  if @max_events is some(limit) and limit < 1 { fail :bad_setting(:max_events) }

  for index, check in @checks {
    if @fault_in(check) is some(fault) { fail :bad_check(CheckFault { check: index, fault }) }
  }
}

fn Setup.fault_in(self, check: Check) -> Fault? {
  if not 0 <= check.panel < @panels.size { return :unknown_panel(check.panel) }
  if @rule.required.has(check.panel) { return :required_panel(check.panel) }
  if not is_offset(check.opens) { return :bad_opening }
  if not is_offset(check.closes) { return :bad_closing }
  if check.closes < check.opens { return :closes_before_opening }
  none
}

fn Panel.bad_setting(self) -> Setting? {
  if not (is_position(@x) and is_position(@y) and is_position(@z)) { return :position }
  if not (is_size(@width) and is_size(@length)) { return :size }
  if not is_chance(@efficiency) { return :efficiency }
  if not is_rate(@noise_rate) { return :noise_rate }
  if not is_delay(@cable_delay) { return :cable_delay }
  if not is_delay(@jitter) { return :jitter }
  if not is_delay(@pulse_width) { return :pulse_width }
  if not is_chance(@afterpulse_chance) { return :afterpulse_chance }
  if not is_delay(@afterpulse_delay) { return :afterpulse_delay }
  none
}

// Each of these is false for a NaN.
fn is_position(meters: F64) -> Bool { meters.abs() <= max_length }
fn is_size(meters: F64) -> Bool { 0.0 < meters <= max_length }
fn is_chance(chance: F64) -> Bool { 0.0 <= chance <= 1.0 }
fn is_rate(rate: F64) -> Bool { 0.0 <= rate <= max_rate }

fn is_delay(time: Picoseconds) -> Bool { 0 <= time <= max_delay }
fn is_offset(time: Picoseconds) -> Bool { -max_delay <= time <= max_delay }
