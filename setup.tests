import ./tests/helpers { hour, square, stack, with_middle }

fn with_panel(panel: Panel) -> Setup {
  Setup { panels: [square, panel], rule: Rule { required: [0, 1], window: 0 }, duration: second }
}

fn requiring(required: List<Int>) -> Setup {
  Setup { ..with_panel(square), rule: Rule { required, window: 0 } }
}

fn refusal(setup: Setup) -> Text {
  setup.validate() catch problem { return problem.message() }
  "accepted"
}

fn is_refused_for(panel: Panel, setting: Setting) -> Bool {
  with_panel(panel).validate() catch problem {
    return problem == :bad_panel(PanelSetting { panel: 1, setting })
  }

  false
}

test "a rule names some of the panels, once each" {
  expect requiring([1]).validate() succeeds
  expect requiring([1, 0]).validate() succeeds
  expect refusal(requiring([])) == "the rule must require at least one panel"
  expect refusal(requiring([0, 2])) == "the rule requires panel 2, which doesn't exist"
  expect refusal(requiring([-1])) == "the rule requires panel -1, which doesn't exist"
  expect refusal(requiring([1, 0, 1])) == "the rule requires panel 1 twice"
}

test "a panel's floats have to be in range" {
  bad = each(F64.nan(), F64.infinity(), -1001.0, 2e9)
  expect is_refused_for(Panel { ..square, x: bad }, :position)
  expect is_refused_for(Panel { ..square, y: bad }, :position)
  expect is_refused_for(Panel { ..square, z: bad }, :position)
  expect is_refused_for(Panel { ..square, width: bad }, :size)
  expect is_refused_for(Panel { ..square, length: bad }, :size)
  expect is_refused_for(Panel { ..square, efficiency: bad }, :efficiency)
  expect is_refused_for(Panel { ..square, noise_rate: bad }, :noise_rate)
  expect is_refused_for(Panel { ..square, afterpulse_chance: bad }, :afterpulse_chance)
  expect Setup { ..with_panel(square), flux: bad }.validate() fails :bad_setting(:flux)
}

test "a delay is from 0 to an hour" {
  bad = each(-1, hour + 1)
  expect is_refused_for(Panel { ..square, cable_delay: bad }, :cable_delay)
  expect is_refused_for(Panel { ..square, jitter: bad }, :jitter)
  expect is_refused_for(Panel { ..square, pulse_width: bad }, :pulse_width)
  expect is_refused_for(Panel { ..square, afterpulse_delay: bad }, :afterpulse_delay)

  good = with_panel(Panel { ..square, cable_delay: hour })
  expect good.validate() succeeds
  expect Setup { ..good, dead_time: bad }.validate() fails :bad_setting(:dead_time)
  expect Setup { ..good, rule: Rule { required: [0], window: bad } }.validate() fails :bad_setting(
    :window
  )
}

test "a refusal says what's allowed" {
  good = with_panel(square)
  expect refusal(Setup { ..good, duration: 2400 * hour }) == "accepted"
  expect refusal(Setup { ..good, duration: each(-1, 2400 * hour + 1) })
    == "duration must be from 0 to 100 days"
  expect refusal(with_panel(Panel { ..square, efficiency: 1.01 }))
    == "panel 1: efficiency must be from 0 to 1"
  expect refusal(with_panel(Panel { ..square, width: 0.0 }))
    == "panel 1: size must be above 0 and at most 1000 meters"
  expect refusal(with_panel(Panel { ..square, y: 1000.001 }))
    == "panel 1: position must be from -1000 to 1000 meters"
  expect refusal(with_panel(Panel { ..square, afterpulse_chance: -0.001 }))
    == "panel 1: afterpulse_chance must be from 0 to 1"
  expect refusal(with_panel(Panel { ..square, jitter: -1 }))
    == "panel 1: jitter must be from 0 to an hour"
  expect refusal(Setup { ..good, flux: each(-0.001, 1.001e9) }) == "flux must be from 0 to 1e9"
  expect refusal(Setup { ..good, dead_time: -1 }) == "dead_time must be from 0 to an hour"
  expect "{Problem.unknown_panel(7)}" == "the rule requires panel 7, which doesn't exist"
}

test "a limit on events is at least 1" {
  good = with_panel(square)
  expect refusal(Setup { ..good, max_events: each(1, Int.max_value()) }) == "accepted"
  expect refusal(Setup { ..good, max_events: each(0, -1, Int.min_value()) })
    == "max_events must be at least 1"
}

// Panels 0 and 2 are required, and a good check comes first.
fn refusal_of_check(panel: Int, opens: Picoseconds, closes: Picoseconds) -> Text {
  checks: List<Check> = [Check { panel: 1, opens: 0, closes: 0 }, Check { panel, opens, closes }]
  refusal(Setup { ..requiring([0, 2]), panels: [square, square, square], checks })
}

test "a check names a panel outside the rule" {
  expect refusal_of_check(1, 0, 0) == "accepted"
  expect refusal_of_check(3, 0, 0) == "check 1: panel 3 doesn't exist"
  expect refusal_of_check(-1, 0, 0) == "check 1: panel -1 doesn't exist"
  expect refusal_of_check(2, 0, 0) == "check 1: panel 2 is required by the rule"
}

test "a gate is within an hour of its event, and doesn't close before it opens" {
  expect refusal_of_check(1, -hour, hour) == "accepted"
  expect refusal_of_check(1, 1, 0) == "check 1: the gate closes before it opens"

  bad = each(-hour - 1, hour + 1, Int.min_value(), Int.max_value())
  expect refusal_of_check(1, bad, 0) == "check 1: opens must be a time within an hour of the event"
  expect refusal_of_check(1, 0, bad) == "check 1: closes must be a time within an hour of the event"
}

test "a refusal names the first of several slips" {
  var setup = Setup {
    ..with_middle(Panel { ..square, efficiency: 2.0 }),
    rule: Rule { required: [0, 2, 0], window: 2 * hour },
    max_events: 0,
    checks: [Check { panel: 0, opens: 0, closes: 0 }],
  }

  expect refusal(setup) == "panel 1: efficiency must be from 0 to 1"
  setup.panels = stack.panels
  expect refusal(setup) == "the rule requires panel 0 twice"
  setup.rule.required = stack.rule.required
  expect refusal(setup) == "window must be from 0 to an hour"
  setup.rule.window = stack.rule.window
  expect refusal(setup) == "max_events must be at least 1"
  setup.max_events = 1
  expect refusal(setup) == "check 0: panel 0 is required by the rule"
  setup.checks[0].panel = 1
  expect refusal(setup) == "accepted"
}
