// Whole runs with a limit on their events.

import ../cosmic { run }
import ../recorder { Event }
import ../report { Report }
import ../setup { Check, Panel, Rule, Setup, nanosecond, microsecond, millisecond, second }
import ./helpers { hour, square, stack, with_middle, with_trusted }

const longest = 100 * 24 * hour

test "a run stops at the event that reaches its limit" {
  (limit, elapsed) = each((1, 6_523_871_105), (1000, 5_829_194_628_936), (1700, 9_996_469_390_429))
  report = run(Setup { ..stack, max_events: limit })
  expect report.events.size == limit and report.counts.real == limit
  expect report.elapsed == elapsed
  expect report == Report { ..run(Setup { ..stack, duration: elapsed + 1 }), elapsed }
}

test "a limit that isn't reached changes nothing" {
  report = run(Setup { ..stack, max_events: each(1701, Int.max_value()) })
  expect report.events.size == 1700 and report.elapsed == 10 * second
  expect report == run(stack)

  empty = run(Setup { ..stack, duration: 0, max_events: 1 })
  expect empty.events.is_empty() and empty.elapsed == 0
}

test "the limit can end the longest run" {
  setup = Setup { ..stack, max_events: 1000 }
  expect run(Setup { ..setup, duration: longest }) == run(setup)
}

test "ignored triggers don't count toward the limit" {
  report = run(Setup { ..stack, dead_time: 100 * millisecond, max_events: 50 })
  expect report.events.size == 50 and report.counts.ignored_triggers == 825
  expect report.crossings.size == 875 and report.counts.missed.recorder_busy == 825
  expect report.elapsed == 5_178_166_305_452
}

test "accidents count toward the limit, and noise stops at it" {
  noisy = Panel { ..square, noise_rate: 10_000.0 }
  rule = Rule { ..stack.rule, window: microsecond }
  report = run(Setup { ..stack, panels: [noisy, noisy, noisy], rule, flux: 0.0, max_events: 1000 })
  expect report.counts.accidents == 1000 and report.elapsed == 5_123_688_917_195
  expect report.panels.map(panel => panel.firings) == [50_703, 51_463, 50_917]
}

test "a check's totals are those of the shorter run" {
  trusted = Panel { ..square, cable_delay: microsecond }
  report = run(Setup {
    ..stack,
    panels: [trusted, Panel { ..square, efficiency: 0.9 }, trusted],
    checks: [Check { panel: 1, opens: -microsecond, closes: -microsecond }],
    max_events: 1000,
  })

  totals = report.checks[0].totals
  expect totals.no_pulse == 101 and totals.seen == 899 and totals.fired == 899
  expect report.elapsed == 5_829_195_628_936
}

test "a pulse that's on its way at the limit reaches the last event's gate and readout" {
  delay = 20 * nanosecond
  report = run(Setup {
    ..stack,
    panels: [square, Panel { ..square, cable_delay: delay }, square],
    checks: [Check { panel: 1, opens: delay, closes: delay }],
    max_events: 1,
  })

  expect report.checks[0].verdicts == [:seen] and report.events[0].other_firings.size == 1
}

test "particles whose pulses are still in the cables are counted, and not recorded" {
  slow = with_trusted(Panel { ..square, cable_delay: second })
  dead_time = each(0, 100 * millisecond)
  report = run(Setup { ..slow, dead_time, max_events: 1 })
  expect report.events.size == 1 and report.elapsed == second + 6_523_871_105

  // They're those of a run of that length. Only the ones in the event's dead time find it busy.
  shorter = run(Setup { ..slow, duration: report.elapsed })
  expect report.crossings.map(each => each.track) == shorter.crossings.map(each => each.track)
  expect report.panels == shorter.panels

  later = shorter.events[1..]
  busy = later.count(event => event.time < report.elapsed + dead_time)
  counts = report.counts
  expect counts.missed.recorder_busy == busy and counts.ignored_triggers == busy
  expect counts.missed.recorder_full == later.size - busy
  expect counts.surplus_triggers == later.size - busy and counts.surplus_triggers > 100
}

test "a last event that comes after the duration leaves that as the time taken" {
  report =
    run(Setup { ..with_trusted(Panel { ..square, cable_delay: 20 * second }), max_events: 5 })
  expect report.events.size == 5 and report.events[0].time > 20 * second
  expect report.elapsed == 10 * second and report.counts.missed.recorder_full == 1695
}

test "a last event that comes before the start took no time" {
  shaky = with_trusted(Panel { ..square, jitter: second })
  report = run(Setup { ..shaky, rule: Rule { required: [0], window: 0 }, max_events: 1 })
  expect report.events[0].time < 0 and report.counts.real == 1 and report.elapsed == 0
}

test "particles stop at the limit, however early jitter has them drawn" {
  // This panel's pulses are all too late to have come, or else it makes none.
  shaky = each(
    Panel { ..square, x: 0.5, jitter: second, efficiency: 0.0 },
    Panel { ..square, x: 0.5, jitter: second, cable_delay: 6 * second },
  )

  setup = Setup { ..stack, panels: [square, shaky, square], duration: longest }
  report = run(Setup { ..setup, max_events: 1000 })
  expect report.crossings.size == 1000

  // The order of pulses in one picosecond depends on what else has been drawn.
  shorter = run(Setup { ..setup, duration: report.elapsed + 1 })
  expect report.events.map(in_panel_order) == shorter.events.map(in_panel_order)
  expect report == Report { ..shorter, events: report.events, elapsed: report.elapsed }
}

fn in_panel_order(event: Event) -> Event {
  Event { ..event, firings: event.firings.sorted_by(firing => firing.panel) }
}

test "a particle whose pulse came early keeps its event" {
  shaky = with_trusted(Panel { ..square, jitter: 10 * millisecond })
  setup = Setup { ..shaky, rule: Rule { required: [0], window: 0 }, duration: second }
  whole = run(setup)
  var early = 0
  for index, event in whole.events {
    report = run(Setup { ..setup, max_events: index + 1 })
    expect report.events.size == index + 1 and report.events[index].truth == event.truth
    :real(crossing) = event.truth else panic("there's no noise")
    expect report.crossings[crossing] == whole.crossings[crossing]
    early += Int(report.crossings[crossing].track.time > report.elapsed)
  }

  expect early > 50
}

test "particles go on past the limit, as far as one whose pulse came early" {
  shaky = with_middle(Panel { ..square, jitter: second })
  report = run(Setup { ..shaky, duration: longest, max_events: 1000 })
  expect report.elapsed == 5_829_194_628_936
  expect report.crossings.size == 1349 and report.counts.missed.recorder_full == 349
  expect report.panels.map(panel => panel.pulses) == [1349, 1349, 1349]
}
