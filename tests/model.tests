// Compares the bench with a slow model that sees all of the pulses at once.
//
// The model has its own electronics, misses and verdicts. It relies on the library for two things,
// which source.tests and sky.tests cover: `Source` gives it a whole run's pulses, and
// `Track.crosses` tells it whether a particle went past a panel.

import ../bench { Bench }
import ../checker { Verdict }
import ../cosmic { run }
import ../ledger { Miss, Outcome }
import ../recorder { Event, Truth }
import ../report { Report }
import ../setup { Check, Panel, Rule, Setup }
import ../source { Arrival, Origin, Particle, Pulse, Source }
import ./helpers { pulses_in, square, straight_down }

// The model names each pulse by its position in the order of arrival, which settles ties.
data Trigger { at: Int, used: List<Int> }

// A panel fires unless one of its earlier pulses is still going.
fn fires(setup: Setup, pulses: [Pulse], at: Int) -> Bool {
  Pulse { time, panel, .. } = pulses[at]
  width = setup.panels[panel].pulse_width
  not pulses[..at].any(other => other.panel == panel and other.time + width > time)
}

fn find_triggers(setup: Setup, pulses: [Pulse], firings: [Int]) -> List<Trigger> {
  Rule { required, window } = setup.rule
  candidates = firings.filter(at => required.has(pulses[at].panel))
  var triggers = List<Trigger>()
  for at in candidates {
    previous = triggers.last()?.at else -1
    used = candidates.filter(i => previous < i <= at and pulses[at].time - pulses[i].time <= window)
    if required.all(panel => used.any(i => pulses[i].panel == panel)) {
      triggers.push(Trigger { at, used })
    }
  }

  triggers
}

// Returns the positions of a particle's pulses in the required panels.
fn own_pulses(setup: Setup, pulses: [Pulse], particle: Size) -> List<Int> {
  List.filled_by(pulses.size, at => at).filter(at => {
    pulses[at].origin == :crossing(particle) and setup.rule.required.has(pulses[at].panel)
  })
}

data Prediction { events: List<Event>, outcomes: List<Outcome>, ignored: Int, surplus: Int }

fn model(setup: Setup, particle_count: Size, pulses: [Pulse]) -> Prediction {
  Rule { required, window } = setup.rule
  firings = List.filled_by(pulses.size, at => at).filter(at => fires(setup, pulses, at))
  triggers = find_triggers(setup, pulses, firings)
  owned = List.filled_by(particle_count, particle => own_pulses(setup, pulses, particle))

  var events = List<Event>(), busy_with = List<Int>(), full_for = List<Int>(), surplus = 0
  for trigger in triggers {
    time = pulses[trigger.at].time
    owner = owned.find_where(own => own.size == required.size and own.all(i => trigger.used.has(i)))
    if events.any(event => time < event.time + setup.dead_time) {
      if owner is some(particle) { busy_with.push(particle) }
      continue
    }

    if setup.max_events == events.size {
      if owner is some(particle) { full_for.push(particle) }
      surplus += 1
      continue
    }

    events.push(Event {
      time,
      truth: if owner is some(particle) { :real(particle) } else { :accident },
      firings: trigger.used.map(i => pulses[i]),
      other_firings: firings.map(i => pulses[i]).filter(other => {
        not required.has(other.panel) and (other.time - time).abs() <= window
      }),
    })
  }

  outcomes = List.filled_by(particle_count, particle => {
    own = owned[particle]
    if events.find_where(event => event.truth == :real(particle)) is some(event) {
      return Outcome.recorded(event)
    }

    if busy_with.has(particle) { return :missed(:recorder_busy) }
    if full_for.has(particle) { return :missed(:recorder_full) }
    if own.size < required.size { return :missed(:no_pulse) }
    if pulses[own[own.size - 1]].time - pulses[own[0]].time > window {
      return :missed(:out_of_window)
    }

    swallowed = own.first_where(i => not firings.has(i)) else pulses.size
    used = triggers.first_where(trigger => own.any(i => trigger.used.has(i)))?.at else pulses.size
    if swallowed == used { panic("nothing explains this miss") }
    :missed(if swallowed < used { :piled_up } else { :preempted })
  })

  Prediction { ignored: triggers.size - events.size - surplus, surplus, events, outcomes }
}

fn is_in_gate(pulse: Pulse, check: Check, event: Event) -> Bool {
  pulse.panel == check.panel and check.opens <= pulse.time - event.time <= check.closes
}

fn verdict_of(
  event: Event,
  check: Check,
  setup: Setup,
  report: Report,
  pulses: [Pulse],
) -> Verdict {
  :real(particle) = event.truth else return :accident
  if not report.crossings[particle].track.crosses(setup.panels[check.panel]) { return :went_past }
  own = pulses.find_where(
    pulse => pulse.panel == check.panel and pulse.origin == :crossing(particle)
  )
  at = own else return :no_pulse
  if not is_in_gate(pulses[at], check, event) { return :out_of_gate }
  if fires(setup, pulses, at) { :seen } else { :piled_up }
}

fn expect_checks(report: Report, setup: Setup, pulses: [Pulse]) {
  positions = List.filled_by(pulses.size, at => at)
  firings = positions.filter(at => fires(setup, pulses, at)).map(at => pulses[at])
  expect report.checks.size == setup.checks.size
  for index, check in setup.checks {
    readings = report.events.map(event => {
      firings.filter(firing => is_in_gate(firing, check, event)).get(0)
    })

    verdicts = report.events.map(event => verdict_of(event, check, setup, report, pulses))
    expect report.checks[index].readings == readings
    expect report.checks[index].verdicts == verdicts
  }
}

fn expect_agreement(report: Report, setup: Setup, arrivals: [Arrival]) -> List<Outcome> {
  pulses = pulses_in(arrivals)
  Prediction { events, outcomes, ignored, surplus } =
    model(setup, arrivals.size - pulses.size, pulses)
  expect report.events == events
  expect report.crossings.map(crossing => crossing.outcome) == outcomes
  expect report.counts.ignored_triggers == ignored and report.counts.surplus_triggers == surplus
  expect_checks(report, setup, pulses)
  outcomes
}

// These are small, so that pulses often tie and land on the ends of windows.
type Tick = Int where 0 <= it <= 6
type Limit = Int where 1 <= it <= 8
type PanelIndex = Int where 0 <= it <= 2
type Cause = particle([Tick?; 3]) | noise(PanelIndex)

// It picks one of the panels outside the rule.
data Gate { pick: PanelIndex, opens: Offset, length: Tick }
type Offset = Int where -12 <= it <= 12

fn checks_of(gates: [Gate], panel_count: Size, required: [Int]) -> List<Check> {
  others = List.filled_by(panel_count, panel => panel).filter(panel => not required.has(panel))
  if others.is_empty() { return [] }
  gates.map(gate => Check {
    panel: others[gate.pick % others.size],
    opens: gate.opens,
    closes: gate.opens + gate.length,
  })
}

const rules: List<List<Int>> = [[1], [2, 0], [0, 1, 2]]

// Stands in for a source. Each cause comes with the time since the one before.
fn scripted_arrivals(causes: [(Tick, Cause)], required: [Int]) -> List<Arrival> {
  var crossings = List<Arrival>(), pulses = List<Pulse>(), now = 0
  for (gap, cause) in causes {
    now += gap
    match cause {
      :noise(panel) => pulses.push(Pulse { time: now, panel, origin: :noise })
      :particle(delays) => {
        origin = Origin.crossing(crossings.size)
        for panel, delay in delays {
          if delay is some(ticks) { pulses.push(Pulse { time: now + ticks, panel, origin }) }
        }

        times = required.filter_map(panel => delays[panel]).sorted()
        spread = if times.size == required.size { times[times.size - 1] - times[0] } else { none }
        crossings.push(:crossing(Particle { track: straight_down, spread }))
      }
    }
  }

  crossings + pulses.sorted_by(pulse => pulse.time).map(pulse => Arrival.pulse(pulse))
}

test "the bench agrees with the model on any pulses" (
  causes: List<(Tick, Cause)>,
  widths: [Tick; 3],
  window: Tick,
  dead_time: Tick,
  gates: List<Gate>,
  limit: Limit,
) {
  panels = widths.map(pulse_width => Panel { ..square, pulse_width })
  for required in rules {
    checks = checks_of(gates, 3, required)
    setup = Setup { panels, rule: Rule { required, window }, dead_time, duration: 0, checks }
    arrivals = scripted_arrivals(causes, required)
    for variant in [setup, Setup { ..setup, max_events: limit }] {
      var bench = Bench.new(variant)
      for arrival in arrivals { bench.receive(arrival) }
      _ = expect_agreement(bench.finish(), variant, arrivals)
    }
  }
}

test "the bench agrees with the model in a crowded run" {
  panel = Panel {
    ..square,
    efficiency: 0.9,
    noise_rate: 1e7,
    jitter: 5000,
    pulse_width: 4000,
    afterpulse_chance: 0.3,
    afterpulse_delay: 10_000,
  }

  setup = Setup {
    panels: [Panel { ..panel, z: 0.2 }, Panel { ..panel, z: 0.1, cable_delay: 8000 }, panel],
    rule: Rule { required: each(rules[1..]), window: 15_000 },
    dead_time: 40_000,
    flux: 2e7,
    duration: 15_000_000,
    seed: each(1, 2, 3),
  }

  outcomes = expect_agreement(run(setup), setup, Source.new(setup).list())
  expect outcomes.any(outcome => outcome is :recorded(_))
  expect Miss.all.all(reason => outcomes.has(:missed(reason)) == (reason != :recorder_full))
}

test "checks of two panels agree with the model in a crowded run" {
  panel = Panel { ..square, noise_rate: 1e7, jitter: 3000, pulse_width: 4000 }
  early = Panel { ..panel, x: 0.3, efficiency: 0.7, afterpulse_chance: 0.3, afterpulse_delay: 9000 }
  late = Panel { ..early, x: -0.3, z: 0.1, cable_delay: 600_000 }
  trusted = Panel { ..panel, cable_delay: 300_000 }
  setup = Setup {
    panels: [trusted, early, trusted, late],
    rule: Rule { required: [0, 2], window: 8000 },
    dead_time: 20_000,
    flux: 2e7,
    duration: 10_000_000,
    seed: each(1, 2),
    checks: [
      Check { panel: 3, opens: 296_000, closes: 301_000 },
      Check { panel: 1, opens: -304_000, closes: -299_000 },
      Check { panel: 3, opens: -1_000_000, closes: 1_000_000 },
      Check { panel: 1, opens: 0, closes: 50_000 },
    ],
  }

  report = run(setup)
  _ = expect_agreement(report, setup, Source.new(setup).list())
  for result in report.checks[..2] {
    expect Verdict.all.all(verdict => result.verdicts.has(verdict))
  }

  expect expect_limit(report, setup, 20).has(:missed(:recorder_full))
}

// Returns the source's arrivals if it's stopped at the pulse that makes the last allowed event.
fn arrivals_within_limit(setup: Setup, limit: Int) -> List<Arrival> {
  var source = Source.new(setup), arrivals = List<Arrival>(), pulses = List<Pulse>()
  whole = Source.new(setup).list()
  last = last_event_at(setup, pulses_in(whole), limit) else return whole
  while pulses.size <= last and source.next() is some(arrival) {
    arrivals.push(arrival)
    if arrival is :pulse(pulse) { pulses.push(pulse) }
  }

  end = source.stop(pulses[last].time)
  arrivals.retain(arrival => arrival is not :crossing(particle) or particle.track.time <= end)
  arrivals + (take source).list()
}

// Returns the position of the pulse that makes the last allowed event, if there are that many.
fn last_event_at(setup: Setup, pulses: [Pulse], limit: Int) -> Int? {
  firings = List.filled_by(pulses.size, at => at).filter(at => fires(setup, pulses, at))
  var kept = List<Int>()
  for trigger in find_triggers(setup, pulses, firings) {
    if kept.all(at => pulses[trigger.at].time - pulses[at].time >= setup.dead_time) {
      kept.push(trigger.at)
    }
  }

  kept.get(limit - 1)
}

// Compares a run that has a limit with the model, and with the whole run.
fn expect_limit(whole: Report, setup: Setup, limit: Int) -> List<Outcome> {
  limited = Setup { ..setup, max_events: limit }
  report = run(limited)
  expect report.events.map(event => Event { ..event, other_firings: [] })
    == whole.events.first_items(limit).map(event => Event { ..event, other_firings: [] })

  if whole.events.get(limit - 1) is some(last) {
    expect report.elapsed == min(max(last.time, 0), setup.duration)
  } else {
    expect report == whole
  }

  // Checks only watch.
  expect Report { ..report, checks: [] } == run(Setup { ..limited, checks: [] })
  expect_agreement(report, limited, arrivals_within_limit(setup, limit))
}

// Its times are a few picoseconds, so that real pulses tie and land on the ends of windows too.
fn fast_panel(ticks: [Tick; 6]) -> Panel {
  Panel {
    x: 0.1 * F64(ticks[0]),
    z: 0.0003 * F64(ticks[1]),
    width: 10.0,
    length: 10.0,
    efficiency: 0.9,
    noise_rate: 1e9,
    cable_delay: ticks[2],
    jitter: ticks[3] / 2,
    pulse_width: ticks[4],
    afterpulse_chance: 0.2,
    afterpulse_delay: ticks[5],
  }
}

test "a whole run of four panels agrees with the model, under any rule" (
  ticks: [[Tick; 6]; 4],
  is_required: [Bool; 4],
  window: Tick,
  dead_time: Tick,
  seed: u64,
  gates: List<Gate>,
  limit: Limit,
) {
  chosen = [2, 0, 3, 1].filter(panel => is_required[panel])
  required: List<Int> = if chosen.is_empty() { [0, 1, 2, 3] } else { chosen }
  setup = Setup {
    panels: ticks.map(fast_panel),
    rule: Rule { required, window },
    dead_time: 3 * dead_time,
    flux: 1e9,
    duration: 300,
    seed,
    checks: checks_of(gates, 4, required),
  }

  report = run(setup)
  _ = expect_agreement(report, setup, Source.new(setup).list())

  // Checks only watch.
  expect Report { ..report, checks: [] } == run(Setup { ..setup, checks: [] })

  _ = expect_limit(report, setup, limit)
}
