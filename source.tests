import ./setup { Rule, nanosecond, microsecond, millisecond, second }
import ./tests/helpers { hour, is_about, pulses_in, square }

// At this flux, 10,000 particles cross each square.
fn bench_of(panels: List<Panel>, required: List<Int>) -> Setup {
  Setup { panels, rule: Rule { required, window: 0 }, flux: 10_000.0, duration: second }
}

// Reads a source to its end.
fn output_of(setup: Setup) -> (List<Particle>, List<Pulse>) {
  var particles = List<Particle>(), pulses = List<Pulse>()
  for arrival in Source.new(setup) {
    match arrival {
      :crossing(particle) => particles.push(particle)
      :pulse(pulse) => {
        if pulse.origin is :crossing(index) and index >= particles.size { panic("it came early") }
        pulses.push(pulse)
      }
    }
  }

  (particles, pulses)
}

test "pulses come in order, however their delays overlap" {
  slow = Panel { ..square, z: 0.1, cable_delay: 5 * millisecond, noise_rate: 3000.0 }
  shaky = Panel { ..square, jitter: millisecond, noise_rate: 1000.0 }
  echoing = Panel { ..square, afterpulse_chance: 0.5, afterpulse_delay: millisecond }
  (_, pulses) = output_of(bench_of([slow, shaky, echoing], [0, 1]))
  expect pulses.map(pulse => pulse.time).is_sorted()
  expect is_about(pulses.count(pulse => pulse.panel == 0 and pulse.origin is :noise), 3000.0)
  expect is_about(pulses.count(pulse => pulse.panel == 1 and pulse.origin is not :noise), 10_000.0)
  expect is_about(pulses.count(pulse => pulse.origin is :afterpulse), 5000.0)
}

test "a particle's pulse is delayed by its flight and its cable" {
  panels = [Panel { ..square, z: 0.3, cable_delay: 7 * nanosecond }, square]
  (particles, pulses) = output_of(bench_of(panels, [0, 1]))
  expect pulses.count(pulse => pulse.origin is :crossing(_)) == 2 * particles.size
  expect pulses.any(pulse => pulse.origin is :stray)

  for pulse in pulses {
    :crossing(index) = pulse.origin else continue
    Particle { track, spread } = particles[index]
    flight = track.time_at(square) - track.time
    expect pulse.time - track.time == if pulse.panel == 0 { 7000 } else { flight }
    expect spread == (7000 - flight).abs()
  }
}

test "jitter has the deviation that was asked for" {
  (particles, _) = output_of(bench_of([Panel { ..square, jitter: 2000 }, square], [0, 1]))
  expect is_about(particles.count(each => each.spread is some(gap) and gap > 2000), 3173.0)
  expect is_about(particles.count(each => each.spread is some(gap) and gap > 4000), 455.0)
}

test "jitter is normal on both sides, far into its tails" {
  var rng = random.new(1)
  side = each(1, -1)
  jitters = List.filled_by(1_000_000, _ => side * draw_jitter(10_000, edit rng))
  for (deviations, share) in [(0, 0.5), (1, 0.158655), (2, 0.02275), (3, 0.00135), (4, 3.167e-5)] {
    expect is_about(jitters.count(jitter => jitter > deviations * 10_000), 1e6 * share)
  }
}

test "a particle has no spread if a required panel gives no pulse" {
  panels = [Panel { ..square, efficiency: 0.8 }, square, Panel { ..square, efficiency: 0.0 }]
  (particles, pulses) = output_of(bench_of(panels, [0, 1]))
  expect is_about(particles.count(particle => particle.spread is none), 2000.0)
  expect particles.count(particle => particle.spread == 0) == pulses.count(each => each.panel == 0)
  expect not pulses.any(pulse => pulse.panel == 2)
}

test "a pulse has at most one afterpulse, which comes later by the mean delay" {
  panel = Panel {
    ..square,
    noise_rate: 500.0,
    afterpulse_chance: 1.0,
    afterpulse_delay: microsecond,
  }

  (_, pulses) = output_of(bench_of([panel], [0]))
  afterpulses = pulses.count(pulse => pulse.origin is :afterpulse)
  expect pulses.size == 2 * afterpulses

  waits = pulses.sum(pulse => if pulse.origin is :afterpulse { pulse.time } else { -pulse.time })
  expect is_about(waits / microsecond, F64(afterpulses))
}

// Returns the wait for each of a panel's afterpulses. Its other pulses have to be far apart.
fn afterpulse_waits(pulses: [Pulse], panel: Size) -> List<Picoseconds> {
  var waits = List<Picoseconds>(), cause = 0
  for pulse in pulses.filter(pulse => pulse.panel == panel) {
    if pulse.origin is :afterpulse { waits.push(pulse.time - cause) } else { cause = pulse.time }
  }

  waits
}

test "an afterpulse comes after an exponential wait, with its own panel's chance and mean" {
  panels = [
    Panel { ..square, afterpulse_chance: 0.9, afterpulse_delay: 2000, cable_delay: 5000 },
    Panel { ..square, x: 2.0, afterpulse_chance: 0.4, afterpulse_delay: 30_000, noise_rate: 1e4 },
  ]

  (_, pulses) = output_of(bench_of(panels, [0]))
  for index, expected in [9000.0, 8000.0] {
    waits = afterpulse_waits(pulses, index)
    expect is_about(waits.size, expected)

    // The share that's from a to b times the mean is exp(-a) - exp(-b).
    multiples = waits.map(wait => F64(wait) / F64(panels[index].afterpulse_delay))
    for (a, b) in [(0.0, 0.1), (0.1, 0.5), (0.5, 1.0), (1.0, 2.0), (2.0, 5.0), (5.0, 100.0)] {
      share = (-a).exp() - (-b).exp()
      expect is_about(multiples.count(multiple => a <= multiple < b), F64(waits.size) * share)
    }
  }
}

test "noise goes down its panel's cable, and still arrives after the run has ended" {
  noisy = Panel { ..square, noise_rate: 1000.0 }
  setup = Setup { ..bench_of([noisy, noisy], [0]), flux: 0.0 }
  (_, pulses) = output_of(setup)
  (_, delayed) =
    output_of(Setup { ..setup, panels: [noisy, Panel { ..noisy, cable_delay: second }] })

  expect is_about(pulses.size, 2000.0) and pulses.all(pulse => 0 <= pulse.time < second)
  expect delayed
    == pulses
      .map(pulse => Pulse { ..pulse, time: pulse.time + pulse.panel * second })
      .sorted_by(pulse => pulse.time)
}

test "a seed's particles don't depend on the noise or the afterpulses" {
  quiet = Panel { ..square, jitter: 500, efficiency: 0.9 }
  noisy = Panel { ..quiet, noise_rate: 1000.0, afterpulse_chance: 0.2 }
  setup = bench_of([quiet, quiet], [0, 1])
  (particles, _) = output_of(setup)
  expect output_of(Setup { ..setup, panels: [noisy, quiet] }).0 == particles
  expect output_of(Setup { ..setup, seed: 1 }).0 != particles
}

// They're wide, close and out of line, so that slanted tracks cross some sets of them and not
// others. Two are level with each other, and the highest isn't first.
const staggered: List<Panel> = [
  Panel { x: 0.2, z: 0.1, width: 1.5, length: 0.8, efficiency: 0.5 },
  Panel { y: -0.1, z: 0.25, width: 1.0, length: 1.2, jitter: 500 },
  Panel { x: -0.2, y: 0.1, width: 0.9, length: 1.0, efficiency: 0.0 },
  Panel { x: 0.1, y: 0.2, z: 0.1, width: 1.1, length: 0.7 },
]

fn tracks_of(setup: Setup) -> List<Track> { output_of(setup).0.map(particle => particle.track) }

// This doesn't call the library's own test.
fn passes_through(track: Track, panel: Panel) -> Bool {
  x = track.x + track.slope_x * (track.z - panel.z)
  y = track.y + track.slope_y * (track.z - panel.z)
  panel.x - panel.width / 2.0 <= x <= panel.x + panel.width / 2.0
    and panel.y - panel.length / 2.0 <= y <= panel.y + panel.length / 2.0
}

test "a rule lists exactly the particles that pass through all of its panels" {
  required = each<List<Int>>([0, 3], [2, 1], [0, 1, 2], [3, 2, 0], [1, 3, 2], [3, 0, 2, 1])
  setup = Setup { ..bench_of(staggered, [required[0]]), duration: 200 * millisecond }

  // A rule of one panel lists as many as the flux says, and the rule doesn't change the particles.
  candidates = tracks_of(setup)
  first = staggered[required[0]]
  expect is_about(candidates.size, 2000.0 * first.width * first.length)

  listed = tracks_of(Setup { ..setup, rule: Rule { required, window: 0 } })
  expect listed
    == candidates.filter(track => required.all(index => passes_through(track, staggered[index])))
  expect listed.any(track => track.slope_x > 1.0) and listed.any(track => track.slope_x < -1.0)
  expect listed.any(track => track.slope_y > 1.0) and listed.any(track => track.slope_y < -1.0)
}

// Every kind of pulse, in every panel that can make it.
const lively = Setup {
  ..bench_of(staggered.map(panel => with_noise_and_echoes(panel)), [0, 1]),
  duration: 20 * millisecond,
}

fn with_noise_and_echoes(panel: Panel) -> Panel {
  Panel { ..panel, noise_rate: 5000.0, afterpulse_chance: 0.3, afterpulse_delay: microsecond }
}

test "the window, the dead time and the pulse widths don't change a seed's pulses" {
  time = each(1, 30 * nanosecond, millisecond, hour)
  changed = each(
    Setup { ..lively, rule: Rule { ..lively.rule, window: time } },
    Setup { ..lively, dead_time: time },
    Setup { ..lively, panels: lively.panels.map(panel => Panel { ..panel, pulse_width: time }) },
  )

  expect Source.new(changed).list() == Source.new(lively).list()
}

test "a seed's tracks don't depend on how the panels respond" {
  panels = lively.panels.map(panel => {
    Panel { x: panel.x, y: panel.y, z: panel.z, width: panel.width, length: panel.length }
  })

  expect tracks_of(Setup { ..lively, panels }) == tracks_of(lively)

  delayed = panels.map(panel => Panel { ..panel, cable_delay: millisecond, jitter: millisecond })
  expect tracks_of(Setup { ..lively, panels: delayed }) == tracks_of(lively)
}

fn unlabeled_pulses(setup: Setup) -> List<Pulse> {
  output_of(setup).1.map(pulse => {
    if pulse.origin is :crossing(_) { Pulse { ..pulse, origin: :stray } } else { pulse }
  })
}

// So what the other tests show of a crossing's pulses holds for a stray's too.
test "the rule changes only the labels of a seed's pulses" {
  required = each<List<Int>>([0], [1], [2], [3], [3, 1], [0, 1, 2, 3])
  changed = Setup { ..lively, rule: Rule { ..lively.rule, required } }
  expect unlabeled_pulses(changed) == unlabeled_pulses(lively)
}

test "a panel's efficiency takes nothing from its noise or its chance of an afterpulse" {
  efficiency = each(0.0, 0.5)
  panel = Panel { ..square, efficiency, noise_rate: 4000.0, afterpulse_chance: 0.5 }
  (_, pulses) = output_of(bench_of([panel], [0]))
  expect is_about(pulses.count(pulse => pulse.origin is :noise), 4000.0)
  expect is_about(pulses.count(pulse => pulse.origin is :afterpulse), 2000.0 + 5000.0 * efficiency)
}

test "a source that's stopped gives the pulses of a shorter run" {
  jitter = each(0, 100 * microsecond, 2 * millisecond)
  near = Panel { ..square, noise_rate: 5000.0, jitter }
  far = Panel { ..near, x: 0.5, cable_delay: millisecond }
  setup = Setup { ..bench_of([near, far], [0, 1]), seed: each(1, 2, 3) }

  var source = Source.new(setup), arrivals = List<Arrival>()
  count = each(1, 40, 500)
  while pulses_in(arrivals).size < count { arrivals.push(source.next() else panic("it's long")) }
  time = pulses_in(arrivals)[count - 1].time
  end = source.stop(time)
  expect time <= end <= time + 6 * jitter

  // Noise stops at once, and particles at the end that was returned.
  noise = output_of(Setup { ..setup, duration: max(time + 1, 0) }).1
  particles = output_of(Setup { ..setup, duration: end + 1 }).1
  expected = noise.filter(pulse => pulse.origin is :noise)
    + particles.filter(pulse => pulse.origin is not :noise)
  expect pulses_in(arrivals + (take source).list()) == expected.sorted_by(pulse => pulse.time)

  // It only ends late for a particle whose pulse had come.
  if end > time {
    sooner = output_of(Setup { ..setup, duration: end }).1
    expect pulses_in(arrivals).any(pulse => not sooner.has(pulse))
  }
}

// Returns something that each of the source's five generators chose.
fn first_draws(seed: u64) -> List<Int> {
  var source = Source.new(Setup { ..bench_of([Panel { ..square, noise_rate: 1e4 }], [0]), seed })
  times = [source.particles.next_time, source.noise.next_time].filter_map(time => time)
  rngs = [source.track_rng, source.response_rng, source.afterpulse_rng]
  times + rngs.map(rng => first_wait(rng))
}

// This is what a Process with the same generator would choose first.
fn first_wait(take rng: Rng) -> Picoseconds {
  Process.new([1e4], second, rng).next_time else panic("something happens in a second")
}

// Seeds that differ by a small multiple of 0x9E3779B97F4A7C15 can share their numbers.
test "each job of these five seeds starts with a different random number" {
  draws = [0, 1, 2, 1 << 32, 1 << 62].flat_map(seed => first_draws(u64(seed)))
  expect Set.of(draws).size == 25
}
