// Makes every pulse that reaches the electronics, in order of time.

import random { Rng }
import ./poisson { Process, draw_wait }
import ./setup { Delay, Panel, Picoseconds, Setup, makes_sense }
import ./sky { Track }

// What made a pulse. A `crossing` is a particle that crossed all of the required panels, and holds
// its index among those. A `stray` is any other particle.
pub type Origin = crossing(Size) | stray | noise | afterpulse

pub data Pulse {
  // When it reaches the electronics.
  time: Picoseconds,
  panel: Size,
  origin: Origin,
}

pub spec fn pulse_times(pulses: [Pulse]) -> [Int] { pulses.map(pulse => pulse.time) }

// A particle that crosses all of the required panels.
pub data Particle {
  track: Track,
  // The time from the first of its pulses in those panels to the last, or none if one gave no
  // pulse.
  spread: Picoseconds?,
}

// A crossing comes before any of its pulses, and crossings are numbered from 0 as they come.
pub type Arrival = crossing(Particle) | pulse(Pulse)

// The tracks drawn from the sky so far that cross all of the required panels, in order.
pub spec fn drawn_crossings(panels: [Panel], required: [Int]) -> [Track] {
  sky.draw_track.calls.flat_map(call => {
    if call.result is some(some(track)) and crosses_all(track, panels, required) {
      [track]
    } else {
      []
    }
  })
}

pub spec fn crosses_all(track: Track, panels: [Panel], required: [Int]) -> Bool {
  every index in required { panels.get(index) is some(panel) and track.crosses(panel) }
}

// They're the first of the tracks, and leave out only ones that come after the end.
pub spec fn is_cut_at(kept: [Track], tracks: [Track], end: Int) -> Bool {
  kept.size <= tracks.size
    and identical(kept, tracks[..kept.size])
    and every index in kept.size..tracks.size { tracks[index].time > end }
}

// The pulses that a source has given so far, in order.
pub spec fn delivered_pulses() -> [Pulse] {
  Source.next.calls.flat_map(call => if call.result is some(some(:pulse(pulse))) {
    [pulse]
  } else {
    []
  })
}

// Jitter is cut off at this many standard deviations, so that a pulse can only be so early.
const max_deviations = 6

// A pulse that's on its way. Its origin is packed, so that it's no larger than a Pulse. Otherwise a
// run with long cables is a tenth slower.
data Sent {
  time: Picoseconds,
  panel: Size,
  // The index of its crossing, or one of the codes below.
  origin: Int,
  // The time of the particle or the noise that it came from.
  cause_time: Picoseconds,
}

const stray_code = -1
const noise_code = -2
const afterpulse_code = -3

fn Sent.pulse(self) -> Pulse {
  Pulse { time: @time, panel: @panel, origin: unpacked(@origin) }
}

fn unpacked(origin: Int) -> Origin {
  if origin == noise_code { return :noise }
  if origin == afterpulse_code { return :afterpulse }
  if origin == stray_code { :stray } else { :crossing(origin) }
}

// It holds only the pulses that are on their way, so a long run takes no more memory.
pub type Source {
  pub readonly panels: List<Panel>,
  pub readonly required: List<Int>,
  particles: Process,
  noise: Process,
  track_rng: Rng,
  response_rng: Rng,
  afterpulse_rng: Rng,
  // The most that jitter can put a pulse ahead of its particle.
  max_lead: Picoseconds,
  in_flight: Heap<Sent> = Heap(),
  // The latest `cause_time` of the pulses that have arrived.
  pub readonly latest_cause: Picoseconds = 0,
  crossing_count: Size = 0,
}
  claim is_heap(@in_flight.items(), is_earlier)
  claim @max_lead >= 0
  claim every panel in @panels { panel.cable_delay >= 0 and 6 * panel.jitter <= @max_lead }

// Nothing that's still to come can arrive before this time.
pub spec fn Source.is_past(self, time: Int) -> Bool {
  (@particles.next_time is not some(particle) or particle - @max_lead >= time)
    and (@noise.next_time is not some(noise) or noise >= time)
    and @in_flight.items().all(pulse => pulse.time >= time)
}

pub spec fn Source.is_stopped(self) -> Bool {
  @particles.next_time is none and @noise.next_time is none
}

// These are its crossings, and each of their pulses that's on its way has its own one's time.
pub spec fn Source.has_crossings(self, tracks: [Track]) -> Bool {
  (@is_stopped() or @crossing_count == tracks.size) and every sent in @in_flight.items() {
    sent.origin < 0 or (sent.origin < tracks.size and tracks[sent.origin].time == sent.cause_time)
  }
}

// If the pulse is a crossing's, that's one of these, and it came by this time.
pub spec fn is_listed_by(pulse: Pulse, tracks: [Track], time: Int) -> Bool {
  pulse.origin is not :crossing(index) or (index < tracks.size and tracks[index].time <= time)
}

pub fn Source.new(setup: Setup) -> Source {
  proved require makes_sense(setup)

  // Each job has its own generator, so a change to the noise, say, leaves the particles the same.
  rates = sky.crossing_rates(setup.panels, setup.flux)
  noise_rates = setup.panels.map(panel => panel.noise_rate)
  max_jitter = setup.panels.map(panel => panel.jitter).max() else panic("a bench has a panel")
  Source {
    panels: setup.panels.map(without_pulse_width),
    required: setup.rule.required,
    particles: Process.new(rates, setup.duration, random.stream(setup.seed, 0)),
    noise: Process.new(noise_rates, setup.duration, random.stream(setup.seed, 1)),
    track_rng: random.stream(setup.seed, 2),
    response_rng: random.stream(setup.seed, 3),
    afterpulse_rng: random.stream(setup.seed, 4),
    max_lead: max_deviations * max_jitter,
  }
}

// A source doesn't keep the widths, so nothing that it does later can depend on them.
fn without_pulse_width(panel: Panel) -> Panel { Panel { ..panel, pulse_width: 0 } }

// The window, the dead time, the pulse widths and the checks don't change a seed's pulses, since
// they don't change the source at all. Nor does `max_events`, until it's reached.
pub proof fn electronics_leave_the_source_alone(a: Setup, b: Setup) {
  require makes_sense(a) and makes_sense(b)
  require a.rule.required == b.rule.required and a.duration == b.duration and a.seed == b.seed
  require identical(a.flux, b.flux) and a.panels.size == b.panels.size
  require every index, panel in a.panels {
    identical(b.panels[index], Panel { ..panel, pulse_width: b.panels[index].pulse_width })
  }

  claim if Source.new(a) returns first and Source.new(b) returns second { identical(first, second) }

  prove identical(a.panels.map(without_pulse_width), b.panels.map(without_pulse_width))
  prove identical(a.panels.map(panel => panel.noise_rate), b.panels.map(panel => panel.noise_rate))
  prove identical(a.panels.map(panel => panel.jitter), b.panels.map(panel => panel.jitter))
  prove identical(sky.crossing_rates(a.panels, a.flux), sky.crossing_rates(b.panels, b.flux))
}

const end_of_time = Int.max_value()

pub Source is Iterator {
  fn next(edit self) -> Arrival? {
    // It stops at the first crossing that it draws, and returns that.
    claim identical(
      drawn_crossings(@panels, @required),
      if result is some(:crossing(particle)) { [particle.track] } else { [] },
    )

    // Pulses come in order of time.
    claim every time: Int {
      if (old self).is_past(time) {
        @is_past(time) and (result is not some(:pulse(pulse)) or pulse.time >= time)
      }
    }

    claim if result is some(:pulse(pulse)) { @is_past(pulse.time) }

    // It doesn't end while there are particles or noise to draw, or pulses on their way.
    claim if result is none {
      @particles.next_time is none and @noise.next_time is none and @in_flight.is_empty()
    }

    // Once it has stopped, it only has pulses to give.
    claim if (old self).is_stopped() { @is_stopped() and result is not some(:crossing(_)) }

    // A crossing's pulse names a crossing that has been given, and isn't past `latest_cause`.
    claim @latest_cause >= old @latest_cause
    claim every tracks: [Track] {
      if (old self).has_crossings(tracks) {
        @has_crossings(
          tracks + if result is some(:crossing(particle)) { [particle.track] } else { [] }
        ) and (result is not some(:pulse(pulse)) or is_listed_by(pulse, tracks, @latest_cause))
      }
    }

    loop {
      // It only goes around again after noise or a stray, which can't arrive in the past.
      invariant every time: Int {
        if (old self).is_past(time) { @is_past(time) }
      }

      invariant every tracks: [Track] {
        if (old self).has_crossings(tracks) { @has_crossings(tracks) }
      }

      // The earliest that a pulse could arrive from each of the three places.
      from_particle = @particles.next_time.map(time => time - @max_lead) else end_of_time
      from_noise = @noise.next_time else end_of_time
      from_cable = @in_flight.peek()?.time else end_of_time

      earliest = min(from_particle, min(from_noise, from_cable))
      if earliest == end_of_time and @in_flight.is_empty() { return none }
      if earliest == from_cable { return :pulse(@deliver_pulse()) }

      if earliest == from_noise {
        @send_noise()
      } else if @send_particle() is some(particle) {
        return :crossing(particle)
      }
    }
  }
}

// Stops the particles and the noise at the time of the latest pulse. The pulses that are on their
// way still arrive.
//
// Particles are drawn early, to allow for jitter, so this takes back the ones after the time that
// it returns. That's later than `time` if such a particle's pulse has arrived already.
pub fn Source.stop(edit self, time: Picoseconds) -> Picoseconds {
  claim @is_stopped() and result == max(time, @latest_cause)
  claim every past: Int {
    if (old self).is_past(past) { @is_past(past) }
  }

  // No pulse is left of a crossing that's taken back.
  claim every tracks: [Track], kept: [Track] {
    if (old self).has_crossings(tracks) and is_cut_at(kept, tracks, result) { @has_crossings(kept) }
  }

  @particles.stop()
  @noise.stop()
  end = max(time, @latest_cause)
  @in_flight.retain(sent => sent.cause_time <= end, is_earlier)
  end
}

fn is_earlier(a: Sent, b: Sent) -> Bool { a.time < b.time }

fn Source.send_noise(edit self) {
  claim every time: Int {
    if (old self).is_past(time) { @is_past(time) }
  }

  claim every tracks: [Track] {
    if (old self).has_crossings(tracks) { @has_crossings(tracks) }
  }

  (time, panel) = @noise.advance()
  arrival = time + @panels[panel].cable_delay
  @in_flight.push(Sent { time: arrival, panel, origin: noise_code, cause_time: time }, is_earlier)
}

// Sends the next particle's pulses, and returns it if it crosses all of the required panels.
fn Source.send_particle(edit self) -> Particle? {
  claim every time: Int {
    if (old self).is_past(time) { @is_past(time) }
  }

  claim sky.draw_track.calls.size == 1
  claim identical(
    drawn_crossings(@panels, @required),
    if result is some(particle) { [particle.track] } else { [] },
  )

  claim every tracks: [Track] {
    if (old self).has_crossings(tracks) {
      @has_crossings(tracks + if result is some(particle) { [particle.track] } else { [] })
    }
  }

  (time, first_panel) = @particles.advance()
  track = try sky.draw_track(@panels, first_panel, time, edit @track_rng)
  is_crossing = @required.all(index => track.crosses(@panels[index]))
  origin = if is_crossing { @crossing_count } else { stray_code }

  var required_times = List<Picoseconds>()
  for index, panel in @panels {
    arrival = draw_pulse_time(track, panel, edit @response_rng) else continue
    @in_flight.push(Sent { time: arrival, panel: index, origin, cause_time: time }, is_earlier)
    if is_crossing and @required.has(index) { required_times.push(arrival) }
  }

  if not is_crossing { return none }
  @crossing_count += 1
  has_every_pulse = required_times.size == @required.size
  Particle { track, spread: if has_every_pulse { spread_of(required_times) } else { none } }
}

fn spread_of(times: [Picoseconds]) -> Picoseconds? { (try times.max()) - (try times.min()) }

// Returns when a particle's pulse from this panel arrives, or none if it makes no pulse there.
fn draw_pulse_time(track: Track, panel: Panel, edit rng: Rng) -> Picoseconds? {
  // It comes after the flight and the cable, give or take six standard deviations.
  claim if result is some(time) {
    (time - track.time_at(panel) - panel.cable_delay).abs() <= 6 * panel.jitter
  }

  if not (track.crosses(panel) and rng.chance(panel.efficiency)) { return none }
  track.time_at(panel) + panel.cable_delay + draw_jitter(panel.jitter, edit rng)
}

fn draw_jitter(deviation: Picoseconds, edit rng: Rng) -> Picoseconds {
  claim -6 * deviation <= result <= 6 * deviation

  loop {
    jitter = rounded(F64(deviation) * rng.normal())
    if jitter.abs() <= max_deviations * deviation { return jitter }
  }
}

// An afterpulse is only sent now, so that it can't come before its cause even with no delay.
fn Source.deliver_pulse(edit self) -> Pulse {
  claim (old @in_flight).peek()?.pulse() == result
  claim every time: Int {
    if (old self).is_past(time) { @is_past(time) and result.time >= time }
  }

  claim every tracks: [Track] {
    if (old self).has_crossings(tracks) {
      @has_crossings(tracks) and is_listed_by(result, tracks, @latest_cause)
    }
  }

  sent = @in_flight.pop(is_earlier) else panic("a pulse is on its way")
  @latest_cause = max(@latest_cause, sent.cause_time)
  panel = @panels[sent.panel]
  if sent.origin != afterpulse_code and @afterpulse_rng.chance(panel.afterpulse_chance) {
    delay: Delay = rounded(draw_wait(F64(panel.afterpulse_delay), edit @afterpulse_rng))
    @in_flight.push(Sent { ..sent, time: sent.time + delay, origin: afterpulse_code }, is_earlier)
  }

  sent.pulse()
}

fn rounded(delay: F64) -> Picoseconds {
  delay.round().to_int() else panic("a valid setup's delays fit in an Int")
}
