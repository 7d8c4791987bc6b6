import ./ledger { Outcome }
import ./recorder { Event }
import ./setup { Panel, Picoseconds, Rule }
import ./source { Origin, Particle }
import ./tests/helpers { square, straight_down }

const panel = Panel { ..square, pulse_width: 10 }

// Panels 0 and 1 make the trigger, and panel 2 looks on.
const pair = Setup {
  panels: [panel, panel, panel],
  rule: Rule { required: [0, 1], window: 50 },
  dead_time: 1000,
  duration: 0,
}

fn pulse(panel_index: Size, time: Picoseconds, origin: Origin) -> Pulse {
  Pulse { time, panel: panel_index, origin }
}

// Takes the times of each particle's pulses in panels 0 and 1, and any other pulses.
fn run(particles: [(Picoseconds, Picoseconds?)], others: [Pulse] = []) -> Report {
  var bench = Bench.new(pair), pulses = copy others
  for index, (first, second) in particles {
    spread = second.map(time => (time - first).abs())
    bench.receive(:crossing(Particle { track: straight_down, spread }))
    pulses.push(pulse(0, first, :crossing(index)))
    if second is some(time) { pulses.push(pulse(1, time, :crossing(index))) }
  }

  for each in pulses.sorted_by(each => each.time) { bench.receive(:pulse(each)) }
  bench.finish()
}

fn Report.outcomes(self) -> List<Outcome> { @crossings.map(crossing => crossing.outcome) }
fn Report.truths(self) -> List<Truth> { @events.map(event => event.truth) }

test "a particle is recorded at the time of its last pulse" {
  report = run([(100, 150)], [pulse(2, 160, :crossing(0)), pulse(2, 165, :noise)])
  expect report.outcomes() == [:recorded(0)]
  expect report.events == [
    Event {
      time: 150,
      truth: :real(0),
      firings: [pulse(0, 100, :crossing(0)), pulse(1, 150, :crossing(0))],
      other_firings: [pulse(2, 160, :crossing(0))],
    },
  ]
}

test "a particle is missed if its own pulses can't meet the rule" {
  report = run([(100, none), (300, 351)])
  expect report.outcomes() == [:missed(:no_pulse), :missed(:out_of_window)]
  expect report.events.is_empty()
}

test "noise that fills in for a missing pulse makes an accident" {
  report = run([(100, none)], [pulse(1, 90, :noise)])
  expect report.outcomes() == [:missed(:no_pulse)] and report.truths() == [:accident]
}

test "an accident keeps the recorder from a real particle" {
  report = run([(500, 510), (1000, 1005)], [pulse(0, 0, :noise), pulse(1, 5, :stray)])
  expect report.outcomes() == [:missed(:recorder_busy), :recorded(1)]
  expect report.truths() == [:accident, :real(1)]
}

test "a pulse that overlaps an earlier one loses its particle" {
  report = run([(100, 149)], [pulse(0, 95, :noise)])
  expect report.outcomes() == [:missed(:piled_up)] and report.events.is_empty()
}

test "a pulse that completes the trigger early preempts the particle" {
  report = run([(100, 140)], [pulse(1, 120, :noise)])
  expect report.outcomes() == [:missed(:preempted)] and report.truths() == [:accident]
}

test "an extra pulse that changes nothing leaves the event real" {
  report = run([(100, 140)], [pulse(0, each(80, 120), :afterpulse), pulse(2, 135, :noise)])
  expect report.outcomes() == [:recorded(0)] and report.truths() == [:real(0)]
}

test "of two particles in one window, only one is recorded" {
  expect run([(100, 145), (115, 130)]).outcomes() == [:missed(:preempted), :recorded(0)]
  expect run([(100, 130), (115, 145)]).outcomes() == [:recorded(0), :missed(:preempted)]
}
