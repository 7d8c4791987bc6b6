// Wires the electronics together, and tells the ledger what they do with each particle's pulses.

import ./coincidence { Coincidence, Trigger, meets_rule, needs_last }
import ./discriminator { Discriminator }
import ./ledger { Ledger, Outcome }
import ./recorder { Recorder, Truth }
import ./report {
  Counts, PanelCounts, Report, adds_up, agree, gives_credit, is_truthful, outcomes_of, tallies,
}
import ./setup { Setup }
import ./source { Arrival, Pulse }

pub type Bench {
  discriminators: List<Discriminator>,
  pub readonly coincidence: Coincidence,
  pub readonly recorder: Recorder,
  pub readonly ledger: Ledger,
}
  claim every event in @recorder.events { meets_rule(event.firings, event.time, @coincidence.rule) }
  claim every event in @recorder.events {
    is_truthful(event.truth, event.firings, @coincidence.rule.required)
  }
  claim every event in @recorder.events {
    gives_credit(event.truth, event.firings, @coincidence.rule.required)
  }
  claim agree(@recorder.events, @ledger.outcomes)
  claim @recorder.events.count(event => event.truth is :real(_))
    == @ledger.outcomes.count(outcome => outcome is some(:recorded(_)))

// The setup has to have passed its check.
pub fn Bench.new(setup: Setup) -> Bench {
  Bench {
    discriminators: setup.panels.map(panel => Discriminator.new(panel.pulse_width)),
    coincidence: Coincidence.new(setup.rule, setup.panels.size),
    recorder: Recorder.new(setup.dead_time, setup.rule.window),
    ledger: Ledger.new(),
  }
}

pub fn Bench.receive(edit self, arrival: Arrival) {
  claim identical(
    @ledger.tracks,
    old @ledger.tracks + if arrival is :crossing(particle) { [particle.track] } else { [] },
  )

  match arrival {
    :crossing(particle) => @ledger.open(particle, @coincidence.rule.window)
    :pulse(pulse) => @receive_pulse(pulse)
  }
}

fn Bench.receive_pulse(edit self, pulse: Pulse) {
  fires = @discriminators[pulse.panel].fires_at(pulse.time)
  if not @coincidence.rule.required.has(pulse.panel) {
    if fires { @recorder.read_out(pulse) }
  } else if not fires {
    @ledger.lose_pulse(pulse.origin, :piled_up)
  } else if @coincidence.add(pulse) is some(trigger) {
    @receive_trigger(trigger, truth_of(trigger.firings, @coincidence.rule.required))
  }
}

fn Bench.receive_trigger(edit self, trigger: Trigger, truth: Truth) {
  proved require meets_rule(trigger.firings, trigger.time, @coincidence.rule)
  proved require is_truthful(truth, trigger.firings, @coincidence.rule.required)
  proved require gives_credit(truth, trigger.firings, @coincidence.rule.required)

  event = @recorder.offer(trigger, truth)
  if truth is :real(crossing) {
    @ledger.settle(
      crossing,
      event.map(index => Outcome.recorded(index)) else :missed(:recorder_busy),
    )
  }

  for firing in trigger.firings { @ledger.lose_pulse(firing.origin, :preempted) }
}

// Only the last firing's particle can have fired every panel, since any other would have made a
// trigger already.
fn truth_of(firings: [Pulse], required: [Int]) -> Truth {
  claim is_truthful(result, firings, required)
  claim if needs_last(firings, required) { gives_credit(result, firings, required) }

  last = firings.last() else panic("a trigger has a firing")
  :crossing(index) = last.origin else return :accident
  has_fired_all = required.all(panel => {
    firings.any(firing => firing.panel == panel and firing.origin == last.origin)
  })

  if has_fired_all { :real(index) } else { :accident }
}

// Call this once every pulse has arrived.
pub fn Bench.finish(take self) -> Report {
  claim result.events == old @recorder.events
  claim agree(result.events, outcomes_of(result.crossings))
  claim adds_up(result) and tallies(result)
  claim identical(result.crossings.map(crossing => crossing.track), old @ledger.tracks)

  crossings = @ledger.close()
  counts = Counts.of(@recorder.events, crossings, @recorder.ignored_triggers)
  panels = @discriminators.map(discriminator => {
    PanelCounts { pulses: discriminator.pulse_count, firings: discriminator.firing_count }
  })

  Report { events: @recorder.events, crossings, counts, panels }
}
