// Wires the electronics together, and tells the ledger what they do with each particle's pulses.

part proofs/bench

import ./checker { Checker, follows, has_totals, keeps_outcomes }
import ./coincidence { Coincidence, Trigger, meets_rule, needs_last }
import ./discriminator { Discriminator }
import ./expected { Due, History, after_offer, is_busy, triggers_in }
import ./ledger { Ledger }
import ./order { is_in_order }
import ./recorder { Recorder, Truth, event_times }
import ./report {
  Counts, PanelCounts, Report, adds_up, agree, gives_credit, is_truthful, outcomes_of, tallies,
}
import ./setup { Panel, Picoseconds, Setup, makes_sense }
import ./source { Arrival, Pulse, is_cut_at, is_listed_by }

pub type Bench {
  discriminators: List<Discriminator>,
  pub readonly coincidence: Coincidence,
  pub readonly recorder: Recorder,
  pub readonly ledger: Ledger,
  checker: Checker,
  // How long the run lasts, unless the recorder fills first.
  pub readonly duration: Picoseconds,
  pub readonly setup: ProofOnly<Setup>,
  // Every pulse that it has received.
  pub readonly pulses: ProofOnly<List<Pulse>> = proof_only([]),
}
  claim every event in @recorder.events { meets_rule(event.firings, event.time, @coincidence.rule) }
  claim every event in @recorder.events {
    is_truthful(event.truth, event.firings, @coincidence.rule.required)
  }
  claim every event in @recorder.events {
    gives_credit(event.truth, event.firings, @coincidence.rule.required)
  }
  claim agree(@recorder.events, @ledger.outcomes)
  claim @recorder.events.count(event => event.truth is :real(_))
    == @ledger.outcomes.count(outcome => outcome is some(:recorded(_)))

// Each part is in the state that the pulses so far should have left it in. This isn't a claim on
// the type, since it's false while a pulse is on its way from one part to the next.
pub spec fn Bench.is_up_to_date(self) -> Bool {
  firings = expected.required_firings(@pulses, @setup)
  triggers = expected.triggers_of(firings, @setup.rule)
  @coincidence.rule == @setup.rule
    and @recorder.dead_time == @setup.dead_time
    and @recorder.max_events == @setup.max_events
    and are_up_to_date(@discriminators, @pulses, @setup.panels)
    and @coincidence.waiting.items() == expected.unused(firings, @setup.rule)
    and expected.records_all(
      @recorder.events, @recorder.ignored_triggers, @recorder.surplus_triggers, triggers, @setup,
    )
}

// The same, of the checker. It stands apart, since nothing above depends on it.
pub spec fn Bench.is_checker_up_to_date(self) -> Bool {
  @checker.has_seen(@setup, @pulses, event_times(@recorder.events), @ledger.outcomes)
}

pub spec fn Bench.history(self) -> History {
  History {
    panels: @setup.panels,
    tracks: @ledger.tracks,
    pulses: @pulses,
    events: @recorder.events,
  }
}

spec fn are_up_to_date(discriminators: [Discriminator], pulses: [Pulse], panels: [Panel]) -> Bool {
  firings = expected.firings_of(pulses, panels)
  discriminators.size == panels.size and every index, discriminator in discriminators {
    discriminator.has_seen(pulses, index, panels[index].pulse_width)
      and discriminator.firing_count == firings.count(firing => firing.panel == index)
  }
}

// The setup has to be one that `validate` accepts.
pub fn Bench.new(setup: Setup) -> Bench {
  claim result.is_up_to_date()
  claim if makes_sense(setup) { result.is_checker_up_to_date() }

  Bench {
    discriminators: setup.panels.map(panel => Discriminator.new(panel.pulse_width)),
    coincidence: Coincidence.new(setup.rule, setup.panels.size),
    recorder: Recorder.new(setup.dead_time, setup.rule.window, setup.max_events),
    ledger: Ledger.new(),
    checker: Checker.new(setup),
    duration: setup.duration,
    setup: proof_only(setup),
  }
}

// This and `receive_pulse` are inline because a call for each pulse slows a run by 7%.
pub inline fn Bench.receive(edit self, arrival: Arrival) {
  claim identical(
    @ledger.tracks,
    old @ledger.tracks + if arrival is :crossing(particle) { [particle.track] } else { [] },
  )

  claim identical(@setup, old @setup)
  claim if (old @recorder).is_full() {
    @recorder.filled_at() == (old @recorder).filled_at() and @recorder.is_full()
  }

  claim @pulses == old @pulses + if arrival is :pulse(pulse) { [pulse] } else { [] }
  claim if (old self).is_up_to_date()
      and (arrival is not :pulse(pulse) or (old @pulses).all(each => each.time <= pulse.time)) {
    @is_up_to_date() and if (old self).is_checker_up_to_date() { @is_checker_up_to_date() }
  }

  match arrival {
    :crossing(particle) => @ledger.open(particle, @coincidence.rule.window)
    :pulse(pulse) => @receive_pulse(pulse)
  }
}

// A required panel's firing goes on to the coincidence, and any other's to the readout and checks.
inline fn Bench.receive_pulse(edit self, pulse: Pulse) {
  spec was_ready = (old self).is_ready_for(pulse)
  spec was_checker_ready = was_ready and (old self).is_checker_up_to_date()

  claim @pulses == old @pulses + [pulse]
  claim if (old @recorder).is_full() {
    event_times(@recorder.events) == event_times(old @recorder.events)
  }

  claim if was_ready { @is_up_to_date() }
  claim if was_checker_ready { @is_checker_up_to_date() }

  fires = @discriminators[pulse.panel].fires_at(pulse.time)
  is_required = @coincidence.rule.required.has(pulse.panel)
  if not is_required {
    if fires { @recorder.read_out(pulse) }
    @checker.add(pulse, fires, @recorder.events, @ledger.outcomes, @setup, @pulses)
  } else if not fires {
    @ledger.lose_pulse(pulse.origin, :piled_up)
  } else if @coincidence.add(pulse) is some(trigger) {
    @receive_trigger(trigger, truth_of(trigger.firings, @coincidence.rule.required))
  }

  // The rest is for the proof, and doesn't run.
  @pulses = proof_only(@pulses + [pulse])
  proof if was_ready { firing_is_expected(old self, pulse, fires) }
  prove if was_ready { are_up_to_date(@discriminators, @pulses, @setup.panels) }
  prove is_required or event_times(@recorder.events) == event_times(old @recorder.events)
  proof if was_checker_ready and is_required { checker_keeps_up(old self, self, pulse, fires) }
}

fn Bench.receive_trigger(edit self, trigger: Trigger, truth: Truth) {
  proved require meets_rule(trigger.firings, trigger.time, @coincidence.rule)
  proved require is_truthful(truth, trigger.firings, @coincidence.rule.required)
  proved require gives_credit(truth, trigger.firings, @coincidence.rule.required)

  spec due = Due { time: trigger.time, firings: trigger.firings }
  spec kept = triggers_in(old @recorder.events)

  claim triggers_in(@recorder.events)
    == if (old @recorder).is_full() { kept } else { after_offer(kept, due, @recorder.dead_time) }
  claim @recorder.events.size + @recorder.ignored_triggers + @recorder.surplus_triggers
    == old @recorder.events.size
      + old @recorder.ignored_triggers
      + old @recorder.surplus_triggers
      + 1
  claim @recorder.ignored_triggers
    == old @recorder.ignored_triggers + if is_busy(kept, due, @recorder.dead_time) { 1 } else { 0 }

  claim event_times(@recorder.events) == event_times(old @recorder.events)
    or event_times(@recorder.events) == event_times(old @recorder.events) + [trigger.time]
  claim if (old @recorder).is_full() { @recorder.events == old @recorder.events }
  claim keeps_outcomes(old @ledger.outcomes, @ledger.outcomes)

  outcome = @recorder.offer(trigger, truth)
  if truth is :real(crossing) { @ledger.settle(crossing, outcome) }
  for firing in trigger.firings { @ledger.lose_pulse(firing.origin, :preempted) }
}

// Only the last firing's particle can have fired every panel, since any other would have made a
// trigger already.
fn truth_of(firings: [Pulse], required: [Int]) -> Truth {
  claim is_truthful(result, firings, required)
  claim if needs_last(firings, required) { gives_credit(result, firings, required) }

  last = firings.last() else panic("a trigger has a firing")
  :crossing(index) = last.origin else return :accident
  has_fired_all = required.all(panel => {
    firings.any(firing => firing.panel == panel and firing.origin == last.origin)
  })

  if has_fired_all { :real(index) } else { :accident }
}

// Takes back the crossings after this time. None of their pulses may have arrived.
pub fn Bench.forget_after(edit self, end: Picoseconds) {
  claim is_cut_at(@ledger.tracks, old @ledger.tracks, end)
  claim if (old self).is_up_to_date() { @is_up_to_date() }
  claim if (old self).is_checker_up_to_date()
      and @pulses.all(pulse => is_listed_by(pulse, old @ledger.tracks, end)) {
    @is_checker_up_to_date()
  }

  @ledger.forget_after(end)
}

// Call this once every pulse has arrived.
pub fn Bench.finish(take self) -> Report {
  claim result.events == old @recorder.events
  claim result.elapsed == match (old @recorder).filled_at() {
    some(time) => min(max(time, 0), old @duration)
    none => old @duration
  }

  claim result.counts.ignored_triggers == old @recorder.ignored_triggers
  claim result.counts.surplus_triggers == old @recorder.surplus_triggers
  claim if (old self).is_up_to_date() {
    expected.has_singles(result.panels, old @pulses, old @setup.panels)
  }

  claim agree(result.events, outcomes_of(result.crossings))
  claim adds_up(result) and tallies(result)
  claim identical(result.crossings.map(crossing => crossing.track), old @ledger.tracks)

  claim result.checks.all(each => has_totals(each))
  claim if (old self).is_checker_up_to_date() {
    expected.are_results_of(result.checks, old @setup.checks, (old self).history())
  }

  crossings = @ledger.close()
  counts = Counts.of(@recorder, crossings)
  panels = @discriminators.map(discriminator => {
    PanelCounts { pulses: discriminator.pulse_count, firings: discriminator.firing_count }
  })

  checks = @checker.finish(@recorder.events, @ledger, @setup, @pulses)

  // Jitter can put the last event before the run's start, and a cable after its end.
  elapsed = (@recorder.filled_at() else @duration).clamp(0, @duration)
  Report { events: @recorder.events, crossings, counts, panels, checks, elapsed }
}
