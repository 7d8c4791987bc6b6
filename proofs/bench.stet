// Why a pulse leaves a bench up to date.

part of bench

// The bench is up to date, and has had no later pulse than this one.
spec fn Bench.is_ready_for(self, pulse: Pulse) -> Bool {
  @is_up_to_date() and @pulses.all(each => each.time <= pulse.time)
}

// A discriminator's answer is the expected one, and only a required panel's firing can trigger.
proof fn firing_is_expected(before: Bench, pulse: Pulse, fires: Bool) {
  spec earlier = before.pulses
  spec setup = before.setup

  require before.is_ready_for(pulse) and pulse.panel < setup.panels.size
  require fires == earlier.all(other => {
    other.panel != pulse.panel or other.time + setup.panels[pulse.panel].pulse_width <= pulse.time
  })

  claim follows(pulse, fires, earlier, setup.panels)
  claim expected.required_firings(earlier + [pulse], setup)
    == expected.required_firings(earlier, setup)
      + if fires and setup.rule.required.has(pulse.panel) { [pulse] } else { [] }

  expected.firings_are_pulses(earlier, setup.panels)
}

// The checker isn't given a required panel's pulse, nor told of the event or the outcomes that come
// of it. It's up to date all the same.
proof fn checker_keeps_up(before: Bench, after: Bench, pulse: Pulse, fires: Bool) {
  spec setup = before.setup
  spec times = event_times(before.recorder.events)
  spec new_times = event_times(after.recorder.events)
  spec outcomes = after.ledger.outcomes

  require before.is_checker_up_to_date() and keeps_outcomes(before.ledger.outcomes, outcomes)
  require follows(pulse, fires, before.pulses, setup.panels)
    and setup.rule.required.has(pulse.panel)
  require (new_times == times or new_times == times + [pulse.time]) and is_in_order(new_times)

  claim before.checker.has_seen(setup, before.pulses + [pulse], new_times, outcomes)

  // First allow for the new outcomes, and then for the pulse and its event.
  checker.outcomes_can_come(
    before.checker, setup, before.pulses, times, before.ledger.outcomes, outcomes,
  )
  checker.required_pulse_can_come(
    before.checker, setup, before.pulses, pulse, fires, times, new_times, outcomes,
  )
}
