// What a checker's state means, and why that gives the expected results.

part of checker

// It's in the state that the pulses, the events' times and the outcomes should have left it in.
pub spec fn Checker.has_seen(
  self,
  setup: Setup,
  pulses: [Pulse],
  times: [Int],
  outcomes: [Outcome?],
) -> Bool {
  @checks == setup.checks
    and @watches.size == setup.panels.size
    and every index, entry in @watches {
      match entry {
        none => setup.checks.all(check => check.panel != index)
        some(watch) => not setup.rule.required.has(index)
          and watch.is_for(index, setup)
          and watch.has_seen(index, pulses, firings_of(pulses, setup.panels), times, outcomes)
      }
    }
}

spec fn Watch.is_for(self, index: Int, setup: Setup) -> Bool {
  0 <= index < setup.panels.size
    and identical(@panel, setup.panels[index])
    and @gates.checks() == checks_of(setup.checks, index)
}

spec fn Watch.has_seen(
  self,
  panel: Int,
  pulses: [Pulse],
  firings: [Pulse],
  times: [Int],
  outcomes: [Outcome?],
) -> Bool {
  @gates.has_seen(times)
    and @gates.is_ready()
    and @gates.firings() == firings.filter(firing => firing.panel == panel)
    and @witness.has_seen(outcomes)
    and are_own_pulses(@witness.pulses(), panel, pulses, firings)
}

// It has seen the whole run.
spec fn Watch.has_ended(self, panel: Int, history: History, outcomes: [Outcome?]) -> Bool {
  History { panels, pulses, events, .. } = history
  @has_seen(panel, pulses, firings_of(pulses, panels), event_times(events), outcomes)
    and is_closed(events, outcomes)
}

// They're the crossings' pulses in this panel, and say which of those fired it.
spec fn are_own_pulses(own: [OwnPulse], panel: Int, pulses: [Pulse], firings: [Pulse]) -> Bool {
  (every each in own {
    pulses.any(pulse => is_same(each, panel, pulse))
      and (not each.fires or firings.any(firing => is_same(each, panel, firing)))
  })
    and (every pulse in pulses {
      if pulse.panel == panel and pulse.origin is :crossing(_) {
        own.any(each => is_same(each, panel, pulse))
      }
    })
    and (every firing in firings {
      if firing.panel == panel and firing.origin is :crossing(_) {
        own.any(each => each.fires and is_same(each, panel, firing))
      }
    })
}

spec fn is_same(own: OwnPulse, panel: Int, pulse: Pulse) -> Bool {
  pulse.panel == panel and pulse.time == own.time and pulse.origin == :crossing(own.crossing)
}

// The pulse is the next to arrive, and `fires` says whether it fires its panel.
pub spec fn follows(pulse: Pulse, fires: Bool, earlier: [Pulse], panels: [Panel]) -> Bool {
  earlier.all(each => each.time <= pulse.time)
    and firings_of(earlier, panels).all(each => each.time <= pulse.time)
    and firings_of(earlier + [pulse], panels)
      == firings_of(earlier, panels) + if fires { [pulse] } else { [] }
}

// Every particle has its outcome, and the recorded ones pair off with the real events.
pub spec fn is_closed(events: [Event], outcomes: [Outcome?]) -> Bool {
  agree(events, outcomes) and outcomes.all(outcome => outcome is not none)
}

spec fn checks_of(checks: [Check], panel: Int) -> [Check] {
  checks.filter(check => check.panel == panel)
}

// Each panel has the results of its own checks, in their order.
spec fn are_results_by_panel(
  by_panel: [List<CheckResult>],
  checks: [Check],
  history: History,
) -> Bool {
  every panel, results in by_panel { are_results_of(results, checks_of(checks, panel), history) }
}

// A watch's firings give each of its checks the right readings, and its witness the right pulses.
proof fn findings_are_right(
  watch: Watch,
  by_event: [OwnPulse?],
  panel: Int,
  history: History,
  outcomes: [Outcome?],
) {
  spec events = history.events
  spec firings = firings_of(history.pulses, history.panels)

  require watch.has_ended(panel, history, outcomes)
  require events.size <= by_event.size and are_filed(by_event, watch.witness.pulses(), outcomes)

  claim every check in watch.gates.checks() {
    every event in events {
      if check.panel == panel {
        reading_for(event, check, firings)
          == first_in_gate(watch.gates.firings(), check, event.time)
      }
    }
  } by {
    reading_is_right(event, check, firings)
  }

  claim every index, event in events {
    if event.truth is :real(crossing) {
      is_only_pulse(by_event[index], crossing, panel, history.pulses, firings)
    }
  }
}

// Leaving out the other panels' firings doesn't change a reading.
proof fn reading_is_right(event: Event, check: Check, firings: [Pulse]) {
  claim reading_for(event, check, firings)
    == first_in_gate(firings.filter(firing => firing.panel == check.panel), check, event.time)

  if firings.size > 0 { reading_is_right(event, check, firings[..firings.size - 1]) }
}

// It's the crossing's only pulse in the panel, or none if there's no such pulse.
spec fn is_only_pulse(
  own: OwnPulse?,
  crossing: Size,
  panel: Int,
  pulses: [Pulse],
  firings: [Pulse],
) -> Bool {
  (own is not some(filed)
      or (filed.crossing == crossing
        and pulses.any(pulse => is_same(filed, panel, pulse))
        and (not filed.fires or firings.any(firing => is_same(filed, panel, firing)))))
    and (every pulse in pulses {
      if pulse.panel == panel and pulse.origin == :crossing(crossing) {
        own is some(filed) and filed.time == pulse.time
      }
    })
    and (every firing in firings {
      if firing.panel == panel and firing.origin == :crossing(crossing) {
        own is some(filed) and filed.time == firing.time and filed.fires
      }
    })
}

// A particle that has an outcome keeps it.
pub spec fn keeps_outcomes(before: [Outcome?], after: [Outcome?]) -> Bool {
  before.size <= after.size
    and every index, outcome in before { outcome is none or after[index] == outcome }
}

pub proof fn outcomes_can_come(
  checker: Checker,
  setup: Setup,
  pulses: [Pulse],
  times: [Int],
  before: [Outcome?],
  after: [Outcome?],
) {
  require checker.has_seen(setup, pulses, times, before) and keeps_outcomes(before, after)

  claim checker.has_seen(setup, pulses, times, after)
}

// A required panel's pulse is nothing to the checker, apart from any event that it makes.
pub proof fn required_pulse_can_come(
  checker: Checker,
  setup: Setup,
  earlier: [Pulse],
  pulse: Pulse,
  fires: Bool,
  before: [Int],
  after: [Int],
  outcomes: [Outcome?],
) {
  require checker.has_seen(setup, earlier, before, outcomes)
  require follows(pulse, fires, earlier, setup.panels) and setup.rule.required.has(pulse.panel)
  require (after == before or after == before + [pulse.time]) and is_in_order(after)

  claim checker.has_seen(setup, earlier + [pulse], after, outcomes)

  prove every entry in checker.watches {
    if entry is some(watch) { watch.gates.has_seen(after) }
  } by {
    if entry is some(watch) and after != before {
      gates.event_can_come(watch.gates, before, pulse.time)
    }
  }
}
