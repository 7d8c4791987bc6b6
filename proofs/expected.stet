// Why the expected events miss no coincidence.

part of expected

pub proof fn nothing_is_missed(events: [Event], pulses: [Pulse], setup: Setup) {
  spec firings = required_firings(pulses, setup)
  spec triggers = triggers_of(firings, setup.rule)

  require is_in_order(pulse_times(pulses)) and setup.rule.window >= 0 and setup.dead_time >= 0
  require triggers_in(events) == recorded_within_limit(triggers, setup)

  claim misses_nothing(events, firings, setup)

  firings_are_in_order(pulses, setup)
  triggers_are_in_order(firings, setup.rule)
  triggers_are_covered(triggers, setup.dead_time)
  prove every index, firing in firings {
    if meets_rule(firings[..index + 1], firing.time, setup.rule)
        and not is_over(events, firing.time, setup) {
      any event in events {
        firing.time - setup.rule.window - setup.dead_time <= event.time <= firing.time
      }
    }
  } by {
    coincidence_has_trigger(firings, index, setup.rule)
  }
}

proof fn firings_are_in_order(pulses: [Pulse], setup: Setup) {
  require is_in_order(pulse_times(pulses))

  claim is_in_order(pulse_times(required_firings(pulses, setup)))
  claim every firing in required_firings(pulses, setup) {
    firing.time <= pulses[pulses.size - 1].time
  }

  if pulses.last() is some(pulse) {
    earlier = pulses[..pulses.size - 1]
    firings_are_in_order(earlier, setup)
  }
}

spec fn trigger_times(triggers: [Due]) -> [Int] { triggers.map(trigger => trigger.time) }

proof fn triggers_are_in_order(firings: [Pulse], rule: Rule) {
  require is_in_order(pulse_times(firings))

  claim is_in_order(trigger_times(triggers_of(firings, rule)))
  claim every trigger in triggers_of(firings, rule) {
    trigger.time <= firings[firings.size - 1].time
  }

  if firings.size > 0 { triggers_are_in_order(firings[..firings.size - 1], rule) }
}

// A trigger is recorded, or else one was within the dead time before it.
proof fn triggers_are_covered(triggers: [Due], dead_time: Int) {
  require is_in_order(trigger_times(triggers)) and dead_time >= 0

  claim every event in recorded(triggers, dead_time) {
    event.time <= triggers[triggers.size - 1].time
  }

  claim is_in_order(trigger_times(recorded(triggers, dead_time)))
  claim every trigger in triggers {
    any event in recorded(triggers, dead_time) {
      trigger.time - dead_time <= event.time <= trigger.time
    }
  }

  if triggers.size > 0 {
    triggers_are_covered(triggers[..triggers.size - 1], dead_time)
  }
}

// Until there's a trigger, a firing waits for as long as it's in the window.
proof fn firings_wait(firings: [Pulse], rule: Rule, since: Int) {
  require is_in_order(pulse_times(firings))
  require every firing in firings { firing.time <= since + rule.window }
  require every trigger in triggers_of(firings, rule) { trigger.time < since }

  claim every firing in firings { firing.time < since or unused(firings, rule).has(firing) }

  if firings.size > 0 { firings_wait(firings[..firings.size - 1], rule, since) }
}

proof fn coincidence_has_trigger(firings: [Pulse], index: Int, rule: Rule) {
  require is_in_order(pulse_times(firings)) and 0 <= index < firings.size and rule.window >= 0
  require meets_rule(firings[..index + 1], firings[index].time, rule)

  spec time = firings[index].time

  claim any trigger in triggers_of(firings, rule) { time - rule.window <= trigger.time <= time }

  earlier = firings[..firings.size - 1]
  if index < earlier.size {
    coincidence_has_trigger(earlier, index, rule)
  } else {
    triggers_are_in_order(earlier, rule)
    if triggers_of(earlier, rule).all(trigger => trigger.time < time - rule.window) {
      firings_wait(earlier, rule, time - rule.window)
      prove meets_rule(joined(unused(earlier, rule), firings[index], rule), time, rule)
    }
  }
}

pub proof fn firings_are_pulses(pulses: [Pulse], panels: [Panel]) {
  claim every firing in firings_of(pulses, panels) { pulses.has(firing) }

  if pulses.size > 0 { firings_are_pulses(pulses[..pulses.size - 1], panels) }
}
