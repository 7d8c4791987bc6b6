// What the electronics should make of a whole run's pulses. Only claims use these definitions, so
// each may look back over the whole run.

part proofs/expected

import ./checker { CheckResult, Verdict }
import ./coincidence { joined, meets_rule }
import ./order { is_in_order }
import ./recorder { Event }
import ./report { PanelCounts }
import ./setup { Check, Panel, Rule, Setup }
import ./sky { Track }
import ./source { Pulse, pulse_times }

// A trigger that's due, with the firings that it uses.
pub spec data Due { time: Int, firings: List<Pulse> }

// A pulse fires its panel unless an earlier one is still going there.
pub spec fn firings_of(pulses: [Pulse], panels: [Panel]) -> [Pulse] {
  pulse = pulses.last() else return []
  earlier = pulses[..pulses.size - 1]
  width = panels.get(pulse.panel)?.pulse_width else 0
  overlaps = earlier.any(other => other.panel == pulse.panel and pulse.time < other.time + width)
  firings_of(earlier, panels) + if overlaps { [] } else { [pulse] }
}

pub spec fn has_singles(singles: [PanelCounts], pulses: [Pulse], panels: [Panel]) -> Bool {
  singles.size == panels.size and every index, counts in singles {
    counts.pulses == pulses.count(pulse => pulse.panel == index)
      and counts.firings == firings_of(pulses, panels).count(firing => firing.panel == index)
  }
}

pub spec fn required_firings(pulses: [Pulse], setup: Setup) -> [Pulse] {
  firings_of(pulses, setup.panels).filter(firing => setup.rule.required.has(firing.panel))
}

// The firings in the last one's window that no trigger has used, once that one has had its turn.
pub spec fn unused(firings: [Pulse], rule: Rule) -> [Pulse] {
  firing = firings.last() else return []
  candidates = joined(unused(firings[..firings.size - 1], rule), firing, rule)
  if meets_rule(candidates, firing.time, rule) { [] } else { candidates }
}

// A trigger is due whenever a firing and the unused ones before it meet the rule.
pub spec fn triggers_of(firings: [Pulse], rule: Rule) -> [Due] {
  firing = firings.last() else return []
  earlier = firings[..firings.size - 1]
  candidates = joined(unused(earlier, rule), firing, rule)
  due = Due { time: firing.time, firings: candidates }
  triggers_of(earlier, rule) + if meets_rule(candidates, firing.time, rule) { [due] } else { [] }
}

pub spec fn is_busy(kept: [Due], trigger: Due, dead_time: Int) -> Bool {
  kept.any(event => trigger.time < event.time + dead_time)
}

// With no limit, a trigger is recorded unless it comes in the dead time of one that was.
pub spec fn after_offer(kept: [Due], trigger: Due, dead_time: Int) -> [Due] {
  kept + if is_busy(kept, trigger, dead_time) { [] } else { [trigger] }
}

pub spec fn recorded(triggers: [Due], dead_time: Int) -> [Due] {
  trigger = triggers.last() else return []
  after_offer(recorded(triggers[..triggers.size - 1], dead_time), trigger, dead_time)
}

// A limit keeps the first of the events that would be recorded without it.
pub spec fn recorded_within_limit(triggers: [Due], setup: Setup) -> [Due] {
  all = recorded(triggers, setup.dead_time)
  if setup.max_events is some(limit) and 0 <= limit < all.size { all[..limit] } else { all }
}

// How many of the triggers came in an event's dead time.
pub spec fn count_ignored(triggers: [Due], setup: Setup) -> Int {
  trigger = triggers.last() else return 0
  earlier = triggers[..triggers.size - 1]
  is_ignored = is_busy(recorded_within_limit(earlier, setup), trigger, setup.dead_time)
  count_ignored(earlier, setup) + if is_ignored { 1 } else { 0 }
}

pub spec fn triggers_in(events: [Event]) -> [Due] {
  events.map(event => Due { time: event.time, firings: event.firings })
}

// The events are the triggers that found the recorder free, up to the limit. Those that found it
// busy are counted as ignored, and the rest as surplus.
pub spec fn records_all(
  events: [Event],
  ignored: Int,
  surplus: Int,
  triggers: [Due],
  setup: Setup,
) -> Bool {
  triggers_in(events) == recorded_within_limit(triggers, setup)
    and ignored == count_ignored(triggers, setup)
    and events.size + ignored + surplus == triggers.size
    and (surplus == 0 or setup.max_events == events.size)
}

// The harm that the definitions above mustn't allow, said without them. Whenever all of the
// required panels have fired within a window, an event accounts for it. That event may be up to a
// window earlier, if it used some of those firings, and a dead time before that. Only a
// coincidence that comes after the limit was reached can go without one.
pub spec fn misses_nothing(events: [Event], firings: [Pulse], setup: Setup) -> Bool {
  every index, firing in firings {
    if meets_rule(firings[..index + 1], firing.time, setup.rule)
        and not is_over(events, firing.time, setup) {
      any event in events {
        firing.time - setup.rule.window - setup.dead_time <= event.time <= firing.time
      }
    }
  }
}

// The time of the last event, if there are as many as the limit.
pub spec fn limit_reached_at(events: [Event], setup: Setup) -> Int? {
  if setup.max_events == events.size { events.last()?.time } else { none }
}

// The limit was reached before this time.
pub spec fn is_over(events: [Event], time: Int, setup: Setup) -> Bool {
  setup.max_events == events.size and events.all(event => event.time < time)
}

// All that a check's result depends on.
pub spec data History {
  panels: List<Panel>,
  // The track of each crossing.
  tracks: List<Track>,
  pulses: List<Pulse>,
  events: List<Event>,
}

pub spec fn is_in_gate(pulse: Pulse, check: Check, event: Event) -> Bool {
  pulse.panel == check.panel and check.opens <= pulse.time - event.time <= check.closes
}

// The reading is the panel's first firing in the gate, and is none only if it didn't fire there.
pub spec fn reading_for(event: Event, check: Check, firings: [Pulse]) -> Pulse? {
  firings.first_where(firing => is_in_gate(firing, check, event))
}

// This starts from `seen`, so that nothing but the particle's own firing in the gate decides that.
pub spec fn verdict_for(event: Event, check: Check, history: History) -> Verdict {
  History { panels, tracks, pulses, .. } = history
  :real(crossing) = event.truth else return :accident
  firings = firings_of(pulses, panels)
  if firings.any(
    firing => firing.origin == :crossing(crossing) and is_in_gate(firing, check, event)
  ) {
    :seen
  } else if pulses.any(
    pulse => pulse.origin == :crossing(crossing) and is_in_gate(pulse, check, event)
  ) {
    :piled_up
  } else if pulses.any(
    pulse => pulse.origin == :crossing(crossing) and pulse.panel == check.panel
  ) {
    :out_of_gate
  } else if tracks.get(crossing) is some(track)
      and panels.get(check.panel) is some(panel)
      and track.crosses(panel) {
    :no_pulse
  } else {
    :went_past
  }
}

// Each event has one reading and one verdict, and they're the right ones.
pub spec fn is_result_of(result: CheckResult, check: Check, history: History) -> Bool {
  History { panels, pulses, events, .. } = history
  result.readings.size == events.size
    and result.verdicts.size == events.size
    and every index, event in events {
      result.readings[index] == reading_for(event, check, firings_of(pulses, panels))
        and result.verdicts[index] == verdict_for(event, check, history)
    }
}

pub spec fn are_results_of(results: [CheckResult], checks: [Check], history: History) -> Bool {
  results.size == checks.size
    and every index, check in checks { is_result_of(results[index], check, history) }
}
