// Watches the required panels, and triggers when they have all fired within the window.

import ./order { is_in_order }
import ./setup { Picoseconds, Rule }
import ./source { Pulse, pulse_times }

pub data Trigger {
  // When the last required panel fired.
  time: Picoseconds,
  // The required panels' firings in the window that ends then, apart from any that an earlier
  // trigger used.
  firings: List<Pulse>,
}

// Every required panel fired in the window that ends at `time`.
pub spec fn meets_rule(firings: [Pulse], time: Picoseconds, rule: Rule) -> Bool {
  every panel in rule.required {
    any firing in firings {
      firing.panel == panel and time - rule.window <= firing.time <= time
    }
  }
}

pub type Coincidence {
  pub readonly rule: Rule,
  // The firings that are neither used nor too old.
  pub readonly waiting: Deque<Pulse> = Deque(),
  // How many of those each panel has, so that a firing costs no more when many are waiting.
  counts: List<Int>,
}
  claim is_in_order(pulse_times(@waiting.items()))
  claim every panel, count in @counts {
    count == @waiting.items().count(firing => firing.panel == panel)
  }
  claim is_incomplete(@waiting.items(), @rule.required)

// The firings can't have made a trigger yet.
pub spec fn is_incomplete(firings: [Pulse], required: [Int]) -> Bool {
  firings.is_empty() or any panel in required {
    every firing in firings { firing.panel != panel }
  }
}

// The last firing was needed, so the trigger came as early as it could.
pub spec fn needs_last(firings: [Pulse], required: [Int]) -> Bool {
  firings.is_empty() or is_incomplete(firings[..firings.size - 1], required)
}

// The new firing, after those of the others that are in its window.
pub spec fn joined(waiting: [Pulse], firing: Pulse, rule: Rule) -> [Pulse] {
  (waiting + [firing]).filter(each => each.time >= firing.time - rule.window)
}

pub fn Coincidence.new(take rule: Rule, panel_count: Size) -> Coincidence {
  Coincidence { rule, counts: List.filled(panel_count, 0) }
}

// Takes a required panel's next firing. A trigger uses up the firings that are waiting.
pub fn Coincidence.add(edit self, firing: Pulse) -> Trigger? {
  require @waiting.last() is not some(last) or last.time <= firing.time

  spec candidates = old @waiting.items() + [firing]
  spec earliest = firing.time - old @rule.window
  spec kept = joined(old @waiting.items(), firing, old @rule)

  claim @rule == old @rule

  // It triggers exactly when the rule is met.
  claim (result is not none) == meets_rule(candidates, firing.time, @rule)
  claim if result is some(trigger) {
    trigger.time == firing.time and meets_rule(trigger.firings, trigger.time, @rule)
  }

  claim if result is some(trigger) { needs_last(trigger.firings, @rule.required) }

  // No firing is made up, repeated, or forgotten before it's too old.
  claim match result {
    some(trigger) => trigger.firings == kept and @waiting.is_empty()
    none => @waiting.items() == kept
  }

  @waiting.push_back(firing)
  @counts[firing.panel] += 1
  while @waiting.first() is some(oldest) and oldest.time < firing.time - @rule.window {
    invariant @waiting.items().filter(each => each.time >= earliest)
      == candidates.filter(each => each.time >= earliest)

    @counts[oldest.panel] -= 1
    @waiting.pop_front()
  }

  prove @waiting.items() == kept
  prove meets_rule(kept, firing.time, @rule) == meets_rule(candidates, firing.time, @rule)
  prove every each in kept { earliest <= each.time <= firing.time }
  if @rule.required.any(panel => @counts[panel] == 0) { return none }

  @counts.fill(0)
  Trigger { time: firing.time, firings: replace(edit @waiting, Deque()).into_list() }
}
