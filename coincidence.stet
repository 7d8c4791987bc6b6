// Watches the required panels, and triggers when they have all fired within the window.

import ./setup { Picoseconds, Rule }
import ./source { Pulse }

pub data Trigger {
  // When the last required panel fired.
  time: Picoseconds,
  // The required panels' firings in the window that ends then, apart from any that an earlier
  // trigger used.
  firings: List<Pulse>,
}

// Every required panel fired in the window that ends at `time`.
pub spec fn meets_rule(firings: [Pulse], time: Picoseconds, rule: Rule) -> Bool {
  every panel in rule.required {
    any firing in firings {
      firing.panel == panel and time - rule.window <= firing.time <= time
    }
  }
}

pub type Coincidence {
  pub readonly rule: Rule,
  // The firings that are neither used nor too old.
  pub readonly waiting: Deque<Pulse> = Deque(),
  // How many of those each panel has, so that a firing costs no more when many are waiting.
  counts: List<Int>,
}
  claim is_in_order(@waiting.items())
  claim every panel, count in @counts {
    count == @waiting.items().count(firing => firing.panel == panel)
  }
  claim is_incomplete(@waiting.items(), @rule.required)

// The firings can't have made a trigger yet.
pub spec fn is_incomplete(firings: [Pulse], required: [Int]) -> Bool {
  firings.is_empty() or any panel in required {
    every firing in firings { firing.panel != panel }
  }
}

// The last firing was needed, so the trigger came as early as it could.
pub spec fn needs_last(firings: [Pulse], required: [Int]) -> Bool {
  firings.is_empty() or is_incomplete(firings[..firings.size - 1], required)
}

spec fn is_in_order(firings: [Pulse]) -> Bool {
  every i in 0..firings.size {
    every j in i..firings.size { firings[i].time <= firings[j].time }
  }
}

spec fn keeps_window(kept: [Pulse], firings: [Pulse], earliest: Int) -> Bool {
  kept.all(firing => firing.time >= earliest and firings.has(firing))
    and firings.all(firing => firing.time < earliest or kept.has(firing))
}

pub fn Coincidence.new(take rule: Rule, panel_count: Size) -> Coincidence {
  Coincidence { rule, counts: List.filled(panel_count, 0) }
}

// Takes a required panel's next firing. A trigger uses up the firings that are waiting.
pub fn Coincidence.add(edit self, firing: Pulse) -> Trigger? {
  require @waiting.last() is not some(last) or last.time <= firing.time

  spec candidates = old @waiting.items() + [firing]
  spec earliest = firing.time - old @rule.window

  claim @rule == old @rule

  // It triggers exactly when the rule is met.
  claim (result is not none) == meets_rule(candidates, firing.time, @rule)
  claim if result is some(trigger) {
    trigger.time == firing.time and meets_rule(trigger.firings, trigger.time, @rule)
  }

  claim if result is some(trigger) { needs_last(trigger.firings, @rule.required) }

  // No firing is made up, or forgotten before it's too old.
  claim match result {
    some(trigger) => keeps_window(trigger.firings, candidates, earliest) and @waiting.is_empty()
    none => keeps_window(@waiting.items(), candidates, earliest)
  }

  @waiting.push_back(firing)
  @counts[firing.panel] += 1
  while @waiting.first() is some(oldest) and oldest.time < firing.time - @rule.window {
    @counts[oldest.panel] -= 1
    @waiting.pop_front()
  }

  if @rule.required.any(panel => @counts[panel] == 0) { return none }

  @counts.fill(0)
  Trigger { time: firing.time, firings: replace(edit @waiting, Deque()).into_list() }
}
