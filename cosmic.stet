// Sends simulated cosmic particles through stacked detector panels.

import ./bench { Bench }
import ./coincidence { meets_rule }
import ./recorder { are_apart }
import ./report { Report, adds_up, agree, is_truthful, outcomes_of }
import ./setup { Setup, Problem, makes_sense }
import ./source { Source }

// Runs the bench for the setup's duration, and then until the last pulse has arrived.
export fn run(setup: Setup) -> Report fails Problem {
  // A setup is refused if it's outside the limits, and for no other reason.
  claim succeeds == makes_sense(setup)

  // An event is recorded only when the required panels fire within the window.
  claim if succeeds {
    every event in result.events { meets_rule(event.firings, event.time, setup.rule) }
  }

  // An event is recorded only when the recorder is free.
  claim if succeeds { are_apart(result.events, setup.dead_time) }

  // A real event and its particle name each other, so neither is counted twice.
  claim if succeeds { agree(result.events, outcomes_of(result.crossings)) }

  // Each crossing is counted once, as recorded or under one reason for a miss.
  claim if succeeds { adds_up(result) }

  // Noise and other particles are never passed off as a crossing.
  claim if succeeds {
    every event in result.events { is_truthful(event.truth, event.firings, setup.rule.required) }
  }

  setup.check()

  var bench = Bench.new(setup)
  for arrival in Source.new(setup) { bench.receive(arrival) }
  bench.finish()
}
