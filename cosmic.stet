// Sends simulated cosmic particles through stacked detector panels.

import ./bench { Bench }
import ./coincidence { meets_rule }
import ./recorder { are_apart }
import ./report { Report, adds_up, agree, gives_credit, is_truthful, outcomes_of, tallies }
import ./setup { Setup, Problem, makes_sense }
import ./source { Source, drawn_crossings, crosses_all }
import ./sky { Track }

// Runs the bench for the setup's duration, and then until the last pulse has arrived.
export fn run(setup: Setup) -> Report fails Problem {
  // A setup is refused if it's outside the limits, and for no other reason.
  claim succeeds == makes_sense(setup)

  // An event is recorded only when the required panels fire within the window.
  claim if succeeds {
    every event in result.events { meets_rule(event.firings, event.time, setup.rule) }
  }

  // An event is recorded only when the recorder is free.
  claim if succeeds { are_apart(result.events, setup.dead_time) }

  // Every particle that crosses the required panels is listed, once, and no other is.
  claim if succeeds {
    identical(
      result.crossings.map(crossing => crossing.track),
      drawn_crossings(setup.panels, setup.rule.required),
    )
  }

  // It doesn't stop while the source has more to give.
  claim if succeeds { last Source.next returned none }

  // A real event and its particle name each other, so neither is counted twice.
  claim if succeeds { agree(result.events, outcomes_of(result.crossings)) }

  // Each crossing is counted once, as recorded or under one reason for a miss.
  claim if succeeds { adds_up(result) and tallies(result) }

  // Noise and other particles are never passed off as a crossing.
  claim if succeeds {
    every event in result.events { is_truthful(event.truth, event.firings, setup.rule.required) }
  }

  // Nor is a particle's own trigger passed off as an accident.
  claim if succeeds {
    every event in result.events {
      gives_credit(event.truth, event.firings, setup.rule.required)
    }
  }

  setup.check()

  var bench = Bench.new(setup)
  source = Source.new(setup)
  spec panels = source.panels
  prove every track: Track {
    crosses_all(track, panels, setup.rule.required)
      == crosses_all(track, setup.panels, setup.rule.required)
  }

  for arrival in source {
    invariant identical(_rest.panels, panels) and _rest.required == setup.rule.required
    invariant identical(bench.ledger.tracks, drawn_crossings(panels, setup.rule.required))

    bench.receive(arrival)
  }

  bench.finish()
}
