// Sends simulated cosmic particles through stacked detector panels.

import ./bench { Bench }
import ./report { Report }
import ./setup { Setup, Problem }
import ./source { Source }

// Says whether a setup can be simulated.
export fn check(setup: Setup) fails Problem { setup.check() }

// Runs the bench for the setup's duration, and then until the last pulse has arrived.
export fn run(setup: Setup) -> Report fails Problem {
  setup.check()

  var bench = Bench.new(setup)
  for arrival in Source.new(setup) { bench.receive(arrival) }
  bench.finish()
}
