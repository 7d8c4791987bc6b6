// Sends simulated cosmic particles through stacked detector panels.

import ./setup { Setup, Problem }

// Says whether a setup can be simulated.
export fn check(setup: Setup) fails Problem { setup.check() }
