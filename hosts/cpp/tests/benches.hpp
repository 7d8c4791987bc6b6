// The benches that several files of tests start from.
#pragma once

#include "cosmic.hpp"

using namespace std::chrono_literals;

// A perfect panel of one square meter.
inline const cosmic::Panel plain = {.width = 1, .length = 1};

// It makes 1700 events, all real. Panel 1 is outside the rule, so it can have checks.
inline cosmic::Setup stack() {
  return {.panels = {plain, plain, plain}, .rule = {{0, 2}, 30ns}, .duration = 10s, .seed = 1};
}

// A bench so crowded that particles are missed for every reason, apart from a limit on events.
inline cosmic::Setup crowded_bench(std::uint64_t seed) {
  cosmic::Panel panel = {.width = 1, .length = 1, .efficiency = 0.9, .noise_rate = 1e6, .jitter = 8ns,
                         .pulse_width = 20ns, .afterpulse_chance = 0.1, .afterpulse_delay = 100ns};
  cosmic::Setup setup = {.panels = {panel, panel, panel}, .rule = {{0, 2}, 25ns}, .dead_time = 1us,
                         .flux = 1e6, .duration = 50ms, .seed = seed};
  setup.panels[0].z = 0.2;
  setup.panels[1].z = 0.1;
  return setup;
}
