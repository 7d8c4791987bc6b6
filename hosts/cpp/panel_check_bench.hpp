// The bench that panel_check.cpp predicts: a new panel between two trusted ones.
#pragma once

#include "cosmic.hpp"

namespace workshop {

using namespace std::chrono_literals;

enum { top, middle, bottom };

inline cosmic::Panel panel_at(double z, cosmic::Time cable_delay) {
  return {.z = z, .width = 0.3, .length = 0.3, .efficiency = 0.97, .noise_rate = 800, .cable_delay = cable_delay,
          .jitter = 1.5ns, .pulse_width = 20ns, .afterpulse_chance = 0.05, .afterpulse_delay = 400ns};
}

inline cosmic::Setup bench(cosmic::Time duration) {
  cosmic::Setup setup = {
      .panels = {panel_at(0.6, 10ns), panel_at(0.3, 15ns), panel_at(0.0, 15ns)},
      .rule = {.required = {top, bottom}, .window = 30ns},
      .dead_time = 20ms,
      .duration = duration,
      .seed = 1,
  };
  setup.panels[middle].efficiency = 0.9;
  setup.checks = {{middle, -30ns, 30ns}, {middle, -2ns, 2ns}};
  return setup;
}

}  // namespace workshop
