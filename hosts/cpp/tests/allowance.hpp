// README.md's allowance for memory, and ways to try a run within it. The figures are copied from its
// tables, so change both together.
#pragma once

#include <algorithm>
#include <functional>
#include <map>

#include "cosmic.hpp"
#include "same_report.hpp"

using namespace std::chrono_literals;

constexpr std::size_t megabyte = 1 << 20;

// The bytes to allow, in parts, so that a test can hold a run to just the ones that it should need.
struct Allowance {
  // The megabyte, and the crossings, events and checks. It's all that a few panels need if few pulses wait.
  double results = 0;
  // The panels and layers.
  double panels = 0;
  // The pulses that wait with or without checks, and the crossings that a limit takes back.
  double waiting = 0;
  // The pulses that wait only because their panel has a check.
  double waiting_for_checks = 0;

  std::size_t total() const { return results + panels + waiting + waiting_for_checks; }
};

inline std::size_t count_firings(const cosmic::Run &run) {
  std::size_t firings = 0;
  for (const cosmic_Event &event : run.events()) firings += event.firings.size + event.other_firings.size;
  return firings;
}

// On the tests' benches, no particle crosses more panels than one that comes straight down beside the origin.
inline std::size_t count_layers(const cosmic::Setup &setup) {
  return std::ranges::count_if(setup.panels, [](const cosmic::Panel &panel) {
    return std::abs(panel.x - 1e-6) <= panel.width / 2 && std::abs(panel.y - 1e-6) <= panel.length / 2;
  });
}

inline cosmic::Time lag_of(const cosmic::Setup &setup) {
  const auto extent = [&](auto center, auto size) {
    double low = HUGE_VAL, high = -HUGE_VAL;
    for (const cosmic::Panel &panel : setup.panels) {
      low = std::min(low, panel.*center - std::invoke(size, panel) / 2);
      high = std::max(high, panel.*center + std::invoke(size, panel) / 2);
    }
    return high - low;
  };
  const double diagonal = std::hypot(extent(&cosmic::Panel::x, &cosmic::Panel::width),
                                     extent(&cosmic::Panel::y, &cosmic::Panel::length),
                                     extent(&cosmic::Panel::z, [](auto &) { return 0.0; }));
  return 6 * std::ranges::max(setup.panels, {}, &cosmic::Panel::jitter).jitter + diagonal * 3.4ns;
}

// `run` is the setup's run with no memory limit.
inline Allowance allowance_for(const cosmic::Setup &setup, const cosmic::Run &run) {
  Allowance bytes;
  bytes.results = megabyte + 200 * run.crossings().size() + 200 * run.events().size() + 70 * count_firings(run) +
                  run.checks().size() * (4000 + 200 * run.events().size());
  bytes.panels = 300 * setup.panels.size() + 20'000 * count_layers(setup);

  const auto count = [&](double rate, cosmic::Time wait) {
    return rate * (std::min(wait + cosmic::Time(1), setup.duration) / 1s);
  };
  const cosmic::Time lag = lag_of(setup);
  cosmic::Time required_cable{};
  double required_area = HUGE_VAL;
  for (std::int64_t index : setup.rule.required) {
    required_cable = std::max(required_cable, setup.panels[index].cable_delay);
    required_area = std::min(required_area, setup.panels[index].width * setup.panels[index].length);
  }

  std::map<std::int64_t, cosmic::Time> leads;
  for (const cosmic::Check &check : setup.checks) leads[check.panel] = std::max(leads[check.panel], -check.opens);

  if (setup.max_events) bytes.waiting += 200 * count(setup.flux * required_area, lag);
  for (std::int64_t index = 0; const cosmic::Panel &panel : setup.panels) {
    const double particles = setup.flux * panel.width * panel.length * panel.efficiency;
    const double afterpulses = panel.afterpulse_chance * (particles + panel.noise_rate);
    const double all = particles + panel.noise_rate + afterpulses;
    bytes.waiting += 100 * count(panel.noise_rate, panel.cable_delay);
    bytes.waiting += 100 * count(particles, panel.cable_delay + lag);
    bytes.waiting += 100 * count(afterpulses, panel.afterpulse_delay);
    bytes.waiting += 200 * count(all, setup.rule.window);
    if (leads.contains(index)) {
      bytes.waiting_for_checks += 100 * count(all, leads[index]);
      bytes.waiting_for_checks += 100 * count(particles, required_cable + 2 * lag);
    }
    index++;
  }
  return bytes;
}

inline bool fits_in(std::size_t bytes, const cosmic::Setup &setup) {
  try {
    cosmic::Run run(setup, bytes);
  } catch (const std::bad_alloc &) {
    return false;
  }
  return true;
}

inline bool fits_in_the_allowance_for_results(const cosmic::Setup &setup) {
  return fits_in(allowance_for(setup, cosmic::Run(setup)).results, setup);
}

inline bool is_the_same_within_its_allowance(const cosmic::Setup &setup) {
  const cosmic::Run run(setup);
  try {
    const cosmic::Run limited(setup, allowance_for(setup, run).total());
    return is_same_report(view_of(run), view_of(limited));
  } catch (const std::bad_alloc &) {
    return false;
  }
}
