// The library for C++20, with vectors, durations and exceptions. cosmic.h describes each field.
#pragma once

#include <chrono>
#include <cmath>
#include <cstdint>
#include <memory>
#include <new>
#include <optional>
#include <span>
#include <stdexcept>
#include <string>
#include <utility>
#include <vector>

// Without this the C types have hidden visibility, and g++ warns about each class that holds one.
#ifndef STET_HIDES_NOTHING
#define STET_HIDES_NOTHING
#endif
#include "cosmic.h"

namespace cosmic {

// Any duration converts to this without overflow. A run rounds it to a whole picosecond.
using Time = std::chrono::duration<double, std::pico>;

// Lengths are in meters, with z pointing up, and rates are per second.
struct Panel {
  double x = 0, y = 0, z = 0;
  double width = 0, length = 0;
  double efficiency = 1;
  double noise_rate = 0;
  Time cable_delay{}, jitter{}, pulse_width{};
  double afterpulse_chance = 0;
  Time afterpulse_delay{};
};

struct Rule {
  std::vector<std::int64_t> required{};
  Time window{};
};

// A gate for a panel outside the rule. Its ends are measured from each event's time, and may be negative.
struct Check {
  std::int64_t panel = 0;
  Time opens{}, closes{};
};

struct Setup {
  std::vector<Panel> panels{};
  Rule rule{};
  Time dead_time{};
  double flux = cosmic_sea_level_flux;
  Time duration{};
  std::uint64_t seed = 0;
  std::vector<Check> checks{};
  std::optional<std::int64_t> max_events{};
};

// A finished run. Its spans last until it's destroyed or assigned to, and pass to a Run that it's
// moved to. The times in them are in picoseconds. Runs share nothing, so each thread may make its own.
class Run {
 public:
  // Throws std::invalid_argument for a bad setup, and std::bad_alloc if the run would take more
  // than memory_limit bytes. A limit of 0 means none.
  explicit Run(const Setup &setup, std::size_t memory_limit = 0) {
    heap_->limit = memory_limit;

    std::vector<cosmic_Panel> panels;
    for (const Panel &panel : setup.panels) panels.push_back(to_c(panel));
    std::vector<std::int64_t> required = setup.rule.required;
    std::vector<cosmic_Check> checks;
    for (const Check &check : setup.checks) checks.push_back(to_c(check));
    const cosmic_Setup c_setup = {
        .panels = {panels.data(), panels.size(), 0},
        .rule = {.required = {required.data(), required.size(), 0}, .window = to_c(setup.rule.window)},
        .dead_time = to_c(setup.dead_time),
        .flux = setup.flux,
        .duration = to_c(setup.duration),
        .seed = setup.seed,
        .checks = {checks.data(), checks.size(), 0},
        .max_events = {.is_some = setup.max_events.has_value(), .value = setup.max_events.value_or(0)},
    };

    cosmic_ReportOrProblem result;
    throw_if_stopped(cosmic_try_run(heap_.get(), &c_setup, &result));
    if (result.kind == cosmic_ReportOrProblem_failed) {
      cosmic_Text message;
      throw_if_stopped(cosmic_try_Problem_message(heap_.get(), &result.failed, &message));
      throw std::invalid_argument(std::string(message.data, message.size));
    }
    report_ = result.ok;
  }

  // The report goes with the heap that holds it, and leaves the other Run empty.
  Run(Run &&other) noexcept : heap_(std::move(other.heap_)), report_(std::exchange(other.report_, {})) {}
  Run &operator=(Run &&other) noexcept {
    heap_ = std::move(other.heap_);
    report_ = std::exchange(other.report_, {});
    return *this;
  }

  std::span<const cosmic_Event> events() const & { return {report_.events.data, report_.events.size}; }
  std::span<const cosmic_Crossing> crossings() const & { return {report_.crossings.data, report_.crossings.size}; }
  std::span<const cosmic_PanelCounts> panels() const & { return {report_.panels.data, report_.panels.size}; }
  std::span<const cosmic_CheckResult> checks() const & { return {report_.checks.data, report_.checks.size}; }
  cosmic_Counts counts() const { return report_.counts; }
  // How long the run took, in picoseconds.
  std::int64_t elapsed() const { return report_.elapsed; }

  // A temporary would be gone before a loop over its span began, so give the Run a name first.
  void events() const && = delete;
  void crossings() const && = delete;
  void panels() const && = delete;
  void checks() const && = delete;

 private:
  // A time that's negative, too large or not a number becomes -1, which the library refuses by name.
  static std::int64_t to_c(Time time) {
    return time.count() >= 0 && time.count() < 0x1p63 ? std::llround(time.count()) : -1;
  }

  // A gate may end at -1, so here a time that's too large or not a number becomes one that's far too early.
  static std::int64_t offset_to_c(Time time) {
    return std::abs(time.count()) < 0x1p63 ? std::llround(time.count()) : INT64_MIN;
  }

  static cosmic_Check to_c(const Check &check) {
    return {.panel = check.panel, .opens = offset_to_c(check.opens), .closes = offset_to_c(check.closes)};
  }

  static cosmic_Panel to_c(const Panel &panel) {
    return {
        .x = panel.x,
        .y = panel.y,
        .z = panel.z,
        .width = panel.width,
        .length = panel.length,
        .efficiency = panel.efficiency,
        .noise_rate = panel.noise_rate,
        .cable_delay = to_c(panel.cable_delay),
        .jitter = to_c(panel.jitter),
        .pulse_width = to_c(panel.pulse_width),
        .afterpulse_chance = panel.afterpulse_chance,
        .afterpulse_delay = to_c(panel.afterpulse_delay),
    };
  }

  static void throw_if_stopped(cosmic_TryStatus status) {
    if (status == cosmic_OUT_OF_MEMORY) throw std::bad_alloc();
    if (status != cosmic_RETURNED) throw std::runtime_error(cosmic_stopped());
  }

  struct FreeHeap {
    void operator()(cosmic_Heap *heap) const {
      cosmic_free_heap(heap);
      delete heap;
    }
  };

  // It owns all of the report's memory. A heap mustn't move, though a Run may.
  std::unique_ptr<cosmic_Heap, FreeHeap> heap_{new cosmic_Heap{}};
  cosmic_Report report_{};
};

inline std::span<const cosmic_Pulse> firings(const cosmic_Event &event) {
  return {event.firings.data, event.firings.size};
}

inline std::span<const cosmic_Pulse> other_firings(const cosmic_Event &event) {
  return {event.other_firings.data, event.other_firings.size};
}

// A check's reading for each event. If `is_some`, its `value` is the panel's first firing in the gate.
inline std::span<const cosmic_PulseOrNone> readings(const cosmic_CheckResult &check) {
  return {check.readings.data, check.readings.size};
}

// A check's verdict for each event.
inline std::span<const cosmic_Verdict> verdicts(const cosmic_CheckResult &check) {
  return {check.verdicts.data, check.verdicts.size};
}

}  // namespace cosmic
