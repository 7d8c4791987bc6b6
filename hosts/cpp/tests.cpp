// Tests the library as a C++ program sees it.
#include <algorithm>
#include <array>
#include <cstdio>
#include <cstdlib>
#include <future>

#include "cosmic.hpp"

using namespace std::chrono_literals;

#define EXPECT(condition) expect(condition, __LINE__, #condition)

namespace {

void expect(bool is_true, int line, const char *condition) {
  if (is_true) return;
  std::printf("tests.cpp:%d: failed: %s\n", line, condition);
  std::exit(1);
}

// Allows four standard deviations.
bool is_about(double count, double mean) { return std::abs(count - mean) <= 4 * std::sqrt(mean); }

// A bench so crowded that particles are missed for every reason.
cosmic::Setup crowded_bench(std::uint64_t seed) {
  cosmic::Panel panel = {.width = 1, .length = 1, .efficiency = 0.9, .noise_rate = 1e6, .jitter = 8ns,
                         .pulse_width = 20ns, .afterpulse_chance = 0.1, .afterpulse_delay = 100ns};
  cosmic::Setup setup = {.panels = {panel, panel, panel}, .rule = {{0, 2}, 25ns}, .dead_time = 1us,
                         .flux = 1e6, .duration = 50ms, .seed = seed};
  setup.panels[0].z = 0.2;
  setup.panels[1].z = 0.1;
  return setup;
}

void events_follow_the_rule() {
  const cosmic::Run run(crowded_bench(1));
  EXPECT(run.counts().real > 0 && run.counts().accidents > 0);

  const cosmic_Event *previous = nullptr;
  for (const cosmic_Event &event : run.events()) {
    std::array<bool, 3> has_fired{};
    for (const cosmic_Pulse &firing : cosmic::firings(event)) {
      EXPECT(event.time - 25'000 <= firing.time && firing.time <= event.time);
      has_fired.at(firing.panel) = true;
    }
    EXPECT(has_fired[0] && !has_fired[1] && has_fired[2]);

    for (const cosmic_Pulse &firing : cosmic::other_firings(event)) {
      EXPECT(firing.panel == 1 && std::abs(firing.time - event.time) <= 25'000);
    }
    EXPECT(!previous || event.time - previous->time >= 1'000'000);
    previous = &event;
  }
}

void each_crossing_is_counted_once() {
  const cosmic::Run run(crowded_bench(2));
  std::int64_t recorded = 0;
  std::array<std::int64_t, 5> missed{};
  for (std::int64_t index = 0; const cosmic_Crossing &crossing : run.crossings()) {
    if (crossing.outcome.kind == cosmic_Outcome_recorded) {
      const cosmic_Truth truth = run.events()[crossing.outcome.recorded].truth;
      EXPECT(truth.kind == cosmic_Truth_real && truth.real == index);
      recorded++;
    } else {
      missed.at(crossing.outcome.missed)++;
    }
    index++;
  }

  const cosmic_Counts &counts = run.counts();
  EXPECT(std::ranges::min(missed) > 0);
  EXPECT(counts.real == recorded);
  EXPECT(counts.missed.no_pulse == missed[cosmic_Miss_no_pulse]);
  EXPECT(counts.missed.out_of_window == missed[cosmic_Miss_out_of_window]);
  EXPECT(counts.missed.piled_up == missed[cosmic_Miss_piled_up]);
  EXPECT(counts.missed.preempted == missed[cosmic_Miss_preempted]);
  EXPECT(counts.missed.recorder_busy == missed[cosmic_Miss_recorder_busy]);
}

void a_square_centimeter_sees_one_particle_a_minute() {
  const cosmic::Run run({.panels = {{.x = 3, .y = -2, .width = 0.02, .length = 0.005, .cable_delay = 1.5ns}},
                         .rule = {{0}, 0ns},
                         .duration = 2400h});
  EXPECT(is_about(run.events().size(), 144'000));

  double steep = 0;
  for (const cosmic_Event &event : run.events()) {
    const cosmic_Track &track = run.crossings()[event.truth.real].track;
    EXPECT(event.time == track.time + 1500);
    EXPECT(std::abs(track.x - 3) < 0.0101 && std::abs(track.y + 2) < 0.0026);
    steep += cosmic_Track_zenith_angle(&track) < std::atan(1.0);
  }
  EXPECT(is_about(steep, 108'000));
}

std::string refusal(void (*change)(cosmic::Setup &)) {
  cosmic::Setup setup = crowded_bench(0);
  change(setup);
  try {
    cosmic::Run run(setup);
  } catch (const std::invalid_argument &error) {
    return error.what();
  }
  return "accepted";
}

void a_bad_setup_throws() {
  EXPECT(refusal([](auto &setup) { setup = {}; }) == "the rule must require at least one panel");
  EXPECT(refusal([](auto &setup) { setup.panels.pop_back(); }) == "the rule requires panel 2, which doesn't exist");
  EXPECT(refusal([](auto &setup) { setup.panels[1].efficiency = NAN; }) == "panel 1: efficiency must be from 0 to 1");
  EXPECT(refusal([](auto &setup) { setup.panels[2].jitter = -1ns; }) == "panel 2: jitter must be from 0 to an hour");
  EXPECT(refusal([](auto &setup) { setup.rule.window = cosmic::Time(NAN); }) == "window must be from 0 to an hour");

  // In 64 bits of picoseconds, this would wrap around to about six days.
  EXPECT(refusal([](auto &setup) { setup.duration = 220 * 24h; }) == "duration must be from 0 to 100 days");
}

bool fits_in_a_megabyte(const cosmic::Setup &setup) {
  try {
    cosmic::Run run(setup, 1 << 20);
  } catch (const std::bad_alloc &) {
    return false;
  }
  return true;
}

void only_the_results_take_memory() {
  EXPECT(!fits_in_a_megabyte(crowded_bench(0)));

  // Ten million pulses go by, and make a few hundred accidents.
  const cosmic::Panel noisy = {.width = 1, .length = 1, .noise_rate = 1000};
  EXPECT(fits_in_a_megabyte({.panels = {noisy, noisy, noisy}, .rule = {{0, 1}, 50ns}, .flux = 0, .duration = 1h}));
}

void threads_get_the_same_runs() {
  std::vector<std::future<cosmic::Run>> runs;
  for (int i = 0; i < 4; i++) runs.push_back(std::async(std::launch::async, [] { return cosmic::Run(crowded_bench(3)); }));

  const cosmic::Run alone(crowded_bench(3));
  for (auto &run : runs) {
    EXPECT(std::ranges::equal(run.get().events(), alone.events(), {}, &cosmic_Event::time, &cosmic_Event::time));
  }
}

}  // namespace

int main() {
  events_follow_the_rule();
  each_crossing_is_counted_once();
  a_square_centimeter_sees_one_particle_a_minute();
  a_bad_setup_throws();
  only_the_results_take_memory();
  threads_get_the_same_runs();
  std::puts("The C++ tests passed.");
}
