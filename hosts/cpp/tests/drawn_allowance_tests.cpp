// Tests README.md's allowance for memory, on benches that are drawn at random.
#include <algorithm>
#include <random>

#include "allowance.hpp"
#include "testing.hpp"

namespace {

struct Dice {
  std::mt19937_64 random{};

  int below(int count) { return random() % count; }
  bool one_in(int count) { return below(count) == 0; }
  // Each power of ten is as likely as another.
  double between(double low, double high) { return low * std::pow(high / low, random() * 0x1p-64); }
};

// Any delay may be a fair share of the run. Most are 0, so that one kind of wait often takes nearly all
// of the memory, and isn't covered by what's allowed for the others.
cosmic::Setup draw_bench(Dice &dice) {
  cosmic::Setup setup = {.duration = cosmic::Time(dice.between(100, 1e15)), .seed = dice.random()};
  const auto delay = [&](int odds) { return setup.duration * (dice.one_in(odds) ? dice.between(0.1, 2) : 0); };
  const auto rate = [&](double area) { return std::min(dice.between(3e4, 1e5) / (setup.duration / 1s) / area, 1e9); };

  // A particle's flight can only be a wait on a large bench, in a short run.
  const double side = setup.duration < 100us ? 1000 : 1;
  setup.flux = dice.one_in(4) ? 0 : rate(side * side);
  for (int index = 0, count = 2 + dice.below(2); index < count; index++) {
    const double width = dice.one_in(3) ? side / 100 : side;
    setup.panels.push_back({.z = dice.one_in(3) ? side * dice.between(0.01, 1) : 0, .width = width, .length = side,
                            .efficiency = dice.one_in(5) ? 0.0 : 1.0, .noise_rate = dice.one_in(3) ? rate(1) : 0,
                            .cable_delay = delay(5), .jitter = delay(10) / 6, .pulse_width = delay(20) / 1000,
                            .afterpulse_chance = dice.one_in(3) ? dice.between(0.3, 1) : 0,
                            .afterpulse_delay = delay(2)});
    if (index == 0 || dice.one_in(3)) {
      setup.rule.required.push_back(index);
    } else if (dice.one_in(2)) {
      const cosmic::Time opens = delay(4) - delay(2);
      setup.checks.push_back({index, opens, opens + delay(2)});
    }
  }

  // Without this much dead time, every event could hold a copy of most of the run's firings.
  setup.rule.window = delay(4);
  setup.dead_time = setup.rule.window / 2 + (dice.one_in(5) ? 0s : setup.duration / 10);
  if (dice.one_in(4)) setup.max_events = 1 + dice.below(5);
  return setup;
}

TEST(any_bench_gives_the_same_results_within_its_allowance) {
  Dice dice;
  for (int trial = 0; trial < 250; trial++) EXPECT(is_the_same_within_its_allowance(draw_bench(dice)));
}

// Up to 20,000 panels, as layers that are cut into strips. A particle makes a pulse in every layer at
// once, and the waits are near the time between particles, so the number that wait varies widely.
cosmic::Setup draw_large_bench(Dice &dice) {
  const int layers = dice.one_in(2) ? dice.between(1, 100) : dice.between(500, 1500);
  const int strips = dice.between(1, 20'000 / layers);
  const int count = layers * strips;
  cosmic::Setup setup = {.flux = std::clamp(1e7 / layers / count, 3.0, 100.0), .duration = 1s, .seed = dice.random()};
  const auto delay = [&] { return 1s / setup.flux * (dice.one_in(2) ? dice.between(0.1, 2) : 0); };

  cosmic::Panel panel = {.width = 1.0 / strips, .length = 1, .noise_rate = dice.one_in(3) ? 100.0 / count : 0,
                         .cable_delay = delay(), .afterpulse_chance = 1.0 * dice.below(2), .afterpulse_delay = delay()};
  for (int index = 0; index < count; index++) {
    panel.x = (index / layers) * panel.width;
    setup.panels.push_back(panel);
  }

  const int required = dice.between(1, std::min(count, 1000));
  const int checked = dice.one_in(3) ? dice.between(1, 1000) : 0;
  const cosmic::Time opens = -delay();
  for (int index = 0; index < required; index++) setup.rule.required.push_back(index);
  for (int index = required; index < std::min(count, required + checked); index++) {
    setup.checks.push_back({index, opens, 0s});
  }
  setup.rule.window = delay();
  setup.dead_time = dice.one_in(3) ? 0s : 1h;
  return setup;
}

TEST(any_large_bench_gives_the_same_results_within_its_allowance) {
  Dice dice;
  for (int trial = 0; trial < 40; trial++) EXPECT(is_the_same_within_its_allowance(draw_large_bench(dice)));
}

}  // namespace
