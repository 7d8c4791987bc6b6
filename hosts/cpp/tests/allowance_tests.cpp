// Tests README.md's allowance for memory, on benches that are chosen to strain each part of it.
#include "allowance.hpp"
#include "benches.hpp"
#include "testing.hpp"

namespace {

TEST(a_slow_recorder_fits_in_its_allowance) {
  const cosmic::Setup setup = {.panels = {plain, plain}, .rule = {{0, 1}, 50ns}, .dead_time = 1s, .duration = 10min};
  EXPECT(fits_in_the_allowance_for_results(setup));
}

// Each bench's results are mostly of another kind. The library's lists grow in jumps, so each is
// tried at durations that span a doubling.
TEST(every_kind_of_run_fits_in_its_allowance) {
  const cosmic::Panel blind = {.width = 1, .length = 1, .efficiency = 0};
  const cosmic::Panel noisy = {.width = 1, .length = 1, .noise_rate = 40'000};
  const cosmic::Setup benches[] = {
      {.panels = {plain, blind}, .rule = {{0, 1}, 50ns}, .flux = 100'000},  // misses
      {.panels = {noisy}, .rule = {{0}, 50ns}, .flux = 0},  // accidents
      {.panels = {plain, plain}, .rule = {{0}, 50ns}, .flux = 40'000},  // real events
      {.panels = {plain, noisy}, .rule = {{0, 1}, 100ms}},  // required firings
      {.panels = {plain, noisy}, .rule = {{0}, 13ms}},  // other firings
  };

  for (cosmic::Setup setup : benches) {
    for (int tenths = 10; tenths <= 20; tenths++) {
      setup.duration = tenths * 100ms;
      EXPECT(fits_in_the_allowance_for_results(setup));
    }
  }
}

// A check costs the most when it's its panel's only one, and the most for each event when there are few.
TEST(checks_fit_in_their_allowance) {
  struct Bench {
    int panels, checks;
    cosmic::Time duration;
  };
  for (const Bench &bench : {Bench{1, 1, 100s}, {1, 100, 5s}, {50, 50, 5s}, {1, 5000, 30ms}, {500, 500, 30ms}}) {
    cosmic::Setup setup = {.panels = std::vector(1 + bench.panels, plain), .rule = {{0}, 0ns}};
    for (int index = 1; index <= bench.panels; index++) setup.panels[index].cable_delay = 1ns;
    for (int index = 0; index < bench.checks; index++) setup.checks.push_back({1 + index % bench.panels, 0ns, 1ns});
    for (int tenths = 10; tenths <= 20; tenths += 2) {
      setup.duration = bench.duration * tenths / 10;
      EXPECT(fits_in_the_allowance_for_results(setup));
    }
  }
}

// Each of these has to hold all of its checked panels' pulses. By chance they have up to 2% fewer than
// the average that's allowed for, so they're given that much less.
TEST(pulses_that_checks_hold_fit_in_their_allowance) {
  const cosmic::Panel noisy = {.width = 1, .length = 1, .noise_rate = 100'000};
  const cosmic::Setup early_gate = {.panels = {plain, noisy}, .rule = {{0}, 0ns}, .checks = {{1, -1h, 0s}}};
  cosmic::Setup late_trigger = {.panels = std::vector(21, plain), .rule = {{0}, 0ns}, .dead_time = 1h, .flux = 5000};
  late_trigger.panels[0].cable_delay = 1h;
  for (int panel = 1; panel <= 20; panel++) late_trigger.checks.push_back({panel, 0s, 0s});

  for (cosmic::Setup setup : {early_gate, late_trigger}) {
    for (int tenths = 10; tenths <= 20; tenths++) {
      setup.duration = tenths * 100ms;
      const Allowance allowance = allowance_for(setup, cosmic::Run(setup));
      EXPECT(fits_in(allowance.results + 0.98 * allowance.waiting_for_checks, setup));
    }
  }
}

// The allowance is enough, and is under five times what the run needs.
bool has_a_fair_allowance(const cosmic::Setup &setup, std::size_t crossings, std::size_t events) {
  const cosmic::Run run(setup);
  EXPECT(run.crossings().size() == crossings && run.events().size() == events);
  const std::size_t allowance = allowance_for(setup, run).total();
  return fits_in(allowance, setup) && !fits_in(allowance / 5, setup);
}

TEST(runs_that_hold_many_pulses_have_a_fair_allowance) {
  cosmic::Setup long_cable = {.panels = {plain, plain}, .rule = {{0, 1}, 30ns}, .duration = 5s};
  long_cable.panels[0].noise_rate = 100'000;
  cosmic::Setup slow_afterpulse = long_cable;
  long_cable.panels[0].cable_delay = 1s;
  EXPECT(has_a_fair_allowance(long_cable, 817, 1));

  slow_afterpulse.panels[0].afterpulse_chance = 0.5;
  slow_afterpulse.panels[0].afterpulse_delay = 1s;
  EXPECT(has_a_fair_allowance(slow_afterpulse, 817, 817));

  for (int noisy : {2, 1}) {
    cosmic::Setup wide_window = stack();
    wide_window.rule.window = 1s;
    wide_window.flux = 0;
    wide_window.duration = 5s;
    wide_window.panels[noisy].noise_rate = 100'000;
    EXPECT(has_a_fair_allowance(wide_window, 0, 0));
  }

  cosmic::Setup jittery_panel = stack();
  jittery_panel.panels[1] = {.x = 20, .width = 10, .length = 10, .jitter = 1s};
  EXPECT(has_a_fair_allowance(jittery_panel, 1781, 1781));
}

// Two required panels, and n by n more that tile the same square meter.
cosmic::Setup grid(int n) {
  cosmic::Setup setup = {.panels = {plain, plain}, .rule = {{0, 1}, 30ns}, .duration = 1s, .seed = 1};
  for (int tile = 0; tile < n * n; tile++) {
    const double x = (tile / n + 0.5) / n - 0.5, y = (tile % n + 0.5) / n - 0.5;
    setup.panels.push_back({.x = x, .y = y, .width = 1.0 / n, .length = 1.0 / n});
  }
  return setup;
}

TEST(grids_have_a_fair_allowance) {
  for (int n : {80, 100}) {
    EXPECT(count_firings(cosmic::Run(grid(n))) == 510);
    EXPECT(has_a_fair_allowance(grid(n), 170, 170));
  }
}

// On average hardly any pulses are waiting, but each particle makes 16,400 at once.
TEST(a_deep_stack_fits_in_its_allowance) {
  cosmic::Setup setup = {.panels = std::vector(8200, cosmic::Panel{.width = 1, .length = 1, .afterpulse_chance = 1}),
                         .rule = {{0}, 30ns}, .flux = 3, .duration = 1s};
  setup.panels[0].cable_delay = 100ns;
  EXPECT(is_the_same_within_its_allowance(setup));
}

// These lean on the parts of the allowance that drawn benches seldom need, at rates that span a doubling.
TEST(every_kind_of_wait_fits_in_its_allowance) {
  const cosmic::Panel late = {.width = 1, .length = 1, .cable_delay = 1h};
  for (double rate : {50'000, 60'000, 70'000, 85'000}) {
    const cosmic::Panel echoing = {.width = 1, .length = 1, .noise_rate = rate, .afterpulse_chance = 1};
    const cosmic::Panel dim = {.width = 1, .length = 1, .efficiency = 0.001, .jitter = 200ms};
    cosmic::Setup benches[] = {
        {.panels = {{.width = 0.01, .length = 0.01}, late}, .flux = rate},  // particles in a cable
        {.panels = {late, echoing}, .rule = {.window = 1s}},  // an event copies the window's firings
        {.panels = {dim}, .flux = rate, .max_events = 1},  // crossings that are taken back
        {.panels = std::vector(21, plain), .flux = rate / 10},  // checked pulses that wait for their trigger
    };
    benches[3].panels[0] = late;
    for (int panel = 1; panel <= 20; panel++) benches[3].checks.push_back({panel, 0s, 0s});

    for (cosmic::Setup &setup : benches) {
      setup.rule.required = {0};
      setup.dead_time = 1h;
      setup.duration = 1s;
      EXPECT(is_the_same_within_its_allowance(setup));
    }
  }
}

}  // namespace
