// Tests the memory limit, and that a run keeps nothing that it no longer needs.
#include "allowance.hpp"
#include "benches.hpp"
#include "testing.hpp"

namespace {

TEST(a_run_that_exceeds_its_memory_limit_throws) { EXPECT(!fits_in(megabyte, crowded_bench(0))); }

TEST(pulses_that_have_gone_by_take_no_memory) {
  // Ten million pulses go by, and make a few hundred accidents.
  const cosmic::Panel noisy = {.width = 1, .length = 1, .noise_rate = 1000};
  EXPECT(fits_in(megabyte, {.panels = {noisy, noisy, noisy}, .rule = {{0, 1}, 50ns}, .flux = 0, .duration = 1h}));
}

TEST(a_run_that_stops_early_costs_only_what_it_ran) {
  cosmic::Setup setup = stack();
  setup.duration = 2400h;
  setup.max_events = 1000;
  const auto start = std::chrono::steady_clock::now();
  const cosmic::Run run(setup, 2'000'000);
  EXPECT(std::chrono::steady_clock::now() - start < 1s);
  EXPECT(run.events().size() == 1000 && run.counts().real == 1000 && run.elapsed() == 5'829'194'628'936);
}

TEST(a_short_run_shows_why_a_long_one_ran_out_of_memory) {
  cosmic::Setup setup = stack();
  setup.duration = 2400h;
  setup.max_events = 1000;
  const cosmic::Run booking(setup, 100'000'000);
  EXPECT(booking.events().size() == 1000 && booking.elapsed() == 5'829'194'628'936);

  setup.panels[2].cable_delay = 100ns;
  EXPECT(!fits_in(100'000'000, setup));

  setup.duration = 10s;
  const cosmic::Run trial(setup, 100'000'000);
  EXPECT(trial.events().empty() && trial.crossings().size() == 1700 && trial.counts().missed.out_of_window == 1700);
}

TEST(checks_keep_only_what_a_gate_can_need) {
  const cosmic::Panel noisy = {.width = 1, .length = 1, .noise_rate = 10'000};

  // A million firings go by, with a few events or none. Only the plain panel's gate looks far back.
  for (double flux : {0, 1}) {
    EXPECT(fits_in(megabyte, {.panels = {plain, noisy, plain}, .rule = {{0}, 0ns}, .flux = flux, .duration = 100s,
                              .checks = {{1, -1ms, 1h}, {1, 0s, 1h}, {1, 1h, 1h}, {2, -1h, 1h}}}));
  }

  // Nearly all of 100,000 crossings are missed, and checks of ten panels keep nothing for those.
  cosmic::Setup busy = {.panels = std::vector(11, plain), .rule = {{0}, 0ns}, .dead_time = 1min, .duration = 10min};
  busy.panels[0].cable_delay = 1us;
  for (int panel = 1; panel <= 10; panel++) busy.checks.push_back({panel, -1us, 1us});
  EXPECT(fits_in_the_allowance_for_results(busy));
}

}  // namespace
