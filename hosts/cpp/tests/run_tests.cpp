// Tests the library as a C++ program sees it.
#include <algorithm>
#include <array>
#include <cstdlib>
#include <functional>
#include <future>
#include <random>
#include <type_traits>
#include <utility>

#include "allowance.hpp"
#include "benches.hpp"
#include "panel_check_bench.hpp"
#include "same_report.hpp"
#include "testing.hpp"

namespace {

// Allows four standard deviations.
bool is_about(double count, double mean) { return std::abs(count - mean) <= 4 * std::sqrt(mean); }

TEST(events_follow_the_rule) {
  const cosmic::Run run(crowded_bench(1));
  EXPECT(run.counts().real > 0 && run.counts().accidents > 0);

  const cosmic_Event *previous = nullptr;
  for (const cosmic_Event &event : run.events()) {
    std::array<bool, 3> has_fired{};
    for (const cosmic_Pulse &firing : cosmic::firings(event)) {
      EXPECT(event.time - 25'000 <= firing.time && firing.time <= event.time);
      has_fired.at(firing.panel) = true;
    }
    EXPECT(has_fired[0] && !has_fired[1] && has_fired[2]);

    for (const cosmic_Pulse &firing : cosmic::other_firings(event)) {
      EXPECT(firing.panel == 1 && std::abs(firing.time - event.time) <= 25'000);
    }
    EXPECT(!previous || event.time - previous->time >= 1'000'000);
    previous = &event;
  }
}

TEST(each_crossing_is_counted_once) {
  const cosmic::Run run(crowded_bench(2));
  std::int64_t recorded = 0;
  std::array<std::int64_t, 5> missed{};
  for (std::int64_t index = 0; const cosmic_Crossing &crossing : run.crossings()) {
    if (crossing.outcome.kind == cosmic_Outcome_recorded) {
      const cosmic_Truth truth = run.events()[crossing.outcome.recorded].truth;
      EXPECT(truth.kind == cosmic_Truth_real && truth.real == index);
      recorded++;
    } else {
      missed.at(crossing.outcome.missed)++;
    }
    index++;
  }

  const cosmic_Counts &counts = run.counts();
  EXPECT(std::ranges::min(missed) > 0);
  EXPECT(counts.real == recorded);
  EXPECT(counts.missed.no_pulse == missed[cosmic_Miss_no_pulse]);
  EXPECT(counts.missed.out_of_window == missed[cosmic_Miss_out_of_window]);
  EXPECT(counts.missed.piled_up == missed[cosmic_Miss_piled_up]);
  EXPECT(counts.missed.preempted == missed[cosmic_Miss_preempted]);
  EXPECT(counts.missed.recorder_busy == missed[cosmic_Miss_recorder_busy]);
}

TEST(a_square_centimeter_sees_one_particle_a_minute) {
  const cosmic::Run run({.panels = {{.x = 3, .y = -2, .width = 0.02, .length = 0.005, .cable_delay = 1.5ns}},
                         .rule = {{0}, 0ns},
                         .duration = 2400h});
  EXPECT(is_about(run.events().size(), 144'000));

  double steep = 0;
  for (const cosmic_Event &event : run.events()) {
    const cosmic_Track &track = run.crossings()[event.truth.real].track;
    EXPECT(event.time == track.time + 1500);
    EXPECT(std::abs(track.x - 3) < 0.0101 && std::abs(track.y + 2) < 0.0026);
    steep += cosmic_Track_zenith_angle(&track) < std::atan(1.0);
  }
  EXPECT(is_about(steep, 108'000));
}

// Compares a run with what the library gives when it's called without cosmic.hpp.
bool is_same_in_c(const cosmic::Run &run, const cosmic_Setup &setup) {
  cosmic_ReportOrProblem result = cosmic_run(&setup);
  EXPECT(result.kind == cosmic_ReportOrProblem_ok);
  const bool is_same = is_same_report(view_of(run), view_of(result.ok));
  cosmic_drop_Report(&result.ok);
  return is_same;
}

// No two numbers are alike, so a swap shows too. The fields go by position, so one that's added to
// the library is a build error here until it has a value.
TEST(every_setting_reaches_the_library) {
  const cosmic::Run run({
      .panels = {{0.01, -0.02, 0.3, 1.1, 0.9, 0.85, 1e6, 3ns, 4ns, 21ns, 0.15, 110ns},
                 {-0.03, 0.04, 0.2, 1.2, 0.8, 0.75, 2e6, 5ns, 6ns, 22ns, 0.25, 120ns},
                 {0.05, 0.06, -0.1, 1.3, 0.7, 0.95, 3e6, 7ns, 8ns, 23ns, 0.35, 130ns}},
      .rule = {{2, 0}, 25ns},
      .dead_time = 300ns,
      .flux = 4e6,
      .duration = 2ms,
      .seed = 0xfedc'ba98'7654'3211,
  });

  cosmic_Panel panels[] = {{0.01, -0.02, 0.3, 1.1, 0.9, 0.85, 1e6, 3000, 4000, 21'000, 0.15, 110'000},
                           {-0.03, 0.04, 0.2, 1.2, 0.8, 0.75, 2e6, 5000, 6000, 22'000, 0.25, 120'000},
                           {0.05, 0.06, -0.1, 1.3, 0.7, 0.95, 3e6, 7000, 8000, 23'000, 0.35, 130'000}};
  std::int64_t required[] = {2, 0};
  cosmic_Setup setup = {{panels, 3, 0}, {{required, 2, 0}, 25'000}, 300'000, 4e6, 2'000'000'000, 0xfedc'ba98'7654'3211,
                        {}, {}};
  EXPECT(is_same_in_c(run, setup));

  // That only shows something if each setting matters to this run.
  const auto matters = [&](auto &...settings) {
    const auto halving_shows = [&](auto &setting) {
      const auto given = std::exchange(setting, setting / 2);
      const bool shows = !is_same_in_c(run, setup);
      setting = given;
      return shows;
    };
    return (halving_shows(settings) && ...);
  };
  EXPECT(matters(required[0], setup.rule.window, setup.dead_time, setup.flux, setup.duration, setup.seed));
  for (cosmic_Panel &panel : panels) {
    EXPECT(matters(panel.x, panel.y, panel.z, panel.width, panel.length, panel.efficiency, panel.noise_rate));
    EXPECT(matters(panel.cable_delay, panel.jitter, panel.pulse_width, panel.afterpulse_chance, panel.afterpulse_delay));
  }
}

TEST(settings_that_are_left_out_mean_a_perfect_bench) {
  const cosmic::Panel panel;
  EXPECT(panel.x == 0 && panel.y == 0 && panel.z == 0 && panel.efficiency == 1);
  EXPECT(panel.noise_rate == 0 && panel.afterpulse_chance == 0);
  EXPECT(panel.cable_delay == 0s && panel.jitter == 0s && panel.pulse_width == 0s && panel.afterpulse_delay == 0s);

  const cosmic::Setup setup;
  EXPECT(setup.rule.window == 0s && setup.dead_time == 0s && setup.flux == 10'000.0 / 60 && setup.seed == 0);
  EXPECT(setup.checks.empty() && !setup.max_events);
}

TEST(a_time_is_rounded_to_the_nearest_picosecond) {
  for (auto [given, rounded] : {std::pair{1000.4, 1000}, {1000.6, 1001}}) {
    const cosmic::Run run({.panels = {{.width = 1, .length = 1, .cable_delay = cosmic::Time(given)}},
                           .rule = {{0}, 0ns},
                           .duration = 1s});
    EXPECT(!run.events().empty() && run.events()[0].time - run.crossings()[0].track.time == rounded);
  }
}

// The middle panel's readout has every firing that these gates can hold, so it says what they should read.
TEST(readings_agree_with_the_readout) {
  cosmic::Setup setup = crowded_bench(4);
  setup.checks = {{1, -25ns, 25ns}, {1, -20ns, -3ns}, {1, 2ns, 11ns}};
  const cosmic::Run run(setup);
  EXPECT(run.checks().size() == 3);

  for (int index = 0; const cosmic_CheckResult &result : run.checks()) {
    const cosmic::Check &check = setup.checks[index++];
    EXPECT(cosmic::readings(result).size() == run.events().size());
    EXPECT(cosmic::verdicts(result).size() == run.events().size());

    std::int64_t fired = 0, by_chance = 0;
    for (int at = 0; const cosmic_Event &event : run.events()) {
      const auto firings = cosmic::other_firings(event);
      const auto first = std::ranges::find_if(firings, [&](const cosmic_Pulse &firing) {
        const cosmic::Time offset(firing.time - event.time);
        return check.opens <= offset && offset <= check.closes;
      });
      const cosmic_PulseOrNone &reading = cosmic::readings(result)[at];
      EXPECT(reading.is_some == (first != firings.end()));
      EXPECT(!reading.is_some || is_same_pulse(reading.value, *first));
      fired += reading.is_some;
      by_chance += reading.is_some && cosmic::verdicts(result)[at] != cosmic_Verdict_seen;
      at++;
    }

    const auto is_total = [&](std::int64_t total, cosmic_Verdict verdict) {
      return total > 0 && total == std::ranges::count(cosmic::verdicts(result), verdict);
    };
    const cosmic_CheckTotals &totals = result.totals;
    EXPECT(totals.fired == fired && totals.by_chance == by_chance && by_chance > 0);
    EXPECT(is_total(totals.accident, cosmic_Verdict_accident) && is_total(totals.no_pulse, cosmic_Verdict_no_pulse));
    EXPECT(is_total(totals.out_of_gate, cosmic_Verdict_out_of_gate));
    EXPECT(is_total(totals.piled_up, cosmic_Verdict_piled_up) && is_total(totals.seen, cosmic_Verdict_seen));
  }
}

// The panel's pulse comes a picosecond before each event.
TEST(a_gate_is_rounded_to_the_nearest_picosecond) {
  cosmic::Setup setup = stack();
  setup.panels[0].cable_delay = setup.panels[2].cable_delay = cosmic::Time(1);
  for (double end : {-1.6, -1.4, -0.6, -0.4}) setup.checks.push_back({1, cosmic::Time(end), cosmic::Time(end)});
  const cosmic::Run run(setup);
  EXPECT(std::ranges::equal(run.checks(), std::array{0, 1700, 1700, 0}, {}, [](auto &check) { return check.totals.seen; }));
}

std::string refusal(std::function<void(cosmic::Setup &)> change) {
  cosmic::Setup setup = crowded_bench(0);
  change(setup);
  try {
    cosmic::Run run(setup);
  } catch (const std::invalid_argument &error) {
    return error.what();
  }
  return "accepted";
}

TEST(a_bad_setup_throws) {
  EXPECT(refusal([](auto &setup) { setup = {}; }) == "the rule must require at least one panel");
  EXPECT(refusal([](auto &setup) { setup.panels.pop_back(); }) == "the rule requires panel 2, which doesn't exist");
  EXPECT(refusal([](auto &setup) { setup.panels[1].efficiency = NAN; }) == "panel 1: efficiency must be from 0 to 1");
  EXPECT(refusal([](auto &setup) { setup.panels[2].jitter = -1ns; }) == "panel 2: jitter must be from 0 to an hour");
  EXPECT(refusal([](auto &setup) { setup.rule.window = cosmic::Time(NAN); }) == "window must be from 0 to an hour");
  EXPECT(refusal([](auto &setup) { setup.max_events = 0; }) == "max_events must be at least 1");
  EXPECT(refusal([](auto &setup) { setup.max_events = -1; }) == "max_events must be at least 1");

  // In 64 bits of picoseconds, this would wrap around to about six days.
  EXPECT(refusal([](auto &setup) { setup.duration = 220 * 24h; }) == "duration must be from 0 to 100 days");
}

TEST(a_bad_check_throws) {
  const auto after_a_good_one = [](cosmic::Check check) {
    return refusal([=](auto &setup) { setup.checks = {{1, -30ns, 30ns}, check}; });
  };
  const cosmic::Time picosecond(1);
  const std::string bad_opening = "check 1: opens must be a time within an hour of the event";
  const std::string bad_closing = "check 1: closes must be a time within an hour of the event";

  EXPECT(after_a_good_one({3, 0ns, 0ns}) == "check 1: panel 3 doesn't exist");
  EXPECT(after_a_good_one({-1, 0ns, 0ns}) == "check 1: panel -1 doesn't exist");
  EXPECT(after_a_good_one({2, 0ns, 0ns}) == "check 1: panel 2 is required by the rule");
  EXPECT(after_a_good_one({1, picosecond, 0ns}) == "check 1: the gate closes before it opens");
  EXPECT(after_a_good_one({1, -1h - picosecond, 0ns}) == bad_opening);
  EXPECT(after_a_good_one({1, 0ns, 1h + picosecond}) == bad_closing);
  for (double bad : {double(NAN), HUGE_VAL, -HUGE_VAL, 0x1p63, -0x1p63, 0x1p64}) {
    EXPECT(after_a_good_one({1, cosmic::Time(bad), 1h}) == bad_opening);
    EXPECT(after_a_good_one({1, -1h, cosmic::Time(bad)}) == bad_closing);
  }
  EXPECT(after_a_good_one({1, -1h, 1h}) == "accepted");
}

bool fits_in(std::size_t bytes, const cosmic::Setup &setup) {
  try {
    cosmic::Run run(setup, bytes);
  } catch (const std::bad_alloc &) {
    return false;
  }
  return true;
}

TEST(a_run_that_exceeds_its_memory_limit_throws) { EXPECT(!fits_in(megabyte, crowded_bench(0))); }

TEST(pulses_that_have_gone_by_take_no_memory) {
  // Ten million pulses go by, and make a few hundred accidents.
  const cosmic::Panel noisy = {.width = 1, .length = 1, .noise_rate = 1000};
  EXPECT(fits_in(megabyte, {.panels = {noisy, noisy, noisy}, .rule = {{0, 1}, 50ns}, .flux = 0, .duration = 1h}));
}

TEST(a_run_that_stops_early_costs_only_what_it_ran) {
  cosmic::Setup setup = stack();
  setup.duration = 2400h;
  setup.max_events = 1000;
  const auto start = std::chrono::steady_clock::now();
  const cosmic::Run run(setup, 2'000'000);
  EXPECT(std::chrono::steady_clock::now() - start < 1s);
  EXPECT(run.events().size() == 1000 && run.counts().real == 1000 && run.elapsed() == 5'829'194'628'936);
}

TEST(a_short_run_shows_why_a_long_one_ran_out_of_memory) {
  cosmic::Setup setup = stack();
  setup.duration = 2400h;
  setup.max_events = 1000;
  const cosmic::Run booking(setup, 100'000'000);
  EXPECT(booking.events().size() == 1000 && booking.elapsed() == 5'829'194'628'936);

  setup.panels[2].cable_delay = 100ns;
  EXPECT(!fits_in(100'000'000, setup));

  setup.duration = 10s;
  const cosmic::Run trial(setup, 100'000'000);
  EXPECT(trial.events().empty() && trial.crossings().size() == 1700 && trial.counts().missed.out_of_window == 1700);
}

TEST(ten_thousand_events_take_the_workshop_94_minutes) {
  cosmic::Setup setup = workshop::bench(2400h);
  setup.max_events = 10'000;
  const cosmic::Run run(setup);
  EXPECT(run.counts().real == 9761 && run.counts().accidents == 239);
  EXPECT(run.elapsed() == 5'647'314'451'112'676);
}

bool fits_in_the_allowance_for_results(const cosmic::Setup &setup) {
  return fits_in(allowance_for(setup, cosmic::Run(setup)).results, setup);
}

TEST(a_slow_recorder_fits_in_its_allowance) {
  const cosmic::Setup setup = {.panels = {plain, plain}, .rule = {{0, 1}, 50ns}, .dead_time = 1s, .duration = 10min};
  EXPECT(fits_in_the_allowance_for_results(setup));
}

// Each bench's results are mostly of another kind. The library's lists grow in jumps, so each is
// tried at durations that span a doubling.
TEST(every_kind_of_run_fits_in_its_allowance) {
  const cosmic::Panel blind = {.width = 1, .length = 1, .efficiency = 0};
  const cosmic::Panel noisy = {.width = 1, .length = 1, .noise_rate = 40'000};
  const cosmic::Setup benches[] = {
      {.panels = {plain, blind}, .rule = {{0, 1}, 50ns}, .flux = 100'000},  // misses
      {.panels = {noisy}, .rule = {{0}, 50ns}, .flux = 0},  // accidents
      {.panels = {plain, plain}, .rule = {{0}, 50ns}, .flux = 40'000},  // real events
      {.panels = {plain, noisy}, .rule = {{0, 1}, 100ms}},  // required firings
      {.panels = {plain, noisy}, .rule = {{0}, 13ms}},  // other firings
  };

  for (cosmic::Setup setup : benches) {
    for (int tenths = 10; tenths <= 20; tenths++) {
      setup.duration = tenths * 100ms;
      EXPECT(fits_in_the_allowance_for_results(setup));
    }
  }
}

// A check costs the most when it's its panel's only one, and the most for each event when there are few.
TEST(checks_fit_in_their_allowance) {
  struct Bench {
    int panels, checks;
    cosmic::Time duration;
  };
  for (const Bench &bench : {Bench{1, 1, 100s}, {1, 100, 5s}, {50, 50, 5s}, {1, 5000, 30ms}, {500, 500, 30ms}}) {
    cosmic::Setup setup = {.panels = std::vector(1 + bench.panels, plain), .rule = {{0}, 0ns}};
    for (int index = 1; index <= bench.panels; index++) setup.panels[index].cable_delay = 1ns;
    for (int index = 0; index < bench.checks; index++) setup.checks.push_back({1 + index % bench.panels, 0ns, 1ns});
    for (int tenths = 10; tenths <= 20; tenths += 2) {
      setup.duration = bench.duration * tenths / 10;
      EXPECT(fits_in_the_allowance_for_results(setup));
    }
  }
}

TEST(checks_keep_only_what_a_gate_can_need) {
  const cosmic::Panel noisy = {.width = 1, .length = 1, .noise_rate = 10'000};

  // A million firings go by, with a few events or none. Only the plain panel's gate looks far back.
  for (double flux : {0, 1}) {
    EXPECT(fits_in(megabyte, {.panels = {plain, noisy, plain}, .rule = {{0}, 0ns}, .flux = flux, .duration = 100s,
                              .checks = {{1, -1ms, 1h}, {1, 0s, 1h}, {1, 1h, 1h}, {2, -1h, 1h}}}));
  }

  // Nearly all of 100,000 crossings are missed, and checks of ten panels keep nothing for those.
  cosmic::Setup busy = {.panels = std::vector(11, plain), .rule = {{0}, 0ns}, .dead_time = 1min, .duration = 10min};
  busy.panels[0].cable_delay = 1us;
  for (int panel = 1; panel <= 10; panel++) busy.checks.push_back({panel, -1us, 1us});
  EXPECT(fits_in_the_allowance_for_results(busy));
}

// Each of these has to hold all of its checked panels' pulses. By chance they have up to 2% fewer than
// the average that's allowed for, so they're given that much less.
TEST(pulses_that_checks_hold_fit_in_their_allowance) {
  const cosmic::Panel noisy = {.width = 1, .length = 1, .noise_rate = 100'000};
  const cosmic::Setup early_gate = {.panels = {plain, noisy}, .rule = {{0}, 0ns}, .checks = {{1, -1h, 0s}}};
  cosmic::Setup late_trigger = {.panels = std::vector(21, plain), .rule = {{0}, 0ns}, .dead_time = 1h, .flux = 5000};
  late_trigger.panels[0].cable_delay = 1h;
  for (int panel = 1; panel <= 20; panel++) late_trigger.checks.push_back({panel, 0s, 0s});

  for (cosmic::Setup setup : {early_gate, late_trigger}) {
    for (int tenths = 10; tenths <= 20; tenths++) {
      setup.duration = tenths * 100ms;
      const Allowance allowance = allowance_for(setup, cosmic::Run(setup));
      EXPECT(fits_in(allowance.results + 0.98 * allowance.waiting_for_checks, setup));
    }
  }
}

// The allowance is enough, and is under five times what the run needs.
bool has_a_fair_allowance(const cosmic::Setup &setup, std::size_t crossings, std::size_t events) {
  const cosmic::Run run(setup);
  EXPECT(run.crossings().size() == crossings && run.events().size() == events);
  const std::size_t allowance = allowance_for(setup, run).total();
  return fits_in(allowance, setup) && !fits_in(allowance / 5, setup);
}

TEST(runs_that_hold_many_pulses_have_a_fair_allowance) {
  cosmic::Setup long_cable = {.panels = {plain, plain}, .rule = {{0, 1}, 30ns}, .duration = 5s};
  long_cable.panels[0].noise_rate = 100'000;
  cosmic::Setup slow_afterpulse = long_cable;
  long_cable.panels[0].cable_delay = 1s;
  EXPECT(has_a_fair_allowance(long_cable, 817, 1));

  slow_afterpulse.panels[0].afterpulse_chance = 0.5;
  slow_afterpulse.panels[0].afterpulse_delay = 1s;
  EXPECT(has_a_fair_allowance(slow_afterpulse, 817, 817));

  for (int noisy : {2, 1}) {
    cosmic::Setup wide_window = stack();
    wide_window.rule.window = 1s;
    wide_window.flux = 0;
    wide_window.duration = 5s;
    wide_window.panels[noisy].noise_rate = 100'000;
    EXPECT(has_a_fair_allowance(wide_window, 0, 0));
  }

  cosmic::Setup jittery_panel = stack();
  jittery_panel.panels[1] = {.x = 20, .width = 10, .length = 10, .jitter = 1s};
  EXPECT(has_a_fair_allowance(jittery_panel, 1781, 1781));
}

// Two required panels, and n by n more that tile the same square meter.
cosmic::Setup grid(int n) {
  cosmic::Setup setup = {.panels = {plain, plain}, .rule = {{0, 1}, 30ns}, .duration = 1s, .seed = 1};
  for (int tile = 0; tile < n * n; tile++) {
    const double x = (tile / n + 0.5) / n - 0.5, y = (tile % n + 0.5) / n - 0.5;
    setup.panels.push_back({.x = x, .y = y, .width = 1.0 / n, .length = 1.0 / n});
  }
  return setup;
}

TEST(grids_have_a_fair_allowance) {
  for (int n : {80, 100}) {
    EXPECT(count_firings(cosmic::Run(grid(n))) == 510);
    EXPECT(has_a_fair_allowance(grid(n), 170, 170));
  }
}

bool is_the_same_within_its_allowance(const cosmic::Setup &setup) {
  const cosmic::Run run(setup);
  try {
    const cosmic::Run limited(setup, allowance_for(setup, run).total());
    return is_same_report(view_of(run), view_of(limited));
  } catch (const std::bad_alloc &) {
    return false;
  }
}

struct Dice {
  std::mt19937_64 random{};

  int below(int count) { return random() % count; }
  bool one_in(int count) { return below(count) == 0; }
  // Each power of ten is as likely as another.
  double between(double low, double high) { return low * std::pow(high / low, random() * 0x1p-64); }
};

// Any delay may be a fair share of the run. Most are 0, so that one kind of wait often takes nearly all
// of the memory, and isn't covered by what's allowed for the others.
cosmic::Setup draw_bench(Dice &dice) {
  cosmic::Setup setup = {.duration = cosmic::Time(dice.between(100, 1e15)), .seed = dice.random()};
  const auto delay = [&](int odds) { return setup.duration * (dice.one_in(odds) ? dice.between(0.1, 2) : 0); };
  const auto rate = [&](double area) { return std::min(dice.between(3e4, 1e5) / (setup.duration / 1s) / area, 1e9); };

  // A particle's flight can only be a wait on a large bench, in a short run.
  const double side = setup.duration < 100us ? 1000 : 1;
  setup.flux = dice.one_in(4) ? 0 : rate(side * side);
  for (int index = 0, count = 2 + dice.below(2); index < count; index++) {
    const double width = dice.one_in(3) ? side / 100 : side;
    setup.panels.push_back({.z = dice.one_in(3) ? side * dice.between(0.01, 1) : 0, .width = width, .length = side,
                            .efficiency = dice.one_in(5) ? 0.0 : 1.0, .noise_rate = dice.one_in(3) ? rate(1) : 0,
                            .cable_delay = delay(5), .jitter = delay(10) / 6, .pulse_width = delay(20) / 1000,
                            .afterpulse_chance = dice.one_in(3) ? dice.between(0.3, 1) : 0,
                            .afterpulse_delay = delay(2)});
    if (index == 0 || dice.one_in(3)) {
      setup.rule.required.push_back(index);
    } else if (dice.one_in(2)) {
      const cosmic::Time opens = delay(4) - delay(2);
      setup.checks.push_back({index, opens, opens + delay(2)});
    }
  }

  // Without this much dead time, every event could hold a copy of most of the run's firings.
  setup.rule.window = delay(4);
  setup.dead_time = setup.rule.window / 2 + (dice.one_in(5) ? 0s : setup.duration / 10);
  if (dice.one_in(4)) setup.max_events = 1 + dice.below(5);
  return setup;
}

TEST(any_bench_gives_the_same_results_within_its_allowance) {
  Dice dice;
  for (int trial = 0; trial < 250; trial++) EXPECT(is_the_same_within_its_allowance(draw_bench(dice)));
}

// Up to 20,000 panels, as layers that are cut into strips. A particle makes a pulse in every layer at
// once, and the waits are near the time between particles, so the number that wait varies widely.
cosmic::Setup draw_large_bench(Dice &dice) {
  const int layers = dice.one_in(2) ? dice.between(1, 100) : dice.between(500, 1500);
  const int strips = dice.between(1, 20'000 / layers);
  const int count = layers * strips;
  cosmic::Setup setup = {.flux = std::clamp(1e7 / layers / count, 3.0, 100.0), .duration = 1s, .seed = dice.random()};
  const auto delay = [&] { return 1s / setup.flux * (dice.one_in(2) ? dice.between(0.1, 2) : 0); };

  cosmic::Panel panel = {.width = 1.0 / strips, .length = 1, .noise_rate = dice.one_in(3) ? 100.0 / count : 0,
                         .cable_delay = delay(), .afterpulse_chance = 1.0 * dice.below(2), .afterpulse_delay = delay()};
  for (int index = 0; index < count; index++) {
    panel.x = (index / layers) * panel.width;
    setup.panels.push_back(panel);
  }

  const int required = dice.between(1, std::min(count, 1000));
  const int checked = dice.one_in(3) ? dice.between(1, 1000) : 0;
  const cosmic::Time opens = -delay();
  for (int index = 0; index < required; index++) setup.rule.required.push_back(index);
  for (int index = required; index < std::min(count, required + checked); index++) {
    setup.checks.push_back({index, opens, 0s});
  }
  setup.rule.window = delay();
  setup.dead_time = dice.one_in(3) ? 0s : 1h;
  return setup;
}

TEST(any_large_bench_gives_the_same_results_within_its_allowance) {
  Dice dice;
  for (int trial = 0; trial < 40; trial++) EXPECT(is_the_same_within_its_allowance(draw_large_bench(dice)));
}

// On average hardly any pulses are waiting, but each particle makes 16,400 at once.
TEST(a_deep_stack_fits_in_its_allowance) {
  cosmic::Setup setup = {.panels = std::vector(8200, cosmic::Panel{.width = 1, .length = 1, .afterpulse_chance = 1}),
                         .rule = {{0}, 30ns}, .flux = 3, .duration = 1s};
  setup.panels[0].cable_delay = 100ns;
  EXPECT(is_the_same_within_its_allowance(setup));
}

// These lean on the parts of the allowance that drawn benches seldom need, at rates that span a doubling.
TEST(every_kind_of_wait_fits_in_its_allowance) {
  const cosmic::Panel late = {.width = 1, .length = 1, .cable_delay = 1h};
  for (double rate : {50'000, 60'000, 70'000, 85'000}) {
    const cosmic::Panel echoing = {.width = 1, .length = 1, .noise_rate = rate, .afterpulse_chance = 1};
    const cosmic::Panel dim = {.width = 1, .length = 1, .efficiency = 0.001, .jitter = 200ms};
    cosmic::Setup benches[] = {
        {.panels = {{.width = 0.01, .length = 0.01}, late}, .flux = rate},  // particles in a cable
        {.panels = {late, echoing}, .rule = {.window = 1s}},  // an event copies the window's firings
        {.panels = {dim}, .flux = rate, .max_events = 1},  // crossings that are taken back
        {.panels = std::vector(21, plain), .flux = rate / 10},  // checked pulses that wait for their trigger
    };
    benches[3].panels[0] = late;
    for (int panel = 1; panel <= 20; panel++) benches[3].checks.push_back({panel, 0s, 0s});

    for (cosmic::Setup &setup : benches) {
      setup.rule.required = {0};
      setup.dead_time = 1h;
      setup.duration = 1s;
      EXPECT(is_the_same_within_its_allowance(setup));
    }
  }
}

template <class Run>
concept lends_memory = requires { std::declval<Run>().events(); } || requires { std::declval<Run>().crossings(); } ||
                       requires { std::declval<Run>().panels(); } || requires { std::declval<Run>().checks(); } ||
                       std::is_reference_v<decltype(std::declval<Run>().counts())>;

// A temporary is gone before a loop over its results begins, so it mustn't lend any of them.
static_assert(lends_memory<const cosmic::Run &> && !lends_memory<cosmic::Run> && !lends_memory<const cosmic::Run>);

TEST(a_run_that_was_moved_from_is_empty) {
  cosmic::Run run(crowded_bench(0));
  { const cosmic::Run taker = std::move(run); }
  EXPECT(run.events().empty());
}

// However runs are passed around, each shows the results that it owns, and no others.
TEST(a_run_shows_only_what_it_owns) {
  const auto summary = [](const cosmic::Run &run) {
    return std::array<std::size_t, 5>{run.events().size(), run.crossings().size(), run.panels().size(),
                                      run.checks().size(), std::size_t(run.counts().real)};
  };
  const auto short_run = [](std::uint64_t seed) {
    cosmic::Setup setup = crowded_bench(seed);
    setup.duration = 100us;
    setup.checks.resize(1 + seed % 3, {1, -5ns, 5ns});
    return cosmic::Run(setup);
  };

  std::array runs = {short_run(0), short_run(1), short_run(2)};
  std::array owned = {summary(runs[0]), summary(runs[1]), summary(runs[2])};
  std::mt19937 random;
  for (int step = 0; step < 1000; step++) {
    const int from = random() % 3, to = random() % 3;
    switch (random() % 4) {
      case 0: {
        cosmic::Run fresh = short_run(step);
        owned[to] = summary(fresh);
        runs[to] = std::move(fresh);
        break;
      }
      case 1:
        runs[to] = std::move(runs[from]);
        owned[to] = std::exchange(owned[from], {});
        break;
      case 2:
        EXPECT(summary(cosmic::Run(std::move(runs[from]))) == std::exchange(owned[from], {}));
        break;
      default:
        std::swap(runs[from], runs[to]);
        std::swap(owned[from], owned[to]);
    }
    EXPECT(std::ranges::equal(runs, owned, {}, summary));
  }
}

TEST(threads_get_the_same_runs) {
  std::vector<std::future<cosmic::Run>> runs;
  for (int i = 0; i < 4; i++) runs.push_back(std::async(std::launch::async, [] { return cosmic::Run(crowded_bench(3)); }));

  const cosmic::Run alone(crowded_bench(3));
  for (auto &future : runs) {
    const cosmic::Run run = future.get();
    EXPECT(std::ranges::equal(run.events(), alone.events(), {}, &cosmic_Event::time, &cosmic_Event::time));
  }
}

}  // namespace
