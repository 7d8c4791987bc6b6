// Tests how cosmic.hpp passes a setup to the library, and how a bad one is refused.
#include <algorithm>
#include <array>
#include <functional>
#include <utility>

#include "benches.hpp"
#include "same_report.hpp"
#include "testing.hpp"

namespace {

// Compares a run with what the library gives when it's called without cosmic.hpp.
bool is_same_in_c(const cosmic::Run &run, const cosmic_Setup &setup) {
  cosmic_ReportOrProblem result = cosmic_run(&setup);
  EXPECT(result.kind == cosmic_ReportOrProblem_ok);
  const bool is_same = is_same_report(view_of(run), view_of(result.ok));
  cosmic_drop_Report(&result.ok);
  return is_same;
}

// No two numbers are alike, so a swap shows too. The fields go by position, so one that's added to
// the library is a build error here until it has a value.
TEST(every_setting_reaches_the_library) {
  const cosmic::Run run({
      .panels = {{0.01, -0.02, 0.3, 1.1, 0.9, 0.85, 1e6, 3ns, 4ns, 21ns, 0.15, 110ns},
                 {-0.03, 0.04, 0.2, 1.2, 0.8, 0.75, 2e6, 5ns, 6ns, 22ns, 0.25, 120ns},
                 {0.05, 0.06, -0.1, 1.3, 0.7, 0.95, 3e6, 7ns, 8ns, 23ns, 0.35, 130ns}},
      .rule = {{2, 0}, 25ns},
      .dead_time = 300ns,
      .flux = 4e6,
      .duration = 2ms,
      .seed = 0xfedc'ba98'7654'3211,
  });

  cosmic_Panel panels[] = {{0.01, -0.02, 0.3, 1.1, 0.9, 0.85, 1e6, 3000, 4000, 21'000, 0.15, 110'000},
                           {-0.03, 0.04, 0.2, 1.2, 0.8, 0.75, 2e6, 5000, 6000, 22'000, 0.25, 120'000},
                           {0.05, 0.06, -0.1, 1.3, 0.7, 0.95, 3e6, 7000, 8000, 23'000, 0.35, 130'000}};
  std::int64_t required[] = {2, 0};
  cosmic_Setup setup = {{panels, 3, 0}, {{required, 2, 0}, 25'000}, 300'000, 4e6, 2'000'000'000, 0xfedc'ba98'7654'3211,
                        {}, {}};
  EXPECT(is_same_in_c(run, setup));

  // That only shows something if each setting matters to this run.
  const auto matters = [&](auto &...settings) {
    const auto halving_shows = [&](auto &setting) {
      const auto given = std::exchange(setting, setting / 2);
      const bool shows = !is_same_in_c(run, setup);
      setting = given;
      return shows;
    };
    return (halving_shows(settings) && ...);
  };
  EXPECT(matters(required[0], setup.rule.window, setup.dead_time, setup.flux, setup.duration, setup.seed));
  for (cosmic_Panel &panel : panels) {
    EXPECT(matters(panel.x, panel.y, panel.z, panel.width, panel.length, panel.efficiency, panel.noise_rate));
    EXPECT(matters(panel.cable_delay, panel.jitter, panel.pulse_width, panel.afterpulse_chance, panel.afterpulse_delay));
  }
}

TEST(settings_that_are_left_out_mean_a_perfect_bench) {
  const cosmic::Panel panel;
  EXPECT(panel.x == 0 && panel.y == 0 && panel.z == 0 && panel.efficiency == 1);
  EXPECT(panel.noise_rate == 0 && panel.afterpulse_chance == 0);
  EXPECT(panel.cable_delay == 0s && panel.jitter == 0s && panel.pulse_width == 0s && panel.afterpulse_delay == 0s);

  const cosmic::Setup setup;
  EXPECT(setup.rule.window == 0s && setup.dead_time == 0s && setup.flux == 10'000.0 / 60 && setup.seed == 0);
  EXPECT(setup.checks.empty() && !setup.max_events);
}

TEST(a_time_is_rounded_to_the_nearest_picosecond) {
  for (auto [given, rounded] : {std::pair{1000.4, 1000}, {1000.6, 1001}}) {
    const cosmic::Run run({.panels = {{.width = 1, .length = 1, .cable_delay = cosmic::Time(given)}},
                           .rule = {{0}, 0ns},
                           .duration = 1s});
    EXPECT(!run.events().empty() && run.events()[0].time - run.crossings()[0].track.time == rounded);
  }
}

// The panel's pulse comes a picosecond before each event.
TEST(a_gate_is_rounded_to_the_nearest_picosecond) {
  cosmic::Setup setup = stack();
  setup.panels[0].cable_delay = setup.panels[2].cable_delay = cosmic::Time(1);
  for (double end : {-1.6, -1.4, -0.6, -0.4}) setup.checks.push_back({1, cosmic::Time(end), cosmic::Time(end)});
  const cosmic::Run run(setup);
  const auto seen = [](auto &check) { return check.totals.seen; };
  EXPECT(std::ranges::equal(run.checks(), std::array{0, 1700, 1700, 0}, {}, seen));
}

std::string refusal_of(const cosmic::Setup &setup) {
  try {
    cosmic::Run run(setup);
  } catch (const std::invalid_argument &error) {
    return error.what();
  }
  return "accepted";
}

std::string refusal(std::function<void(cosmic::Setup &)> change) {
  cosmic::Setup setup = crowded_bench(0);
  change(setup);
  return refusal_of(setup);
}

TEST(a_bad_setup_throws) {
  EXPECT(refusal([](auto &setup) { setup = {}; }) == "the rule must require at least one panel");
  EXPECT(refusal([](auto &setup) { setup.panels.pop_back(); }) == "the rule requires panel 2, which doesn't exist");
  EXPECT(refusal([](auto &setup) { setup.panels[1].efficiency = NAN; }) == "panel 1: efficiency must be from 0 to 1");
  EXPECT(refusal([](auto &setup) { setup.panels[2].jitter = -1ns; }) == "panel 2: jitter must be from 0 to an hour");
  EXPECT(refusal([](auto &setup) { setup.rule.window = cosmic::Time(NAN); }) == "window must be from 0 to an hour");
  EXPECT(refusal([](auto &setup) { setup.max_events = 0; }) == "max_events must be at least 1");
  EXPECT(refusal([](auto &setup) { setup.max_events = -1; }) == "max_events must be at least 1");

  // In 64 bits of picoseconds, this would wrap around to about six days.
  EXPECT(refusal([](auto &setup) { setup.duration = 220 * 24h; }) == "duration must be from 0 to 100 days");
}

TEST(a_bad_check_throws) {
  const auto after_a_good_one = [](cosmic::Check check) {
    return refusal([=](auto &setup) { setup.checks = {{1, -30ns, 30ns}, check}; });
  };
  const cosmic::Time picosecond(1);
  const std::string bad_opening = "check 1: opens must be a time within an hour of the event";
  const std::string bad_closing = "check 1: closes must be a time within an hour of the event";

  EXPECT(after_a_good_one({3, 0ns, 0ns}) == "check 1: panel 3 doesn't exist");
  EXPECT(after_a_good_one({-1, 0ns, 0ns}) == "check 1: panel -1 doesn't exist");
  EXPECT(after_a_good_one({2, 0ns, 0ns}) == "check 1: panel 2 is required by the rule");
  EXPECT(after_a_good_one({1, picosecond, 0ns}) == "check 1: the gate closes before it opens");
  EXPECT(after_a_good_one({1, -1h - picosecond, 0ns}) == bad_opening);
  EXPECT(after_a_good_one({1, 0ns, 1h + picosecond}) == bad_closing);
  for (double bad : {double(NAN), HUGE_VAL, -HUGE_VAL, 0x1p63, -0x1p63, 0x1p64}) {
    EXPECT(after_a_good_one({1, cosmic::Time(bad), 1h}) == bad_opening);
    EXPECT(after_a_good_one({1, -1h, cosmic::Time(bad)}) == bad_closing);
  }
  EXPECT(after_a_good_one({1, -1h, 1h}) == "accepted");
}

TEST(a_delay_is_refused_before_it_is_rounded_and_a_gate_after) {
  const cosmic::Time picosecond(1);
  cosmic::Setup setup = stack();
  setup.panels[1].cable_delay = -0.4 * picosecond;
  EXPECT(refusal_of(setup) == "panel 1: cable_delay must be from 0 to an hour");

  setup = stack();
  setup.checks = {{1, 0.6 * picosecond, -0.4 * picosecond}};
  EXPECT(refusal_of(setup) == "check 0: the gate closes before it opens");

  setup.checks = {{1, 0.4 * picosecond, -0.4 * picosecond}};
  const cosmic::Run run(setup);
  EXPECT(run.checks()[0].totals.seen == 1700);
}

}  // namespace
