// Tests a run's results, as a C++ program sees them.
#include <algorithm>
#include <array>

#include "benches.hpp"
#include "panel_check_bench.hpp"
#include "same_report.hpp"
#include "testing.hpp"

namespace {

// Allows four standard deviations.
bool is_about(double count, double mean) { return std::abs(count - mean) <= 4 * std::sqrt(mean); }

TEST(events_follow_the_rule) {
  const cosmic::Run run(crowded_bench(1));
  EXPECT(run.counts().real > 0 && run.counts().accidents > 0);

  const cosmic_Event *previous = nullptr;
  for (const cosmic_Event &event : run.events()) {
    std::array<bool, 3> has_fired{};
    for (const cosmic_Pulse &firing : cosmic::firings(event)) {
      EXPECT(event.time - 25'000 <= firing.time && firing.time <= event.time);
      has_fired.at(firing.panel) = true;
    }
    EXPECT(has_fired[0] && !has_fired[1] && has_fired[2]);

    for (const cosmic_Pulse &firing : cosmic::other_firings(event)) {
      EXPECT(firing.panel == 1 && std::abs(firing.time - event.time) <= 25'000);
    }
    EXPECT(!previous || event.time - previous->time >= 1'000'000);
    previous = &event;
  }
}

// Returns how many crossings were missed for each reason.
std::array<std::int64_t, 6> expect_each_crossing_counted_once(const cosmic::Setup &setup) {
  const cosmic::Run run(setup);
  std::int64_t recorded = 0;
  std::array<std::int64_t, 6> missed{};
  for (std::int64_t index = 0; const cosmic_Crossing &crossing : run.crossings()) {
    if (crossing.outcome.kind == cosmic_Outcome_recorded) {
      const cosmic_Truth truth = run.events()[crossing.outcome.recorded].truth;
      EXPECT(truth.kind == cosmic_Truth_real && truth.real == index);
      recorded++;
    } else {
      missed.at(crossing.outcome.missed)++;
    }
    index++;
  }

  const cosmic_Counts &counts = run.counts();
  EXPECT(counts.real == recorded);
  EXPECT(counts.missed.no_pulse == missed[cosmic_Miss_no_pulse]);
  EXPECT(counts.missed.out_of_window == missed[cosmic_Miss_out_of_window]);
  EXPECT(counts.missed.piled_up == missed[cosmic_Miss_piled_up]);
  EXPECT(counts.missed.preempted == missed[cosmic_Miss_preempted]);
  EXPECT(counts.missed.recorder_busy == missed[cosmic_Miss_recorder_busy]);
  EXPECT(counts.missed.recorder_full == missed[cosmic_Miss_recorder_full]);
  return missed;
}

TEST(each_crossing_is_counted_once) {
  cosmic::Setup setup = crowded_bench(2);
  const auto missed = expect_each_crossing_counted_once(setup);
  EXPECT(missed[cosmic_Miss_recorder_full] == 0 && std::ranges::count(missed, 0) == 1);

  // The sixth reason takes a limit, and particles that are still in the cables when it's reached.
  setup.max_events = 10'000;
  for (cosmic::Panel &panel : setup.panels) panel.cable_delay = 1ms;
  EXPECT(std::ranges::min(expect_each_crossing_counted_once(setup)) > 0);
}

TEST(particles_in_the_cables_find_the_recorder_full) {
  cosmic::Setup setup = stack();
  setup.panels[0].cable_delay = setup.panels[2].cable_delay = 1s;
  setup.max_events = 1;
  setup.checks = {{1, -1s, -1s}};
  const cosmic::Run run(setup);
  EXPECT(run.elapsed() == 1'006'523'871'105 && run.crossings().size() == 172);
  EXPECT(run.counts().real == 1 && expect_each_crossing_counted_once(setup)[cosmic_Miss_recorder_full] == 171);
  EXPECT(run.counts().missed.recorder_full == 171 && run.counts().surplus_triggers == 171);
  EXPECT(std::ranges::equal(cosmic::verdicts(run.checks()[0]), std::array{cosmic_Verdict_seen}));
}

TEST(a_square_centimeter_sees_one_particle_a_minute) {
  const cosmic::Run run({.panels = {{.x = 3, .y = -2, .width = 0.02, .length = 0.005, .cable_delay = 1.5ns}},
                         .rule = {{0}, 0ns},
                         .duration = 2400h});
  EXPECT(is_about(run.events().size(), 144'000));

  double steep = 0;
  for (const cosmic_Event &event : run.events()) {
    const cosmic_Track &track = run.crossings()[event.truth.real].track;
    EXPECT(event.time == track.time + 1500);
    EXPECT(std::abs(track.x - 3) < 0.0101 && std::abs(track.y + 2) < 0.0026);
    steep += cosmic_Track_zenith_angle(&track) < std::atan(1.0);
  }
  EXPECT(is_about(steep, 108'000));
}

// The middle panel's readout has every firing that these gates can hold, so it says what they should read.
TEST(readings_agree_with_the_readout) {
  cosmic::Setup setup = crowded_bench(4);
  setup.checks = {{1, -25ns, 25ns}, {1, -20ns, -3ns}, {1, 2ns, 11ns}};
  const cosmic::Run run(setup);
  EXPECT(run.checks().size() == 3);

  for (int index = 0; const cosmic_CheckResult &result : run.checks()) {
    const cosmic::Check &check = setup.checks[index++];
    EXPECT(cosmic::readings(result).size() == run.events().size());
    EXPECT(cosmic::verdicts(result).size() == run.events().size());

    std::int64_t fired = 0, by_chance = 0;
    for (int at = 0; const cosmic_Event &event : run.events()) {
      const auto firings = cosmic::other_firings(event);
      const auto first = std::ranges::find_if(firings, [&](const cosmic_Pulse &firing) {
        const cosmic::Time offset(firing.time - event.time);
        return check.opens <= offset && offset <= check.closes;
      });
      const cosmic_PulseOrNone &reading = cosmic::readings(result)[at];
      EXPECT(reading.is_some == (first != firings.end()));
      EXPECT(!reading.is_some || is_same_pulse(reading.value, *first));
      fired += reading.is_some;
      by_chance += reading.is_some && cosmic::verdicts(result)[at] != cosmic_Verdict_seen;
      at++;
    }

    const auto is_total = [&](std::int64_t total, cosmic_Verdict verdict) {
      return total > 0 && total == std::ranges::count(cosmic::verdicts(result), verdict);
    };
    const cosmic_CheckTotals &totals = result.totals;
    EXPECT(totals.fired == fired && totals.by_chance == by_chance && by_chance > 0);
    EXPECT(is_total(totals.accident, cosmic_Verdict_accident) && is_total(totals.no_pulse, cosmic_Verdict_no_pulse));
    EXPECT(is_total(totals.out_of_gate, cosmic_Verdict_out_of_gate));
    EXPECT(is_total(totals.piled_up, cosmic_Verdict_piled_up) && is_total(totals.seen, cosmic_Verdict_seen));
  }
}

TEST(ten_thousand_events_take_the_workshop_94_minutes) {
  cosmic::Setup setup = workshop::bench(2400h);
  setup.max_events = 10'000;
  const cosmic::Run run(setup);
  EXPECT(run.counts().real == 9761 && run.counts().accidents == 239);
  EXPECT(run.elapsed() == 5'647'314'451'112'676);
}

}  // namespace
