// Compares the results of two runs.
#pragma once

#include <algorithm>
#include <cstring>

#include "cosmic.hpp"

// A run's results, whether they came through cosmic.hpp or the C interface.
struct ReportView {
  std::span<const cosmic_Event> events;
  std::span<const cosmic_Crossing> crossings;
  std::span<const cosmic_PanelCounts> panels;
  std::span<const cosmic_CheckResult> checks;
  cosmic_Counts counts;
  std::int64_t elapsed;
};

inline ReportView view_of(const cosmic::Run &run) {
  return {run.events(), run.crossings(), run.panels(), run.checks(), run.counts(), run.elapsed()};
}

// It doesn't use cosmic.hpp's own spans, so a slip in one of those shows as a difference.
inline auto items(const auto &list) { return std::span(list.data, list.size); }

inline ReportView view_of(const cosmic_Report &report) {
  return {items(report.events), items(report.crossings), items(report.panels),
          items(report.checks), report.counts,           report.elapsed};
}

inline bool is_same_pulse(const cosmic_Pulse &a, const cosmic_Pulse &b) {
  return a.time == b.time && a.panel == b.panel && a.origin.kind == b.origin.kind;
}

inline bool is_same_event(const cosmic_Event &a, const cosmic_Event &b) {
  return a.time == b.time && a.truth.kind == b.truth.kind &&
         std::ranges::equal(cosmic::firings(a), items(b.firings), is_same_pulse) &&
         std::ranges::equal(cosmic::other_firings(a), items(b.other_firings), is_same_pulse);
}

inline bool is_same_crossing(const cosmic_Crossing &a, const cosmic_Crossing &b) {
  return a.track.time == b.track.time && a.track.x == b.track.x && a.track.y == b.track.y &&
         a.track.z == b.track.z && a.outcome.kind == b.outcome.kind;
}

inline bool is_same_singles(const cosmic_PanelCounts &a, const cosmic_PanelCounts &b) {
  return a.pulses == b.pulses && a.firings == b.firings;
}

inline bool is_same_reading(const cosmic_PulseOrNone &a, const cosmic_PulseOrNone &b) {
  return a.is_some == b.is_some && (!a.is_some || is_same_pulse(a.value, b.value));
}

inline bool is_same_check(const cosmic_CheckResult &a, const cosmic_CheckResult &b) {
  return std::ranges::equal(cosmic::readings(a), items(b.readings), is_same_reading) &&
         std::ranges::equal(cosmic::verdicts(a), items(b.verdicts));
}

inline bool is_same_report(const ReportView &a, const ReportView &b) {
  return std::ranges::equal(a.events, b.events, is_same_event) &&
         std::ranges::equal(a.crossings, b.crossings, is_same_crossing) &&
         std::ranges::equal(a.panels, b.panels, is_same_singles) &&
         std::ranges::equal(a.checks, b.checks, is_same_check) &&
         std::memcmp(&a.counts, &b.counts, sizeof a.counts) == 0 && a.elapsed == b.elapsed;
}
