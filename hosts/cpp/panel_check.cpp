// Predicts the counts and checks of a new panel, which lies between two trusted ones that make the trigger.
//
//     panel_check [HOURS]
#include <algorithm>
#include <cinttypes>
#include <cstdio>
#include <cstdlib>
#include <map>

#include "cosmic.hpp"
#include "panel_check_bench.hpp"

using namespace std::chrono_literals;

namespace {

void print_count(const char *label, std::int64_t count) { std::printf("%-28s %8" PRId64 "\n", label, count); }

void print_counts(const cosmic::Run &run) {
  const cosmic_Counts &counts = run.counts();
  print_count("Events", run.events().size());
  print_count("  real", counts.real);
  print_count("  accidents", counts.accidents);
  print_count("Crossings", run.crossings().size());
  print_count("  recorded", counts.real);
  print_count("  missed: no pulse", counts.missed.no_pulse);
  print_count("  missed: out of the window", counts.missed.out_of_window);
  print_count("  missed: piled up", counts.missed.piled_up);
  print_count("  missed: preempted", counts.missed.preempted);
  print_count("  missed: recorder busy", counts.missed.recorder_busy);
}

// Accidents lower what the workshop measures, since no particle went through the middle panel.
double apparent_efficiency(const cosmic::Run &run) {
  const double seen = std::ranges::count_if(run.events(), [](auto &event) { return event.other_firings.size > 0; });
  return 100 * seen / run.events().size();
}

// An event's firings are at most a window apart, so the rows hold every event.
void plot_time_differences(const cosmic::Run &run, cosmic::Time window) {
  constexpr int bin_ns = 2;
  const int last_bin = std::lround(window / (bin_ns * 1ns));
  std::map<int, long> bins;
  for (const cosmic_Event &event : run.events()) {
    std::int64_t times[3] = {};
    for (const cosmic_Pulse &firing : cosmic::firings(event)) times[firing.panel] = firing.time;
    bins[std::lround((times[workshop::bottom] - times[workshop::top]) / (1000.0 * bin_ns))]++;
  }

  long tallest = 1;
  for (auto [bin, count] : bins) tallest = std::max(tallest, count);
  std::puts("\nBottom minus top");
  for (int bin = -last_bin; bin <= last_bin; bin++) {
    std::printf("%4d ns %8ld |%s\n", bin * bin_ns, bins[bin], std::string(40 * bins[bin] / tallest, '#').c_str());
  }
}

// The seed stays the same, so each window is tried on the same pulses.
void scan_windows(cosmic::Setup setup) {
  setup.checks.clear();
  std::puts("\n  Window     Real  Accidents  Out of window  The 90% panel reads");
  for (int nanoseconds : {5, 10, 30, 100, 1000}) {
    setup.rule.window = nanoseconds * 1ns;
    const cosmic::Run run(setup);
    const cosmic_Counts &counts = run.counts();
    std::printf("%5d ns %8" PRId64 " %10" PRId64 " %14" PRId64, nanoseconds, counts.real, counts.accidents,
                counts.missed.out_of_window);
    if (!run.events().empty()) std::printf(" %19.1f%%", apparent_efficiency(run));
    std::puts("");
  }
}

void print_check(const cosmic::Check &check, const cosmic_CheckTotals &totals) {
  std::printf("\nMiddle panel, from %g ns to %g ns\n", check.opens / 1ns, check.closes / 1ns);
  print_count("  accident", totals.accident);
  print_count("  went past", totals.went_past);
  print_count("  no pulse", totals.no_pulse);
  print_count("  out of the gate", totals.out_of_gate);
  print_count("  piled up", totals.piled_up);
  print_count("  seen", totals.seen);
  print_count("  fired", totals.fired);
  print_count("  fired by chance", totals.by_chance);
}

// Any gate gives the same answer, since a pulse counts wherever it fell.
void print_true_efficiency(const cosmic_CheckTotals &totals) {
  const std::int64_t pulsed = totals.out_of_gate + totals.piled_up + totals.seen;
  const std::int64_t crossed = pulsed + totals.no_pulse;
  std::printf("\nIts true efficiency is %" PRId64 " of %" PRId64, pulsed, crossed);
  if (crossed > 0) std::printf(", or %.1f%%", 100.0 * pulsed / crossed);
  std::puts("");
}

}  // namespace

int main(int argc, char **argv) {
  char *end = nullptr;
  const double hours = argc > 1 ? std::strtod(argv[1], &end) : 1;
  if (argc > 2 || (end && (end == argv[1] || *end))) {
    std::fputs("usage: panel_check [HOURS]\n", stderr);
    return 2;
  }

  try {
    const cosmic::Setup setup = workshop::bench(hours * 1h);
    const cosmic::Run run(setup);
    print_counts(run);
    plot_time_differences(run, setup.rule.window);
    scan_windows(setup);
    for (std::size_t i = 0; i < setup.checks.size(); i++) print_check(setup.checks[i], run.checks()[i].totals);
    print_true_efficiency(run.checks()[0].totals);
    if (std::fflush(stdout) != 0 || std::ferror(stdout)) throw std::runtime_error("couldn't write the results");
  } catch (const std::exception &error) {
    std::fprintf(stderr, "panel_check: %s\n", error.what());
    return 1;
  }
}
