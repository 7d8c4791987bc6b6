// Tests README.md's example of booking the bench, which test/readme.sh copies to booking.inc.
// It's a program of its own, since it watches the memory of the whole process.
#include <sys/resource.h>

#include <iostream>
#include <sstream>
#include <thread>

#include "benches.hpp"
#include "testing.hpp"

namespace {

// Ends the tests before a runaway example fills the machine.
void watch_memory(std::stop_token stop) {
  for (; !stop.stop_requested(); std::this_thread::sleep_for(10ms)) {
    rusage usage;
    getrusage(RUSAGE_SELF, &usage);
    if (usage.ru_maxrss > 500'000) fail("the example took over 500 MB");
  }
}

const std::jthread watcher(watch_memory);

// Returns what the example tells its user.
std::string book(const cosmic::Panel &top, const cosmic::Panel &bottom) {
  std::ostringstream told;
  const auto out = std::cout.rdbuf(told.rdbuf()), err = std::cerr.rdbuf(told.rdbuf());
#include "booking.inc"
  std::cout.rdbuf(out);
  std::cerr.rdbuf(err);
  return told.str();
}

void expect_out_of_memory(const cosmic::Panel &top, const cosmic::Panel &bottom) {
  const std::string told = book(top, bottom);
  if (told.find("memory") == told.npos) fail("the example didn't say that it ran out of memory, but: " + told);
}

TEST(a_wrong_cable_is_reported) { expect_out_of_memory(plain, {.width = 1, .length = 1, .cable_delay = 100ns}); }

// Each of these benches records too little to reach the limit, and fills the memory in another way.
TEST(any_bench_that_falls_short_is_reported) {
  const cosmic::Panel slips[] = {
      {.width = 1, .length = 1, .efficiency = 0},  // no_pulse
      {.width = 1, .length = 1, .jitter = 1s},  // out_of_window
      {.width = 1, .length = 1, .pulse_width = 20s},  // piled_up
      {.x = 5, .width = 1, .length = 1, .noise_rate = 1e6, .cable_delay = 1h},  // pulses on their way
  };
  for (const cosmic::Panel &slip : slips) {
    expect_out_of_memory(plain, slip);
    expect_out_of_memory(slip, plain);
  }

  // These are 30 cm given as meters, so nearly every particle finds the recorder busy.
  expect_out_of_memory({.width = 30, .length = 30}, {.width = 30, .length = 30});
}

}  // namespace
