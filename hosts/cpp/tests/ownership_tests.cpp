// Tests that a Run's results stay its own, as it's moved and on several threads.
#include <algorithm>
#include <array>
#include <future>
#include <random>
#include <type_traits>
#include <utility>

#include "benches.hpp"
#include "testing.hpp"

namespace {

template <class Run>
concept lends_memory = requires { std::declval<Run>().events(); } || requires { std::declval<Run>().crossings(); } ||
                       requires { std::declval<Run>().panels(); } || requires { std::declval<Run>().checks(); } ||
                       std::is_reference_v<decltype(std::declval<Run>().counts())>;

// A temporary is gone before a loop over its results begins, so it mustn't lend any of them.
static_assert(lends_memory<const cosmic::Run &> && !lends_memory<cosmic::Run> && !lends_memory<const cosmic::Run>);

TEST(a_run_that_was_moved_from_is_empty) {
  cosmic::Run run(crowded_bench(0));
  { const cosmic::Run taker = std::move(run); }
  EXPECT(run.events().empty());
}

// However runs are passed around, each shows the results that it owns, and no others.
TEST(a_run_shows_only_what_it_owns) {
  const auto summary = [](const cosmic::Run &run) {
    return std::array<std::size_t, 5>{run.events().size(), run.crossings().size(), run.panels().size(),
                                      run.checks().size(), std::size_t(run.counts().real)};
  };
  const auto short_run = [](std::uint64_t seed) {
    cosmic::Setup setup = crowded_bench(seed);
    setup.duration = 100us;
    setup.checks.resize(1 + seed % 3, {1, -5ns, 5ns});
    return cosmic::Run(setup);
  };

  std::array runs = {short_run(0), short_run(1), short_run(2)};
  std::array owned = {summary(runs[0]), summary(runs[1]), summary(runs[2])};
  std::mt19937 random;
  for (int step = 0; step < 1000; step++) {
    const int from = random() % 3, to = random() % 3;
    switch (random() % 4) {
      case 0: {
        cosmic::Run fresh = short_run(step);
        owned[to] = summary(fresh);
        runs[to] = std::move(fresh);
        break;
      }
      case 1:
        runs[to] = std::move(runs[from]);
        owned[to] = std::exchange(owned[from], {});
        break;
      case 2:
        EXPECT(summary(cosmic::Run(std::move(runs[from]))) == std::exchange(owned[from], {}));
        break;
      default:
        std::swap(runs[from], runs[to]);
        std::swap(owned[from], owned[to]);
    }
    EXPECT(std::ranges::equal(runs, owned, {}, summary));
  }
}

TEST(threads_get_the_same_runs) {
  std::vector<std::future<cosmic::Run>> runs;
  for (int i = 0; i < 4; i++) {
    runs.push_back(std::async(std::launch::async, [] { return cosmic::Run(crowded_bench(3)); }));
  }

  const cosmic::Run alone(crowded_bench(3));
  for (auto &future : runs) {
    const cosmic::Run run = future.get();
    EXPECT(std::ranges::equal(run.events(), alone.events(), {}, &cosmic_Event::time, &cosmic_Event::time));
  }
}

}  // namespace
