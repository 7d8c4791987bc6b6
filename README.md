# Cosmic Rays on the Bench
A library that tells the builders of particle detectors what counts to expect. A C++ program gives it panel positions, cable delays, noise rates and a rule for which panels must fire together. It sends random cosmic particles through the panels, runs their pulses through the electronics, and returns the recorded events beside the truth.

## Build it
It needs Stet, a C compiler and a C++20 compiler.

```sh
stet release cosmic.stet --lib c -o dist/c
(cd dist/c && cc -O2 -c cosmic_rt.c cosmic_try.c && ar rs libcosmic.a cosmic_rt.o cosmic_try.o)
g++ -std=c++20 -O2 -Idist/c -Ihosts/cpp hosts/cpp/panel_check.cpp dist/c/libcosmic.a -pthread -o dist/panel_check
dist/panel_check 1
```

That caller predicts an hour's check of a new panel between two trusted ones. It prints the counts, plots the panels' timing, and shows how a wider window trades lost particles for accidents. Build a program of your own the same way.

## Call it
```cpp
#include <iostream>

#include "cosmic.hpp"

using namespace std::chrono_literals;

int main() {
  // Lengths are in meters, with z pointing up, and rates are per second.
  cosmic::Panel bottom = {.width = 0.3, .length = 0.3, .efficiency = 0.95, .noise_rate = 500,
                          .cable_delay = 10ns, .jitter = 1.5ns, .pulse_width = 20ns,
                          .afterpulse_chance = 0.05, .afterpulse_delay = 400ns};
  cosmic::Panel top = bottom;
  top.z = 0.5;

  // This throws std::invalid_argument, with the reason, if the setup makes no sense.
  cosmic::Run run({.panels = {top, bottom},
                   .rule = {.required = {0, 1}, .window = 50ns},
                   .dead_time = 10ms,
                   .duration = 10min,
                   .seed = 1});

  std::cout << run.counts().real << " real, " << run.counts().accidents << " accidents, "
            << run.counts().missed.recorder_busy << " lost to dead time\n";

  for (const cosmic_Event &event : run.events()) {
    if (event.truth.kind != cosmic_Truth_real) continue;
    const cosmic_Track &track = run.crossings()[event.truth.real].track;
    std::cout << event.time << " ps, " << cosmic_Track_zenith_angle(&track) << " radians from vertical\n";
  }
}
```

[cosmic.hpp](hosts/cpp/cosmic.hpp) has the C++ interface, and the generated dist/c/cosmic.h describes every field. A run gives:

- `events()`, which is what the recorder kept. Each event is real or an accident, and has the firings that triggered it. It also has the other panels' firings within a window on either side, for checking a panel that isn't in the rule. Each firing says what made it.
- `crossings()`, with the track of each particle that crossed all of the required panels, and either its event or why it was missed.
- `counts()`, with the totals, and `panels()`, with each panel's singles.

| A particle is missed as | When |
|-|-|
| `no_pulse` | A required panel gave no pulse |
| `out_of_window` | Its pulses arrived more than a window apart |
| `piled_up` | One of its pulses overlapped an earlier one, so that panel didn't fire |
| `preempted` | Another trigger used one of its firings before the rest had come |
| `recorder_busy` | It made a trigger during the dead time |

## What it simulates
Panels are thin, level rectangles. Particles come one at a time, in straight lines, at the speed of light, with an intensity that goes as cos² of the angle from the vertical. The flux is one per square centimeter per minute unless you set it. There are no showers, no scattering and no pulse heights. [NOTES.md](NOTES.md) has the finer rules.

Times are whole picoseconds, so a run can last up to 100 days, and a delay or a window up to an hour. One core handles about ten million pulses a second, so a day of the caller's bench takes 20 seconds. A run keeps its results, at about 300 bytes an event, and otherwise only the pulses that are in a cable or a window. `Run` takes a memory limit as its second argument.

## What's proved
For every run that returns:
- Each event holds a firing of every required panel, within the window that ends at the event's time.
- No two events are closer than the dead time.
- The count of real events and the counts of misses add up to the number of listed crossings. The counts of real events and accidents add up to the number of events.
- An event is called real only if it holds one particle's firings in every required panel.
- Real events and recorded crossings pair off. This rests on two checks that are made in every run, and would stop it with an exception: that a particle which makes a trigger hasn't been counted already, and that none is left uncounted.

Two parts are also proved not to lose anything. The coincidence unit triggers whenever its unused firings meet the rule, and the recorder ignores a trigger only when it's busy.

## What's only tested
- That every crossing particle gets on the list, that the tracks and pulses have the right statistics, and that the rates match the formulas for a telescope, accidents, pile-up and dead time.
- That each pulse gets to the right part, that overlapping pulses merge, that each miss has the right reason, that no real event is called an accident, and that the other panels are read out. These are compared with a slow model.
- That each reason's count matches the list of crossings.
- That a seed repeats its run, that good setups run and bad ones are refused, and the C++ interface.

None of it has been compared with a real bench.
